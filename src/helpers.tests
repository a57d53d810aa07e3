import codec

pub fn hex(text: Str) -> List<u8> { codec.from_hex(text.replace(" ", "")) else panic("bad hex") }
