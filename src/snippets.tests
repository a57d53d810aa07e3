// Pieces of traces that a test can join by +, and the lines that they decode to. The PIN is 4821.
import codec
import ./decoder
import ./helpers { hex }
import ./problem { Fault }
import ./wire { Framing, Wire }

pub fn sized(bytes: Str) -> Text { "{hex(bytes).size.hex(2)} {bytes}" }

// The phone polls, learns of this prompt, and fetches it. That takes four lines.
pub fn fetching(fields: Str) -> Text {
  var out = Wire()
  out.receive(0xf2, [], 0x9100, Framing {})
  out.fetch(hex(fields))
  out.trace() + "\n"
}

pub fn responding(fields: Str, status: Str = "9000") -> Text {
  "> 80140000 {sized(fields)}\n< {status}\n"
}

pub fn showing(text: Str) -> Text {
  fetching("8103012100 8D {sized("04 {codec.hex(text)}")}") + responding("8103012100 830100")
}

pub const ask_pin = fetching("8103022304 8D040450494E 91020404")
pub const pin_response = "8103022304 830100 8D050434383231"
pub const asked = "SIM:   ask \"PIN\" hidden digits 4-4\n"
pub const entered = "Phone: enter ****\n"
pub const shown = "SIM:   show \"is ****\"\nPhone: ok\n"

pub fn fault_of(trace: Str) -> Fault? { decoder.decode(trace).fault }
