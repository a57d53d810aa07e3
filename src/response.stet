// What the phone tells the SIM: its response to a prompt, or a selection from the main menu.
import ./alphabet
import ./entries { Entry }
import ./fields { Fields, Tag }
import ./problem { Problem }
import ./prompt { Details, Kind }

const selection_tag: u8 = 0xd3

// The results in this range all mean that the prompt was carried out.
const success: u8 = 0x00
const last_success: u8 = 0x0f

// Why a prompt wasn't carried out. `unable` also stands for every result that isn't listed.
pub table Reason | code: u8 {
  cancel         | 0x10
  back           | 0x11
  timeout        | 0x12
  help           | 0x13
  unable         | 0x20
}

pub data Response { declined: Reason? = none, item_id: u8? = none, entry: Entry? = none }

fn read_reason(found: Fields) -> Reason? {
  some([code, ..]) = found.one(:outcome) else fail Problem.no_outcome
  if code <= last_success { return none }
  Reason.all.first_where(reason => reason.code == code) else Reason.unable
}

fn read_item_id(found: Fields) -> u8? {
  [id] = try found.one(:item_id) else fail Problem.bad_item_id
  id
}

// At a hidden prompt, the details don't change how the entry is read, since they may be a PIN's
// that were damaged.
fn read_entry(found: Fields, details: Details, is_prompt_hidden: Bool) -> Entry? {
  if not is_prompt_hidden and details.is_plain_command() { return none }
  is_yes_no = not is_prompt_hidden and details.is_yes_no()
  match try found.one(:text) {
    [0x04, 0x00] if is_yes_no => Entry { text: "no" }
    [0x04, 0x01] if is_yes_no => Entry { text: "yes" }
    value => entries.read(value)
  }
}

// Reads a TERMINAL RESPONSE. The details say which prompt it's for.
pub fn read(bytes: [u8], is_prompt_hidden: Bool) -> (Details, Response) {
  found = fields.read(bytes)
  details = prompt.read_details(found)
  entry = read_entry(found, details, is_prompt_hidden)
  declined = read_reason(found)
  (details, Response { declined, item_id: read_item_id(found), entry })
}

// The questions that a malformed response seems to answer, going by the fields that can be read.
pub fn questions_named(bytes: [u8]) -> List<Details> {
  fields.read_leading(bytes).all(:details).filter_map(value => match value {
    [number, kind, qualifier] if kind == Kind.question.code => Details { number, kind, qualifier }
    else => none
  })
}

// Reads an ENVELOPE. Returns none if it's about something other than opening an item.
pub fn read_selection(bytes: [u8]) -> u8? {
  envelope = fields.read_outer(bytes)
  if envelope.tag != selection_tag { return none }
  found = fields.read(envelope.value)
  if found.one(:help_request) is not none { return none }
  read_item_id(found) else fail Problem.bad_item_id
}

pub fn write(details: Details, response: Response) -> List<u8> {
  var out = List<u8>()
  details.write(edit out)
  fields.write_devices(edit out, :phone, :sim)
  Tag.outcome.write(edit out, [response.declined?.code else success])
  if response.item_id is some(id) { Tag.item_id.write(edit out, [id]) }
  if response.entry is some(entry) { Tag.text.write(edit out, alphabet.write_text(entry.text)) }
  out
}

pub fn write_selection(id: u8) -> List<u8> {
  var inner = List<u8>(), out = List<u8>()
  fields.write_devices(edit inner, :keypad, :sim)
  Tag.item_id.write(edit inner, [id])
  fields.write(edit out, selection_tag, inner)
  out
}
