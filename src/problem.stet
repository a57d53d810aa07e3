// Everything that can be wrong with a trace or a script.
//
// A problem holds no data, and its message is fixed. Any byte of damaged input might be part of a
// PIN, so don't add a case that quotes one.

pub table Problem    | message: Str {
  // Lines and exchanges
  no_direction       | "expected a line that begins with >, < or #"
  bad_hex            | "expected pairs of hex digits"
  short_request      | "the phone's message is shorter than its five-byte header"
  wrong_data_length  | "the length in the header doesn't match the data after it"
  empty_part         | "a part of a chained command has no data"
  no_status          | "the SIM's reply doesn't end with two status bytes"
  sim_spoke_first    | "the SIM sent a message, but the phone must start every exchange"
  no_reply           | "the SIM didn't reply to this message"
  unwanted_data      | "the SIM sent more data than the phone asked for"

  // Joining exchanges into commands
  broken_chain       | "expected the next part of the chained command"
  early_reply        | "the SIM offered a response before the chained command was complete"
  rest_not_fetched   | "expected GET RESPONSE, since the SIM has more to send"
  nothing_to_get     | "GET RESPONSE, but the SIM has nothing more to send"
  bad_correction     | "a length can only be corrected in an exchange that carries no data"
  bad_retry          | "expected the same request again, with the corrected length"
  unfinished_command | "the trace ends in the middle of this command"

  // Fields
  bad_length         | "a field's length isn't in a valid form"
  cut_field          | "a field is longer than the data that holds it"
  trailing_bytes     | "there is data after the end of the message"
  repeated_field     | "a field that may appear only once is repeated"
  too_long           | "the message is longer than the 65,535 bytes that a field can hold"
  unknown_coding     | "a text's coding isn't 00, 04, 08, 0F or F0 to F7"
  bad_text           | "a text isn't valid in its coding"

  // Prompts and responses
  not_a_prompt       | "FETCH didn't return a prompt"
  bad_details        | "the command details are missing or malformed"
  bad_item           | "a menu item has no number"
  repeated_item      | "two items of the menu have the same number"
  empty_menu         | "the menu has no items"
  no_text            | "the text is missing"
  bad_range          | "the question's range of lengths is missing or malformed"
  no_outcome         | "the response has no result"
  bad_item_id        | "the number of the selected item is missing or malformed"

  // The dialogue
  prompt_unanswered  | "the SIM's last prompt hasn't been answered"
  no_prompt          | "there is no prompt to answer"
  wrong_prompt       | "the response's details aren't those of the open prompt"
  no_main_menu       | "no main menu has been set up"
  not_on_menu        | "the selected item isn't on the menu"
  no_selection       | "the menu was answered without a selection"
  no_entry           | "the question was answered without an entry"
  nothing_pending    | "FETCH, but the SIM hasn't said that a prompt is pending"
  never_fetched      | "the SIM said that a prompt is pending, and the trace ends without it"
  unreadable_entry   | "a hidden entry can't be read, and so can't be masked"

  // Scripts
  not_utf8           | "the line isn't UTF-8"
  bad_quotes         | "a quoted text isn't closed, or has an unknown escape"
  no_speaker         | "expected SIM:, Phone: or a numbered menu item"
  bad_sim_step       | "expected main-menu, menu, show, ask or command, and then its arguments"
  bad_phone_step     | "expected start, open, select, enter, ok, back, cancel, timeout, help or unable, and then its arguments"
  bad_number         | "expected a number from 0 to 255"
  bad_question       | "expected [hidden] [digits] MIN-MAX after the question"
  bad_kind           | "expected two hex digits for a command, other than 21, 23, 24 or 25"
  padded_label       | "a title or a label of this prompt ends in U+FFFF, which would be read as padding"
  stray_item         | "an item has to follow its menu"
  masked_entry       | "this entry is masked, so write the real one in quotes"
  failed_decoding    | "this script came from a failed decoding, which masked every text"
  wrong_action       | "this doesn't fit the open prompt: select is for a menu, and enter for a question"
  wrong_label        | "the item with that number has another label"
}

pub data Fault { line: Int, problem: Problem }

pub fn Fault.describe(self) -> Text { "line {@line}: {@problem.message}" }
