// A register as text, whether that's in the browser's storage or in a file.
import json
import ./register { Register }

pub fn to_text(register: Register) -> Text { json.encode(register) }

// Text may have been edited by hand, so it's refused unless its records fit together.
pub fn from_text(text: Str) -> Register? {
  claim if result is some(register) { register.is_whole() }

  register = try json.try_decode<Register>(text)
  if register.is_whole() and register.has_no_repeats() { register } else { none }
}
