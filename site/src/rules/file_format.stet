// A register as text, whether that's in the browser's storage or in a file.
import json
import ./register { Register }

pub fn to_text(register: Register) -> Text { json.encode(register) }

// Text may have been edited by hand, so it's refused unless its records fit together.
pub fn from_text(text: Str) -> Register? {
  claim if result is some(register) { register.is_sound() }

  register = try json.try_decode<Register>(text)
  if register.is_whole() and register.has_no_repeats() { register } else { none }
}

// Whatever the page saves or downloads is accepted again, and is the same register.
pub proof fn reads_back(register: Register) {
  require register.is_sound()

  claim if to_text(register) returns text and from_text(text) returns read_back {
    read_back == register
  }
}
