// A model of a wary Markdown viewer. markdown.stet is checked against it, so they share no code.

// What a Markdown viewer makes of a line. Each link goes to just the address that it shows.
pub data Viewed { text: Text = "", links: List<Text> = [] }

// It's none if some viewer might find any other markup there, or guess at a link of its own.
pub fn viewed(line: Str) -> Viewed? {
  (marker, rest) = line.cut(' ')
  var text = if marker is "#" | "##" | "###" | "-" { rest else "" } else { line }
  var shown = Viewed {}, may_open_list = marker == "-"
  while text.chars.first() is some(char) {
    if link_at(text) is some((address, size)) {
      shown.text.add(address)
      shown.links.push(address)
      text = text[size..]
    } else if char == '\\' {
      if text.bytes.get(1) is not some('!'..='/' | ':'..='@' | '['..='`' | '{'..='~') {
        return none
      }

      shown.text.add(text[1..2])
      text = text[2..]
    } else {
      if may_be_markup(text) or (may_open_list and char is '-' | '+' | '.' | ')') { return none }
      shown.text.push_char(char)
      text = text[char.utf8_size()..]
    }

    may_open_list = may_open_list and char.is_digit()
  }

  shown
}

const word_bytes = ascii_set_where(c => c is 'a'..='z' | 'A'..='Z' | '0'..='9' | '#' | '+' | '-')

// Whether it begins with a word between these two marks, as in "&amp;" or ":smile:".
fn begins_with_code(text: [u8], first: u8, last: u8) -> Bool {
  if text.first() != first { return false }
  end = text.skip(1, word_bytes)
  end > 1 and text.get(end) == last
}

fn may_be_markup(text: Str) -> Bool {
  "`*_[]<>#&~|$@\r".bytes.has(text[0])
    or ["![", "://", "www."].any(it => text.lower_ascii().starts_with(it))
    or begins_with_code(text, ':', ':')
}

// The address of a link that the text begins with, and how long that link is.
fn link_at(text: Str) -> (Str, Int)? {
  is_code = text.starts_with("[`")
  address = if is_code { text[2..].cut('`').0 } else { (try text.strip_prefix("<")).cut('>').0 }
  link = if is_code { "[`{address}`](<{address.replace("&", "&amp;")}>)" } else { "<{address}>" }

  // Some viewers read "&amp;" in an address as "&", unless it's shown as code.
  has_entity =
    List.filled_by(address.size, at => begins_with_code(address.bytes[at..], '&', ';')).has(true)
  is_sound = ["http://", "https://"].any(it => address.lower_ascii().starts_with(it))
    and not address.chars.any(it => it is '<' | '>' | '\\' | '\0'..=' ')
    and (is_code or not has_entity)
  if is_sound and text.starts_with(link) { (address, link.size) } else { none }
}

pub fn as_shown(line: Str) -> Text? { viewed(line)?.text }
