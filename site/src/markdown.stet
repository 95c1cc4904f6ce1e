// Writes Markdown from plain text, so that nothing in a name or a note is taken for markup. Only a
// web address is, and becomes a link.

pub type Block =
  | heading(level: Size, text: Text)
  | paragraph(Text)
  | bullets(List<Text>)
  | steps(List<Text>)

pub fn write(blocks: [Block]) -> Text { blocks.map(written).join("\n\n") + "\n" }

fn written(block: Block) -> Text {
  match block {
    :heading(level, text) => "{"#".repeat(level)} {escaped(text)}"
    :paragraph(text) => own_line(text)
    :bullets(points) => points.map(point => "- {own_line(point)}").join("\n")
    :steps(steps) => List.filled_by(steps.size, at => "{at + 1}. {own_line(steps[at])}").join("\n")
  }
}

// At the start of a line, "-", "+" or "1." would begin a list, and spaces would begin code.
fn own_line(text: Str) -> Text {
  line = escaped(text.trim())
  at = line.bytes.skip(0, digits)
  if line.bytes.get(at) is some('-' | '+' | '.' | ')') {
    "{line[..at]}\\{line[at..]}"
  } else {
    line
  }
}

const digits = ascii_set("0123456789")

fn escaped(text: Str) -> Text {
  line = text.replace("\r\n", " ").replace("\r", " ").replace("\n", " ")
  var out = "", at = 0
  while line[at..].chars.first() is some(char) {
    if address_at(line[at..]) is some(address) {
      out.add(link(address))
      at += address.size
    } else {
      if may_be_markup(line[..at], char, line[at + char.utf8_size()..]) { out.push('\\') }
      out.push_char(char)
      at += char.utf8_size()
    }
  }

  out
}

const emoji_name = ascii_set_where(c => c is 'a'..='z' | 'A'..='Z' | '0'..='9' | '_' | '+' | '-')

// Viewers also make links of their own from "ann@a.org", "www.a.org" and "ftp://a.org", and a
// picture from ":smile:", or from a link that follows "!".
fn may_be_markup(before: [u8], char: Char, after: Str) -> Bool {
  match char {
    '\\' | '`' | '*' | '_' | '[' | ']' | '<' | '>' | '#' | '&' | '~' | '|' | '$' | '@' => true
    '.' => before[max(0, before.size - 3)..].equals_no_case_ascii("www")
    ':' => after.starts_with("//") or after.bytes.get(after.bytes.skip(0, emoji_name)) == ':'
    '!' => address_at(after) is not none
    else => false
  }
}

// The web address that the text begins with, by the rule in README.md. A name may be followed by
// the report's own punctuation, which that rule leaves out too.
fn address_at(text: Str) -> Str? {
  scheme = try ["http://", "https://"].first_where(
    it => text.first_bytes(it.size).equals_no_case_ascii(it)
  )

  var at = scheme.size, end = scheme.size, open = 0
  for char in text[scheme.size..].chars {
    if is_never_in_address(char) or (char == ')' and open == 0) { break }
    if char == '(' { open += 1 } else if char == ')' { open -= 1 }
    at += char.utf8_size()
    if char is not '.' | ',' | ':' | ';' | '!' | '?' | '\'' | '’' { end = at }
  }

  if end == scheme.size { none } else { text[..end] }
}

fn is_never_in_address(char: Char) -> Bool {
  char.is_space() or char.is_unsafe_to_print() or char is '<' | '>' | '"' | '“' | '”' | '`' | '\\'
}

// Nothing can be escaped between angle brackets, and some viewers read "&amp;" there as "&". So an
// address that might have such a code is shown as code.
fn link(address: Str) -> Text {
  if address.cut('&').1 is some(rest) and rest.has(';') {
    "[`{address}`](<{address.replace("&", "&amp;")}>)"
  } else {
    "<{address}>"
  }
}
