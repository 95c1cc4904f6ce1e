// Writes Markdown from plain text, so that nothing in a name or a note is taken for markup.

pub type Block =
  | heading(level: Size, text: Text)
  | paragraph(Text)
  | bullets(List<Text>)
  | steps(List<Text>)

pub fn write(blocks: [Block]) -> Text { blocks.map(written).join("\n\n") + "\n" }

fn written(block: Block) -> Text {
  match block {
    :heading(level, text) => "{"#".repeat(level)} {escaped(text)}"
    :paragraph(text) => own_line(text)
    :bullets(points) => points.map(point => "- {own_line(point)}").join("\n")
    :steps(steps) => List.filled_by(steps.size, at => "{at + 1}. {own_line(steps[at])}").join("\n")
  }
}

// At the start of a line, "-", "+" or "1." would begin a list, and spaces would begin code.
fn own_line(text: Str) -> Text {
  line = escaped(text.trim())
  at = line.bytes.skip(0, digits)
  if line.bytes.get(at) is some('-' | '+' | '.' | ')') {
    "{line[..at]}\\{line[at..]}"
  } else {
    line
  }
}

const digits = ascii_set("0123456789")

fn escaped(text: Str) -> Text {
  var line = ""
  for char in text.replace("\r\n", "\n").chars {
    if char is '\\' | '`' | '*' | '_' | '[' | ']' | '<' | '>' | '#' | '&' | '~' | '|' | '$' {
      line.push('\\')
    }

    line.push_char(if char is '\n' | '\r' { ' ' } else { char })
  }

  line
}
