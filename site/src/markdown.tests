// Names and notes are shown as they were typed. These tests write whole reports, so that they also
// find any text that gets into one without being escaped.
import ./markdown_viewer { Viewed, as_shown, viewed }
import ./report { report }
import ./rules/fixtures { add_barrier, add_setting, game, untest }
import ./rules/register { Register }
import ./sample { sample }

test "a button's name in angle brackets isn't taken for a tag, and so hidden" {
  var register = game([(1, 2)], 2)
  add_barrier(edit register, 10, :inside(2))
  register.barriers[0].name = "Mash <A> and *B*"
  expect report(register).lines().has(`### 1. Mash \<A\> and \*B\* (+1)`)
}

// How the sample's report gives these notes.
fn notes_line(notes: Str) -> Text {
  name = "Half a second to parry"
  var register = copy sample
  edit barrier = register.barriers.first_where(it => it.name == name) else panic("no such barrier")
  barrier.notes = notes
  lines = report(register).cut_text("{name} (+").1 else panic("it isn't ranked")
  lines.lines().first_where(line => line.starts_with("- Notes: ")) else panic("it has no notes")
}

test "a web address is in the file as it was typed, as a link to all of it" {
  expect notes_line("Clip: https://example.com/clips/duel_parry?v=2&t=30#end")
    == "- Notes: Clip: <https://example.com/clips/duel_parry?v=2&t=30#end>"
}

test "nothing beside an address becomes markup" {
  expect notes_line(
    "*not bold* <b>no tag</b> https://example.com/a_b_c and https://example.com/x><img src=y>"
  )
    == `- Notes: \*not bold\* \<b\>no tag\</b\> <https://example.com/a_b_c> and <https://example.com/x>\>\<img src=y\>`
}

// A game in which every name and note that the report prints is `words`.
fn worded(words: Str) -> Register {
  var register = game([(1, 2), (2, 3), (3, 4)], 4)
  add_barrier(edit register, 10, :inside(2))
  add_setting(edit register, 20, [3], [10])
  untest(edit register, 3)
  register.game = words
  for edit section in register.sections { section.name = words }
  (register.barriers[0].name, register.barriers[0].notes) = (words, words)
  (register.settings[0].name, register.setups[0].name) = (words, words)
  register
}

type Printable = u8 where 33 <= it <= 126

test "whatever names and notes say, a viewer shows them as they were typed" (
  first: List<Printable>,
  last: Printable,
) {
  start = "{each("", "1", "-")}{first.map(it => "{Char(it)}").join("")}{Char(last)}"
  expected = report(worded("WORDS"))
    .lines()
    .map(line => as_shown(line).map(shown => shown.replace("WORDS", "{start} end")))

  expect expected.all(line => line is not none)
  expect report(worded("{start}{each(" ", "\n", "\r", "\r\n")}end")).lines().map(as_shown)
    == expected
}

// Random text seldom spells an address or a code, so these are their parts.
table Scrap | text: Str {
  secure    | "https://"
  shouted   | "HTTP://"
  other     | "ftp://"
  web       | "www."
  host      | "example.com"
  mail      | "ann@"
  entity    | "&amp;"
  emoji     | ":smile:"
  picture   | "!"
  label     | "[clip]"
  opening   | "("
  closing   | ")"
  tag       | "<b>"
  stress    | "*_"
  code      | "`"
  slash     | "\\"
  space     | " "
  foreign   | "é”"
}

test "what looks like an address becomes a link or plain text, and no other markup" (
  scraps: List<Scrap>,
) {
  notes = "{each("", "!https://", "https://")}{scraps.map(it => it.text).join("")}."
  expect as_shown(notes_line(notes)) == "Notes: {notes}"
}

table Part | text: Str {
  path     | "/duel_parry"
  query    | "?v=2&t=30"
  anchor   | "#end"
  entity   | "&amp;t=1"
  brackets | "_(boss)"
  list     | "[]=*a*,~b~|$c$"
  sentence | ".a:b;c!d'e"
  inner    | "=http://www.a.org/@ann"
  foreign  | "/決闘%20"
  dash     | "-_"
}

test "an address in any name or note is linked whole, without the words around it" (
  parts: List<Part>,
) {
  address = "{each("https", "Http")}://example.com{parts.map(it => it.text).join("")}"
  (before, after) = each(("", ""), ("See (", "), twice"), ("“", "”"), ("Look!", "?! Or <"))
  expected = report(worded("WORDS")).lines().map(line => as_shown(line).map(text => Viewed {
    text: text.replace("WORDS", "{before}{address}{after}"),
    links: List.filled(text.split_text("WORDS").list().size - 1, address),
  }))

  expect report(worded("{before}{address}{after}")).lines().map(viewed) == expected
}
