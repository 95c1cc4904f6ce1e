import ./rules/fixtures { add_barrier, add_setting, along, game, random_games, untest }
import ./rules/model { verdict, walked }
import ./rules/planning_games { drawn_game, marked }
import ./sample { sample }

test "the report has each setup's verdict, what's untested and the ranking" {
  var register = game([(1, 2), (2, 3), (3, 4)], 4)
  add_barrier(edit register, 10, :inside(2))
  add_setting(edit register, 20, [3], [10])
  untest(edit register, 3)
  register.barriers[0].notes = "Seen twice.\nBuild 12."
  expect report(register) == """
    # Access report: Test

    ## How far each setup gets

    ### No sound: Can't finish

    Barriers close every route to an ending.

    - Passable sections: 1 of 4
    - S3: Cut off
    - Stopped by “B10” (S2). “W20” would get around it, but it's switched on in S3, which this setup can't get through.
    - Untested: S3

    ## What to fix so that each setup can finish

    ### For No sound: 1 fix

    No plan is shorter.

    1. “B10” (S2). Essential for No sound.

    - No sound: Retest S2. Once that passes: Not confirmed, because other sections are still untested.

    ## Open barriers, by the sections that a fix would unlock

    A section counts once for each setup that gains it.

    ### 1. B10 (+3)

    - Where: S2
    - Demands: Hearing
    - Essential for No sound
    - Notes: Seen twice. Build 12.
    - No sound +3. Passable once retested: S2. Open, pending tests: S3 and S4.

    """
}

fn plans_part(register: Register) -> List<Text> {
  after = report(register).cut_text("can finish\n").1 else panic("it has no plans")
  after.cut_text("## Open").0.lines().filter(line => not line.is_empty()).map(line => "{line}")
}

test "the report has the sample's plans" {
  expect plans_part(sample).filter(line => line.starts_with("#") or line.contains(". “")) == [
    "### All together: 4 fixes",
    "1. “Options aren't narrated” (Options menu). Needed by Without sight.",
    "2. “Pause wheel needs two hands” (Pause menu). Needed by One-handed.",
    "3. “Half a second to parry” (Keeper's duel). Needed by Low dexterity. Essential for Low dexterity.",
    "4. “Gears give no audio cue” (Clockwork hall). Needed by Without sight. Essential for Without sight.",
    "### For One-handed: 1 fix",
    "1. “Pause wheel needs two hands” (Pause menu).",
    "### For Without sound: Needs no fixes",
    "### For Without sight: 2 fixes",
    "1. “Options aren't narrated” (Options menu).",
    "2. “Gears give no audio cue” (Clockwork hall). Essential for Without sight.",
    "### For Color-blind: Needs no fixes",
    "### For Low dexterity: 1 fix",
    "1. “Half a second to parry” (Keeper's duel). Essential for Low dexterity.",
  ]
}

test "the report says which marks leave a setup with no plan" {
  lines = plans_part(marked(sample, ["Half a second to parry", "Mash to reel in"]))
  expect lines[1].ends_with("It leaves out Low dexterity, which has no plan.")
  expect lines[lines.size - 3..] == [
    "### For Low dexterity: No plan",
    "Barriers that are marked “Won't fix” close every route. It would have a plan if the mark came off this one:",
    "- “Half a second to parry” (Won't fix) (Keeper's duel)",
  ]
}

test "a plan whose search was cut short says that a shorter one may exist, and no other does" {
  set_time_limit(120s)
  lines = plans_part(drawn_game(0, 150, 8))
  expect lines[0].starts_with("### All together") and lines[1].contains("A shorter plan may exist")
  expect lines.count(line => line.contains("may exist")) == 1
  expect lines.count(line => line == "No plan is shorter.") == 10
}

test "the report doesn't say that a barred way back stops anyone" {
  var register = game([(1, 2), (2, 3), (2, 1)], 3)
  add_barrier(edit register, 10, along(2, 1))
  expect report(register).lines().filter(line => line.contains("“B10”"))
    == ["- Barred, but there's another way: “B10” (S2 → S1). No setting gets around it."]
}

test "the report has the model's verdict and count for each setup" (seed: u64) {
  for register in random_games(seed) {
    lines = report(register).lines().map(line => "{line}")
    expect lines.filter(line => line.starts_with("### P"))
      == register.setups.map(setup => "### {setup.name}: {verdict(register, setup)}")
    expect lines.filter(line => line.starts_with("- Passable sections")) == register.setups.map(
      setup => "- Passable sections: {walked(register, setup, :tested_only).size} of 7"
    )
  }
}

test "a button's name in angle brackets isn't taken for a tag, and so hidden" {
  var register = game([(1, 2)], 2)
  add_barrier(edit register, 10, :inside(2))
  register.barriers[0].name = "Mash <A> and *B*"
  expect report(register).lines().has(`### 1. Mash \<A\> and \*B\* (+1)`)
}

fn notes_line(notes: Str) -> Text {
  var register = copy sample
  register.barriers[11].notes = notes
  lines = report(register).cut_text("Half a second to parry (+").1 else panic("it isn't ranked")
  lines.lines().first_where(line => line.starts_with("- Notes: ")) else panic("it has no notes")
}

test "a web address is in the file as it was typed, as a link to all of it" {
  expect notes_line("Clip: https://example.com/clips/duel_parry?v=2&t=30#end")
    == "- Notes: Clip: <https://example.com/clips/duel_parry?v=2&t=30#end>"
}

test "nothing beside an address becomes markup" {
  expect notes_line(
    "*not bold* <b>no tag</b> https://example.com/a_b_c and https://example.com/x><img src=y>"
  )
    == `- Notes: \*not bold\* \<b\>no tag\</b\> <https://example.com/a_b_c> and <https://example.com/x>\>\<img src=y\>`
}

// A game in which every name and note that the report prints is `words`.
fn worded(words: Str) -> Register {
  var register = game([(1, 2), (2, 3), (3, 4)], 4)
  add_barrier(edit register, 10, :inside(2))
  add_setting(edit register, 20, [3], [10])
  untest(edit register, 3)
  register.game = words
  for edit section in register.sections { section.name = words }
  (register.barriers[0].name, register.barriers[0].notes) = (words, words)
  (register.settings[0].name, register.setups[0].name) = (words, words)
  register
}

// What a Markdown viewer makes of a line. Each link goes to just the address that it shows.
data Viewed { text: Text = "", links: List<Text> = [] }

// It's none if some viewer might find any other markup there, or guess at a link of its own.
fn viewed(line: Str) -> Viewed? {
  (marker, rest) = line.cut(' ')
  var text = if marker is "#" | "##" | "###" | "-" { rest else "" } else { line }
  var shown = Viewed {}, may_open_list = marker == "-"
  while text.chars.first() is some(char) {
    if link_at(text) is some((address, size)) {
      shown.text.add(address)
      shown.links.push(address)
      text = text[size..]
    } else if char == '\\' {
      if text.bytes.get(1) is not some('!'..='/' | ':'..='@' | '['..='`' | '{'..='~') {
        return none
      }

      shown.text.add(text[1..2])
      text = text[2..]
    } else {
      if may_be_markup(text) or (may_open_list and char is '-' | '+' | '.' | ')') { return none }
      shown.text.push_char(char)
      text = text[char.utf8_size()..]
    }

    may_open_list = may_open_list and char.is_digit()
  }

  shown
}

const word_bytes = ascii_set_where(c => c is 'a'..='z' | 'A'..='Z' | '0'..='9' | '#' | '+' | '-')

// Whether it begins with a word between these two marks, as in "&amp;" or ":smile:".
fn begins_with_code(text: [u8], first: u8, last: u8) -> Bool {
  if text.first() != first { return false }
  end = text.skip(1, word_bytes)
  end > 1 and text.get(end) == last
}

fn may_be_markup(text: Str) -> Bool {
  "`*_[]<>#&~|$@\r".bytes.has(text[0])
    or ["![", "://", "www."].any(it => text.lower_ascii().starts_with(it))
    or begins_with_code(text, ':', ':')
}

// The address of a link that the text begins with, and how long that link is.
fn link_at(text: Str) -> (Str, Int)? {
  is_code = text.starts_with("[`")
  address = if is_code { text[2..].cut('`').0 } else { (try text.strip_prefix("<")).cut('>').0 }
  link = if is_code { "[`{address}`](<{address.replace("&", "&amp;")}>)" } else { "<{address}>" }

  // Some viewers read "&amp;" in an address as "&", unless it's shown as code.
  has_entity =
    List.filled_by(address.size, at => begins_with_code(address.bytes[at..], '&', ';')).has(true)
  is_sound = ["http://", "https://"].any(it => address.lower_ascii().starts_with(it))
    and not address.chars.any(it => it is '<' | '>' | '\\' | '\0'..=' ')
    and (is_code or not has_entity)
  if is_sound and text.starts_with(link) { (address, link.size) } else { none }
}

fn as_shown(line: Str) -> Text? { viewed(line)?.text }

type Printable = u8 where 33 <= it <= 126

test "whatever names and notes say, a viewer shows them as they were typed" (
  first: List<Printable>,
  last: Printable,
) {
  start = "{each("", "1", "-")}{first.map(it => "{Char(it)}").join("")}{Char(last)}"
  expected = report(worded("WORDS"))
    .lines()
    .map(line => as_shown(line).map(shown => shown.replace("WORDS", "{start} end")))

  expect expected.all(line => line is not none)
  expect report(worded("{start}{each(" ", "\n", "\r", "\r\n")}end")).lines().map(as_shown)
    == expected
}

// Random text seldom spells an address or a code, so these are their parts.
table Scrap | text: Str {
  secure    | "https://"
  shouted   | "HTTP://"
  other     | "ftp://"
  web       | "www."
  host      | "example.com"
  mail      | "ann@"
  entity    | "&amp;"
  emoji     | ":smile:"
  picture   | "!"
  label     | "[clip]"
  opening   | "("
  closing   | ")"
  tag       | "<b>"
  stress    | "*_"
  code      | "`"
  slash     | "\\"
  space     | " "
  foreign   | "é”"
}

test "nor is anything but a link made of what looks like an address" (scraps: List<Scrap>) {
  notes = "{each("", "!https://", "https://")}{scraps.map(it => it.text).join("")}."
  expect as_shown(notes_line(notes)) == "Notes: {notes}"
}

table Part | text: Str {
  path     | "/duel_parry"
  query    | "?v=2&t=30"
  anchor   | "#end"
  entity   | "&amp;t=1"
  brackets | "_(boss)"
  list     | "[]=*a*,~b~|$c$"
  sentence | ".a:b;c!d'e"
  inner    | "=http://www.a.org/@ann"
  foreign  | "/決闘%20"
  dash     | "-_"
}

test "an address in any name or note is linked whole, without the words around it" (
  parts: List<Part>,
) {
  address = "{each("https", "Http")}://example.com{parts.map(it => it.text).join("")}"
  (before, after) = each(("", ""), ("See (", "), twice"), ("“", "”"), ("Look!", "?! Or <"))
  expected = report(worded("WORDS")).lines().map(line => as_shown(line).map(text => Viewed {
    text: text.replace("WORDS", "{before}{address}{after}"),
    links: List.filled(text.split_text("WORDS").list().size - 1, address),
  }))

  expect report(worded("{before}{address}{after}")).lines().map(viewed) == expected
}
