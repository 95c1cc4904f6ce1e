// Steps that the page tests share.
import test_tabs { BoundingBox, BrowserTab, css, open_tab, role }
import ./rules/file_format
import ./rules/register { Register }

// Opens the page in a browser that has saved this register.
pub fn open_with(register: Register, address: Str) -> BrowserTab {
  tab = open_tab(address)
  save_elsewhere(tab, register)
  tab.reload()
  tab
}

// An open page takes this for another tab's save.
pub fn save_elsewhere(tab: BrowserTab, register: Register) {
  tab.store(:unsent, "register", file_format.to_text(register))
}

pub fn saved(tab: BrowserTab) -> Register {
  text = tab.stored(:unsent, "register") else panic("nothing has been saved")
  file_format.from_text(text) else panic("what was saved can't be read")
}

pub fn go_to(tab: BrowserTab, screen: Str) { tab.click(role(:link, screen)) }

// Opens a record's form from one of Register's tables.
pub fn open_record(tab: BrowserTab, list: Str, name: Str) {
  tab.click(css("[role=tab]", showing: list))
  tab.click(css(".row-link", text: name))
}

pub fn choose_setup(tab: BrowserTab, name: Str) { tab.click(css(".setup", showing: name)) }

pub fn verdicts(tab: BrowserTab) -> List<Text> { tab.texts(css(".setup .tone-label")) }

// How far each setup gets, as in "7 of 13 passable".
pub fn counts(tab: BrowserTab) -> List<Text> { tab.texts(css(".setup small")) }

// The sections that the map draws in this tone.
pub fn drawn_as(tab: BrowserTab, tone: Str) -> List<Text> {
  tab.texts(css(".node[data-tone={tone}] .name"))
}

pub fn open_section(tab: BrowserTab, name: Str) { tab.click(css(".node", showing: name)) }

// Adds a record to one of a form's pickers.
pub fn pick(tab: BrowserTab, field: Str, option: Str) {
  tab.type(field, option)
  tab.click(role(:option, option))
}

pub fn holds(outer: BoundingBox, inner: BoundingBox) -> Bool {
  outer.x <= inner.x
    and inner.x + inner.width <= outer.x + outer.width
    and outer.y <= inner.y
    and inner.y + inner.height <= outer.y + outer.height
}

// Gives the window this size, and returns it for `is_seen`.
pub fn resize_window(tab: BrowserTab, width: Int, height: Int) -> BoundingBox {
  tab.resize(width, height)
  BoundingBox { x: 0.0, y: 0.0, width: F64(width), height: F64(height) }
}

// What stays in place as the page scrolls under it. A banner doesn't cover its own buttons.
const bars = ".shell > header, .shell > header nav, .preview:not(:focus-within)"

// All of the target is in the window, and in the `frame` that it scrolls in, and no bar covers it.
pub fn is_seen(tab: BrowserTab, target: Str, window: BoundingBox, frame: Str? = none) -> Bool {
  box = tab.bounding_box(target)
  if frame is some(selector) and not holds(tab.bounding_box(css(selector)), box) { return false }
  is_above_bars = tab.count(css(".record-form")) > 0
  holds(window, box)
    and (is_above_bars or tab.bounding_boxes(css(bars)).all(bar => not bar.overlaps(box)))
}
