// What stays in view in a form, in windows that are too short for it.
import test_tabs { BrowserTab, css, open_tab, role }
import ../helpers { open_record }

with test_tabs

const focused = ".fields :focus"

fn open_register(width: Int, height: Int) -> BrowserTab {
  tab = open_tab("/?screen=register")
  tab.resize(width, height)
  tab
}

// All of the target is in the part of `frame` that shows, and that's in the window.
fn is_within(tab: BrowserTab, target: Str, frame: Str, height: Int) -> Bool {
  (inner, outer) = (tab.bounding_box(target), tab.bounding_box(css(frame)))
  0.0 <= outer.y <= inner.y and inner.y + inner.height <= outer.y + outer.height <= F64(height)
}

// It's in the dialog, and clear of the fields.
fn is_pinned(tab: BrowserTab, target: Str, height: Int) -> Bool {
  is_within(tab, target, ".record-form", height)
    and not tab.bounding_box(target).overlaps(tab.bounding_box(css(".fields")))
}

fn shows_buttons(tab: BrowserTab, height: Int) -> Bool {
  is_pinned(tab, "Save", height) and is_pinned(tab, "Cancel", height)
}

// Tabs through the rest of the fields, and returns how many stops there were.
fn check_each_field(tab: BrowserTab, height: Int) -> Int {
  var stops = 0
  while tab.count(css(focused)) == 1 {
    expect is_within(tab, css(focused), ".fields", height) and shows_buttons(tab, height)
    stops += 1
    tab.press("tab")
  }

  stops
}

test "a barrier's Save and Cancel are in view, and cover neither Notes nor Won't fix" {
  set_time_limit(120s)
  tab = open_register(each(1280, 390), 800)
  open_record(tab, "Barriers", "Half a second to parry")
  expect shows_buttons(tab, 800)
  for _ in 0..4 { tab.press("tab") }
  for field in [css("textarea"), role(:checkbox, "Won't fix")] {
    tab.press("tab")
    expect tab.is_focused(field) and is_within(tab, field, ".fields", 800)
    expect shows_buttons(tab, 800)
  }
}

test "every form shows its buttons, and all of the field that has the focus" {
  set_time_limit(240s)
  (width, height) = each((800, 360), (360, 640))
  tab = open_register(width, height)
  records = [
    ("Barriers", "Half a second to parry", 7),
    ("Sections", "Harbor town", 5),
    ("Settings", "Sound captions", 3),
    ("Play setups", "One-handed", 15),
  ]
  for (list, name, fields) in records {
    open_record(tab, list, name)
    expect check_each_field(tab, height) >= fields
    tab.click("Cancel")
  }

  tab.click("Rename the game")
  expect check_each_field(tab, height) == 1
}

test "a warning and a refusal are in view with Save, and don't hide the field that has the focus" {
  set_time_limit(120s)
  tab = open_register(360, 560)
  open_record(tab, "Play setups", "One-handed")
  tab.type("Name", "Color-blind")
  tab.focus("Flashing lights")
  for (key, notice) in [("space", ".alert.warning"), ("enter", ".alert.danger")] {
    tab.press(key)
    expect is_pinned(tab, css(notice), 560) and shows_buttons(tab, 560)
    expect tab.is_focused("Flashing lights") and is_within(tab, css(focused), ".fields", 560)
  }
}

test "a toast covers no part of a form" {
  set_time_limit(120s)
  tab = open_register(each(1280, 390), 800)
  tab.click("Play setups (5)")
  tab.click("Duplicate: One-handed")
  tab.click("Two hands")
  tab.click("Save")
  open_record(tab, "Barriers", "Rowing needs both triggers")
  toast = tab.bounding_box(css(".toast"))
  expect toast.y >= 0.0 and not toast.overlaps(tab.bounding_box(css(".record-form")))
  expect shows_buttons(tab, 800)
}
