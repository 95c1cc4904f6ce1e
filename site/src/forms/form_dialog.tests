// What stays in view in a form, in windows that are too short for it.
import test_tabs { BoundingBox, BrowserTab, css, open_tab, role }
import ../helpers { is_seen, open_record, resize_window }

with test_tabs

const focused = ".fields :focus"

// It's seen in the dialog, and is clear of the fields.
fn is_pinned(tab: BrowserTab, target: Str, window: BoundingBox) -> Bool {
  is_seen(tab, target, window, frame: ".record-form")
    and not tab.bounding_box(target).overlaps(tab.bounding_box(css(".fields")))
}

// The dialog fits the window, with its Save and Cancel.
fn shows_buttons(tab: BrowserTab, window: BoundingBox) -> Bool {
  [".record-form", ".fields"].all(part => is_seen(tab, css(part), window))
    and ["Save", "Cancel"].all(button => is_pinned(tab, button, window))
}

// Tabs through the rest of the fields, and returns how many stops there were.
fn check_each_field(tab: BrowserTab, window: BoundingBox) -> Int {
  var stops = 0
  while tab.count(css(focused)) == 1 {
    expect is_seen(tab, css(focused), window, frame: ".fields") and shows_buttons(tab, window)
    stops += 1
    tab.press("tab")
  }

  stops
}

test "a barrier's Save and Cancel are in view, and cover neither Notes nor Won't fix" {
  set_time_limit(120s)
  tab = open_tab("/?screen=register")
  window = resize_window(tab, each(1280, 390), 800)
  open_record(tab, "Barriers", "Half a second to parry")
  expect shows_buttons(tab, window)
  for _ in 0..4 { tab.press("tab") }
  for field in [css("textarea"), role(:checkbox, "Won't fix")] {
    tab.press("tab")
    expect tab.is_focused(field) and is_seen(tab, field, window, frame: ".fields")
    expect shows_buttons(tab, window)
  }
}

test "every form shows its buttons, and all of the field that has the focus" {
  set_time_limit(240s)
  (width, height) = each((800, 360), (360, 640))
  tab = open_tab("/?screen=register")
  window = resize_window(tab, width, height)
  records = [
    ("Barriers", "Half a second to parry", 7),
    ("Sections", "Harbor town", 5),
    ("Settings", "Sound captions", 3),
    ("Play setups", "One-handed", 15),
  ]
  for (list, name, fields) in records {
    open_record(tab, list, name)
    expect check_each_field(tab, window) >= fields
    tab.click("Cancel")
  }

  tab.click("Rename the game")
  expect check_each_field(tab, window) == 1
}

test "a warning and a refusal are in view with Save, and don't hide the field that has the focus" {
  set_time_limit(120s)
  tab = open_tab("/?screen=register")
  window = resize_window(tab, 360, 560)
  open_record(tab, "Play setups", "One-handed")
  tab.type("Name", "Color-blind")
  tab.focus("Flashing lights")
  for (key, notice) in [("space", ".alert.warning"), ("enter", ".alert.danger")] {
    tab.press(key)
    expect is_pinned(tab, css(notice), window) and shows_buttons(tab, window)
    expect tab.is_focused("Flashing lights")
      and is_seen(tab, css(focused), window, frame: ".fields")
  }
}

test "a toast covers no part of a form" {
  set_time_limit(120s)
  tab = open_tab("/?screen=register")
  window = resize_window(tab, each(1280, 390), 800)
  tab.click("Play setups (5)")
  tab.click("Duplicate: One-handed")
  tab.click("Two hands")
  tab.click("Save")
  open_record(tab, "Barriers", "Rowing needs both triggers")
  toast = tab.bounding_box(css(".toast"))
  expect toast.y >= 0.0 and not toast.overlaps(tab.bounding_box(css(".record-form")))
  expect shows_buttons(tab, window)
}
