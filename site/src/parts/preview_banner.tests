// A preview's banner mustn't get in the way of the screen that it's about.
import test_tabs { BrowserTab, css, open_tab }
import ../helpers { go_to, holds, is_seen, resize_window }

with test_tabs

test "at 400% zoom, a preview hides no setup or section, and can be ended" {
  set_time_limit(120s)
  (first, preview, screen) = each(
    ("plans", "Preview plan: All together", "Trace"),
    ("fixes", "Preview fix: Pause wheel needs two hands", "Trace"),
    ("plans", "Preview plan: All together", "Fixes"),
  )
  tab = open_tab("/?screen={first}")
  window = resize_window(tab, 320, 256)
  tab.press_in(preview, "enter")
  go_to(tab, screen)
  expect tab.bounding_box(css("strong", text: "Previewing as if fixed")).y < 100.0

  for (start, count) in [("li:first-child > .setup", 5), ("#section-1", 13)] {
    if tab.count(css(start)) == 0 { continue }
    tab.focus(css(start))
    for _ in 0..count {
      expect is_seen(tab, css(":focus"), window)
      tab.press("tab")
    }
  }

  tab.focus(css(".chips > :last-child"))
  tab.press("tab")
  expect tab.is_focused("End preview") and is_seen(tab, css(":focus"), window)
  if each(true, false) { tab.press("enter") } else { tab.click("End preview") }
  expect tab.count(css(".preview")) == 0
}

// Whether the window says, just now, that this is a preview.
fn says_preview(tab: BrowserTab) -> Bool {
  header = tab.bounding_box(css(".shell > header"))
  tab.bounding_box(css(".preview")).y >= header.y + header.height
    or tab.has_text(css(".shell > header"), "Preview")
}

test "on any screen and in any window, a preview says so, and covers nothing that's being read" {
  set_time_limit(120s)
  (width, height) = each((320, 256), (640, 400), (1280, 300), (360, 740), (800, 600), (1280, 600))
  tab = open_tab("/?screen=plans")
  window = resize_window(tab, width, height)
  tab.press_in("Preview plan: All together", "enter")
  for (screen, last) in [
    ("Plans", "Preview plan: Low dexterity"),
    ("Fixes", "Preview fix: Mash to reel in"),
    ("Trace", "First light: Unconfirmed"),
  ] {
    go_to(tab, screen)
    tab.focus(last)
    expect says_preview(tab)
    banner = tab.bounding_box(css(".preview"))
    expect banner.y < 0.0 or banner.height < F64(height) / 3.0

    // Going back up the page brings the focus in from under the banner.
    for _ in 0..8 {
      tab.press("shift+tab")
      expect tab.count(css("main :focus")) == 0 or is_seen(tab, css(":focus"), window)
    }
  }
}

test "under 576 pixels the banner scrolls away and the header says Preview, and from there it stays" {
  set_time_limit(120s)
  (height, is_pinned, brand) = each((575, false, "Preview"), (576, true, "Barrier Register"))
  tab = open_tab("/?screen=fixes")
  window = resize_window(tab, 1280, height)
  expect tab.texts(css(".brand")) == ["Barrier Register"]
  tab.click("Preview fix: Mash to reel in")
  tab.scroll_by(css("#ranked li:last-child"), 0.0, 400.0)
  expect holds(window, tab.bounding_box(css(".preview"))) == is_pinned
  expect tab.texts(css(".brand")) == [brand]
}

test "a panel that stays beside a long screen stays below the banner, however tall that is" {
  set_time_limit(120s)
  tab = open_tab("/?screen=plans")
  tab.click("Preview plan: All together")
  for (screen, panel, widths) in [
    ("Trace", ".side-panel", [1280, 800]),
    ("Fixes", "aside", [1280, 1100]),
  ] {
    for width in widths {
      tab.resize(width, 600)
      go_to(tab, screen)
      tab.scroll_by(css(".preview strong"), 0.0, 200.0)
      expect not tab.bounding_box(css(".preview")).overlaps(tab.bounding_box(css(panel)))
    }
  }
}
