// A preview's banner mustn't get in the way of the screen that it's about.
import test_tabs { BrowserTab, css, open_tab, role }

with test_tabs

// What has the focus is in the window from top to bottom, clear of the bars and the banner.
fn is_focus_seen(tab: BrowserTab, window_height: Int) -> Bool {
  box = tab.bounding_box(css(":focus"))
  covers =
    tab.bounding_boxes(css(".shell > header, .shell > header nav, .preview:not(:focus-within)"))
  0.0 <= box.y
    and box.y + box.height <= F64(window_height)
    and covers.all(cover => not cover.overlaps(box))
}

test "at 400% zoom, a preview hides no setup or section, and can be ended" {
  set_time_limit(120s)
  (first, preview, screen) = each(
    ("plans", "Preview plan: All together", "Trace"),
    ("fixes", "Preview fix: Pause wheel needs two hands", "Trace"),
    ("plans", "Preview plan: All together", "Fixes"),
  )
  tab = open_tab("/?screen={first}")
  tab.resize(320, 256)
  tab.press_in(preview, "enter")
  tab.click(role(:link, screen))
  expect tab.bounding_box(css("strong", text: "Previewing as if fixed")).y < 100.0

  for (start, count) in [("li:first-child > .setup", 5), ("#section-1", 13)] {
    if tab.count(css(start)) == 0 { continue }
    tab.focus(css(start))
    for _ in 0..count {
      expect is_focus_seen(tab, 256)
      tab.press("tab")
    }
  }

  tab.focus(css(".chips > :last-child"))
  tab.press("tab")
  expect tab.is_focused("End preview") and is_focus_seen(tab, 256)
  if each(true, false) { tab.press("enter") } else { tab.click("End preview") }
  expect tab.count(css(".preview")) == 0
}
