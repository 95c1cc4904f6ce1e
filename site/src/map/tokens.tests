// Where the barriers' tokens are drawn on the map.
import test_tabs { BrowserTab, css, role, wait }
import ../helpers { open_with }
import ../rules/fixtures { add_barrier, add_setting, along, game }

with test_tabs

fn token(name: Str) -> Text { css(".map .pip[data-tip='{name}']") }

test "where two connections cross, each has a token of its own, which the pointer finds" {
  set_time_limit(120s)
  var register = game([(1, 2), (1, 3), (2, 4), (2, 5), (3, 4), (3, 5), (4, 6), (5, 6)], 6)
  for at, name in ["Title", "Forest", "Desert", "Castle", "Mine", "End"] {
    register.sections[at].name = name
  }

  add_barrier(edit register, 10, along(2, 5))
  add_barrier(edit register, 11, along(3, 4))
  add_setting(edit register, 20, [1], [11])
  (register.barriers[0].name, register.barriers[1].name) = ("Echo door", "Spoken password")
  tab = open_with(register, "/")
  expect not tab.bounding_box(token("Echo door"))
    .overlaps(tab.bounding_box(token("Spoken password")))
  for (name, tone) in [("Echo door", "bad"), ("Spoken password", "good")] {
    expect tab.attribute(token(name), "data-tone") == tone
    tab.hover(token(name))
    wait(1s)
    expect tab.texts(role(:tooltip)) == [name]
  }
}
