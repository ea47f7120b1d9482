// A mouse on the sand, with Shift held and without.
import shading { vec2 }
import test_tabs
import /site/src/sim/places { old_oak, thyme }
import ./readings { counts, hint, timeline_label }
import ./tab { Viewport, open_wide }

with test_tabs

test "a drag over the crowd begins a new try, unless Shift is held" {
  set_time_limit(180s)
  tab = open_wide()
  seen = Viewport.of(tab)
  end = old_oak + vec2(F32(50.0 / seen.scale), 0)
  tab.type("Timeline", "8")
  tab.key_down("shift")
  seen.drag(old_oak, end)
  tab.key_up("shift")
  expect timeline_label(tab) == "Move 1, back at 2:00"

  seen.drag(old_oak, end)
  expect timeline_label(tab) == "Move 1 try 2, now at 2:00"
}

test "a click with Shift held lifts no roof" {
  set_time_limit(180s)
  tab = open_wide()
  tab.key_down("shift")
  Viewport.of(tab).tap(thyme)
  expect hint(tab) == "Tap to lift this roof." and counts(tab).waiting == 1997
}
