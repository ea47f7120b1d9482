// The counts and the headline.
import shading { vec2 }
import test_tabs { becomes_true, css, wait }
import /site/src/sim/census { Census }
import /site/src/sim/places { far_corner, old_oak }
import /site/src/viewer/session { opening_world }
import ./readings { counts, headline, roofs_seen }
import ./tab { Viewport, open_paused }

with test_tabs

const nobody_knows = "Nobody knows the way. Scouts need scattered pebbles to learn one."

test "the page shows the census, and brushing and the sliders change it" {
  set_time_limit(180s)
  (tab, census) = (open_paused(), Census.of(opening_world()))
  expect tab.texts(css(".census dt"))
    == ["No roof", "Out alone", "In lessons", "In carries", "Sheltered"]
  expect counts(tab) == census

  // A count's class gives it its color.
  expect ["waiting", "running", "teaching", "carrying", "sheltered"].flat_map(
    kind => tab.texts(css(".census .{kind} dd"))
  ) == ["1,997", "57", "214", "72", "60"]
  expect tab.is_visible("Guides who have met enough helpers have begun to carry.")

  seen = Viewport.of(tab)
  for x in -80..80 by 16 { seen.drag(vec2(F32(x), -104), vec2(F32(x), 100)) }
  expect counts(tab).in_carries < census.in_carries

  tab.type(css("#quorum"), "0")
  tab.type(css("#patience"), "9")
  expect tab.texts(css(".sliders b")) == ["0 helpers", "9 s"]
  tab.set_frame_rate(10)
  tab.click("12×")
  wait(6s)
  expect counts(tab).in_lessons == 0 and counts(tab).sheltered > 500
}

test "the headline says that it's slow while guides always carry, and some ants have no roof" {
  set_time_limit(180s)
  tab = open_paused()
  tab.type(css("#quorum"), "0")
  expect headline(tab) == "Guides always carry now, so they gain no helpers. That's slow."
  for width in [390, 701, 740, 939, 940, 900] {
    tab.resize(width, 620)
    expect not tab.overflows_horizontally(css(".masthead p"))
  }

  tab.type(css("#quorum"), "8")
  expect headline(tab) == "Guides who have met enough helpers have begun to carry."
  tab.type(css("#quorum"), "0")
  Viewport.of(tab).tap(old_oak)
  expect headline(tab) == "The last ants are on their way in."
}

test "the headline says when a heap has left nobody knowing the way, and the notebook undoes it" {
  set_time_limit(960s)
  (tab, world) = (open_paused(), opening_world())
  seen = Viewport.of(tab)
  for pebble in world.terrain.pebbles.all { seen.drag(pebble.at, far_corner) }
  tab.set_frame_rate(10)
  tab.click("12×")
  expect becomes_true(20s, () => headline(tab) == nobody_knows)

  tab.click("Pause")
  tab.click("Notebook")
  figures = css(".census dd, .sliders b, .notebook td")
  before = tab.texts(figures)
  tab.click("Put the pebbles back")
  expect tab.texts(figures) == before
  tab.click("Close")
  expect roofs_seen(seen) == [false, true, true]
  for pebble in world.terrain.pebbles.all[..10] {
    seen.point_at(pebble.at)
    expect tab.has_text(css(".hint"), "Nudge this pebble")
  }

  tab.click("Play")
  expect becomes_true(2.5s, () => headline(tab) != nobody_knows)
}
