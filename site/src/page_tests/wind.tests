// The Gust button, and the switch that lets the wind blow by itself.
import test_tabs { wait }
import /site/src/sim/places { clover, old_oak, thyme }
import ./readings { counts, no_roof_to_blow, roofs_seen }
import ./tab { Viewport, open_paused }

with test_tabs

// Roofs go on before any come off, since the last can't be lifted.
fn arrange_roofs(seen: Viewport, wanted: [Bool]) {
  for has_roof in [true, false] {
    roofs = roofs_seen(seen)
    for k, nest in [old_oak, thyme, clover] {
      if wanted[k] == has_roof and roofs[k] != has_roof { seen.tap(nest) }
    }
  }

  expect roofs_seen(seen) == wanted
}

test "Gust and its key say so when there's no roof to blow off" {
  set_time_limit(180s)
  tab = open_paused()

  // On the opening screen the upper right nest is already crowded, with 59 ants.
  tab.click("Gust")
  expect not tab.is_visible(no_roof_to_blow)
  tab.click("Gust")
  expect tab.is_visible(no_roof_to_blow) and roofs_seen(Viewport.of(tab)) == [false, false, true]

  wait(6s)
  expect not tab.is_visible(no_roof_to_blow)
  tab.press("g")
  expect tab.is_visible(no_roof_to_blow) and roofs_seen(Viewport.of(tab)) == [false, false, true]
}

test "however the roofs are, Gust either moves one or says that it can't, and never both" {
  set_time_limit(480s)
  tab = open_paused()
  tab.set_frame_rate(10)
  if each(false, true) {
    tab.click("Notebook")
    tab.click("Start over on new sand")
  }

  seen = Viewport.of(tab)
  for bits in 1..8 {
    roofs = [1, 2, 4].map(bit => (bits & bit) != 0)
    arrange_roofs(seen, roofs)
    tab.click("Gust")
    expect tab.is_visible(no_roof_to_blow) == (roofs_seen(seen) == roofs)
    wait(6s)
  }
}

test "the wind starts a move only while its switch is on" {
  set_time_limit(180s)
  tab = open_paused()
  tab.set_frame_rate(10)
  tab.click("Notebook")
  tab.click("Let the wind start each move")
  tab.click("Start over on new sand")
  tab.click("12×")
  wait(2s)
  expect counts(tab).sheltered == 2400

  tab.click("Notebook")
  tab.click("Let the wind start each move")
  wait(500ms)
  expect counts(tab).sheltered == 0
}
