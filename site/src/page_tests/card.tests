// What an ant's card tells of her.
import shading { vec2 }
import test_tabs { css, wait }
import /site/src/sim/places { far_corner, thyme }
import /site/src/sim/world { run_for }
import /site/src/viewer/session { opening_world }
import /site/src/viewer/story { name_of }
import ./tab { Viewport, lone_leader, open_paused, open_wide, play_for, tap_ant }

with test_tabs

test "tapping an ant tells her story, and her pair can be separated from her card" {
  set_time_limit(180s)
  (tab, world) = (open_paused(), opening_world())
  leader = lone_leader(world)
  Viewport.of(tab).tap(world.bodies[leader].at)

  ant = world.colony.ants[leader]
  lineage = world.bodies[leader].lineage else panic("a guide has one")
  family = world.tree.family_of(lineage) else panic("a guide has one")
  teacher =
    family.branches[family.branches[lineage.branch].teacher else panic("she was taught")].ant
  pupil = name_of(ant.tie.partner() else panic("she's leading"))
  expect tab.texts(css(".ant-card h2")) == [name_of(leader)]
  expect tab.texts(css(".doing")) == ["Leading {pupil}."]
  expect tab.texts(css(".landmarks")) == ["Remembers {ant.landmarks.size} landmarks."]
  expect tab.has_text(css(".helpers"), "Has lately met {ant.helpers.met_lately(world.now)} helper")
  expect tab.has_text(css(".kin"), "{family.pigment.title} family")
  expect tab.has_text(css(".kin"), "Learned from {name_of(teacher)},")

  tab.click("Separate them")
  play_for(tab, 1s)
  expect tab.texts(css(".doing")) == ["Waiting for {pupil}."]
  tab.click("Stop following")
  expect not tab.is_visible(css(".ant-card"))
}

test "a scout's card tells of her heirs, and whether she'd teach or carry as the slider stands" {
  set_time_limit(180s)
  tab = open_wide()
  Viewport.of(tab).tap(vec2(-2, 24))
  expect tab.texts(css(".ant-card h2, .helpers, .kin b, .kin p")) == [
    "Noresie",
    "Has lately met 5 helpers, so she'd now teach.",
    "Madder family",
    "She found the route herself.",
    "Has taught 5, and has 24 heirs in all.",
  ]

  for (quorum, choice) in [("6", "teach"), ("5", "carry")] {
    tab.type(css("#quorum"), quorum)
    expect tab.texts(css(".helpers")) == ["Has lately met 5 helpers, so she'd now {choice}."]
  }
}

test "a tapped bud tells who taught its ant, though she has since been taken on another move" {
  set_time_limit(180s)
  (tab, world) = (open_paused(), opening_world())
  seen = Viewport.of(tab)
  seen.tap(thyme)
  tab.set_frame_rate(10)
  tab.click("12×")
  wait(8s)
  tab.click("Pause")

  var tapped = 0
  family = world.tree.families.values().first_where(family => family.to == :thyme)
    else panic("there's one")
  for branch in family.branches {
    teacher = family.branches[branch.teacher else continue].ant
    seen.tap(branch.bud)

    // An ant who's walking over a bud is tapped first.
    if tab.texts(css(".ant-card h2")) != [name_of(branch.ant)] { continue }
    expect tab.texts(css(".kin b")) == ["{family.pigment.title} family"]
    expect tab.has_text(css(".kin"), "Learned from {name_of(teacher)},")
    tapped += 1
  }

  expect tapped >= 5
}

test "the families that a second open nest sends out have names of their own" {
  set_time_limit(180s)
  tab = open_paused()
  seen = Viewport.of(tab)
  seen.tap(thyme)
  tab.set_frame_rate(10)
  play_for(tab, 10s)

  var world = opening_world(), names = List<Text>()
  expect world.lift_roof(:thyme)
  run_for(edit world, 10)
  for _, family in world.tree.families {
    seen.tap(family.branches[0].bud)

    // An ant who's walking over a bud is tapped first.
    if tab.texts(css(".ant-card h2")) == [name_of(family.branches[0].ant)] {
      names.extend(tab.texts(css(".kin b")))
    }

    tab.press("escape")
  }

  expect Set.of(names).size == names.size and names.any(name => name.ends_with(" 2 family"))
}

test "a leader whose route is broken brings her pupil in, and then her card says that she rests" {
  set_time_limit(180s)
  tab = open_paused()
  seen = Viewport.of(tab)
  for pebble in [vec2(-51, -50), vec2(-33, -55)] { seen.drag(pebble, far_corner) }
  tap_ant(tab, "Fenilia")
  expect tab.texts(css(".doing, .landmarks")) == ["Leading Galilie.", "Remembers 8 landmarks."]

  tab.set_frame_rate(10)
  tab.click("12×")
  wait(2s)
  expect tab.has_text(css(".doing"), "Galilie")
  expect tab.texts(css(".landmarks")) == ["Remembers 6 landmarks."]
  wait(1.8s)
  expect tab.texts(css(".doing, .landmarks")) == ["Resting under a roof.", "Remembers 0 landmarks."]
}
