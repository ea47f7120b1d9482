// What the GPU draws, and what the page does without one.
import shading { Vec2, vec2 }
import test_tabs { becomes_true, css, open_tab, wait }
import /site/src/sim/places { clover, old_oak, thyme }
import /site/src/viewer/session { opening_world }
import ./readings { counts, no_roof_to_blow }
import ./tab {
  Viewport, brightness, is_dark, is_mica, is_near, is_sand, lone_leader, loneliest, open_paused,
  play_for, redraw, trunks_seen, zoom_in_on,
}

with test_tabs

// How many of ten places across a nest have an ant on them.
fn crowding(seen: Viewport, center: Vec2) -> Int {
  List.filled_by(10, k => seen.color_at(center + vec2(F32(k) * 3 - 15, 4))).count(is_dark)
}

test "the first screen has moss, pebbles, roofs, a crowded nest and a colored tree" {
  set_time_limit(180s)
  (tab, world) = (open_paused(), opening_world())
  redraw(tab)
  seen = Viewport.of(tab)
  moss = seen.color_at(vec2(180, 108))
  expect moss.g > moss.r and moss.r < 110
  for pebble in world.terrain.pebbles.all.filter(
    pebble => pebble.at.x < -130 and pebble.at.y.abs() > 60
  ) {
    expect not is_sand(seen.color_at(pebble.at)) and is_sand(seen.color_at(pebble.at - vec2(5, 0)))
  }

  expect is_mica(seen.color_at(clover + vec2(14, 0)))
  expect crowding(seen, old_oak) >= 5 and crowding(seen, clover) <= 2

  // Families cross each other, and ants walk over them, so not every trunk can be seen.
  expect trunks_seen(seen, world) >= 7

  // A bud has a pale heart, where the limbs that meet there would be dark.
  founders = world.tree.families.map((_, family) => family.branches[0])
  expect founders.count(founder => brightness(seen.color_at(founder.bud)) > 580) >= 6

  // Only threads reach as far as the last landmark of a route.
  last_stops = founders.map(founder => founder.route[founder.route.size - 2])
  threads = last_stops.map(stop => brightness(seen.color_at(stop)))

  // The family of an ant who's tapped stands out, and the rest grow pale.
  seen.tap(world.bodies[lone_leader(world)].at)
  redraw(tab)
  expect 1 <= trunks_seen(seen, world) <= 3
  expect List
      .filled_by(12, k => brightness(seen.color_at(last_stops[k])) - threads[k])
      .count(gain => gain > 8)
    >= 6
}

test "some minutes on, the wind has moved the roofs and the old tree has faded" {
  set_time_limit(180s)
  (tab, world) = (open_paused(), opening_world())
  tab.set_frame_rate(10)
  tab.click("12×")
  expect becomes_true(25s, () => tab.has_text(css(".masthead"), "Everyone is under a roof."))
  wait(3s)
  tab.click("Pause")
  tab.set_frame_rate(60)
  wait(100ms)
  redraw(tab)

  seen = Viewport.of(tab)
  expect not tab.is_visible(no_roof_to_blow)
  expect counts(tab).waiting > 2300 and trunks_seen(seen, world) == 0
  expect is_mica(seen.color_at(old_oak)) and crowding(seen, thyme) >= 4
}

test "a pebble is drawn where it's dragged to, and every roof but the last can be tapped off" {
  set_time_limit(180s)
  (tab, world) = (open_paused(), opening_world())
  seen = Viewport.of(tab)
  pebble = world.terrain.pebbles.all.min_by(pebble => pebble.at.x + pebble.at.y)
    else panic("there are pebbles")
  seen.drag(pebble.at, vec2(-160, 60))
  expect tab.has_text(css(".hint"), "Nudge this pebble")
  seen.tap(clover)
  expect tab.has_text(css(".hint"), "Tap to put the roof back.")
  seen.tap(thyme)
  expect tab.is_visible("That's the last roof. The ants need somewhere to go.")

  play_for(tab, 2s)
  redraw(tab)
  expect is_sand(seen.color_at(pebble.at)) and not is_sand(seen.color_at(vec2(-160, 60)))
  expect is_sand(seen.color_at(clover + vec2(14, 0)))
    and is_mica(seen.color_at(thyme + vec2(24, 0)))
}

test "close up, a leader has a painted tail, a pupil behind her, and a ring of patience" {
  set_time_limit(180s)
  (tab, world) = (open_paused(), opening_world())

  // A red or an orange wash would pass for sand.
  id = loneliest(
    world,
    ant => world.colony.ants[ant].tie is :leading(_, 0)
      and world.tree.family_of(world.bodies[ant].lineage)?.pigment is some(:cobalt | :indigo),
  )
  (leader, pupil) = (
    world.bodies[id],
    world.bodies[world.colony.ants[id].tie.partner() else panic("she's leading")],
  )
  paint = (world.tree.family_of(leader.lineage) else panic("a guide has one")).pigment.hex
  seen = zoom_in_on(tab, leader)

  // This looks at the sides of her tail and her head that are away from the sun, and have no gleam.
  expect is_near(seen.color_at(leader.was_at - leader.facing + vec2(0.12, 0.16)), paint, 60)
  expect is_dark(seen.color_at(leader.was_at + leader.facing + vec2(0.12, 0.16)))
  expect is_dark(seen.color_at(pupil.was_at - pupil.facing * 1.1))
  expect seen.colors_around(1.9).count(is_sand) < 3
  expect seen.colors_around(3.8).count(color => is_near(color, 0xffffff, 30)) > 10

  // After two seconds apart, the ring has drained from the top to two fifths of the way round.
  tab.click("Separate them")
  play_for(tab, 2s)
  redraw(tab)
  expect tab.has_text(css(".doing"), "Waiting for")
  ring = seen.colors_around(3.1).map(color => is_near(color, paint, 30))
  expect ring[..8].count(is_left => is_left) <= 3 and ring[14..].count(is_left => is_left) >= 8
}

test "close up, a passenger rides ahead of her carrier, and is ringed as lost when she's dropped" {
  set_time_limit(180s)
  (tab, world) = (open_paused(), opening_world())
  carrier = world.bodies[loneliest(world, id => world.colony.ants[id].tie is :carrying(_, _))]
  seen = zoom_in_on(tab, carrier)
  expect is_near(
    seen.color_at(carrier.was_at + carrier.facing * 2 + vec2(0.12, 0.16)),
    0xb06a20,
    55,
  )
  expect tab.has_text(css(".doing"), "Being carried by")

  // She's on top, so her amber hides her carrier's dark head.
  expect seen.color_at(carrier.was_at + carrier.facing * 0.75).r > 150

  tab.click("Separate them")
  play_for(tab, 2s)
  wait(3s)
  redraw(tab)
  expect tab.texts(css(".doing")) == ["Lost."]
  expect 9 <= seen.colors_around(2.7).count(color => color.r < 185 and color.b < 150) <= 20
}

test "the world goes on from where it was after the GPU is lost" {
  set_time_limit(180s)
  tab = open_paused()
  seen = Viewport.of(tab)
  seen.tap(clover)
  play_for(tab, 2s)
  tab.lose_gpu(missing_for: 1s)
  wait(5s)
  redraw(tab)
  expect is_sand(seen.color_at(clover + vec2(14, 0))) and crowding(seen, old_oak) >= 5
}

test "a browser that has no GPU is told so" {
  set_time_limit(120s)
  tab = open_tab("/")
  expect tab.is_visible("This page needs WebGPU.")
}
