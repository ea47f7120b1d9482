import /site/src/sim/body { tick_seconds }
import /site/src/sim/places { clover, old_oak, thyme }
import /site/src/sim/world { World, moving_world }
import ./session { pixel_at, session_on }

test "a tap lifts a roof or puts it back, but never takes the last" {
  var session = session_on(moving_world(seconds: 0))
  expect [thyme, clover, old_oak, clover].map(nest => tap(edit session, pixel_at(nest)))
    == [none, :last_roof, none, none]
  expect session.world.terrain.nests.map(nest => nest.has_roof) == [true, false, false]
}

test "a tap or a gust moves a roof at once while paused, and otherwise over about a second" {
  is_paused = each(false, true)
  var session = Session { ..session_on(World.new(1)), is_paused }
  if each(false, true) { _ = gust(edit session) } else { _ = tap(edit session, pixel_at(old_oak)) }
  expect session.world.terrain.nests.map(nest => nest.openness)
    == if is_paused { [1, 0, 0] } else { [0, 0, 0] }

  for _ in 0..45 { session.advance(tick_seconds) }
  expect session.world.terrain.nest(:old_oak).openness == 1
  _ = tap(edit session, pixel_at(old_oak))
  expect session.world.terrain.nest(:old_oak).openness == if is_paused { 0 } else { 1 }
}
