// The record of the latest move, and the wind that starts the next one.
import /site/src/rules/units { Tick, head_count }
import ./body { ticks }
import ./census { Census, is_sheltered }
import ./nests { NestId }
import ./world { World }

const calm_ticks = ticks(15)

// A move lasts from when an ant loses her roof until every ant rests under one.
pub data Move { number: Int, began: Tick, ended: Tick? = none, taught: Int = 0, carried: Int = 0 }

// `moves_begun` is the highest number that a move has been given.
pub data Record { current: Move = Move { number: 0, began: 0, ended: 0 }, moves_begun: Int = 0 }

pub fn Record.begin(edit self, now: Tick) {
  if @current.ended is none { return }
  @moves_begun += 1
  @current = Move { number: @moves_begun, began: now }
}

pub fn review(edit world: World) {
  // A move that's under way is ended just when every ant rests under a roof.
  claim if old world.record.current.ended is none {
    (world.record.current.ended is not none)
      == every id in 0..head_count { is_sheltered(world, id) }
  }

  if world.record.current.ended is some(ended) {
    if world.is_windy and world.now - ended >= calm_ticks { _ = gust(edit world) }
  } else if Census.of(world).sheltered == head_count {
    world.record.current.ended = world.now
  }
}

// Blows the roof off each nest that the colony is in, and onto each that's all but empty. If
// there's no such nest, the emptiest gets one. Returns false if no roof has changed.
pub fn gust(edit world: World) -> Bool {
  had_roofs = world.terrain.nests.map(nest => nest.has_roof)
  residents = NestId.all.map(id => world.bodies.count(one => one.is_resting_in(id)))
  few = max(residents.min() else 0, head_count / 50)
  for id in NestId.all {
    if residents[Int(id)] <= few { world.replace_roof(id) }
  }

  for id in NestId.all {
    if residents[Int(id)] > few { _ = world.lift_roof(id) }
  }

  world.terrain.nests.map(nest => nest.has_roof) != had_roofs
}
