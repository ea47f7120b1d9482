// The colony's proofs don't know where an ant is. These tests watch the ants' bodies at every tick,
// as an observer with a ruler would, while a viewer meddles at random.
import shading { vec2 }
import /site/src/rules/units { AntId, head_count }
import ./body { ticks }
import ./brushing
import ./census { Census }
import ./nests { NestId }
import ./noticing { place_of }
import ./world { World, moving_world, run_for }

type Meddling =
  | sweep_across(x: i8)
  | move_pebbles(first: u8, x: i8, y: i8)
  | toggle_roof(NestId)
  | set_quorum(u8)
  | set_patience(u8)

type Meddlings = List<Meddling> where it.size <= 8

fn meddle(edit world: World, meddling: Meddling) {
  match meddling {
    :sweep_across(x) => brushing.sweep(edit world, vec2(F32(x), -99), vec2(F32(x), 99))
    :move_pebbles(first, x, y) => for k in 0..20 {
      world.terrain.move_pebble((Int(first) + k) % 100, vec2(F32(x) * 1.5, F32(y) + F32(k)))
    }
    :toggle_roof(id) => if world.terrain.nest(id).has_roof {
      _ = world.lift_roof(id)
    } else {
      world.replace_roof(id)
    }
    :set_quorum(quorum) => world.temperament.quorum = quorum % 8
    :set_patience(patience) => world.temperament.patience = patience
  }
}

// `apart` counts the ticks for which each leader has been out of her pupil's reach.
fn watch(edit world: World, edit apart: List<Int>, seconds: F32) {
  for _ in 0..ticks(seconds) {
    before = copy world
    world.step()
    expect world.bodies.size == head_count
    for id in 0..head_count {
      if before.bodies[id].task is :resting and world.bodies[id].task is :resting { continue }
      check_partner(world, id)
      check_memory(before, world, id)
      check_patience(before, world, id, edit apart[id])
    }
  }
}

fn check_partner(world: World, id: AntId) {
  (one, tie) = (world.bodies[id], world.colony.ants[id].tie)
  expect one.is_near(world.terrain.keep_inside(one.at), 12)
  expect (one.task is :accompanying) == (tie is :following(_) | :carried(_))
  if tie is :carried(carrier) { expect one.at == world.bodies[carrier].at }
  if tie is :leading(_, _) | :carrying(_) { expect one.task is :outbound }
}

// Memory is rounded to whole units, which can move a place by three quarters of one.
fn check_memory(before: World, world: World, id: AntId) {
  one = world.bodies[id]
  for landmark in world.colony.ants[id].landmarks {
    if before.colony.ants[id].landmarks.has(landmark) { continue }
    expect world.colony.ants[id].tie is not :carried(_) and one.tumble is none
    expect one.is_near(place_of(landmark.stood), 0.75)
    expect one.is_near(world.terrain.pebbles.all[landmark.pebble].at, 14.5)
  }
}

fn check_patience(before: World, world: World, id: AntId, edit apart: Int) {
  :leading(pupil, _) = before.colony.ants[id].tie else {
    apart = 0
    return
  }

  // A tumbling pupil rolls in her own turn, which may come before her leader's.
  seen = if pupil < id and before.bodies[pupil].tumble is not none { world } else { before }
  is_in_reach = before.bodies[id].is_near(seen.bodies[pupil].at, 4.1)
  apart = if is_in_reach { 0 } else { apart + 1 }
  is_over = world.colony.ants[id].tie is :alone
  if is_in_reach {
    expect not is_over or world.terrain.nest_at(world.bodies[id].at) == before.bodies[id].trip.to
  } else {
    expect world.bodies[id].at == before.bodies[id].at
    expect is_over == (apart > world.temperament.patience)
  }
}

test "the rules hold at every tick, whatever the viewer does" (meddlings: Meddlings) {
  set_time_limit(120s)
  var world = moving_world(seconds: 0), apart = List.filled(head_count, 0)
  watch(edit world, edit apart, 30)
  for meddling in meddlings {
    meddle(edit world, meddling)
    watch(edit world, edit apart, 5)
  }
}

test "a colony that's meddled with at the height of its move keeps the rules, and gets under a roof" {
  set_time_limit(240s)
  var world = moving_world(seconds: 0), apart = List.filled(head_count, 0)
  watch(edit world, edit apart, 220)
  for meddling in [
    Meddling.sweep_across(-60),
    :sweep_across(40),
    :move_pebbles(0, 0, 0),
    :toggle_roof(:thyme),
    :set_patience(10),
    :set_patience(120),
  ] {
    meddle(edit world, meddling)
    watch(edit world, edit apart, 8)
  }

  run_for(edit world, 500)
  expect Census.of(world) == Census { sheltered: head_count }
}
