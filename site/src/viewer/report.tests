// The headline is read at every tick, against a stopwatch.
import shading { vec2 }
import /site/src/rules/units { AntId }
import /site/src/sim/brushing
import /site/src/sim/moves
import /site/src/sim/nests { NestId }
import /site/src/sim/places { far_corner }
import /site/src/sim/switching
import /site/src/sim/world { moving_world }

const nobody_knows = "Nobody knows the way. Scouts need scattered pebbles to learn one."
const always_carry = "Guides always carry now, so they gain no helpers. That's slow."

fn shown(world: World) -> Text { headline(world, Census.of(world)) }

// `stopwatch` counts the ticks on end at which some ants had no roof, and none knew a way.
fn read_for(edit world: World, edit stopwatch: Int, seconds: Int) {
  for _ in 0..seconds * 30 {
    world.skip_ahead(1)
    is_roofless = Census.of(world).waiting > 0
    is_way_known = world.colony.ants.any(ant => ant.knows_way)
    stopwatch = if is_roofless and not is_way_known { stopwatch + 1 } else { 0 }

    line = shown(world)
    expect (line == nobody_knows) == (stopwatch >= 30 * 30)
    expect (line == always_carry)
      == (is_roofless and is_way_known and world.temperament.quorum == 0)
  }
}

fn heap_pebbles(edit world: World) {
  for id in 0..world.terrain.pebbles.all.size { world.move_pebble(id, far_corner) }
}

test "nobody learns a way from a heap, and somebody does soon after the pebbles are put back" {
  set_time_limit(120s)
  var world = World.new(each(1, 2, 3, 4)), stopwatch = 0
  first = copy world.terrain.pebbles
  heap_pebbles(edit world)
  expect moves.gust(edit world)
  read_for(edit world, edit stopwatch, 20)
  expect shown(world) == "The roof is off. A few ants are out finding the way."
  for seconds in [15, 85] {
    read_for(edit world, edit stopwatch, seconds)
    expect shown(world) == nobody_knows
  }

  var expected = copy world
  expected.terrain.pebbles = first
  expect world.put_pebbles_back()

  // All else that changes is that no ant has yet approached a pebble that's now in her sight.
  for id, one in world.bodies {
    in_sight = first.all.filter(pebble => one.is_near(pebble.at, 13))
    expect in_sight.all(pebble => not one.footing.has_approached(pebble.id))
    expected.bodies[id].footing = one.footing
  }

  expect world == expected

  read_for(edit world, edit stopwatch, 30)
  expect world.tree.families.size > 0 and shown(world) != nobody_knows
}

type Change = heap | put_back | toggle_roof(NestId) | set_quorum(u8)
type Changes = List<(Change, u8)> where it.size <= 4

test "each reason for a slow move is given just while it holds, whatever the viewer does" (
  starts_heaped: Bool,
  changes: Changes,
) {
  set_time_limit(240s)
  var world = moving_world(seconds: 0), stopwatch = 0
  if starts_heaped { heap_pebbles(edit world) }
  read_for(edit world, edit stopwatch, 20)
  for (change, seconds) in changes {
    match change {
      :heap => heap_pebbles(edit world)
      :put_back => world.put_pebbles_back()
      :toggle_roof(id) => if world.terrain.nest(id).has_roof {
        _ = world.lift_roof(id)
      } else {
        world.replace_roof(id)
      }
      :set_quorum(quorum) => world.temperament.quorum = quorum % 2
    }

    read_for(edit world, edit stopwatch, 1 + Int(seconds) % 40)
  }
}

test "in three moves that nobody disturbs, the headline never says that nobody knows the way" {
  set_time_limit(240s)
  var world = World.new(each(1, 2, 3), is_tall: each(false, true))
  world.is_windy = true
  while world.record.current.number <= 3 {
    world.skip_ahead(3)
    expect shown(world) != nobody_knows
  }
}

const teaching = "The guides are teaching. It's slow, but every pupil becomes a guide."
const begun_to_carry = "Guides who have met enough helpers have begun to carry."
const most_carry = "Most guides are carrying. It's quick, but a passenger learns nothing."

// `choosers` are the guides who were seen to pick a nestmate up, and haven't let go of her since.
fn check_reason(world: World, edit choosers: List<AntId>) {
  choosers.retain(id => world.colony.ants[id].tie is :carrying(_, _))
  census = Census.of(world)
  if census.in_lessons + census.in_carries == 0 { return }
  expect shown(world)
    == if census.in_carries >= census.in_lessons {
      most_carry
    } else if choosers.is_empty() {
      teaching
    } else {
      begun_to_carry
    }
}

fn read_reasons_for(edit world: World, edit choosers: List<AntId>, time: Tick) {
  for _ in 0..time {
    alone = world.busy_ants().filter(id => world.colony.ants[id].tie is :alone)
    world.skip_ahead(1)
    choosers.extend(alone)
    check_reason(world, edit choosers)
  }
}

type Interference = switch_one(nth: u8) | switch_carries_twice | drop_passengers | set_quorum(u8)
type Interferences = List<(Interference, u8)> where it.size <= 8

test "the headline credits helpers just while a guide carries by choice, whoever is switched" (
  starting_quorum: u8,
  interferences: Interferences,
) {
  set_time_limit(240s)
  var world = moving_world(seconds: 0), choosers = List<AntId>()
  world.temperament.quorum = 1 + starting_quorum % 4
  read_reasons_for(edit world, edit choosers, ticks(60))
  for (interference, time) in interferences {
    guides = world.busy_ants().filter(id => world.colony.ants[id].knows_way)
    carriers = guides.filter(id => world.colony.ants[id].tie is :carrying(_, _))
    match interference {
      :switch_one(nth) => switching.switch_pair(edit world, guides[nth % guides.size])
      :switch_carries_twice => for id in carriers + carriers {
        expect switching.switch_pair(edit world, id)
        check_reason(world, edit choosers)
      }
      :drop_passengers => for id in carriers { brushing.separate(edit world, id, vec2(0, 1)) }
      :set_quorum(quorum) => world.temperament.quorum = 1 + quorum % 30
    }

    check_reason(world, edit choosers)
    read_reasons_for(edit world, edit choosers, time)
  }
}
