// What the cards say of the opening screen's ants, once pebbles have been taken from a route.
import shading { vec2 }
import /site/src/rules/units { head_count }
import /site/src/sim/body { ticks }
import /site/src/sim/brushing
import /site/src/sim/places { far_corner }
import /site/src/sim/world { run_for }
import ./meddling
import ./picking { Subject }
import ./session { opening_world, session_on }

pub fn ant_named(name: Str) -> AntId {
  List.filled_by(head_count, id => AntId(id)).first_where(id => name_of(id) == name)
    else panic("no ant has that name")
}

// What she's doing, and how many landmarks she remembers.
fn card(world: World, name: Str) -> (Text, Int) {
  story = Story.of(world, ant_named(name))
  (story.doing, story.landmarks)
}

// `taken` counts her landmarks from 1.
fn opening_without(guide: Str, taken: [Int]) -> World {
  var world = opening_world()
  known = copy world.colony.ants[ant_named(guide)].landmarks
  expect known.size == 8
  for nth in taken { world.move_pebble(known[nth - 1].pebble, far_corner) }

  world
}

// Returns how many seconds that took.
fn run_until_parted(edit world: World, guide: Str) -> F32 {
  (id, start) = (ant_named(guide), world.now)
  while world.colony.ants[id].tie is not :alone { world.step() }
  F32(world.now - start) / 30
}

test "a leader who misses two pebbles in a row finishes the lesson, and then settles" {
  var world = opening_without("Fenarissa", [3, 4])
  run_for(edit world, 18)
  expect world.colony.ants[ant_named("Fenarissa")].tie is :leading(_, _)
    and card(world, "Fenarissa").1 == 6

  arrival = 18 + run_until_parted(edit world, "Fenarissa")
  expect 31 < arrival < 33
  pupil = Story.of(world, ant_named("Coretie"))
  expect pupil.doing == "Running back for a nestmate."
  expect pupil.kin is some(kin) and kin.teachers[0] == "Fenarissa"

  run_for(edit world, 40 - arrival)
  expect card(world, "Fenarissa") == ("Resting under a roof.", 0)
  expect world.bodies[ant_named("Fenarissa")].home == world.bodies[ant_named("Coretie")].trip.to
}

test "one miss costs a leader only that landmark" {
  var world = opening_without("Fenarissa", [3])
  _ = run_until_parted(edit world, "Fenarissa")
  run_for(edit world, 1)
  expect card(world, "Fenarissa") == ("Running back for a nestmate.", 7)
}

test "two misses with a pebble found between them cost a leader only those landmarks" {
  var world = opening_without("Fenarissa", [3, 5])
  _ = run_until_parted(edit world, "Fenarissa")
  run_for(edit world, 1)
  expect card(world, "Fenarissa") == ("Running back for a nestmate.", 6)
}

test "a leader who has missed two pebbles in a row waits out her patience, and then is lost" {
  var world = opening_without("Fenarissa", [3, 4])
  run_for(edit world, 28)
  leader = ant_named("Fenarissa")
  var last_touched = world.now, stood = world.bodies[leader].at
  while world.colony.ants[leader].tie is :leading(_, waited) {
    if waited == 0 { (last_touched, stood) = (world.now, world.bodies[leader].at) }
    brushing.separate(edit world, leader, world.bodies[leader].facing.perpendicular())
    world.step()
  }

  expect world.now - last_touched == ticks(5) + 1 and world.bodies[leader].at == stood
  expect card(world, "Fenarissa") == ("Lost.", 0)
}

test "a carrier who misses two pebbles in a row brings her passenger in, and then settles" {
  var world = opening_without("Vivelissa", [4, 5])
  expect card(world, "Vivelissa").0 == "Carrying Rosilissa."
  arrival = run_until_parted(edit world, "Vivelissa")
  expect 12 < arrival < 14

  run_for(edit world, 20 - arrival)
  for name in ["Vivelissa", "Rosilissa"] {
    expect card(world, name) == ("Resting under a roof.", 0)
  }

  expect world.bodies[ant_named("Vivelissa")].home == world.bodies[ant_named("Rosilissa")].home
}

test "a carrier who has missed two pebbles in a row is lost as her passenger is knocked off" {
  var world = opening_without("Vivelissa", [4, 5])
  run_for(edit world, 11)
  brushing.separate(edit world, ant_named("Vivelissa"), vec2(0, 1))
  expect card(world, "Vivelissa") == ("Lost.", 0)

  run_for(edit world, 1)
  for name in ["Vivelissa", "Rosilissa"] { expect card(world, name) == ("Lost.", 0) }
}

test "Separate, pressed five times a second, throws a pupil only from beside her leader" {
  (leader, pupil) = (ant_named("Rosovie"), ant_named("Selumis"))
  var session = session_on(opening_world()), throws = 0
  session.followed = Subject { ant: leader }
  for _ in 0..50 {
    was = copy session.world.bodies[pupil]
    meddling.separate_followed(edit session)
    if session.world.bodies[pupil].tumble != was.tumble {
      expect was.tumble is none and was.is_near(session.world.bodies[leader].at, 6)
      throws += 1
    }

    run_for(edit session.world, 0.2)
    expect session.world.bodies[pupil].task is not :scouting(_)
  }

  expect throws >= 2
}

test "the six families from a second open nest are numbered, on their ants' and buds' cards" {
  var world = opening_world()
  expect world.lift_roof(:thyme)

  // The last of the six scouts gets there after 11.4 seconds.
  run_for(edit world, 12)
  names = Pigment.all.map(pigment => Text(pigment.title))
    + ["Madder 2", "Cobalt 2", "Saffron 2", "Verdigris 2", "Orchid 2", "Fern 2"]
  expect world.tree.families.size == names.size
  for id, family in world.tree.families {
    founder = family.branches[0].ant
    expect Story.of(world, founder, bud: Lineage { family: id, branch: 0 }).kin?.family == names[id]
    expect id < 12 or Story.of(world, founder).kin?.family == names[id]
  }
}

test "a guide who's going up to a nestmate leaves her if the roof is put back" {
  var world = opening_world()
  expect card(world, "Hesetia").0 == "Going up to Norumith."
  world.replace_roof(:old_oak)
  run_for(edit world, 1)
  expect card(world, "Hesetia").0 == "Going to the new nest, with nobody left to fetch."
  expect card(world, "Norumith").0 == "Resting under a roof."
  expect world.colony.ants[ant_named("Fenarissa")].tie is :leading(pupil, _)
    and name_of(pupil) == "Coretie"
}
