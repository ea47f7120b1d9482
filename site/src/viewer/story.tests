// What the cards say of the ants in the middle of a move, once pebbles have been taken from a
// route.
import shading { vec2 }
import /site/src/rules/units { head_count }
import /site/src/sim/body { ticks }
import /site/src/sim/brushing
import /site/src/sim/places { far_corner }
import /site/src/sim/world { moving_world, run_for }
import ./picking { Subject }
import ./session { Session }

pub fn ant_named(name: Str) -> AntId {
  List.filled_by(head_count, id => AntId(id)).first_where(id => name_of(id) == name)
    else panic("no ant has that name")
}

// The ants that these tests name are those of this world, at 3:30.
fn busy_world() -> World {
  var world = moving_world(seconds: 0)
  world.skip_ahead(ticks(203))
  run_for(edit world, 7)
  world
}

// What she's doing, and how many landmarks she remembers.
fn card(world: World, name: Str) -> (Text, Int) {
  story = Story.of(world, ant_named(name))
  (story.doing, story.landmarks)
}

// `taken` counts her landmarks from 1.
fn busy_world_without(guide: Str, taken: [Int]) -> World {
  var world = busy_world()
  known = copy world.colony.ants[ant_named(guide)].landmarks
  expect known.size == 8
  for nth in taken { world.terrain.move_pebble(known[nth - 1].pebble, far_corner) }

  world
}

// Returns how many seconds that took.
fn run_until_parted(edit world: World, guide: Str) -> F32 {
  (id, start) = (ant_named(guide), world.now)
  while world.colony.ants[id].tie is not :alone { world.step() }
  F32(world.now - start) / 30
}

test "a leader who misses two pebbles in a row finishes the lesson, and then settles" {
  var world = busy_world_without("Ada", [3, 4])
  run_for(edit world, 18)
  expect world.colony.ants[ant_named("Ada")].tie is :leading(_, _) and card(world, "Ada").1 == 6

  arrival = 18 + run_until_parted(edit world, "Ada")
  expect 36 < arrival < 38
  pupil = Story.of(world, ant_named("Pimith"))
  expect pupil.doing == "Running back for a nestmate."
  expect pupil.kin is some(kin) and kin.teachers[0] == "Ada"

  run_for(edit world, 45 - arrival)
  expect card(world, "Ada") == ("Resting under a roof.", 0)
  expect world.bodies[ant_named("Ada")].home == world.bodies[ant_named("Pimith")].trip.to
}

test "one miss costs a leader only that landmark" {
  var world = busy_world_without("Ada", [3])
  _ = run_until_parted(edit world, "Ada")
  run_for(edit world, 1)
  expect card(world, "Ada") == ("Running back for a nestmate.", 7)
}

test "two misses with a pebble found between them cost a leader only those landmarks" {
  var world = busy_world_without("Ada", [3, 5])
  _ = run_until_parted(edit world, "Ada")
  run_for(edit world, 1)
  expect card(world, "Ada") == ("Running back for a nestmate.", 6)
}

test "a leader who has missed two pebbles in a row waits out her patience, and then is lost" {
  var world = busy_world_without("Ada", [3, 4])
  run_for(edit world, 28)
  ada = ant_named("Ada")
  var last_touched = world.now, stood = world.bodies[ada].at
  while world.colony.ants[ada].tie is :leading(_, waited) {
    if waited == 0 { (last_touched, stood) = (world.now, world.bodies[ada].at) }
    brushing.separate(edit world, ada, world.bodies[ada].facing.perpendicular())
    world.step()
  }

  expect world.now - last_touched == ticks(5) + 1 and world.bodies[ada].at == stood
  expect card(world, "Ada") == ("Lost.", 0)
}

test "a carrier who misses two pebbles in a row brings her passenger in, and then settles" {
  var world = busy_world_without("Odadis", [4, 5])
  expect card(world, "Odadis").0 == "Carrying Lilady."
  arrival = run_until_parted(edit world, "Odadis")
  expect 12 < arrival < 14

  run_for(edit world, 20 - arrival)
  for name in ["Odadis", "Lilady"] { expect card(world, name) == ("Resting under a roof.", 0) }
  expect world.bodies[ant_named("Odadis")].home == world.bodies[ant_named("Lilady")].home
}

test "a carrier who has missed two pebbles in a row is lost as her passenger is knocked off" {
  var world = busy_world_without("Odadis", [4, 5])
  run_for(edit world, 11)
  brushing.separate(edit world, ant_named("Odadis"), vec2(0, 1))
  expect card(world, "Odadis") == ("Lost.", 0)

  run_for(edit world, 1)
  for name in ["Odadis", "Lilady"] { expect card(world, name) == ("Lost.", 0) }
}

test "Separate, pressed five times a second, throws a pupil only from beside her leader" {
  (ada, pimith) = (ant_named("Ada"), ant_named("Pimith"))
  var session = Session(busy_world(), vec2(1100, 588)), throws = 0
  session.followed = Subject { ant: ada }
  for _ in 0..50 {
    was = copy session.world.bodies[pimith]
    session.separate_followed()
    if session.world.bodies[pimith].tumble != was.tumble {
      expect was.tumble is none and was.is_near(session.world.bodies[ada].at, 6)
      throws += 1
    }

    run_for(edit session.world, 0.2)
    expect session.world.bodies[pimith].task is not :scouting(_)
  }

  expect throws >= 2
}

test "the six families from a second open nest are numbered, on their ants' and buds' cards" {
  var world = busy_world()
  expect world.lift_roof(:thyme)

  // The last of the six scouts gets there after 11.4 seconds.
  run_for(edit world, 12)
  names = Pigment.all.map(pigment => Text(pigment.title))
    + ["Madder 2", "Cobalt 2", "Saffron 2", "Verdigris 2", "Orchid 2", "Fern 2"]
  expect world.tree.families.size == names.size
  for id, family in world.tree.families {
    founder = family.branches[0].ant
    expect Story.of(world, founder, bud: Lineage { family: id, branch: 0 }).kin?.family == names[id]
    expect id < 12 or Story.of(world, founder).kin?.family == names[id]
  }
}

test "a guide who's going up to a nestmate leaves her if the roof is put back" {
  var world = busy_world()
  expect card(world, "Marelo").0 == "Going up to Pimetissa."
  world.replace_roof(:old_oak)
  run_for(edit world, 1)
  expect card(world, "Marelo").0 == "Going to the new nest, with nobody left to fetch."
  expect card(world, "Pimetissa").0 == "Resting under a roof."
  expect world.colony.ants[ant_named("Ada")].tie is :leading(pupil, _)
    and name_of(pupil) == "Pimith"
}
