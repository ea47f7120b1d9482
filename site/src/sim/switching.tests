// The moment of a switch, and how the pair go on from it, in a world with no viewer.
import /site/src/rules/ant { Ant }
import ./body { ticks }
import ./brushing
import ./world { moving_world, run_for }

// There are lessons and carries all over the sand.
fn world_of_pairs() -> World {
  var world = moving_world(seconds: 0)
  world.skip_ahead(ticks(230))
  world
}

fn ants_who(world: World, is_wanted: fn(AntId) -> Bool) -> List<AntId> {
  found = world.busy_ants().filter(is_wanted)
  expect found.size > 0
  found
}

test "a pupil is picked up from her studies, but not once she has been thrown off" {
  var world = world_of_pairs()
  pupil = ants_who(
    world,
    id => world.colony.ants[id].tie is :following(_) and world.bodies[id].pause > 5,
  )[0]
  leader = world.colony.ants[pupil].tie.partner() else panic("she's following")
  var thrown = copy world
  expect switch_pair(edit world, each(leader, pupil))
  expect world.colony.ants[pupil].tie == :carried(leader) and world.bodies[pupil].pause == 0
  expect world.bodies[pupil].place(0.3) == world.bodies[leader].place(0.3)

  brushing.separate(edit thrown, pupil, thrown.bodies[pupil].facing.perpendicular())
  for _ in 0..ticks(1.5) {
    before = copy thrown
    expect not switch_pair(edit thrown, leader) and not switch_pair(edit thrown, pupil)
    expect thrown == before
    thrown.step()
  }

  expect thrown.bodies[pupil].tumble is none and thrown.colony.ants[pupil].tie == :following(leader)
}

test "a carry that's switched an even number of times goes on as if it hadn't been" {
  var world = world_of_pairs()
  var switched = copy world
  for carrier in ants_who(world, id => world.colony.ants[id].tie is :carrying(_, _)) {
    for _ in 0..4 { expect switch_pair(edit switched, carrier) }
  }

  run_for(edit world, 10)
  run_for(edit switched, 10)
  expect World { ..switched, colony: world.colony } == world

  // All that's left of it is that a carry which is still under way isn't its guide's choice.
  for id, ant in switched.colony.ants {
    tie = if ant.tie is :carrying(passenger, :switch) {
      :carrying(passenger, :choice)
    } else {
      ant.tie
    }

    expect Ant { ..ant, tie } == world.colony.ants[id]
  }
}

test "a passenger who's set down keeps up, and her bud grows beyond her teacher's" {
  var world = world_of_pairs(), taught = 0
  world.temperament.patience = ticks(2)
  passengers = ants_who(world, id => world.colony.ants[id].tie is :carried(_))
  for passenger in passengers { expect switch_pair(edit world, passenger) }

  var pupils = copy passengers
  while not pupils.is_empty() {
    before = copy world
    world.skip_ahead(1)
    for pupil in pupils.filter(id => world.colony.ants[id].tie is :alone) {
      leader = before.colony.ants[pupil].tie.partner() else panic("she was following")
      expect world.terrain.nest_at(world.bodies[pupil].at) == before.bodies[leader].trip.to
      place = world.bodies[pupil].lineage else continue
      family = world.tree.family_of(place) else panic("she has just joined it")
      branch = family.branches[place.branch]
      teacher = family.branches[branch.teacher else panic("she was taught")]
      expect teacher.ant == leader and teacher.progress < branch.progress < 0.98
      taught += 1
    }

    pupils.retain(id => world.colony.ants[id].tie is not :alone)
  }

  // The rest were set down too late to learn two landmarks.
  expect passengers.size / 2 < taught < passengers.size
}

test "a passenger who's set down learns only the pebbles that she then walks past" {
  var world = world_of_pairs(), learned = 0
  pupils = ants_who(world, id => world.colony.ants[id].tie is :carried(_))
  for pupil in pupils { expect switch_pair(edit world, pupil) }

  var walked_toward = Set<(AntId, Size)>()
  for _ in 0..ticks(8) {
    before = copy world
    world.skip_ahead(1)
    for pupil in pupils {
      (from, to) = (before.bodies[pupil].at, world.bodies[pupil].at)
      for pebble in world.terrain.pebbles.all {
        if (to - from).dot(pebble.at - from) > 0 { walked_toward.add((pupil, pebble.id)) }
      }

      landmarks = world.colony.ants[pupil].landmarks
      expect landmarks.all(landmark => walked_toward.has((pupil, landmark.pebble)))
      if landmarks.size > before.colony.ants[pupil].landmarks.size { learned += 1 }
    }
  }

  expect learned > pupils.size
}
