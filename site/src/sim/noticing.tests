// A surveyor keeps every step that each ant takes on her own feet, and measures each new landmark
// against them, while a viewer throws ants about and drops pebbles among them.
import shading { direction }
import /site/src/rules/units { Tick }
import ./body { tick_seconds }
import ./brushing
import ./switching

data Step { time: Tick, from: Vec2, to: Vec2 }

// `steps` has each ant's since she was last carried or thrown, and `laid` has the time since which
// each pebble has lain where it does.
data Survey {
  steps: List<List<Step>> = List.filled(head_count, List<Step>()),
  laid: List<Tick> = List.filled(100, Tick(0)),
  landmarks_checked: Int = 0,
}

// The most that any run of those steps has brought her nearer to a pebble, where it now lies.
fn Survey.gain(self, id: Int, pebble: Pebble) -> F32 {
  var farthest: F32 = 0, most: F32 = 0
  for step in @steps[id] {
    if step.time < @laid[pebble.id] { continue }
    farthest = max(farthest, (pebble.at - step.from).length())
    most = max(most, farthest - (pebble.at - step.to).length())
  }

  most
}

fn Survey.watch(edit self, edit world: World, seconds: F32) {
  for _ in 0..ticks(seconds) {
    before = copy world
    world.step()
    for id in 0..head_count {
      @note_step(before, world, id)
      for landmark in world.colony.ants[id].landmarks {
        if before.colony.ants[id].landmarks.any(had => had.pebble == landmark.pebble) { continue }
        expect @gain(id, world.terrain.pebbles.all[landmark.pebble]) > 0.999
        @landmarks_checked += 1
      }

      if world.bodies[id].task is :accompanying | :scouting(_) { @check_footing(world, id) }
    }
  }
}

// The rule keeps her from no pebble that she has come a unit nearer to.
fn Survey.check_footing(self, world: World, id: Int) {
  one = world.bodies[id]
  pebble = world.terrain.pebbles.nearest(one.at)
  expect one.footing.has_approached(pebble.id) or @gain(id, pebble) < 1.001
}

fn Survey.note_step(edit self, before: World, world: World, id: Int) {
  var from = before.bodies[id].at

  // A pupil may take her first step in the tick in which she stops rolling.
  if before.bodies[id].tumble is some(velocity) {
    @steps[id].clear()
    from = world.terrain.keep_inside(from + velocity * tick_seconds)
  }

  if world.colony.ants[id].tie is :carried(_) {
    @steps[id].clear()
  } else if world.bodies[id].at != from {
    @steps[id].push(Step { time: before.now, from, to: world.bodies[id].at })
  }
}

type Upset =
  | separate_pairs
  | switch_pairs
  | brush_along(y: i8)
  | drop_pebbles_by_ants(angle: u8, distance: u8)
  | nudge_pebbles(angle: u8)
  | put_pebbles_back

type Upsets = List<(Upset, u8)> where it.size <= 6

fn Survey.upset(edit self, edit world: World, upset: Upset) {
  pebbles = copy world.terrain.pebbles.all
  nestmates = world.busy_ants().filter(id => world.bodies[id].task is :accompanying)
  match upset {
    :separate_pairs => for id in nestmates { brushing.separate(edit world, id, direction(F32(id))) }
    :switch_pairs => for id in nestmates {
      if switching.switch_pair(edit world, id) { @steps[id].clear() }
    }
    :brush_along(y) => brushing.sweep(edit world, vec2(-171, F32(y)), vec2(171, F32(y)))
    :drop_pebbles_by_ants(angle, distance) => {
      learners = world.busy_ants().filter(id => not world.colony.ants[id].knows_way)
      for k, id in learners[..min(learners.size, 20)] {
        offset = direction(F32(angle) + F32(k)) * F32(distance % 18)
        world.move_pebble((angle + k) % 100, world.bodies[id].at + offset)
      }
    }
    :nudge_pebbles(angle) => for pebble in pebbles.filter(pebble => pebble.id % 4 == angle % 4) {
      world.move_pebble(pebble.id, pebble.at + direction(F32(angle)))
    }
    :put_pebbles_back => world.put_pebbles_back()
  }

  for pebble in world.terrain.pebbles.all {
    if pebble.at != pebbles[pebble.id].at { @laid[pebble.id] = world.now }
  }
}

// After five seconds only scouts are out, and after eighty there are lessons and carries.
fn surveyed_world(seed: u32, seconds: F32) -> (World, Survey) {
  var world = World.new(seed, is_tall: seed % 2 == 0), survey = Survey {}
  (world.temperament.quorum, world.temperament.patience) = (2, ticks(2))
  expect world.lift_roof(:old_oak)
  survey.watch(edit world, seconds)
  (world, survey)
}

test "after each kind of upset, ants go on learning, and only pebbles that they've walked toward" {
  set_time_limit(240s)
  (start, so_far) = surveyed_world(1, seconds: each(5, 80))
  for upset in [
    Upset.separate_pairs,
    :switch_pairs,
    :brush_along(10),
    :drop_pebbles_by_ants(0, 5),
    :nudge_pebbles(0),
  ] {
    var world = copy start, survey = copy so_far
    for _ in 0..4 {
      survey.upset(edit world, upset)
      survey.watch(edit world, 3)
    }

    expect survey.landmarks_checked > so_far.landmarks_checked + 10
  }
}

test "whatever the viewer does, an ant learns only a pebble that her own steps took her nearer to" (
  seed: u32,
  is_early: Bool,
  upsets: Upsets,
) {
  set_time_limit(240s)
  (start, so_far) = surveyed_world(seed, seconds: if is_early { 5 } else { 60 })
  var world = start, survey = so_far
  for (upset, tenths) in upsets {
    survey.upset(edit world, upset)
    survey.watch(edit world, F32(tenths % 40) / 10)
  }

  survey.watch(edit world, 4)
}
