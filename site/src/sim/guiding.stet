// The round that an ant makes once she knows the way: back to the old nest, and out with a
// nestmate.
import shading { random }
import /site/src/rules/ant { fewest_landmarks }
import /site/src/rules/units { AntId, head_count }
import ./body { Search }
import ./census { is_sheltered }
import ./families { Lineage, has_branch }
import ./moves { Move }
import ./nests { NestId }
import ./resting
import ./route { Trip }
import ./straying
import ./world { World }

const running_speed: F32 = 32
const carrying_speed: F32 = 30
const leading_speed: F32 = 9.5

// A pupil's feelers reach her leader while their middles are this close.
pub const touching_distance: F32 = 4.1

// An ant has walked into a nest on her own feet. If she now knows the way there, she goes back for
// the others.
pub fn begin_or_settle(edit world: World, id: AntId, nest: NestId) {
  ant = world.colony.ants[id]
  if not ant.knows_way
      or ant.landmarks.size < fewest_landmarks
      or not world.terrain.nest(nest).has_roof {
    return resting.settle(edit world, id, nest)
  }

  world.bodies[id].trip = Trip { to: nest, next: ant.landmarks.size - 1 }
  world.bodies[id].start(:returning)
}

pub fn go_back(edit world: World, id: AntId) {
  proved require world.bodies[id].tumble is none

  if route.follow(edit world, id, running_speed) is :arrived { choose_nestmate(edit world, id) }
}

// She picks one of the nearest who are waiting. If nobody is, she goes to the new nest alone.
fn choose_nestmate(edit world: World, id: AntId) {
  (at, home) = (world.bodies[id].at, world.bodies[id].home)
  var chosen: AntId? = none, least = F32.infinity()
  for other, one in world.bodies {
    if not one.is_resting_in(home) { continue }

    // Without a whim of her own, every guide who's near would make for the same ant.
    distance = (one.at - at).length() + random(id * 4096 + other) * 9
    if distance < least { (chosen, least) = (AntId(other), distance) }
  }

  if chosen is some(nestmate) and not world.terrain.nest(home).has_roof {
    world.bodies[id].start(:fetching(nestmate))
  } else {
    set_out(edit world, id)
  }
}

pub fn fetch(edit world: World, id: AntId, nestmate: AntId) {
  // She takes a nestmate who's resting within her reach, and has no roof. She chooses how by the
  // quorum that the viewer has set, and by the helpers that count just now.
  spec asker = old world.bodies[id]
  spec asked = old world.bodies[nestmate]
  spec met = (old world.colony.ants[id]).helpers.met_lately(old world.now)
  spec has_roof = (old world.terrain).nest(asker.home).has_roof
  claim if asked.is_resting_in(asker.home) and not has_roof and asker.is_near(asked.at, 2.4) {
    world.colony.ants[id].tie
      == if met >= old world.temperament.quorum {
        :carrying(nestmate, :choice)
      } else {
        :leading(nestmate, 0)
      }
  } else {
    identical(world.colony, old world.colony)
  }

  // An ant who rests under a roof is never taken.
  claim every other in 0..head_count {
    other == id or not is_sheltered(old world, other) or is_sheltered(world, other)
  }

  home = world.bodies[id].home
  if not world.bodies[nestmate].is_resting_in(home) or world.terrain.nest(home).has_roof {
    return choose_nestmate(edit world, id)
  }

  place = world.bodies[nestmate].at
  edit one = world.bodies[id]
  if not one.is_near(place, 2.4) {
    return one.walk(world.terrain.pebbles, one.way_to(place), running_speed * 0.6)
  }

  is_paired = world.colony.recruit(id, nestmate, world.temperament.quorum, world.now)
  if not is_paired { panic("a guide and a resting ant can always pair") }
  (world.bodies[nestmate].lineage, world.bodies[nestmate].tumble) = (none, none)
  world.bodies[nestmate].start(:accompanying)
  if world.colony.ants[id].tie is :leading(_, _) {
    world.bodies[id].trip.detour = world.tree.plan_detour(lineage_of(world, id), edit world.dice)
  }

  set_out(edit world, id)
}

fn set_out(edit world: World, id: AntId) {
  edit one = world.bodies[id]
  (one.trip.next, one.trip.is_outbound) = (0, true)
  one.start(:outbound)
}

pub fn go_out(edit world: World, id: AntId) {
  proved require world.bodies[id].tumble is none

  // A journey is counted only as its pair ends, and then as taught or as carried, but not as both.
  spec was = old world.record.current
  claim identical(world.record.current, was)
    or (world.colony.ants[id].tie is :alone and match old world.colony.ants[id].tie {
      :leading(_, _) => identical(world.record.current, Move { ..was, taught: was.taught + 1 })
      :carrying(_, _) => identical(world.record.current, Move { ..was, carried: was.carried + 1 })
      else => false
    })

  to = world.bodies[id].trip.to
  match world.colony.ants[id].tie {
    :leading(pupil, _) => lead(edit world, id, pupil)
    :carrying(passenger, _) => if route.follow(edit world, id, carrying_speed) is :arrived {
      world.colony.put_down(id)
      world.record.current.carried += 1
      resting.settle(edit world, passenger, to)
      begin_or_settle(edit world, id, to)
    }
    else => if route.follow(edit world, id, running_speed) is :arrived {
      resting.settle(edit world, id, to)
    }
  }
}

spec fn are_touching(world: World, leader: Int, pupil: Int) -> Bool {
  (world.bodies[pupil].at - world.bodies[leader].at).length_squared()
    < touching_distance * touching_distance
}

fn lead(edit world: World, id: AntId, pupil: AntId) {
  proved require world.bodies[id].tumble is none
  proved require world.colony.ants[id].tie is :leading(led, _) and led == pupil
  spec is_in_touch = are_touching(old world, id, pupil)
  spec waited = if old world.colony.ants[id].tie is :leading(_, so_far) { so_far } else { 0 }

  // Out of touch, she stands where she is, for all of the patience that the viewer has set.
  claim if not is_in_touch {
    identical(world.bodies[id].at, old world.bodies[id].at)
      and world.colony.ants[id].tie
        == if waited < old world.temperament.patience {
          :leading(pupil, waited + 1)
        } else {
          :alone
        }
  }

  // In touch, she has all her patience again, and only the new nest ends the lesson.
  claim if is_in_touch {
    world.colony.ants[id].tie == :leading(pupil, 0) or route.has_arrived(old world, id)
  }

  is_touched = world.bodies[id].is_near(world.bodies[pupil].at, touching_distance)
  match world.colony.keep_pace(id, is_touched, world.temperament.patience)
      else panic("she's leading") {
    :wait => {}
    :walk => if route.follow(edit world, id, leading_speed) is :arrived {
      finish_lesson(edit world, id, pupil)
    }
    :give_up => {
      go_on_alone(edit world, pupil, world.bodies[id].trip.to)
      turn_back(edit world, id)
    }
  }
}

// A pupil who's left behind is lost, unless she has come over half of the way. Then she keeps what
// she has learned, and scouts for the rest.
fn go_on_alone(edit world: World, pupil: AntId, to: NestId) {
  edit one = world.bodies[pupil]
  if route.course_of(world.terrain, one.home, to).progress(one.at) < 0.5 {
    return straying.begin(edit world, pupil)
  }

  one.start(:scouting(Search { veer: world.dice.between(-1.4, 1.4), since: world.now }))
}

fn finish_lesson(edit world: World, id: AntId, pupil: AntId) {
  proved require world.colony.ants[id].tie == :leading(pupil, 0)

  // A pupil who has learned the way gets a branch that grows from her own leader's place.
  claim if old world.colony.ants[pupil].landmarks.size >= fewest_landmarks {
    world.bodies[pupil].lineage is some(place)
      and old world.bodies[id].lineage is some(teacher)
      and has_branch(world.tree, place, pupil, teacher)
  }

  trip = world.bodies[id].trip
  world.colony.finish_lesson(id)
  if world.colony.ants[pupil].knows_way {
    world.record.current.taught += 1
    path = route.remembered_path(world, pupil, trip.to)
    world.bodies[pupil].lineage =
      world.tree.record_lesson(lineage_of(world, id), pupil, path, trip.detour, world.now)
  }

  begin_or_settle(edit world, pupil, trip.to)
  begin_or_settle(edit world, id, trip.to)
}

pub fn lineage_of(world: World, guide: AntId) -> Lineage {
  world.bodies[guide].lineage else panic("every guide has a place in the tree")
}

// A guide whose pair has ended on the way goes back for another nestmate, if she still knows how.
pub fn turn_back(edit world: World, id: AntId) {
  if not world.colony.ants[id].knows_way { return straying.begin(edit world, id) }
  world.bodies[id].trip.turn_back()
  world.bodies[id].start(:returning)
}
