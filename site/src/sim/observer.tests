// Checks that watch the ants' bodies at every tick, as an observer with a ruler would. They cover
// what the proofs leave out, and meddler.tests runs them while a viewer meddles.
import shading { Vec2 }
import /site/src/rules/ant { Ant }
import /site/src/rules/helpers { Meeting }
import /site/src/rules/units { AntId, head_count }
import ./body { ticks }
import ./genealogist { Learner, check_tree }
import ./geometry { nearest_on_line }
import ./nests { NestId }
import ./noticing { place_of }
import ./world { World }

// What the observer has counted of one ant: the ticks for which she has been out of her pupil's
// reach, the pebbles that she has missed since she last found one, whether that ever came to two
// since she learned her way, and the ticks for which she has yet to study a pebble.
pub data Tally { apart: Int = 0, misses: Int = 0, has_missed_two: Bool = false, study: Int = 0 }

// An observer who comes partway through a move takes the ants' word for what she has missed.
pub fn tallies_on_arrival(world: World) -> List<Tally> {
  world.colony.ants.map(ant => Tally {
    apart: if ant.tie is :leading(_, waited) { waited } else { 0 },
    misses: ant.misses,
    has_missed_two: ant.misses >= 2,
  })
}

// A switch turns that pair's lesson into a carry, or their carry into a lesson. The nestmate ends
// up within reach of her guide, who has changed only her line, and nothing else changes at all.
pub fn check_switch(before: World, world: World, nestmate: AntId, edit tallies: List<Tally>) {
  guide = before.colony.ants[nestmate].tie.partner() else panic("she was in a pair")
  was_carried = before.colony.ants[nestmate].tie is :carried(_)
  expect world.colony.ants[nestmate]
    == Ant { tie: if was_carried { :following(guide) } else { :carried(guide) } }
  expect world.colony.ants[guide] == Ant {
    ..before.colony.ants[guide],
    tie: if was_carried { :leading(nestmate, 0) } else { :carrying(nestmate, :switch) },
  }

  for id in 0..head_count {
    check_partner(world, id)
    expect id == guide or id == nestmate or world.colony.ants[id] == before.colony.ants[id]
  }

  var rest = World { ..world, colony: before.colony }
  rest.bodies[nestmate] = before.bodies[nestmate]
  rest.bodies[guide].trip.detour = before.bodies[guide].trip.detour
  expect rest == before and world.bodies[nestmate].is_near(world.bodies[guide].at, 4.1)
  (tallies[guide].apart, tallies[nestmate].study) = (0, 0)
}

// Whatever else a viewer does between ticks, it teaches nobody and ends no lesson.
pub fn check_meddling(before: World, world: World, edit tallies: List<Tally>) {
  for id in 0..head_count {
    (was, ant) = (before.colony.ants[id], world.colony.ants[id])
    expect world.bodies[id].at == before.bodies[id].at
    expect ant == was or was.tie is :carrying(_, _) | :carried(_)
    check_partner(world, id)
    check_lost(before, world, id, edit tallies[id])
  }

  check_tree(before, world, [])
  expect world.terrain.nests.any(nest => nest.has_roof)
}

// A stroke knocks over each ant who's within 5 units of it, except that a guide who has a partner
// keeps her feet, and her partner is thrown hard. It moves nobody who's far off or under a roof.
pub fn check_stroke(before: World, world: World, from: Vec2, to: Vec2) {
  is_touched = before.bodies.map(
    one => (one.at - nearest_on_line(one.at, from, to)).length() <= 5
      and not before.terrain.is_under_roof(one.at)
  )

  for id, was in before.bodies {
    tumble = world.bodies[id].tumble
    is_moved = tumble != was.tumble
    is_thrown = is_moved and tumble is some(velocity) and velocity.length() > 50
    match before.colony.ants[id].tie {
      :alone => expect is_moved == is_touched[id]
      :leading(_, _) | :carrying(_, _) => expect tumble is none
      :carried(_) => expect is_thrown == is_touched[id]
      :following(leader) => {
        is_beside_her =
          was.is_near(before.bodies[leader].at, 6) and not before.terrain.is_under_roof(was.at)
        expect is_moved == is_thrown
        expect is_thrown == (is_touched[id] or (is_touched[leader] and is_beside_her))
      }
    }
  }
}

pub fn watch(edit world: World, edit tallies: List<Tally>, seconds: F32) {
  for _ in 0..ticks(seconds) {
    before = copy world
    world.step()
    expect world.bodies.size == head_count
    for id in 0..head_count {
      if before.bodies[id].task is :resting and world.bodies[id].task is :resting { continue }
      check_partner(world, id)
      check_stride(before, world, id)
      check_memory(before, world, id)
      check_study(before, world, id, edit tallies[id].study)
      check_meetings(before, world, id)
      check_choice(before, world, id)
      check_patience(before, world, id, edit tallies[id].apart)
      check_carrying(before, world, id)
      count_misses(before, world, id, edit tallies[id])
      check_lost(before, world, id, edit tallies[id])
    }

    if world.now % 3 == 0 { check_neighbors_have_met(world) }
    learners = find_learners(before, world)
    check_tree(before, world, learners)
    check_record(before, world, learners)
    check_wind(before, world)
  }
}

pub fn roofs_of(world: World) -> List<Bool> { world.terrain.nests.map(nest => nest.has_roof) }

// A nest is crowded if over 48 ants rest in it, and it isn't the emptiest.
pub fn roofs_after_gust(world: World) -> List<Bool> {
  residents =
    NestId.all.map(nest => world.bodies.count(one => one.task is :resting and one.home == nest))
  residents.map(count => count <= 48 or residents.all(other => other >= count))
}

// The wind looks in once a second, and blows only when a move has been over for fifteen.
fn check_wind(before: World, world: World) {
  is_due = world.is_windy
    and world.now % 30 == 0
    and before.record.current.ended is some(ended)
    and world.now - ended >= 15 * 30
  expect roofs_of(world) == if is_due { roofs_after_gust(before) } else { roofs_of(before) }
}

fn check_partner(world: World, id: AntId) {
  (one, tie) = (world.bodies[id], world.colony.ants[id].tie)
  expect one.is_near(world.terrain.keep_inside(one.at), 12)
  expect (one.task is :accompanying) == (tie is :following(_) | :carried(_))
  if tie is :carried(carrier) { expect one.at == world.bodies[carrier].at }
  if tie is :leading(_, _) | :carrying(_, _) { expect one.task is :outbound }
}

// An ant on her own feet walks to wherever she gets. The quickest runs 1.28 units in a tick.
fn check_stride(before: World, world: World, id: AntId) {
  if world.colony.ants[id].tie is :carried(_) or before.bodies[id].tumble is not none { return }
  expect world.bodies[id].is_near(before.bodies[id].at, 1.3)
}

// Memory is rounded to whole units, which can move a place by three quarters of one.
fn check_memory(before: World, world: World, id: AntId) {
  one = world.bodies[id]
  for landmark in world.colony.ants[id].landmarks {
    if before.colony.ants[id].landmarks.has(landmark) { continue }
    expect world.colony.ants[id].tie is not :carried(_) and one.tumble is none
    expect one.is_near(place_of(landmark.stood), 0.75)
    expect one.is_near(world.terrain.pebbles.all[landmark.pebble].at, 14.5)
    expect (world.terrain.pebbles.all[landmark.pebble].at - place_of(landmark.lay)).length() < 0.75
  }
}

// The quickest pupil studies each landmark for 27 ticks, unless she's knocked off her feet.
fn check_study(before: World, world: World, id: AntId, edit study: Int) {
  (was, ant) = (before.colony.ants[id], world.colony.ants[id])
  if ant.tie is not :following(_) or before.bodies[id].tumble is not none { study = 0 }
  if study > 0 {
    expect world.bodies[id].at == before.bodies[id].at
    study -= 1
  }

  if ant.tie is :following(_) and ant.landmarks.size > was.landmarks.size { study = 27 }
}

// A new meeting is with a guide who's beside her, and who has met her too. The farthest corners of
// a square of ground are 4.25 units apart. She keeps it for 20 seconds, or until she forgets the
// way.
fn check_meetings(before: World, world: World, id: AntId) {
  (had, has) = (before.colony.ants[id].helpers.meetings, world.colony.ants[id].helpers.meetings)
  if not world.colony.ants[id].knows_way {
    expect has.is_empty()
    return
  }

  if has == had { return }
  for meeting in has.filter(meeting => not had.has(meeting)) {
    helper = world.colony.ants[meeting.helper]
    expect meeting.time == world.now and meeting.helper != id and helper.knows_way
    expect world.bodies[id].is_near(world.bodies[meeting.helper].at, 4.25)
    expect helper.helpers.meetings.has(Meeting { helper: id, time: world.now })
  }

  for meeting in had.filter(meeting => world.now - meeting.time < 600) {
    expect has.any(kept => kept.helper == meeting.helper)
  }
}

// Any guide who shares a square with another has just met someone. One who's on the very edge of a
// square could be counted in either, so she's left out.
fn check_neighbors_have_met(world: World) {
  var last_in_square = Map<(Int, Int), Int>()
  for id, ant in world.colony.ants {
    if not ant.knows_way { continue }
    square = square_at(world.bodies[id].at - 0.001)
    if square != square_at(world.bodies[id].at + 0.001) { continue }
    if last_in_square.get(square) is some(other) {
      for guide in [id, other] {
        expect world.colony.ants[guide].helpers.meetings.any(meeting => meeting.time == world.now)
      }
    }

    last_in_square[square] = id
  }
}

fn square_at(at: Vec2) -> (Int, Int) {
  ((at.x / 3).floor().to_int_clamped(), (at.y / 3).floor().to_int_clamped())
}

// A guide takes a nestmate who's resting within her reach and has no roof, and carries her just if
// she has a quorum.
fn check_choice(before: World, world: World, id: AntId) {
  (was, tie) = (before.colony.ants[id], world.colony.ants[id].tie)
  :leading(nestmate, _) | :carrying(nestmate, _) = tie else return
  if was.tie is not :alone { return }

  expect before.bodies[nestmate].is_resting_in(before.bodies[id].home)
  expect not world.terrain.nest(before.bodies[nestmate].home).has_roof
  expect before.bodies[id].is_near(before.bodies[nestmate].at, 3.5)
  met = was.helpers.meetings.count(meeting => world.now - meeting.time < 600)
  expect (tie is :carrying(_, _)) == (met >= world.temperament.quorum)
}

fn was_in_reach(before: World, world: World, leader: AntId, pupil: AntId) -> Bool {
  // A tumbling pupil rolls in her own turn, which may come before her leader's.
  seen = if pupil < leader and before.bodies[pupil].tumble is not none { world } else { before }
  before.bodies[leader].is_near(seen.bodies[pupil].at, 4.1)
}

// A pupil learns the way if she has two landmarks when her leader brings her in, even if that nest
// has no roof and she settles at once. Anyone else who comes to know it has found it herself.
fn find_learners(before: World, world: World) -> List<Learner> {
  var learners = List<Learner>()
  for id in 0..head_count {
    (was, ant) = (before.colony.ants[id], world.colony.ants[id])
    if was.tie is :following(leader)
        and ant.tie is :alone
        and was_in_reach(before, world, leader, id) {
      if was.landmarks.size >= 2 { learners.push(Learner { ant: id, leader }) }
    } else if ant.knows_way and not was.knows_way {
      expect before.bodies[id].task is :scouting(_) or was.tie is :following(_)
      learners.push(Learner { ant: id, leader: none })
    }
  }

  learners
}

// A journey is counted once, as it ends, and by how it ends. A new move starts again from nothing.
fn check_record(before: World, world: World, learners: [Learner]) {
  taught = learners.count(learner => learner.leader is not none)
  var carried = 0
  for id, was in before.colony.ants {
    if was.tie is :carried(_) and world.colony.ants[id].tie is not :carried(_) { carried += 1 }
  }

  (was, move) = (before.record.current, world.record.current)
  expect (move.taught, move.carried)
    == if move.number == was.number { (was.taught + taught, was.carried + carried) } else { (0, 0) }
}

fn check_patience(before: World, world: World, id: AntId, edit apart: Int) {
  :leading(pupil, _) = before.colony.ants[id].tie else {
    apart = 0
    return
  }

  is_in_reach = was_in_reach(before, world, id, pupil)
  apart = if is_in_reach { 0 } else { apart + 1 }
  is_over = world.colony.ants[id].tie is :alone
  if is_in_reach {
    expect not is_over or world.terrain.nest_at(world.bodies[id].at) == before.bodies[id].trip.to
  } else {
    expect world.bodies[id].at == before.bodies[id].at
    expect is_over == (apart > world.temperament.patience)
  }
}

// Only the viewer can end a carry before it gets to the new nest.
fn check_carrying(before: World, world: World, id: AntId) {
  if before.colony.ants[id].tie is :carrying(_, _) and world.colony.ants[id].tie is :alone {
    expect world.terrain.nest_at(world.bodies[id].at) == before.bodies[id].trip.to
  }
}

// A guide who stops making for a landmark, without turning round, has either found it or missed it.
fn count_misses(before: World, world: World, id: AntId, edit tally: Tally) {
  (was, one, ant) = (before.bodies[id], world.bodies[id], world.colony.ants[id])
  if was.task is not :returning | :outbound
      or before.colony.ants[id].tie.partner() != ant.tie.partner() {
    return
  }

  sought = before.colony.ants[id].landmarks.get(was.trip.next) else return
  if ant.landmarks.get(one.trip.next)?.pebble == sought.pebble { return }

  is_gone = (world.terrain.pebbles.all[sought.pebble].at - place_of(sought.lay)).length() > 13
  tally.misses = if is_gone { tally.misses + 1 } else { 0 }
  if tally.misses == 2 { tally.has_missed_two = true }
}

// A guide is lost just when she has missed two in a row and has no partner. Any other guide only
// forgets the way by settling.
fn check_lost(before: World, world: World, id: AntId, edit tally: Tally) {
  if not before.colony.ants[id].knows_way { return }
  (one, ant) = (world.bodies[id], world.colony.ants[id])
  has_settled = one.task is :resting and world.terrain.nest_at(one.at) == one.home
  if tally.has_missed_two and ant.tie is :alone {
    expect not ant.knows_way and ant.landmarks.is_empty()
    expect one.task is :straying(_) or has_settled
  } else {
    expect ant.knows_way or has_settled
  }

  if not ant.knows_way { tally = Tally {} }
}
