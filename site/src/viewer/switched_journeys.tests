// What becomes of the opening screen's pairs when they're switched, on a session with no page.
import /site/src/rules/units { AntId }
import /site/src/sim/census { Census }
import ./following
import ./meddling
import ./picking { Subject }
import ./session { Session, open_session, play_for, play_to_end, summary }
import ./story { Story, ant_named }

fn switch(edit session: Session, name: Str) {
  session.followed = Subject { ant: ant_named(name) }
  expect meddling.switch_followed(edit session)
}

// Returns how many seconds that took, rounded up.
fn play_until_alone(edit session: Session, id: AntId) -> Int {
  var seconds = 0
  while session.world.colony.ants[id].tie is not :alone {
    play_for(edit session, 1)
    seconds += 1
  }

  seconds
}

fn has_bud(session: Session, id: AntId) -> Bool {
  session.world.tree.families.any((_, family) => family.branches.any(branch => branch.ant == id))
}

test "a pupil who's picked up is under the roof much sooner, and has no bud" {
  set_time_limit(120s)
  norely = ant_named("Norely")
  var session = open_session()
  var undisturbed = copy session
  expect 19 <= play_until_alone(edit undisturbed, norely) <= 21 and has_bud(undisturbed, norely)

  switch(edit session, each("Norely", "Eline"))
  expect play_until_alone(edit session, norely) <= 8 and not has_bud(session, norely)
  one = session.world.bodies[norely]
  expect one.is_resting_in(:thyme) and session.world.terrain.is_under_roof(one.at)
  expect Story.of(session.world, ant_named("Eline")).doing == "Running back for a nestmate."
}

test "a passenger who's set down is led all the way, even if guides now always carry" {
  set_time_limit(120s)
  (hesania, roselis) = (ant_named("Hesania"), ant_named("Roselis"))
  var session = open_session(), doings = Set<Text>()
  switch(edit session, "Hesania")
  quorum: Size = each(8, 0)
  session.world.temperament.quorum = quorum
  while session.world.colony.ants[hesania].tie is not :alone {
    doings.add(Story.of(session.world, hesania).doing)
    play_for(edit session, 1)
  }

  expect doings == Set.of([Text("Following Roselis."), "Studying a pebble."])
  expect 25 <= session.world.move_time() / 30 - 210 <= 50
  expect session.world.bodies[hesania].trip.to is :thyme
  pupil = Story.of(session.world, hesania)
  expect pupil.doing == "Running back for a nestmate."
  expect pupil.kin is some(kin) and kin.family == "Saffron" and kin.teachers[0] == "Roselis"

  while session.world.colony.ants[roselis].tie is :alone { play_for(edit session, 1) }
  expect quorum > 0 or session.world.colony.ants[roselis].tie is :carrying(_, _)
}

test "a switch that finds no pair changes nothing, and the move goes as it always has" {
  set_time_limit(120s)
  var session = open_session()
  runner = session.world.bodies.find_where(one => one.task is :returning) else panic("some are")
  for followed in [none, some(Subject { ant: AntId(runner) })] {
    session.followed = followed
    before = copy session
    expect not meddling.switch_followed(edit session) and session == before
  }

  session.world.is_windy = false
  play_to_end(edit session)
  move = session.world.record.current
  expect summary(session) == ["1: 6:17, 8, No"] and (move.taught, move.carried) == (467, 1921)
}

test "a switch at an earlier stop begins a new try, and leaves that stop as it was" {
  set_time_limit(120s)
  var session = open_session()
  session.go_to(8)
  (stop, lessons) = (copy session.world, Census.of(session.world).in_lessons)
  expect following.watch_a_lesson(edit session)
    and meddling.switch_followed(edit session)
    and session.is_paused
  expect summary(session) == ["1 try 2: 2:00 so far, 8, Yes", "1: left at 3:30, 8, No"]
  expect Census.of(session.world).in_lessons == lessons - 2

  session.go_to(8)
  expect session.world == stop
}
