// Going back, trying again and running a move again, on a session with no page.
import shading { vec2 }
import /site/src/sim/census { Census }
import /site/src/sim/families { Lineage }
import /site/src/sim/places { far_corner, old_oak, thyme }
import ./cursor { put_cursor_on }
import ./following
import ./hand { drag }
import ./logbook { Sample }
import ./meddling
import ./picking { Subject }
import ./report { ending_of, minutes_and_seconds, rows_of }
import ./session { Session, open_session, pixel_at, play_for, play_to_end, summary }

// The time of each of the timeline's positions.
fn times_of(session: Session) -> List<Text> {
  var looker = copy session, times = List<Text>()
  for position in 0..=session.history.present_position() {
    looker.go_to(position)
    times.push(minutes_and_seconds(looker.world.move_time()))
  }

  times
}

fn every_15_seconds(first: Int, last: Int) -> List<Text> {
  List.filled_by((last - first) / 15 + 1, k => minutes_and_seconds(Size((first + k * 15) * 30)))
}

fn choose(edit session: Session, time: Str) {
  session.go_to(times_of(session).find(time) else panic("there's no stop at {time}"))
}

fn return_to_present(edit session: Session) { session.go_to(session.history.present_position()) }

fn buds_of(world: World) -> Int {
  world.tree.families.values().sum(family => family.branches.size)
}

test "looking back shows the move as it stood, and changes nothing" {
  set_time_limit(120s)
  var session = open_session()
  var undisturbed = copy session
  expect times_of(session) == every_15_seconds(0, 210)

  choose(edit session, "0:00")
  expect Census.of(session.world) == Census { waiting: 2400 } and buds_of(session.world) == 0
  expect session.world.terrain.nests.map(nest => nest.openness) == [1, 0, 0]
  choose(edit session, "2:00")
  expect 12 < buds_of(session.world) < buds_of(undisturbed.world) / 2
  expect summary(session) == ["1: 3:30 so far, 8, No"]
  return_to_present(edit session)
  expect session == undisturbed

  play_to_end(edit session)
  play_to_end(edit undisturbed)
  expect session == undisturbed and summary(session) == ["1: 6:17, 8, No"]
  play_for(edit session, 14)
  expect times_of(session) == every_15_seconds(0, 375) + ["6:31"]
}

test "playing from an earlier stop begins a try that inherits the record and the stops" {
  set_time_limit(120s)
  var session = open_session()
  first = copy session.history.logbook.rows[0]
  choose(edit session, "2:00")
  session.world.temperament.quorum = 2
  play_for(edit session, 0)
  expect summary(session) == ["1: 3:30 so far, 8, No"]

  play_for(edit session, 20)
  expect summary(session) == ["1 try 2: 2:20 so far, 2–8, No", "1: left at 3:30, 8, No"]
  expect session.history.logbook.rows[1] == first
  curve = session.history.logbook.rows[0].samples
  expect (first.samples.size, curve.size) == (211, 141) and curve[..=120] == first.samples[..=120]
  expect times_of(session) == every_15_seconds(0, 135) + ["2:20"]

  choose(edit session, "0:00")
  play_for(edit session, 1)
  expect summary(session)[0] == "1 try 3: 0:01 so far, 2, No"
}

test "a stop has the pebbles and roofs of its time, and only a change there begins a try" {
  set_time_limit(120s)
  var session = open_session()
  opening = copy session.world
  pebble = opening.terrain.pebbles.nearest(vec2(-68, -31))
  drag(edit session, pebble.at, far_corner)
  expect meddling.tap(edit session, pixel_at(thyme)) is none
  expect times_of(session) == every_15_seconds(0, 210) + ["3:30"]
  play_for(edit session, 20)
  expect summary(session) == ["1: 3:50 so far, 8, Yes"]

  choose(edit session, "3:45")
  expect (session.world.terrain.pebbles.all[pebble.id].at - far_corner).length() < 0.01
  expect not session.world.terrain.nest(:thyme).has_roof and session.world.tree.families.size > 12
  choose(edit session, "3:30")
  expect session.world == opening
  choose(edit session, "2:00")
  expect session.world.terrain == opening.terrain and session.world.tree.families.size == 12

  drag(edit session, vec2(-60, 97), vec2(60, 97))
  meddling.put_pebbles_back(edit session)
  expect not meddling.gust(edit session) and not meddling.separate_followed(edit session)
  leader =
    session.world.colony.ants.find_where(ant => ant.tie is :leading(_, 0)) else panic("some do")
  expect meddling.tap(edit session, pixel_at(session.world.bodies[leader].at)) is none
  expect summary(session) == ["1: 3:50 so far, 8, Yes"]

  var played = copy session
  play_for(edit played, 1)
  expect summary(played) == ["1 try 2: 2:01 so far, 8, No", "1: left at 3:50, 8, Yes"]
  expect meddling.separate_followed(edit session)
  expect summary(session) == ["1 try 2: 2:00 so far, 8, Yes", "1: left at 3:50, 8, Yes"]
}

test "choosing a stop pauses and ends each drag, and leaves the settings and the view" {
  set_time_limit(120s)
  var session = open_session()
  (session.world.temperament.patience, session.world.is_windy) = (60, false)
  (session.speed, session.is_paused, session.camera.zoom) = (:brisk, false, 3)
  session.pointer.drag(holding: :brush)
  put_cursor_on(edit session, session.world.terrain.pebbles.nearest(vec2(0, 0)).at)
  cursor.toggle_drag(edit session)
  camera = copy session.camera
  choose(edit session, "1:00")
  expect session.is_paused and session.pointer.grip is none and session.cursor.grip is none
  expect session.speed is :brisk and session.camera == camera
  expect session.world.temperament.patience == 60 and not session.world.is_windy

  session.world.temperament.quorum = 3
  return_to_present(edit session)
  expect session.world.temperament.quorum == 3
}

test "a tapped bud's card tells only what had happened by the stop, and in this try" {
  set_time_limit(120s)
  var session = open_session()
  family = copy session.world.tree.families[0]
  last = family.branches.size - 1
  session.followed = Subject {
    ant: family.branches[last].ant,
    bud: Lineage { family: 0, branch: last },
  }

  told = following.card(session) else panic("she's followed")
  expect told.kin is some(kin) and kin.family == "Madder" and kin.teachers.size > 0

  for time in ["0:00", "1:00"] {
    choose(edit session, time)
    expect following.card(session) is some(card)
      and (card.name, card.doing, card.landmarks) == (told.name, "Waiting to be shown the way.", 0)
      and card.kin is none
    expect following.spotlit_place(session) is none
  }

  return_to_present(edit session)
  expect following.card(session) == told

  choose(edit session, "1:00")
  session.world.temperament.quorum = 30
  drag(edit session, old_oak, vec2(-100, 10))
  while session.world.tree.families[0].branches.size <= last { play_for(edit session, 1) }
  expect session.world.tree.families[0].branches[last].ant != family.branches[last].ant
  expect following.spotlit_place(session) != Lineage { family: 0, branch: last }
}

test "a long move keeps its start and its latest 40 stops" {
  set_time_limit(240s)
  var session = open_session()
  session.world.temperament.quorum = 0
  choose(edit session, "0:00")
  play_for(edit session, 1205)
  expect times_of(session) == ["0:00"] + every_15_seconds(615, 1200) + ["20:05"]
}

fn run_again(edit session: Session, name: Str) {
  row = rows_of(session.history.logbook).find_where(row => row.name == name)
    else panic("there's no row {name}")
  session.run_again(row)
}

fn names_of(session: Session) -> List<Text> {
  rows_of(session.history.logbook).map(row => row.name)
}

// Plays at 12×, in frames of uneven lengths, and pauses for every seventh. Returns whether the
// world then paused by itself.
fn hurry_to_end(edit session: Session) -> Bool {
  session.speed = :time_lapse
  var frame = 0
  loop {
    frame += 1
    session.is_paused = frame % 7 == 0
    has_paused = session.advance(F32(frame % 10 + 1) / 100)
    if session.world.record.current.ended is not none { return has_paused and session.is_paused }
  }
}

test "from any stop, at another speed and with pauses, an undisturbed move goes the same way" {
  set_time_limit(240s)
  var session = open_session()
  session.world.is_windy = false
  play_to_end(edit session)
  expect not session.is_paused
  first = copy session

  choose(edit session, each("0:00", "1:00", "3:30", "6:15"))
  expect hurry_to_end(edit session) and session.world == first.world
  [second, earlier] = session.history.logbook.rows else panic("there are two rows")
  expect earlier == first.history.logbook.rows[0] and second == Try { ..earlier, nth: 2 }
  expect ending_of(second) == "Move 1 try 2 took 6:17."
  expect session.history.stops.map(stop => stop.world.bodies)
    == first.history.stops.map(stop => stop.world.bodies)
}

test "a move can be run again at other settings" {
  set_time_limit(240s)
  var session = open_session()
  session.world.is_windy = false
  play_to_end(edit session)
  for quorum in [30, 2] {
    session.world.temperament.quorum = Size(quorum)
    run_again(edit session, "1")
    expect session.is_paused and times_of(session) == ["0:00"]
    expect hurry_to_end(edit session)
  }

  expect summary(session) == ["1 try 3: 8:30, 2, No", "1 try 2: 6:28, 30, No", "1: 6:17, 8, No"]
  expect rows_of(session.history.logbook).all(row => row.patience == "5 s")
  expect [240, 300].map(
    second => session.history.logbook.rows.map(row => row.samples[second].sheltered)
  ) == [[391, 0, 244], [788, 111, 1199]]
  expect session.history.logbook.rows.all(
    row => row.samples.last() == Sample { time: row.time, sheltered: 2400, knowing: 0 }
  )
}

fn play_until_move(edit session: Session, name: Str) {
  while names_of(session)[0] != name { play_for(edit session, 1) }
}

test "an earlier move can be run again, and its row is kept while the current try comes from it" {
  set_time_limit(240s)
  var session = open_session()
  play_until_move(edit session, "3")
  play_for(edit session, 20)
  expect times_of(session) == ["0:00", "0:15", "0:20"]
  choose(edit session, "0:15")
  expect session.world.record.current.number == 3

  run_again(edit session, "1")
  expect session.world.bodies.all(one => one.is_resting_in(:old_oak))
  expect Census.of(session.world) == Census { waiting: 2400 }
  expect summary(session)[..2] == ["1 try 2: 0:00 so far, –, No", "3: left at 0:20, 8, No"]
  expect hurry_to_end(edit session)
  play_for(edit session, 15)
  expect names_of(session) == ["4", "1 try 2", "3", "2", "1"]

  for _ in 0..6 { run_again(edit session, "1") }
  expect names_of(session) == ["1 try 8", "1 try 7", "1 try 6", "1 try 5", "1 try 4", "1"]

  // A new move comes from no row, and doesn't take the number of one that was dropped.
  expect hurry_to_end(edit session)
  play_for(edit session, 15)
  expect names_of(session) == ["5", "1 try 8", "1 try 7", "1 try 6", "1 try 5", "1 try 4"]

  // The wind's moves repeat too.
  play_to_end(edit session)
  ended = copy session.world
  run_again(edit session, "5")
  expect hurry_to_end(edit session) and session.world == ended

  session.start_over(seed: 2)
  expect session.history == History()
}
