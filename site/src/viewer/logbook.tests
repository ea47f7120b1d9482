// What the notebook's rows say.
import shading { vec2 }
import /site/src/sim/places { old_oak, thyme }
import ./cursor { put_cursor_on }
import ./following
import ./hand { drag }
import ./meddling
import ./report { rows_of }
import ./session { Session, open_session, pixel_at, play_for, play_to_end, session_on }

test "a row gives the least and the greatest settings at which time passed during its move" {
  set_time_limit(120s)
  var session = open_session()
  session.world.temperament.quorum = 30
  play_for(edit session, 0)
  expect rows_of(session.history.logbook).map(row => (row.quorum, row.patience)) == [("8", "5 s")]

  (session.world.temperament.quorum, session.world.temperament.patience) = (2, 9 * 30)
  play_for(edit session, 1)
  session.world.temperament.quorum = 5
  play_to_end(edit session)
  ended = rows_of(session.history.logbook)
  expect ended.map(row => (row.quorum, row.patience)) == [("2–8", "5–9 s")]

  session.world.temperament.quorum = 30
  play_for(edit session, 5)
  expect rows_of(session.history.logbook) == ended
}

test "each move gets a row as its roof comes off, and the latest six are kept" {
  var session = session_on(World.new(1))
  expect session.history.logbook.rows.is_empty()
  for _ in 0..7 {
    expect meddling.gust(edit session)
    [row, ..] = rows_of(session.history.logbook) else panic("it has a row")
    expect (row.time, row.quorum, row.patience) == ("0:00 so far", "–", "–")
    session.world.replace_roof(:old_oak)
    play_to_end(edit session)
  }

  expect rows_of(session.history.logbook).map(row => "{row.name} {row.time}")
    == ["7 0:01", "6 0:01", "5 0:01", "4 0:01", "3 0:01", "2 0:01"]
}

type Deed = brush_ants | move_pebble | lift_roof | replace_roof | gust | separate

test "a row says that the viewer meddled once they've changed an ant, a pebble or a roof" {
  set_time_limit(120s)
  var session = open_session()
  expect rows_of(session.history.logbook)[0].meddled == "No"
  match each(Deed.all) {
    :brush_ants => drag(edit session, old_oak, vec2(-120, 10))
    :move_pebble => drag(edit session, vec2(-68, -31), vec2(-68, -32))
    :lift_roof => expect meddling.tap(edit session, pixel_at(thyme)) is none
    :replace_roof => expect meddling.tap(edit session, pixel_at(old_oak)) is none
    :gust => expect meddling.gust(edit session)
    :separate =>
      expect following.watch_a_lesson(edit session) and meddling.separate_followed(edit session)
  }

  expect rows_of(session.history.logbook).map(row => row.meddled) == ["Yes"]
}

test "taking hold of a pebble anywhere doesn't move it, and isn't meddling" {
  var session = Session(World.new(1), vec2(1100, 588))
  expect meddling.gust(edit session)
  for pebble in copy session.world.terrain.pebbles.all {
    put_cursor_on(edit session, pebble.at + vec2(0.7, -1.1))
    cursor.toggle_drag(edit session)
    cursor.steer(edit session, 0.0)
    cursor.toggle_drag(edit session)
  }

  meddling.put_pebbles_back(edit session)
  expect rows_of(session.history.logbook).map(row => row.meddled) == ["No"]
}

test "what's done between moves isn't meddling, and nor is lifting the roof that begins one" {
  var session = session_on(World.new(1))
  expect meddling.gust(edit session)
  session.world.replace_roof(:old_oak)
  play_to_end(edit session)
  drag(edit session, vec2(-68, -31), vec2(0, 0))
  expect meddling.tap(edit session, pixel_at(old_oak)) is none
  expect rows_of(session.history.logbook).map(row => row.meddled) == ["No", "No"]

  meddling.put_pebbles_back(edit session)
  expect rows_of(session.history.logbook).map(row => row.meddled) == ["Yes", "No"]
}
