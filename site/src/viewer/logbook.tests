// What the notebook's rows say.
import shading { vec2 }
import ./report { rows_of }
import ./session { Session, open_session, play_for, play_to_end }

test "a row gives the least and the greatest settings at which time passed during its move" {
  set_time_limit(120s)
  var session = open_session()
  session.world.temperament.quorum = 30
  play_for(edit session, 0)
  expect rows_of(session.logbook).map(row => (row.quorum, row.patience)) == [("8", "5 s")]

  (session.world.temperament.quorum, session.world.temperament.patience) = (2, 9 * 30)
  play_for(edit session, 1)
  session.world.temperament.quorum = 5
  play_to_end(edit session)
  ended = rows_of(session.logbook)
  expect ended.map(row => (row.quorum, row.patience)) == [("2–8", "5–9 s")]

  session.world.temperament.quorum = 30
  play_for(edit session, 5)
  expect rows_of(session.logbook) == ended
}

test "each move gets a row as its roof comes off, and the latest six are kept" {
  var session = Session(World.new(1), vec2(728, 440))
  expect session.logbook.rows.is_empty()
  for _ in 0..7 {
    expect session.gust()
    [row, ..] = rows_of(session.logbook) else panic("it has a row")
    expect (row.time, row.quorum, row.patience) == ("0:00 so far", "–", "–")
    session.world.replace_roof(:old_oak)
    play_to_end(edit session)
  }

  expect rows_of(session.logbook).map(row => "{row.name} {row.time}")
    == ["7 0:01", "6 0:01", "5 0:01", "4 0:01", "3 0:01", "2 0:01"]
}
