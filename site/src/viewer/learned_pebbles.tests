// Which pebbles the opening screen's ants learn once they've been carried or thrown, or a pebble
// has been moved.
import shading { Vec2, vec2 }
import /site/src/sim/body { ticks }
import ./following
import ./hand { drag }
import ./meddling
import ./session { Session, open_session, pixel_at, play_ticks }

fn tap_ant(edit session: Session, name: Str, near: Vec2) {
  expect meddling.tap(edit session, pixel_at(near)) is none
    and following.card(session)?.name == name
}

fn card(session: Session) -> (Text, Int) {
  story = following.card(session) else panic("somebody is followed")
  (story.doing, story.landmarks)
}

test "a passenger who's set down and given up on doesn't learn a pebble that she was carried past" {
  set_time_limit(120s)
  var session = open_session()
  session.world.temperament.patience = ticks(2)
  tap_ant(edit session, "Galovette", vec2(-73, -37))
  play_ticks(edit session, 200)
  expect meddling.switch_followed(edit session) and meddling.separate_followed(edit session)
  play_ticks(edit session, 66)
  expect card(session) == ("Scouting for a new nest.", 0)
}

test "a pupil keeps her landmarks when she's thrown, but doesn't learn the pebble that she lands by" {
  set_time_limit(120s)
  var session = open_session()
  session.world.temperament.patience = ticks(2)
  tap_ant(edit session, "Ideta", vec2(94, 41))
  expect card(session).1 == 7 and meddling.separate_followed(edit session)
  play_ticks(edit session, 75)
  expect card(session) == ("Scouting for a new nest.", 7)
}

fn with_pebble_by_vivesette(place: Vec2) -> Session {
  var session = open_session()
  drag(edit session, vec2(-138, -59), place)
  tap_ant(edit session, "Vivesette", vec2(-44, -27))
  expect card(session).1 == 2
  session
}

test "a pupil doesn't learn a pebble that's dropped behind her" {
  set_time_limit(120s)
  var session = with_pebble_by_vivesette(vec2(-49, -25))
  play_ticks(edit session, 15)
  expect card(session).1 == 2
}

test "a pupil learns a pebble that's dropped ahead of her, as she walks past it" {
  set_time_limit(120s)
  var session = with_pebble_by_vivesette(vec2(-38, -29))
  play_ticks(edit session, 45)
  pupil = session.followed?.ant else panic("she's followed")
  expect session.world.colony.ants[pupil].landmarks.get(2)?.pebble
    == session.world.terrain.pebbles.nearest(vec2(-38, -29)).id
}
