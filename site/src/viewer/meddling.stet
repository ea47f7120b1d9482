// All that the viewer can do to the ants, the pebbles and the roofs. Each of these tells the
// history if it has changed anything.
import shading { Vec2 }
import /site/src/sim/brushing
import /site/src/sim/moves
import /site/src/sim/switching
import ./following
import ./picking
import ./session { Session }

pub type Refusal = last_roof

// A tap on a nest lifts its roof or puts it back. Anywhere else, it only chooses whom to follow.
pub fn tap(edit session: Session, point: Vec2) -> Refusal? {
  :nest(id) = picking.target_at(session.world, session.camera, point) else {
    following.choose_at(edit session, point)
    return none
  }

  if not session.world.terrain.nest(id).has_roof {
    session.world.replace_roof(id)
  } else if not session.world.lift_roof(id) {
    return :last_roof
  }

  note_roof_change(edit session)
  none
}

// Returns false if no roof has changed.
pub fn gust(edit session: Session) -> Bool {
  if not moves.gust(edit session.world) { return false }
  note_roof_change(edit session)
  true
}

// Roofs rise and fall tick by tick, and a paused world has no ticks.
fn note_roof_change(edit session: Session) {
  if session.is_paused { session.world.terrain.finish_moving_roofs() }
  session.history.note_meddling(session.world)
}

// A pebble is held by a point that's `offset` from its middle.
pub type Grip = pebble(id: Size, offset: Vec2) | brush

// What a drag takes hold of, if it starts at this point of the window.
pub fn grip_at(session: Session, point: Vec2) -> Grip {
  :pebble(id) = picking.target_at(session.world, session.camera, point) else return :brush
  :pebble(id, session.camera.to_world(point) - session.world.terrain.pebbles.all[id].at)
}

// What a drag does to the world, whether it's the pointer's or the cursor's.
pub fn pull(edit session: Session, grip: Grip, from: Vec2, to: Vec2) {
  has_changed = match grip {
    // Rounding would otherwise shift a pebble that's only being held.
    :pebble(id, offset) if to - session.world.terrain.pebbles.all[id].at == offset => false
    :pebble(id, offset) => session.world.move_pebble(id, to - offset)
    :brush => brushing.sweep(edit session.world, from, to)
  }

  if has_changed { session.history.note_meddling(session.world) }
}

// The cursor lets go of a pebble, which would otherwise jump straight back to it.
pub fn put_pebbles_back(edit session: Session) {
  if session.cursor.grip is some(:pebble(_, _)) { session.cursor.let_go() }
  if session.world.put_pebbles_back() { session.history.note_meddling(session.world) }
}

// Returns false if there's no pair together to separate.
pub fn separate_followed(edit session: Session) -> ignorable Bool {
  // However often it's pressed, it leaves a pupil who's tumbling, or six units from her leader.
  claim every pupil, was in old session.world.bodies {
    if old session.world.colony.ants[pupil].tie is :following(leader)
        and (was.tumble is not none or not was.is_near(old session.world.bodies[leader].at, 6)) {
      identical(session.world.bodies[pupil], was)
    }
  }

  claim result or identical(session, old session)

  id = session.followed?.ant else return false
  if not brushing.separate(
    edit session.world,
    id,
    session.world.bodies[id].facing.perpendicular(),
  ) {
    return false
  }

  session.history.note_meddling(session.world)
  true
}

// Returns false if there's no pair together to switch.
pub fn switch_followed(edit session: Session) -> ignorable Bool {
  claim if result {
    old session.followed is some(subject)
      and switching.changes_only_pair(old session.world, session.world, subject.ant)
  } else {
    identical(session, old session)
  }

  id = session.followed?.ant else return false
  if not switching.switch_pair(edit session.world, id) { return false }
  session.history.note_meddling(session.world)
  true
}
