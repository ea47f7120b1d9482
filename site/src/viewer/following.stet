// The ant whom the viewer is following: how she's chosen, and what's shown of her.
import shading { Vec2 }
import /site/src/sim/families { Lineage }
import ./picking { Subject }
import ./session { Session }
import ./story { Story }

// Returns false if every ant is resting.
pub fn watch_a_lesson(edit session: Session) -> Bool {
  ant = picking.ant_worth_watching(session.world, except: session.followed?.ant) else return false
  session.followed = Subject { ant }
  session.gaze = :tracking(session.camera.close_up())
  true
}

// Follows the ant or the bud that's at a point of the window, or nobody if there's none.
pub fn choose_at(edit session: Session, point: Vec2) {
  session.followed = picking.ant_at(session.world, session.camera, point)
  session.gaze = :tracking(session.camera.zoom)
}

pub fn stop(edit session: Session) { (session.followed, session.gaze) = (none, :overview) }

// Where she's drawn.
pub fn place(session: Session) -> Vec2? {
  session.world.bodies[(try session.followed).ant].place(session.between)
}

pub fn card(session: Session) -> Story? {
  Story.of(session.world, (try session.followed).ant, bud: tapped_bud(session))
}

// Her line and her family stand out from the others.
pub fn spotlit_place(session: Session) -> Lineage? {
  tapped_bud(session) else session.world.lineage_shown((try session.followed).ant)
}

pub fn spotlit_family(session: Session) -> Int? { spotlit_place(session)?.family }

// A bud that was tapped is shown in place of its ant's latest, until its family fades. At an
// earlier stop it may not have grown yet, and in another try its place may be another ant's.
fn tapped_bud(session: Session) -> Lineage? {
  subject = try session.followed
  bud = try subject.bud
  family = try session.world.tree.family_of(bud)
  is_hers = family.branches.get(bud.branch)?.ant == subject.ant
  if is_hers and family.retired is none { bud } else { none }
}
