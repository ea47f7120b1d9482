// Whether a pair is together. The brush, Separate, the switch and the card all go by this.
import /site/src/rules/units { AntId }
import ./world { World }

// A pupil is beside her leader while she's this close, as one who's studying still is.
const beside_distance: F32 = 6

pub fn is_beside(world: World, pupil: AntId, leader: AntId) -> Bool {
  world.bodies[pupil].is_near(world.bodies[leader].at, beside_distance)
}

// The passenger or the pupil of the pair that this ant is in, if that pair is together. A carry
// always is, and a lesson is while its pupil is on her feet beside her leader.
pub fn nestmate_if_together(world: World, id: AntId) -> AntId? {
  (pupil, leader) = match world.colony.ants[id].tie {
    :alone => return none
    :carrying(passenger, _) => return passenger
    :carried(_) => return id
    :leading(other, _) => (other, id)
    :following(other) => (id, other)
  }

  if world.bodies[pupil].tumble is none and is_beside(world, pupil, leader) { pupil } else { none }
}
