// The viewer's switch, which turns one pair's lesson into a carry, or their carry into a lesson.
import /site/src/rules/units { AntId }
import ./accompanying
import ./brushing
import ./course { Detour }
import ./guiding
import ./world { World }

// A passenger is set down this far behind her guide, which is within her feelers' reach.
const setting_down_distance: F32 = 3

// Switches the pair that this ant is in. Returns false if she's in none that's together, since a
// leader has to wait for a pupil who has been thrown off.
pub fn switch_pair(edit world: World, id: AntId) -> ignorable Bool {
  nestmate = brushing.separable(world, id) else return false
  guide = world.colony.ants[nestmate].tie.partner() else panic("she's in a pair")
  world.colony.switch_pair(guide)
  world.bodies[nestmate].start(:accompanying)
  if world.colony.ants[guide].tie is :carrying(_) {
    pick_up(edit world, guide, nestmate)
  } else {
    set_down(edit world, guide, nestmate)
  }

  true
}

// These two set `was_at` as well, so that a paused world draws her in her new place.
fn pick_up(edit world: World, carrier: AntId, passenger: AntId) {
  accompanying.ride(edit world, passenger, carrier)
  world.bodies[passenger].was_at = world.bodies[carrier].was_at
  world.bodies[carrier].trip.detour = Detour {}
}

fn set_down(edit world: World, leader: AntId, pupil: AntId) {
  ahead = world.bodies[leader]
  gap = ahead.facing * setting_down_distance
  edit one = world.bodies[pupil]
  (one.at, one.was_at, one.facing) = (ahead.at - gap, ahead.was_at - gap, ahead.facing)
  one.set_down_at = one.at

  // Rolling the world's own dice would change every other ant's luck.
  var dice = copy world.dice
  world.bodies[leader].trip.detour =
    world.tree.plan_detour(guiding.lineage_of(world, leader), edit dice)
}
