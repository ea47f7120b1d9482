// The viewer's switch, which turns one pair's lesson into a carry, or their carry into a lesson.
import /site/src/rules/units { AntId, head_count }
import ./accompanying
import ./course { Detour }
import ./guiding
import ./pairs
import ./world { World }

// A passenger is set down this far behind her guide, which is within her feelers' reach.
const setting_down_distance: F32 = 3

// Whether nothing has changed but this ant and her partner, who are still making for the same nest.
// Not even the dice, the tree or the counts of taught and carried have.
pub spec fn changes_only_pair(before: World, after: World, id: AntId) -> Bool {
  identical(after, World { ..before, colony: after.colony, bodies: after.bodies })
    and every other in 0..head_count {
      (was, one) = (before.bodies[other], after.bodies[other])
      partner = before.colony.ants[other].tie.partner()
      after.colony.ants[other].tie.partner() == partner
        and (one.home, one.trip.to) == (was.home, was.trip.to)
        and (other == id
          or partner == id
          or (identical(one, was)
            and identical(after.colony.ants[other], before.colony.ants[other])))
    }
}

// The claim below has its own words and its own distance for this, so that it checks those of
// pairs.stet.
spec fn is_beside(world: World, pupil: AntId, leader: AntId) -> Bool {
  world.bodies[pupil].tumble is none and world.bodies[pupil].is_near(world.bodies[leader].at, 6)
}

spec fn is_in_carry(world: World, id: AntId) -> Bool {
  world.colony.ants[id].tie is :carrying(_, _) | :carried(_)
}

// Switches the pair that this ant is in. Returns false if she's in none that's together, since a
// leader has to wait for a pupil who has been thrown off.
pub fn switch_pair(edit world: World, id: AntId) -> ignorable Bool {
  claim changes_only_pair(old world, world, id)
  claim result or identical(world, old world)
  claim result == match old world.colony.ants[id].tie {
    :alone => false
    :leading(pupil, _) => is_beside(old world, pupil, id)
    :following(leader) => is_beside(old world, id, leader)
    :carrying(_, _) | :carried(_) => true
  }

  claim if result { is_in_carry(world, id) != is_in_carry(old world, id) }

  nestmate = pairs.nestmate_if_together(world, id) else return false
  guide = world.colony.ants[nestmate].tie.partner() else panic("she's in a pair")
  world.colony.switch_pair(guide)
  world.bodies[nestmate].start(:accompanying)
  if world.colony.ants[guide].tie is :carrying(_, _) {
    pick_up(edit world, guide, nestmate)
  } else {
    set_down(edit world, guide, nestmate)
  }

  true
}

// These two set `was_at` as well, so that a paused world draws her in her new place.
fn pick_up(edit world: World, carrier: AntId, passenger: AntId) {
  accompanying.ride(edit world, passenger, carrier)
  world.bodies[passenger].was_at = world.bodies[carrier].was_at
  world.bodies[carrier].trip.detour = Detour {}
}

fn set_down(edit world: World, leader: AntId, pupil: AntId) {
  ahead = world.bodies[leader]
  gap = ahead.facing * setting_down_distance
  edit one = world.bodies[pupil]
  (one.at, one.was_at, one.facing) = (ahead.at - gap, ahead.was_at - gap, ahead.facing)

  // Rolling the world's own dice would change every other ant's luck.
  var dice = copy world.dice
  world.bodies[leader].trip.detour =
    world.tree.plan_detour(guiding.lineage_of(world, leader), edit dice)
}
