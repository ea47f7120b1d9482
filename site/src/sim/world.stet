// Everything that's simulated. It knows nothing of the page or the GPU.
import /site/src/rules/colony { Colony }
import /site/src/rules/units { Tick, head_count }
import ./body { Body }
import ./dice { Dice }
import ./nests { NestId }
import ./resting
import ./terrain { Terrain }

// An ant's id is her place both in `bodies` and in the colony.
pub data World { dice: Dice, terrain: Terrain, colony: Colony, bodies: List<Body>, now: Tick = 0 }

pub fn World.new(seed: u32, is_tall: Bool = false) -> World {
  var dice = Dice(seed)
  ground = Terrain.new(edit dice, is_tall)
  bodies = List.filled_by(head_count, _ => resting.new_body(edit dice, ground.nest(:old_oak)))
  World { dice, terrain: ground, colony: Colony(), bodies }
}

pub fn World.step(edit self) {
  @now += 1
  @terrain.step()
  for edit one in @bodies {
    one.was_at = one.at
    resting.step(edit one, edit @dice, @terrain.nest(one.home))
  }
}

// Returns false, and leaves the roof on, if the ants would have nowhere to go.
pub fn World.lift_roof(edit self, id: NestId) -> Bool {
  if not @terrain.nests.any(nest => nest.has_roof and nest.id != id) { return false }
  @terrain.nests[Int(id)].has_roof = false

  // The light wakes everyone within a second.
  for edit one in @bodies {
    if one.task is :resting and one.home == id { one.pause /= 14 }
  }

  true
}

pub fn World.replace_roof(edit self, id: NestId) { @terrain.nests[Int(id)].has_roof = true }
