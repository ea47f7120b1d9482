// Everything that's simulated. It knows nothing of the page or the GPU.
import random { Rng }
import /site/src/rules/units { Tick }
import ./terrain { Terrain }

pub data World { rng: Rng, terrain: Terrain, now: Tick = 0 }

pub fn World.new(seed: Int, is_tall: Bool = false) -> World {
  var rng = random.new(seed)
  terrain = Terrain.new(edit rng, is_tall)
  World { rng, terrain }
}

pub fn World.step(edit self) { @now += 1 }
