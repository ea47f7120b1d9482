// Random numbers that a seed repeats. They take only 32-bit arithmetic, which is quick in a
// browser.
import math { tau }
import shading { Vec2, direction, random, sqrt }

pub type Dice { rolls: u32 }

pub fn Dice.new(seed: u32) -> Dice { Dice { rolls: seed *% 0x9e3779b9 } }

pub fn Dice.between(edit self, low: F32, high: F32) -> F32 {
  @rolls = @rolls +% 1
  low + (high - low) * random(@rolls)
}

pub fn Dice.heading(edit self) -> Vec2 { direction(@between(0, tau)) }

// Any point of a disc around the origin, with none likelier than another.
pub fn Dice.within(edit self, radius: F32) -> Vec2 { @heading() * (sqrt(@between(0, 1)) * radius) }
