// Random choices that a seed repeats.
import math { tau }
import shading { Vec2, direction, random }

pub type Dice { rolls: Int }

pub fn Dice.new(seed: u16) -> Dice { Dice { rolls: Int(seed) * 10_000_019 } }

pub fn Dice.between(edit self, low: F32, high: F32) -> F32 {
  @rolls += 1
  low + (high - low) * random(@rolls)
}

pub fn Dice.chance(edit self, probability: F32) -> Bool { @between(0, 1) < probability }

pub fn Dice.heading(edit self) -> Vec2 { direction(@between(0, tau)) }
