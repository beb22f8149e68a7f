// Random numbers that a seed repeats. std's generator works in 64 bits, which is too slow in a
// browser for several throws for every drop at every step.
import shading

pub type Dice { throws: u32 }

pub fn Dice.new(seed: u32) -> Dice { Dice { throws: seed *% 1_000_003 } }

pub fn Dice.between(edit self, low: F32, high: F32) -> F32 {
  @throws = @throws +% 1
  shading.mix(low, high, shading.random(@throws))
}

pub fn Dice.chance(edit self, probability: F32) -> Bool { @between(0, 1) < probability }
