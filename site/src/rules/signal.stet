// A signal at one point on its way, and what a stage of the desk can do to it.

// A stage can't put out more than this, and flattens whatever goes over.
pub const ceiling = 12

// Nobody hears a speaker at this level or below it.
pub const inaudible = -40

// Hiss that comes closer than this to its signal spoils it.
pub const hiss_margin = 30

pub data Signal {
  level: Int,
  // The level of the noise that travels with the signal.
  hiss: Int,
  // How many decibels have been flattened off its peaks so far.
  distortion: Int = 0,
}

pub fn Signal.amplified(self, by: Int) -> Signal {
  Signal { ..self, level: @level + by, hiss: @hiss + by }
}

// Passes through a stage that carries `load` in all, which includes any other signals in it.
pub fn Signal.clipped(self, load: Int) -> Signal {
  excess = max(0, load - ceiling)
  Signal { ..self, level: @level - excess, distortion: @distortion + excess }
}

pub fn Signal.with_hiss(self, added: Int) -> Signal {
  Signal { ..self, hiss: combined(@hiss, added) }
}

pub fn Signal.is_distorted(self) -> Bool { @distortion > 0 }
pub fn Signal.is_noisy(self) -> Bool { @level - @hiss < hiss_margin }

// The level of two unrelated sounds together, which is the sum of their powers.
pub fn combined(a: Int, b: Int) -> Int {
  claim max(a, b) <= result <= max(a, b) + 3

  max(a, b) + added_by_quieter((a - b).abs())
}

table added_by_quieter(difference: Int) -> Int {
  0..=1 => 3
  2..=3 => 2
  4..=9 => 1
  else  => 0
}

test "two levels combine as their powers do, to the nearest decibel" {
  quieter = each(-30..=0)
  exact = 10.0 * (1.0 + 10.0.pow(F64(quieter) / 10.0)).log10()
  expect F64(combined(quieter - 7, -7)) == exact.round() - 7.0
}
