// The simulated process's meter: its noise, which always averages to zero, and when it's read.
import math { tau }
import random { Rng }

pub type Shape = uniform | normal | alternating | wave | dips | spikes | rare_dips | rare_spikes

// Returns the noise on a reading, counted from 0, for a noise of size 1.
pub fn Shape.sample(self, reading: Int, edit rng: Rng) -> F64 {
  match self {
    :uniform => 2.0 * rng.float() - 1.0
    :normal => rng.normal()
    :alternating => spike(reading + 1, 2)
    :wave => (tau * F64(reading) / 23.0).sin()
    :dips => -spike(reading, 10)
    :spikes => spike(reading, 10)
    :rare_dips => -spike(reading, 200)
    :rare_spikes => spike(reading, 200)
  }
}

// This is 1 on the last reading of each period, and the others make up for that.
fn spike(reading: Int, period: Int) -> F64 {
  if reading % period == period - 1 { 1.0 } else { -1.0 / F64(period - 1) }
}

pub type Spacing = even | jittery | bursts | dropouts

// Returns the time from one reading to the next, which is about `interval` on average.
pub fn Spacing.gap(self, interval: Duration, edit rng: Rng) -> Duration {
  match self {
    :even => interval
    :jittery => interval * rng.between(1, 199) / 100
    :bursts => if rng.chance(0.75) { 1ms } else { interval * 4 }
    :dropouts => if rng.chance(0.02) { interval * 20 } else { interval * 6 / 10 }
  }
}
