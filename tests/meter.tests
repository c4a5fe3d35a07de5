// Noise for the simulated process's meter. Every shape averages to zero.
import math { tau }
import random { Rng }

pub type Shape = uniform | normal | alternating | wave | dips | spikes | rare_dips | rare_spikes

// Returns the noise on a reading, counted from 0, for a noise of size 1.
pub fn Shape.sample(self, reading: Int, edit rng: Rng) -> F64 {
  match self {
    :uniform => 2.0 * rng.float() - 1.0
    :normal => rng.normal()
    :alternating => spike(reading + 1, 2)
    :wave => (tau * F64(reading) / 23.0).sin()
    :dips => -spike(reading, 10)
    :spikes => spike(reading, 10)
    :rare_dips => -spike(reading, 200)
    :rare_spikes => spike(reading, 200)
  }
}

// This is 1 on the last reading of each period, and the others make up for that.
fn spike(reading: Int, period: Int) -> F64 {
  if reading % period == period - 1 { 1.0 } else { -1.0 / F64(period - 1) }
}
