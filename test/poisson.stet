// Draws counts of tracks, for the scripts that simulate surveys.
import random
import /src/counts { Count }

// A Poisson distribution, tabulated in a way that shares nothing with the code's tails.
pub data Poisson { mean: F64, at_most: List<F64> }

pub fn Poisson.new(mean: F64) -> Poisson {
  var at_most = List<F64>(), sum = 0.0, ln_term = -mean
  while F64(at_most.size) < mean + 10.0 * mean.sqrt() + 20.0 {
    sum += ln_term.exp()
    at_most.push(sum)
    ln_term += (mean / F64(at_most.size)).ln()
  }

  Poisson { mean, at_most }
}

pub fn Poisson.draw(self, edit rng: random.Rng) -> Count {
  level = rng.float()
  Count { observed: @at_most.partition_point(chance => chance < level), expected: @mean }
}
