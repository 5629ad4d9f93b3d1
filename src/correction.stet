// Corrects one run's terms for readout errors, and finds how uncertain their sum is.
//
// A qubit's reading m is +1 for 0 and -1 for 1. If its true value is z, then m averages to
// contrast * z + offset, so the factor (m - offset) / contrast averages to z. Qubits are misread
// independently, so a product of factors averages to the true correlation. Each shot so has a score
// of its own, and the spread of those includes the covariance of terms that share shots.
import math
import ./calibration { Readout }
import ./method
import ./moments { Moments }
import ./parity { Block, bit_at }
import ./strategy
import ./transform

// A coefficient times the correlation of some planes, none of which is named twice.
pub data PlaneTerm { coefficient: F64, planes: List<Size> }

// What a reading of 0 and a reading of 1 count as. Neither is smaller than 1 in size.
pub data Factor { zero: F64, one: F64 }

pub fn Factor.of(self, is_one: Bool) -> F64 {
  if is_one { @one } else { @zero }
}

pub const uncorrected = Factor { zero: 1.0, one: -1.0 }

pub spec fn Factor.undoes(self, readout: Readout) -> Bool {
  identical(@zero, method.corrected_reading(1.0, readout))
    and identical(@one, method.corrected_reading(-1.0, readout))
}

pub fn factor_for(readout: Readout) -> Factor {
  require readout.is_usable()
  claim result.undoes(readout)

  offset = readout.one.value() - readout.zero.value()
  Factor { zero: (1.0 - offset) / readout.contrast(), one: (-1.0 - offset) / readout.contrast() }
}

// One run's part of the formula, with a factor for each plane.
pub data Model { terms: List<PlaneTerm>, factors: List<Factor> }

// - `score`: the moments of the shots' scores.
// - `products`: for each term, the sum over the shots of the product of its factors.
// - `without`: for each plane, the sum of the terms that have it, with its own factor left out.
pub data Sums { score: Moments, products: List<F64>, without: List<F64> }

pub fn Model.no_sums(self) -> Sums {
  Sums {
    score: Moments {},
    products: List.filled(@terms.size, 0.0),
    without: List.filled(@factors.size, 0.0),
  }
}

pub fn Sums.merge(edit self, other: Sums) {
  @score.merge(other.score)
  for i, sum in other.products { @products[i] += sum }
  for i, sum in other.without { @without[i] += sum }
}

// Shots are worked on as columns of floats, which are short enough to stay in the cache.
const column_size = 512

simd fn expand(edit column: [F64], plane: [u8], zero: F64, one: F64) {
  require column.size <= plane.size * 8

  whole_bytes = column.size / 8
  for at, byte in plane[..whole_bytes] {
    for bit in 0..8 {
      column[at * 8 + bit] = if (u64(byte) >> bit) & 1 == 1 { one } else { zero }
    }
  }

  for shot in whole_bytes * 8..column.size {
    column[shot] = if bit_at(plane, shot) { one } else { zero }
  }
}

pub simd fn multiply(edit column: [F64], by: [F64]) {
  require column.size == by.size

  for i in 0..column.size { column[i] *= by[i] }
}

pub simd fn add_scaled(edit column: [F64], scale: F64, other: [F64]) {
  require column.size == other.size

  for i in 0..column.size { column[i] += scale * other[i] }
}

pub fn moments_of(scores: [F64], weights: [F64]) -> Moments {
  shots = math.sum(weights)
  if shots == 0.0 { return Moments {} }
  mean = math.dot(scores, weights) / shots
  squares =
    math.sum_of_pairs(scores, weights, (score, weight) => weight * (score - mean) * (score - mean))
  Moments { shots, mean, squares }
}

// Adds up a block in which shot n stands for weight_of(n) shots with the same readings.
pub fn Model.sums(self, block: Block, weight_of: fn(Size) -> F64) -> Sums {
  require block.planes.size == @factors.size

  var sums = @no_sums()
  blank = [0.0; column_size]
  var values = List.filled(@factors.size, blank), inverses = List.filled(@factors.size, blank)
  var weights = copy blank, product = copy blank, scores = copy blank
  for first in 0..block.shots by column_size {
    size = min(column_size, block.shots - first)
    for i in 0..size { weights[i] = weight_of(first + i) }
    for plane, factor in @factors {
      bits = block.planes[plane][first / 8..]
      expand(edit values[plane][..size], bits, factor.zero, factor.one)
      expand(edit inverses[plane][..size], bits, 1.0 / factor.zero, 1.0 / factor.one)
    }

    scores.fill(0.0)
    for index, term in @terms {
      product.fill(1.0)
      for plane in term.planes { multiply(edit product[..size], values[plane][..size]) }
      add_scaled(edit scores[..size], term.coefficient, product[..size])

      multiply(edit product[..size], weights[..size])
      sums.products[index] += math.sum(product[..size])
      for plane in term.planes {
        sums.without[plane] += term.coefficient * math.dot(product[..size], inverses[plane][..size])
      }
    }

    sums.score.merge(moments_of(scores[..size], weights[..size]))
  }

  sums
}

// `counts` has the number of shots with each outcome of all the planes.
pub fn Model.sum_outcomes(self, counts: [Int]) -> Sums {
  if not strategy.multiplies_at_once(@terms.size) {
    return @sums(parity.every_outcome(@factors.size), outcome => F64(counts[outcome]))
  }

  weights = counts.map(count => F64(count))
  worths: List<Matrix> = @factors.map(factor => [[1.0, 1.0], [factor.zero, factor.one]])
  products = transform.products(weights, worths)
  var sums = @no_sums(), coefficients = List.filled(counts.size, 0.0)
  for index, term in @terms {
    mask = parity.mask_of(term.planes, @factors.size)
    coefficients[mask] += term.coefficient
    sums.products[index] = products[mask]
    for plane in term.planes {
      sums.without[plane] += term.coefficient * products[mask ^ (1 << plane)]
    }
  }

  sums.score = moments_of(transform.scores(coefficients, worths), weights)
  sums
}

// How fast a score changes with each of a qubit's two error rates.
pub data Slope { zero: F64 = 0.0, one: F64 = 0.0 }

pub type Matrix = List<List<F64>>

// It has a correlation for each term, and a slope for each ungrouped qubit. Each group has a slope
// for each of its shares, by state and then by outcome.
pub data Estimate {
  value: F64,
  shot_variance: F64,
  correlations: List<F64>,
  slopes: List<Slope>,
  group_slopes: List<Matrix> = [],
}

// No shot's score is larger than this in size.
fn Model.reach(self) -> F64 {
  @terms.sum(term => {
    var reach = term.coefficient.abs()
    for plane in term.planes { reach *= max(@factors[plane].zero, -@factors[plane].one) }
    reach
  })
}

pub data Mean { value: F64, shot_variance: F64 }

pub fn Model.mean(self, scores: Moments) -> Mean {
  Mean { value: scores.mean, shot_variance: scores.variance_of_mean(@reach()) }
}

pub fn Model.estimate(self, sums: Sums) -> Estimate {
  shots = sums.score.shots
  correlations = sums.products.map(sum => sum / shots)
  var with_plane = List.filled(@factors.size, 0.0)
  for index, term in @terms {
    for plane in term.planes { with_plane[plane] += term.coefficient * correlations[index] }
  }

  // A factor f grows by (f + 1) / contrast with the first rate, and by (f - 1) / contrast with the
  // second.
  slopes = List.filled_by(@factors.size, plane => {
    contrast = 2.0 / (@factors[plane].zero - @factors[plane].one)
    without = sums.without[plane] / shots
    Slope {
      zero: (with_plane[plane] + without) / contrast,
      one: (with_plane[plane] - without) / contrast,
    }
  })

  mean = @mean(sums.score)
  Estimate { value: mean.value, shot_variance: mean.shot_variance, correlations, slopes }
}
