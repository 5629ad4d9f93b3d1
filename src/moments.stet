// The mean of a value that each shot has, and how uncertain that mean is.
import math

// A few shots can agree by luck, and then their spread is zero. So a spread is estimated as if this
// many more shots had been split between the value's two extremes. For a rate, that's close to the
// Agresti-Coull interval at 5 sigma. It fades as the shots grow, and it never moves the mean.
const padding_shots = 25.0

// `squares` is the sum of the squared distances from the mean.
pub data Moments { shots: F64 = 0.0, mean: F64 = 0.0, squares: F64 = 0.0 }

pub simd fn of(values: [F64]) -> Moments {
  shots = F64(values.size)
  mean = math.sum(values) / shots
  Moments { shots, mean, squares: math.sum_of(values, value => (value - mean) * (value - mean)) }
}

// The moments of the first and of the second numbers of some pairs, which lie one after the other.
// It takes one pass, by measuring from the first pair. That's safe for a few hundred, since their
// spread is then never much less than their distance from it.
pub simd fn of_pairs(values: [F64]) -> [Moments; 2] {
  require values.size >= 2, values.size % 2 == 0

  var origins = [0.0; 32], sums = [0.0; 32], squares = [0.0; 32]
  for k in 0..32 {
    origins[k] = if k % 2 == 0 { values[0] } else { values[1] }
  }

  for row in 0..values.size / 32 {
    for k in 0..32 {
      gap = values[row * 32 + k] - origins[k]
      sums[k] += gap
      squares[k] = gap.mul_add(gap, squares[k])
    }
  }

  var sum = add_pairs(sums), square = add_pairs(squares)
  for i in values.size.round_down(32)..values.size {
    gap = values[i] - values[i % 2]
    sum[i % 2] += gap
    square[i % 2] += gap * gap
  }

  shots = F64(values.size / 2)
  [from_gaps(shots, values[0], sum[0], square[0]), from_gaps(shots, values[1], sum[1], square[1])]
}

// `sum` and `squares` are of the values' gaps from `origin`.
fn from_gaps(shots: F64, origin: F64, sum: F64, squares: F64) -> Moments {
  Moments { shots, mean: (origin * shots + sum) / shots, squares: squares - sum / shots * sum }
}

inline fn add_pairs(lanes: [F64; 32]) -> [F64; 2] {
  var row = [0.0; 8]
  for k in 0..8 {
    row[k] = (lanes[k] + lanes[8 + k]) + (lanes[16 + k] + lanes[24 + k])
  }

  [(row[0] + row[2]) + (row[4] + row[6]), (row[1] + row[3]) + (row[5] + row[7])]
}

// Chan's formula, which unlike a sum of plain squares doesn't lose a small spread to rounding.
pub fn Moments.merge(edit self, other: Moments) {
  if other.shots == 0.0 { return }
  share = other.shots / (@shots + other.shots)
  gap = other.mean - @mean
  @squares += other.squares + gap * gap * @shots * share
  @mean += gap * share
  @shots += other.shots
}

// The variance of the mean, for a value that lies between -reach and reach.
pub fn Moments.variance_of_mean(self, reach: F64) -> F64 {
  padding = padding_shots * (reach * reach + @mean * @mean)
  (@squares + padding) / (@shots + padding_shots) / @shots
}
