// The mean of a value that each shot has, and how uncertain that mean is.

// A few shots can agree by luck, and then their spread is zero. So a spread is estimated as if this
// many more shots had been split between the value's two extremes. For a rate, that's close to the
// Agresti-Coull interval at 5 sigma. It fades as the shots grow, and it never moves the mean.
const padding_shots = 25.0

// `squares` is the sum of the squared distances from the mean.
pub data Moments { shots: F64 = 0.0, mean: F64 = 0.0, squares: F64 = 0.0 }

// Sums are kept in this many lanes, so that one addition needn't wait for the last.
const lanes = 32

inline fn sum_by(values: [F64], f: fn(F64) -> F64) -> F64 {
  var sums = [0.0; lanes], total = 0.0
  for row in 0..values.size / lanes {
    for k in 0..lanes { sums[k] += f(values[row * lanes + k]) }
  }

  for k in 0..lanes { total += sums[k] }
  for value in values[values.size.round_down(lanes)..] { total += f(value) }
  total
}

pub simd fn of(values: [F64]) -> Moments {
  require not values.is_empty()

  mean = sum_by(values, value => value) / F64(values.size)
  squares = sum_by(values, value => (value - mean) * (value - mean))
  Moments { shots: F64(values.size), mean, squares }
}

// Chan's formula, which unlike a sum of plain squares doesn't lose a small spread to rounding.
pub fn Moments.merge(edit self, other: Moments) {
  if other.shots == 0.0 { return }
  share = other.shots / (@shots + other.shots)
  gap = other.mean - @mean
  @squares += other.squares + gap * gap * @shots * share
  @mean += gap * share
  @shots += other.shots
}

// The variance of the mean, for a value that lies between -reach and reach.
pub fn Moments.variance_of_mean(self, reach: F64) -> F64 {
  padding = padding_shots * (reach * reach + @mean * @mean)
  (@squares + padding) / (@shots + padding_shots) / @shots
}
