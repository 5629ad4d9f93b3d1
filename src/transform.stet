// Multiplies out every possible term of some sensors at once, a sensor at a time, as a fast Fourier
// transform does. Its time goes by the number of outcomes, however many terms a formula has.
//
// A table has a number for each joint outcome of the sensors, or for each set of their planes, by
// its mask. The first sensor's planes have the lowest bits. Each sensor has a matrix of worths, by
// the mask of a term's part in it and then by its outcome. A row that no term uses can be empty.
import ./correction { Matrix, add_scaled }

// For each set, the sum over the shots of the product of its worths.
pub fn products(counts: [F64], worths: [Matrix]) -> List<F64> {
  apply(counts, worths, (mask, outcome) => (outcome, mask))
}

// For each outcome, the sum over the sets of a coefficient times the product of its worths.
pub fn scores(coefficients: [F64], worths: [Matrix]) -> List<F64> {
  apply(coefficients, worths, (mask, outcome) => (mask, outcome))
}

// `direction` says which of a worth's mask and outcome it's taken from, and which it's added to.
simd fn apply(
  table: [F64],
  worths: [Matrix],
  direction: fn(Size, Size) -> (Size, Size),
) -> List<F64> {
  var values = copy table, stride = 1
  for matrix in worths {
    var next = List.filled(values.size, 0.0)
    for first in 0..values.size by stride * matrix.size {
      for mask, row in matrix {
        for outcome, worth in row {
          (from, to) = direction(mask, outcome)
          add_scaled(
            edit next[first + to * stride..][..stride],
            worth,
            values[first + from * stride..][..stride],
          )
        }
      }
    }

    values = next
    stride *= matrix.size
  }

  values
}
