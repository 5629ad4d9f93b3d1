// Corrects the terms of a run that uses groups, and finds how uncertain their sum is.
//
// A sensor is a group, or a qubit that's in none. A term has a part in each sensor that it names a
// qubit of, which gives each of the sensor's outcomes a worth. Those are the inverse of the shares
// times each state's parity, so in any state they average to its parity. Sensors are misread
// independently, so the product of a term's worths averages to the true correlation.
import math
import ./calibration { Calibration, GroupReadout, Readout }
import ./correction { Estimate, Matrix, Slope, add_scaled }
import ./formula { Term }
import ./moments { Moments }
import ./sensors { Sensors }
import ./strategy
import ./transform

// Bit i of its outcome is the reading of planes[i]. `inverse` is by outcome, and then by state.
pub data Sensor { planes: List<Size>, inverse: Matrix }

// `mask` has the bits of the sensor's planes that it names.
data Part { sensor: Size, mask: Int, worths: List<F64> }

// A term, with the number of its part in each of its sensors.
pub data Product { coefficient: F64, parts: Map<Size, Size> }

// Plane i belongs to qubits[i], and each sensor's planes come after those of the one before it.
pub type Model {
  pub readonly qubits: List<Size> = [],
  pub readonly sensors: List<Sensor> = [],
  pub readonly terms: List<Product> = [],
  parts: List<Part> = [],
}

fn qubit_shares(readout: Readout) -> Matrix {
  (zero, one) = (readout.zero.value(), readout.one.value())
  [[1.0 - zero, zero], [one, 1.0 - one]]
}

fn group_shares(readout: GroupReadout) -> Matrix {
  readout.states.map(prepared => {
    of_state = prepared else panic("a usable calibration has every state")
    of_state.shares.map(share => share.value())
  })
}

// Gauss-Jordan elimination. Usable shares have positive pivots, so no rows need to be swapped.
fn invert(shares: Matrix) -> Matrix {
  size = shares.size
  var rows = shares.map(row => row + List.filled(size, 0.0))
  for i, edit row in rows { row[size + i] = 1.0 }
  for pivot in 0..size {
    unit = rows[pivot].map(entry => entry / rows[pivot][pivot])
    for edit row in rows { add_scaled(edit row, -row[pivot], unit) }
    rows[pivot] = unit
  }

  rows.map(row => copy row[size..])
}

// Slopes are found by dividing a product by one of its worths, so this stands in for a worth of
// exactly 0. It's far below the inverse's own rounding.
const nearly_zero = 1e-30

// `mask` has the bits of the planes that the part names.
fn Sensor.worths(self, mask: Int) -> List<F64> {
  parities = List.filled_by(@inverse.size, state => if (state & mask).count_ones() % 2 == 0 {
    1.0
  } else {
    -1.0
  })

  @inverse
    .map(row => math.dot(row, parities))
    .map(worth => if worth == 0.0 { nearly_zero } else { worth })
}

fn Model.add_sensor(edit self, qubits: [Size], shares: Matrix) {
  planes = List.filled_by(qubits.size, bit => Size(@qubits.size + bit))
  @sensors.push(Sensor { planes, inverse: invert(shares) })
  @qubits.extend(qubits.reversed())
}

pub fn Model.new(used: Calibration, sensors: Sensors, terms: [Term]) -> Model {
  var model = Model {}
  for qubit in sensors.singles { model.add_sensor([qubit], qubit_shares(used.readout(qubit))) }
  for group in sensors.groups {
    model.add_sensor(group, group_shares(used.group_readout(group)))
  }

  var places = Map<Size, (Size, Size)>()
  for at, sensor in model.sensors {
    for bit, plane in sensor.planes { places[model.qubits[plane]] = (at, bit) }
  }

  // Terms that name the same qubits of a sensor share that part.
  var numbers = Map<(Size, Int), Size>()
  for term in terms {
    var masks = Map<Size, Int>(), parts = Map<Size, Size>()
    for qubit in term.qubits {
      (sensor, bit) = places[qubit]
      masks.get_or_insert(sensor, 0) |= 1 << bit
    }

    for sensor, mask in masks {
      parts[sensor] = numbers.get_or_insert((sensor, mask), numbers.size)
    }

    model.terms.push(Product { coefficient: term.coefficient, parts })
  }

  model.parts = numbers.keys()
    .map(((sensor, mask)) => Part { sensor, mask, worths: model.sensors[sensor].worths(mask) })
  model
}

// Bit i of these sensors' joint outcome is the reading of this list's plane i.
pub fn Model.planes_of(self, sensors: [Size]) -> List<Size> {
  sensors.flat_map(sensor => copy @sensors[sensor].planes)
}

// For each joint outcome of these sensors, the product of the term's worths in them.
pub fn Model.products(self, term: Product, sensors: [Size]) -> List<F64> {
  var products = List.filled(1, 1.0)
  for sensor in sensors {
    part = term.parts.get(sensor)
    (size, outcomes) = (products.size, @sensors[sensor].inverse.size)
    var longer = List.filled(size * outcomes, 0.0)
    for outcome in 0..outcomes {
      worth = if part is some(at) { @parts[at].worths[outcome] } else { 1.0 }
      add_scaled(edit longer[outcome * size..(outcome + 1) * size], worth, products)
    }

    products = longer
  }

  products
}

// For each joint outcome of some sensors, the score of these terms, which have no other sensors.
pub fn Model.scores(self, terms: [Size], sensors: [Size]) -> List<F64> {
  var scores = List.filled(1 << @planes_of(sensors).size, 0.0)
  for at in terms {
    add_scaled(edit scores, @terms[at].coefficient, @products(@terms[at], sensors))
  }

  scores
}

// - `score`: the moments of the shots' scores.
// - `products`: for each term, the sum over the shots of the product of its worths.
// - `with_part`: for each part, the sum of the terms that have it, by the outcome of its sensor.
pub data Sums { score: Moments, products: List<F64>, with_part: Matrix }

pub fn Model.no_sums(self) -> Sums {
  Sums {
    score: Moments {},
    products: List.filled(@terms.size, 0.0),
    with_part: @parts.map(part => List.filled(part.worths.size, 0.0)),
  }
}

pub fn Sums.merge(edit self, other: Sums) {
  @score.merge(other.score)
  add_scaled(edit @products, 1.0, other.products)
  for i, sums in other.with_part { add_scaled(edit @with_part[i], 1.0, sums) }
}

// `totals` has a term's products, added up by the joint outcome of some sensors, and is used up.
// This adds to `with_part` for those sensors, and returns the sum of all the products.
pub fn Model.add_totals(
  self,
  edit with_part: Matrix,
  term: Product,
  sensors: [Size],
  edit totals: [F64],
) -> F64 {
  var size = totals.size
  for sensor in reverse sensors {
    part = term.parts.get(sensor)
    outcomes = @sensors[sensor].inverse.size
    size /= outcomes
    for outcome in 0..outcomes {
      (start, end) = (outcome * size, (outcome + 1) * size)
      if part is some(at) {
        with_part[at][outcome] += term.coefficient * math.sum(totals[start..end])
      }

      if outcome > 0 {
        add_scaled(edit totals[..start][..size], 1.0, totals[start..end])
      }
    }
  }

  totals[0]
}

// Adds all but the score for these terms, from the number of shots with each joint outcome.
pub fn Model.add_counts(self, edit sums: Sums, terms: [Size], sensors: [Size], counts: [F64]) {
  for at in terms {
    var totals = @products(@terms[at], sensors)
    correction.multiply(edit totals, counts)
    sums.products[at] += @add_totals(edit sums.with_part, @terms[at], sensors, edit totals)
  }
}

// `counts` has the number of shots with each outcome of all the planes.
pub fn Model.sum_outcomes(self, counts: [Int]) -> Sums {
  weights = counts.map(count => F64(count))
  if strategy.multiplies_at_once(@terms.size) {
    @sum_at_once(weights)
  } else {
    @sum_each_term(weights)
  }
}

fn Model.sum_each_term(self, weights: [F64]) -> Sums {
  terms = List.filled_by(@terms.size, at => Size(at))
  sensors = List.filled_by(@sensors.size, at => Size(at))
  var sums = @no_sums()
  sums.score = correction.moments_of(@scores(terms, sensors), weights)
  @add_counts(edit sums, terms, sensors, weights)
  sums
}

// The bits of all the planes that the term names.
fn Model.mask_of(self, term: Product) -> Int {
  term.parts.values().sum(at => @parts[at].mask << @sensors[@parts[at].sensor].planes[0])
}

fn Model.sum_at_once(self, weights: [F64]) -> Sums {
  var worths = @sensors.map(sensor => List.filled(sensor.inverse.size, List<F64>()))
  for edit matrix in worths { matrix[0] = List.filled(matrix.size, 1.0) }
  for part in @parts { worths[part.sensor][part.mask] = part.worths }

  masks = @terms.map(term => @mask_of(term))
  var sums = @no_sums(), coefficients = List.filled(weights.size, 0.0)
  for at, term in @terms { coefficients[masks[at]] += term.coefficient }
  sums.score = correction.moments_of(transform.scores(coefficients, worths), weights)
  products = transform.products(weights, worths)
  sums.products = masks.map(mask => products[mask])

  for place, sensor in @sensors {
    // This table has the sensor's outcome in place of a term's part in it.
    var of_others = copy worths
    of_others[place] = identity(sensor.inverse.size)
    by_outcome = transform.products(weights, of_others)
    for at, term in @terms {
      number = term.parts.get(place) else continue
      rest = masks[at] - (@parts[number].mask << sensor.planes[0])
      for outcome, worth in @parts[number].worths {
        sums.with_part[number][outcome] += term.coefficient * worth
          * by_outcome[rest + (outcome << sensor.planes[0])]
      }
    }
  }

  sums
}

fn identity(size: Size) -> Matrix {
  List.filled_by(size, row => List.filled_by(size, column => F64(Int(row == column))))
}

// No shot's score is larger than this in size.
fn Model.reach(self) -> F64 {
  largest = @parts.map(
    part => part.worths.map(worth => worth.abs()).max() else panic("a sensor has outcomes")
  )
  @terms.sum(term => {
    var reach = term.coefficient.abs()
    for _, part in term.parts { reach *= largest[part] }
    reach
  })
}

// For each sensor, by state and then by outcome. As a state's share of an outcome grows, a part's
// worths fall by that outcome's worth times the state's column of the inverse.
fn Model.slopes(self, sums: Sums) -> List<Matrix> {
  var slopes = @sensors.map(sensor => sensor.inverse.map(row => List.filled(row.size, 0.0)))
  for at, part in @parts {
    var without = List.filled(part.worths.size, 0.0)
    for outcome, row in @sensors[part.sensor].inverse {
      add_scaled(edit without, sums.with_part[at][outcome] / part.worths[outcome], row)
    }

    for state, sum in without {
      add_scaled(edit slopes[part.sensor][state], -sum / sums.score.shots, part.worths)
    }
  }

  slopes
}

pub fn Model.estimate(self, sums: Sums) -> Estimate {
  var slopes = @slopes(sums)
  group_slopes = slopes.split_off(@sensors.count(sensor => sensor.planes.size == 1))
  Estimate {
    value: sums.score.mean,
    shot_variance: sums.score.variance_of_mean(@reach()),
    correlations: sums.products.map(sum => sum / sums.score.shots),
    // An error rate grows at the expense of the share that's read rightly.
    slopes: slopes.map(each => Slope {
      zero: each[0][1] - each[0][0],
      one: each[1][0] - each[1][1],
    }),
    group_slopes,
  }
}
