// The loops that score a batch of shots, by looking up each octet's outcome in a table of its own.
// They go through several octets at once, so that a shot's running result stays in a register.
import ./outcomes { Outcomes, batch_shots }

// Two numbers that are looked up and added together.
pub type Pair = [F64; 2]

pub type PairTable = [Pair; 256]
pub type Table = [F64; 256]

// A pair for each shot of a batch, one after the other.
pub type Pairs = [F64; 2 * batch_shots]

const most_at_once = 8

// Starts each sum afresh, unless it `continues`.
inline fn add_octets<n>(
  edit sums: Pairs,
  outcomes: [Outcomes],
  tables: [PairTable],
  continues: Bool = false,
) {
  require outcomes.size >= n, tables.size >= n

  for shot in 0..batch_shots {
    var sum = copy tables[0][outcomes[0][shot]]
    for octet in 1..n {
      outcome = outcomes[octet][shot]
      for k in 0..2 { sum[k] += tables[octet][outcome][k] }
    }

    if continues {
      for k in 0..2 { sum[k] += sums[2 * shot + k] }
    }

    for k in 0..2 { sums[2 * shot + k] = sum[k] }
  }
}

// Finds the sum of each shot's entries.
pub simd fn add_entries(edit sums: Pairs, outcomes: [Outcomes], tables: [PairTable]) {
  require 0 < tables.size <= outcomes.size

  leading = 1 + (tables.size - 1) % most_at_once
  match leading {
    1 => add_octets<1>(edit sums, outcomes, tables)
    2 => add_octets<2>(edit sums, outcomes, tables)
    3 => add_octets<3>(edit sums, outcomes, tables)
    4 => add_octets<4>(edit sums, outcomes, tables)
    5 => add_octets<5>(edit sums, outcomes, tables)
    6 => add_octets<6>(edit sums, outcomes, tables)
    7 => add_octets<7>(edit sums, outcomes, tables)
    else => add_octets<8>(edit sums, outcomes, tables)
  }

  for at in leading..tables.size by most_at_once {
    add_octets<most_at_once>(edit sums, outcomes[at..], tables[at..], continues: true)
  }
}

// `totals` has the sum of the whole products of the shots that had each outcome.
pub data ProductTable { factors: Table, totals: Table }

inline fn multiply_octets<n>(
  edit products: [F64],
  outcomes: [Outcomes],
  edit tables: [ProductTable],
) {
  require outcomes.size >= n, tables.size >= n, products.size <= batch_shots

  for shot in 0..products.size {
    var product = if n == most_at_once { products[shot] } else { 1.0 }, found = [u8(0); n]
    for octet in 0..n {
      found[octet] = outcomes[octet][shot]
      product *= tables[octet].factors[found[octet]]
    }

    for octet in 0..n { tables[octet].totals[found[octet]] += product }
    products[shot] = product
  }
}

// Finds the product of each shot's factors, and adds it to the total of each of its outcomes.
pub simd fn multiply_entries(
  edit products: [F64],
  outcomes: [Outcomes],
  edit tables: [ProductTable],
) {
  require products.size <= batch_shots, tables.size <= outcomes.size

  // Any octets past the first eight have a pass of their own before those, and another after.
  if tables.size >= most_at_once { products.fill(1.0) }
  for octet in most_at_once..tables.size {
    for shot, edit product in products { product *= tables[octet].factors[outcomes[octet][shot]] }
  }

  match tables.size {
    1 => multiply_octets<1>(edit products, outcomes, edit tables)
    2 => multiply_octets<2>(edit products, outcomes, edit tables)
    3 => multiply_octets<3>(edit products, outcomes, edit tables)
    4 => multiply_octets<4>(edit products, outcomes, edit tables)
    5 => multiply_octets<5>(edit products, outcomes, edit tables)
    6 => multiply_octets<6>(edit products, outcomes, edit tables)
    7 => multiply_octets<7>(edit products, outcomes, edit tables)
    else => multiply_octets<8>(edit products, outcomes, edit tables)
  }

  for octet in most_at_once..tables.size {
    for shot, product in products { tables[octet].totals[outcomes[octet][shot]] += product }
  }
}
