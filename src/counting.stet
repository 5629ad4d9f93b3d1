// Counts the parities of many sets of planes, and shares the work where many of them are pairs.
import ./parity { Block, Quartet }
import ./shot_by_shot { odd_shots, planes_of }

// The pairs from two quartets of neighboring planes. `members` are their indexes among the sets.
data Square { left: Quartet, right: Quartet, members: List<Size> }

// Counting a whole square takes about as long as counting this many pairs apart.
const least_members = 8

pub type Plan { pub readonly sets: List<List<Size>>, squares: List<Square>, others: List<Size> }
  // Each set is counted once: by itself, or in a square that has both of its planes.
  claim every i in 0..@sets.size { times_counted(@squares, @others, i) == 1 }
  claim every square in @squares { has_its_pairs(square, @sets) }

spec fn times_counted(squares: [Square], others: [Size], i: Size) -> Int {
  others.count_of(i) + squares.sum(square => square.members.count_of(i))
}

spec fn has_its_pairs(square: Square, sets: [List<Size>]) -> Bool {
  every i in square.members {
    i < sets.size
      and sets[i].size == 2
      and square.left[low(sets[i]) % 4] == low(sets[i])
      and square.right[high(sets[i]) % 4] == high(sets[i])
  }
}

spec fn are_pairs_of(quartets: (Size, Size), members: [Size], sets: [List<Size>]) -> Bool {
  every i in members {
    i < sets.size
      and sets[i].size == 2
      and low(sets[i]) / 4 == quartets.0
      and high(sets[i]) / 4 == quartets.1
  }
}

// It has each of these planes at its place in its quartet, and the first in the unused places.
fn quartet_of(planes: [Size]) -> Quartet {
  proved require every plane in planes { plane / 4 == planes[0] / 4 }
  claim every plane in planes { result[plane % 4] == plane }

  var quartet = [planes[0]; 4]
  for plane in planes { quartet[plane % 4] = plane }
  quartet
}

fn low(pair: [Size]) -> Size { min(pair[0], pair[1]) }

fn high(pair: [Size]) -> Size { max(pair[0], pair[1]) }

pub fn Plan.new(take sets: List<List<Size>>) -> Plan {
  claim result.sets == sets

  var pairs = Map<(Size, Size), List<Size>>(), squares = List<Square>(), others = List<Size>()
  for i, set in sets {
    invariant every quartets, members in pairs { are_pairs_of(quartets, members, sets) }
    invariant every n in 0..sets.size {
      others.count_of(n) + pairs.values().sum(members => members.count_of(n)) == Int(n < i)
    }

    if set.size == 2 {
      pairs.get_or_insert((low(set) / 4, high(set) / 4), []).push(i)
    } else {
      others.push(i)
    }
  }

  by_square = pairs.values()
  for done, members in by_square {
    invariant every square in squares { has_its_pairs(square, sets) }
    invariant every n in 0..sets.size {
      times_counted(squares, others, n) + by_square[done..].sum(later => later.count_of(n)) == 1
    }

    if members.size < least_members {
      others.extend(members)
    } else {
      left = quartet_of(members.map(i => low(sets[i])))
      right = quartet_of(members.map(i => high(sets[i])))
      squares.push(Square { left, right, members })
    }
  }

  Plan { sets, squares, others }
}

// Adds each set's number of odd shots to its total.
pub fn Plan.add_block(self, edit totals: [Int], block: Block) {
  require totals.size == @sets.size
  claim every i, set in @sets {
    totals[i] == (old totals)[i] + odd_shots(block.planes, set, block.shots)
  }

  spec exact = @sets.map(set => odd_shots(block.planes, set, block.shots))
  for done, i in @others {
    invariant has_added(totals, old totals, exact, [], @others[..done])

    totals[i] += block.count_odd(@sets[i])
  }

  for at, square in @squares {
    odd = block.count_odd_pairs(square.left, square.right)
    for done, i in square.members {
      invariant has_added(
        totals,
        old totals,
        exact,
        @squares[..at],
        @others + square.members[..done],
      )

      proof pair_has_no_order(block.planes, @sets[i], block.shots)
      totals[i] += odd[low(@sets[i]) % 4][high(@sets[i]) % 4]
    }
  }
}

spec fn has_added(
  totals: [Int],
  before: [Int],
  counts: [Int],
  squares: [Square],
  others: [Size],
) -> Bool {
  totals.size == before.size == counts.size and every i, count in counts {
    totals[i] == before[i] + times_counted(squares, others, i) * count
  }
}

proof fn pair_has_no_order(planes: [List<u8>], pair: [Size], shots: Int) {
  require pair.size == 2
  claim odd_shots(planes, [low(pair), high(pair)], shots) == odd_shots(planes, pair, shots)

  if shots > 0 { pair_has_no_order(planes, pair, shots - 1) }
}

// What to count in a block: a plan's sets, or every subset of its planes, indexed by its mask.
pub type Counter = of_sets(Plan) | of_subsets(planes: Size)

pub fn Counter.size(self) -> Size {
  match self {
    :of_sets(plan) => plan.sets.size
    :of_subsets(planes) => 1 << planes
  }
}

pub spec fn Counter.set(self, i: Int) -> [Size] {
  match self {
    :of_sets(plan) => plan.sets.get(i) else []
    :of_subsets(planes) => planes_of(i, planes)
  }
}

pub spec fn Counter.suits(self, planes: Size) -> Bool {
  if self is :of_subsets(count) { count == planes }
}

// `odd` has the counter's shot-by-shot counts for the shots `start..end` of these planes.
pub spec fn Counter.has_counted(
  self,
  odd: [Int],
  planes: [List<u8>],
  start: Int,
  end: Int,
) -> Bool {
  every i, count in odd {
    count == odd_shots(planes, @set(i), end) - odd_shots(planes, @set(i), start)
  }
}

pub fn Counter.add_block(self, edit totals: [Int], block: Block) {
  proved require @suits(block.planes.size)
  claim every i, total in totals {
    total == (old totals)[i] + odd_shots(block.planes, @set(i), block.shots)
  }

  match self {
    :of_sets(plan) => plan.add_block(edit totals, block)
    :of_subsets(_) => add_counts(edit totals, block.count_odd_subsets())
  }
}

pub fn add_counts(edit totals: [Int], counts: [Int]) {
  require totals.size == counts.size
  claim every i, count in counts { totals[i] == (old totals)[i] + count }

  for i, count in counts { totals[i] += count }
}
