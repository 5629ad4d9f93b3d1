// Counts the parities of many sets of planes, and shares the work where many of them are pairs.
import ./parity { Block, Quartet }

// The pairs from two quartets of neighboring planes. `members` are their indexes among the sets.
data Square { left: Quartet, right: Quartet, members: List<Size> }

// Counting a whole square takes about as long as counting this many pairs apart.
const least_members = 8

pub type Plan { pub readonly sets: List<List<Size>>, squares: List<Square>, others: List<Size> }

// It has each of these planes at its place in its quartet, and the first in the unused places.
fn quartet_of(planes: [Size]) -> Quartet {
  var quartet = [planes[0]; 4]
  for plane in planes { quartet[plane % 4] = plane }
  quartet
}

fn low(pair: [Size]) -> Size { min(pair[0], pair[1]) }

fn high(pair: [Size]) -> Size { max(pair[0], pair[1]) }

pub fn Plan.new(take sets: List<List<Size>>) -> Plan {
  var pairs = Map<(Size, Size), List<Size>>(), squares = List<Square>(), others = List<Size>()
  for i, set in sets {
    if set.size == 2 {
      pairs.get_or_insert((low(set) / 4, high(set) / 4), []).push(i)
    } else {
      others.push(i)
    }
  }

  for _, members in pairs {
    if members.size < least_members {
      others.extend(members)
    } else {
      left = quartet_of(members.map(i => low(sets[i])))
      right = quartet_of(members.map(i => high(sets[i])))
      squares.push(Square { left, right, members })
    }
  }

  Plan { sets, squares, others }
}

// Adds each set's number of odd shots to its total.
pub fn Plan.add_block(self, edit totals: [Int], block: Block) {
  require totals.size == @sets.size

  for i in @others { totals[i] += block.count_odd(@sets[i]) }
  for square in @squares {
    odd = block.count_odd_pairs(square.left, square.right)
    for i in square.members { totals[i] += odd[low(@sets[i]) % 4][high(@sets[i]) % 4] }
  }
}

pub fn add_counts(edit totals: [Int], counts: [Int]) {
  require totals.size == counts.size

  for i, count in counts { totals[i] += count }
}
