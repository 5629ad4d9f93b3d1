// Which qubits share a sensor, and so are read together.
import ./method

// Its states and outcomes are binary numbers with a digit for each qubit, the first being highest.
pub type Group = List<Size> where 2 <= it.size <= 6, "a group has 2 to 6 qubits"

// The group's part of a preparation, which has a digit for each of the experiment's qubits.
pub fn state_in(group: Group, prepared: Str) -> Size {
  claim result == method.state_in(group, prepared)

  number_of(group.map(qubit => prepared[qubit] == '1'))
}

pub fn number_of(digits: [Bool]) -> Size {
  claim result == method.binary(digits)

  var number: Size = 0
  for is_one in digits { number = 2 * number + Int(is_one) }

  number
}

// What reads some qubits: each one that's in no group, and the whole of each group that has any.
pub data Sensors { singles: List<Size>, groups: List<Group> = [] }

pub spec fn Sensors.is_empty(self) -> Bool { @singles.is_empty() and @groups.is_empty() }

// Each sensor by itself.
pub fn Sensors.apart(self) -> List<Sensors> {
  @singles.map(qubit => Sensors { singles: [qubit] })
    + @groups.map(group => Sensors { singles: [], groups: [group] })
}

pub spec fn Sensors.are_for(self, qubits: [Size], read_together: [Group]) -> Bool {
  (every qubit: Size {
    @singles.has(qubit)
      == (qubits.has(qubit) and not any group in read_together { group.has(qubit) })
  })
    and every group: Group {
      @groups.has(group) == (read_together.has(group) and any qubit in group { qubits.has(qubit) })
    }
}

pub fn Sensors.new(qubits: [Size], read_together: [Group]) -> Sensors {
  claim result.are_for(qubits, read_together)
  claim if result.groups.is_empty() { result.singles == qubits }

  named = Set.of(qubits)
  groups = read_together.filter(group => group.any(qubit => named.has(qubit)))
  grouped = Set.of(groups.flat_map(group => copy group))
  Sensors { singles: qubits.filter(qubit => not grouped.has(qubit)), groups }
}
