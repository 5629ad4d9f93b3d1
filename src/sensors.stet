// Which qubits share a sensor, and so are read together.

// Its states and outcomes are binary numbers with a digit for each qubit, the first being highest.
pub type Group = List<Size> where 2 <= it.size <= 6, "a group has 2 to 6 qubits"
