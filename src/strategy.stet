// Chooses how to score a run. Every way gives the same counts, and the same scores up to rounding,
// so the choices only matter for speed. Their numbers are from timings on four cores with AVX-512.
//
// A run is scored in one of two ways:
// - By outcome, its shots are only counted, and then each possible outcome is scored once. That
//   doubles with each qubit, but hardly grows with the terms.
// - By shot, every shot goes through tables for its terms. That grows with the terms.
import ./outcomes { octet_planes }
import ./parity { mask_bits }

// There's a scorer for runs with no groups, which also finds every run's raw score, and one for
// correcting runs that have some. Up to `few_qubits`, a run goes by outcome whatever its terms are.
// - With no groups, taking a few terms through 2^13 outcomes is about as slow as going by shot.
// - With groups, going by shot already tallies each table's outcomes. So going by outcome is
//   quicker only while it needs no tally, which by `flips_per_tally` is up to 2^8 outcomes.
pub table Kind | few_qubits: Size {
  ungrouped    | 13
  grouped      | 8
}

// For this many terms or fewer, multiplying out each is as quick as transform.stet.
pub const few_terms = 64

// Setting up a term to go by shot takes about as long as scoring this many outcomes.
const outcomes_per_setup = 64

// Taking this many shots through a term takes about as long as scoring one outcome.
const shots_per_outcome = 512

// A tally finds a shot's outcome from two octets.
const most_tallied_qubits = 2 * octet_planes

// A shot is tallied in about the time that it takes to go through this many exclusive-ors.
const flips_per_tally = 300

pub fn goes_by_outcome(kind: Kind, qubits: Size, terms: Size, shots: Size) -> Bool {
  claim if result { qubits < mask_bits }

  if qubits <= kind.few_qubits { return true }
  if terms <= few_terms or qubits >= mask_bits { return false }

  // More shots favor the outcomes only if they can be tallied, since otherwise each subset's parity
  // has to be counted in all of them.
  outcomes_per_term = (1 << qubits) / terms
  if qubits <= most_tallied_qubits {
    return outcomes_per_term <= outcomes_per_setup + shots / shots_per_outcome
  }

  outcomes_per_term <= outcomes_per_setup
}

// Outcomes are counted by a tally of the shots, or else from the parities of every subset of the
// qubits. The subsets include `sets`, whose parities a tally has to count as well.
pub fn counts_by_tally(qubits: Size, sets: [List<Size>]) -> Bool {
  qubits <= most_tallied_qubits and 1 << qubits > flips_per_tally + sets.sum(set => set.size)
}

// Whether to score the outcomes by transform.stet, and not a term at a time.
pub fn multiplies_at_once(terms: Size) -> Bool { terms > few_terms }
