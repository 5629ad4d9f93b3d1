// Chooses how to score a run. Every way gives the same counts, and the same scores up to rounding,
// so the choices only matter for speed. The numbers are rough, and are for four cores with AVX-512.
//
// A run is scored in one of two ways:
// - By outcome, its shots are only counted, and then each possible outcome is scored once. That
//   doubles with each qubit, but hardly grows with the terms.
// - By shot, every shot goes through tables for its terms. That grows with the terms.
import ./outcomes { octet_planes }
import ./parity { mask_bits }

// There's a scorer for runs with no groups, which also finds every run's raw score, and one for
// correcting runs that have some. Up to `few_qubits`, a run goes by outcome whatever its terms are.
// - With no groups, taking a few terms through 2^13 outcomes is about as slow as going by shot.
// - With groups, going by shot already tallies each table's outcomes. So going by outcome is
//   quicker only while it needs no tally, which by `flips_per_tally` is up to 2^8 outcomes.
//
// `subsets_per_table` is how many subsets' parities can be counted in the time that it takes the
// same shots to go through one of the scorer's shared tables.
pub table Kind | few_qubits: Size | subsets_per_table: Size {
  ungrouped    | 13               | 500
  grouped      | 8                | 1200
}

// The same for a term that shares no table, with either scorer.
const subsets_per_lone_term = 2000

// What going by shot would take each shot through.
pub data Lookups { tables: Size, lone_terms: Size }

// For this many terms or fewer, multiplying out each is as quick as transform.stet.
pub const few_terms = 64

// Setting up a term to go by shot takes about as long as scoring this many outcomes.
const outcomes_per_setup = 64

// A table is seldom shared by so many terms that each takes less time than this many subsets do.
const least_subsets_per_term = 32

// Taking this many shots through a term takes about as long as scoring one outcome.
const shots_per_outcome = 512

// A tally finds a shot's outcome from two octets.
const most_tallied_qubits = 2 * octet_planes

// A shot is tallied in about the time that it takes to go through this many exclusive-ors.
const flips_per_tally = 300

// `find_lookups` sorts the terms, so it's called only if that could change the answer.
pub fn goes_by_outcome(
  kind: Kind,
  qubits: Size,
  terms: Size,
  shots: Size,
  find_lookups: fn() -> Lookups,
) -> Bool {
  claim if result { qubits < mask_bits }

  if qubits <= kind.few_qubits { return true }
  if terms <= few_terms or qubits >= mask_bits { return false }

  outcomes_per_term = (1 << qubits) / terms
  if qubits <= most_tallied_qubits {
    return outcomes_per_term <= outcomes_per_setup + shots / shots_per_outcome
  }

  // With no tally, every subset's parity is counted in every shot. So both ways grow with the
  // shots, and narrow terms that share few tables are quicker by shot, even if there are thousands.
  if outcomes_per_term > outcomes_per_setup { return false }
  if outcomes_per_term < least_subsets_per_term { return true }
  lookups = find_lookups()
  1 << qubits
    <= lookups.tables * kind.subsets_per_table + lookups.lone_terms * subsets_per_lone_term
}

// Outcomes are counted by a tally of the shots, or else from the parities of every subset of the
// qubits. The subsets include `sets`, whose parities a tally has to count as well.
pub fn counts_by_tally(qubits: Size, sets: [List<Size>]) -> Bool {
  qubits <= most_tallied_qubits and 1 << qubits > flips_per_tally + sets.sum(set => set.size)
}

// Whether to score the outcomes by transform.stet, and not a term at a time.
pub fn multiplies_at_once(terms: Size) -> Bool { terms > few_terms }
