// What a search returns.

part promises

import ./request { Request }
import ./sample { Sample, has_input, is_among, is_in_order }

// What a search found. Each list is in order of x, which for a suspect or a stretch is its `low`.
pub data Report {
  roots: List<Root>,
  suspects: List<Suspect>,
  unexamined: List<Stretch>,
  // Every call of the formula, and each known sample that's in the range.
  samples: List<Sample>,
}

// What came of a search that took known samples.
pub data Progress {
  // How many times this search called the formula.
  new_calls: Int,
  // The search was told to stop, so the report may have unfinished stretches with budget left.
  is_stopped: Bool,
  outcome: Outcome,
}

pub type Outcome =
  // The grid is complete. A search that isn't stopped always gets this far.
  | report(Report)
  // The search was stopped too soon for a report, which would read as "no roots". These are the
  // known samples in the range and the new ones, in order of x, ready to hand in again.
  | grid_incomplete(List<Sample>)

// Where a finding is, and the samples that support it.
pub data Evidence {
  // The finding lies between these two inputs, which were both tried.
  low: F64,
  high: F64,
  // All the samples from `low` to `high`. A suspect also has three or more on each side, which
  // show whether the values level off or grow.
  samples: List<Sample>,
}

// An input at which the formula's value is within tolerance of zero.
pub data Root { kind: RootKind, x: F64, value: F64, evidence: Evidence }

pub type RootKind =
  // The sign changes there.
  | crossing
  // The sign isn't seen to differ on its two sides, as at a double root or an end of the range.
  | touch
  // The samples stay within tolerance for about a step of the grid or more, and x is one of them.
  | flat

// A place where the formula seems to break.
pub data Suspect { kind: SuspectKind, evidence: Evidence }

pub type SuspectKind =
  // The sign changes, but the values level off without coming within tolerance of zero.
  | jump
  // The value is infinite, or else the sign changes and the values keep growing on the way there.
  | blowup

// A stretch that the search couldn't examine, which may hide anything.
pub data Stretch { kind: StretchKind, evidence: Evidence }

pub type StretchKind =
  // The formula failed at each input that was tried there.
  | undefined
  // The budget ran out while narrowing a sign change, so it may be a root, a jump or a pole. A stop
  // leaves this kind and the next two as well.
  | unfinished_sign_change
  // The budget ran out before a dip was shown to reach zero or to stay clear of it.
  | unfinished_dip
  // The budget ran out before the search could see what lies between two samples, such as where an
  // undefined stretch ends, or a dip beside samples whose inputs differ only by rounding.
  | unfinished_gap
