// The laws that take several calls to state. This file is only here for its proofs, and the
// package's users can't import it.

import ./layered { Score }

// Whatever could be added can be subtracted again, which restores the original exactly.
pub fn subtracting_undoes_adding(original: Score, other: Score) -> Bool {
  claim succeeds and result

  var score = copy original
  score.add(other) catch _ { return score == original }
  score.subtract(other)
  score == original
}

pub fn adding_undoes_subtracting(original: Score, other: Score) -> Bool {
  claim succeeds and result

  var score = copy original
  score.subtract(other) catch _ { return score == original }
  score.add(other)
  score == original
}
