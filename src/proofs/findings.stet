// What the tolerance lets through, from a reference's reply to the count. Nothing calls this.
part of findings

import ../trial { Rules, Trial }

// Whether a result may be tolerated, if `truth` is the true value. It doesn't use a `Miss`.
spec fn is_near_miss(rules: Rules, answer: Number?, truth: Number, tolerance: Int) -> Bool {
  given = answer else return false
  shown = rules.display.displayed(given.value()) else return false
  correct = rules.display.displayed(truth.value()) else return false
  correct != 0 and 0 < (shown - correct).abs() <= tolerance * unit(rules.display.place_for(correct))
}

// Wherever between the last bounds the true value is, only a near miss is tolerated, and a near
// miss is never counted as wrong.
pub fn tolerates_just_near_misses(
  take trial: Trial,
  bounds: Bounds,
  truth: Number,
  rules: Rules,
  tolerance: Tolerance,
) -> ProofOnly<Bool> {
  proved require bounds.low.value() <= truth.value() <= bounds.high.value()
  claim result

  :bounding(answer, _, _) = trial.stage else return proof_only(true)
  spec is_near = is_near_miss(rules, answer, truth, tolerance)
  trial.advance(:bounds(bounds), rules)
  :done(outcome) = trial.stage else return proof_only(true)
  var findings = Findings(tolerance)
  findings.record(trial.input, outcome)
  proof if bounds.agree_on(rules.display) {
    rules.display.agrees_between(bounds.low.value(), truth.value(), bounds.high.value())
  }

  proof_only((findings.tolerated == 0 or is_near) and (findings.wrong_count() == 0 or not is_near))
}
