// What a run has found so far.
part proofs/findings

import ./number { Number, unit }
import ./trial { Measured, Outcome }
import ./verdict { Bounds, Miss }

// How many units in the last place an error may have, and not be counted as wrong.
pub type Tolerance = Int where 0 <= it <= 1_000_000

pub data WrongNumber { input: Number, answer: Number, correct: Number, miss: Miss }
pub data Unchecked { input: Number, reason: Text }

// What the helpers last said about an input. `answer` is none if the calculator said "error".
pub data Replies { input: Number, answer: Number?, bounds: Bounds }

pub type Findings {
  tolerance: Tolerance,  // It's private, since it decides how a result is counted and nothing else.
  pub readonly right: Size = 0,
  pub readonly out_of_range: Size = 0,  // These are in `right` too.
  pub readonly tolerated: Size = 0,
  pub readonly both_refused: Size = 0,
  pub readonly wrong_numbers: List<WrongNumber> = [],
  pub readonly false_or_missing_errors: List<Replies> = [],
  pub readonly undecided: List<Replies> = [],
  pub readonly unchecked: List<Unchecked> = [],
  pub readonly failures: Size = 0,  // the calculator's, apart from those in `unchecked`
}
  claim every method { @tolerance == old @tolerance }

pub fn Findings.new(tolerance: Tolerance = 0) -> Findings {
  claim result.tolerance == tolerance

  Findings { tolerance }
}

pub fn Findings.wrong_count(self) -> Int { @wrong_numbers.size + @false_or_missing_errors.size }

pub fn Findings.total(self) -> Int {
  @right + @tolerated + @both_refused + @wrong_count() + @undecided.size + @unchecked.size
}

fn Findings.tolerates(self, error: Measured) -> Bool {
  not error.correct.is_zero() and error.miss.units.is_at_most(@tolerance)
}

pub fn Findings.record(edit self, input: Number, outcome: Outcome) {
  spec is_tolerated = outcome is :different_number(error)
    and error.correct.value() != 0
    and error.miss.units.count() <= old @tolerance
  claim @total() == (old self).total() + 1

  // The outcome is kept with its own input and numbers, and nothing else changes.
  claim @failures == old @failures
  claim @right
    == old @right + if outcome is :right_in_range(_) | :right_out_of_range(_) { 1 } else { 0 }
  claim @out_of_range == old @out_of_range + if outcome is :right_out_of_range(_) { 1 } else { 0 }
  claim @tolerated == old @tolerated + if is_tolerated { 1 } else { 0 }
  claim @both_refused == old @both_refused + if outcome is :both_refused { 1 } else { 0 }
  claim @wrong_numbers
    == if outcome is :different_number(found) and not is_tolerated {
      old @wrong_numbers
        + [WrongNumber { input, answer: found.answer, correct: found.correct, miss: found.miss }]
    } else {
      old @wrong_numbers
    }

  claim @false_or_missing_errors
    == if outcome is :false_or_missing_error(answer, bounds) {
      old @false_or_missing_errors + [Replies { input, answer, bounds }]
    } else {
      old @false_or_missing_errors
    }

  claim @undecided
    == if outcome is :undecided(answer, bounds) {
      old @undecided + [Replies { input, answer, bounds }]
    } else {
      old @undecided
    }

  claim @unchecked
    == if outcome is :unchecked(reason) {
      old @unchecked + [Unchecked { input, reason }]
    } else {
      old @unchecked
    }

  match outcome {
    :right_in_range(_) => @right += 1
    :right_out_of_range(_) => {
      @right += 1
      @out_of_range += 1
    }
    :both_refused => @both_refused += 1
    :different_number(found) if @tolerates(found) => @tolerated += 1
    :different_number(found) => @wrong_numbers.push(WrongNumber {
      input,
      answer: found.answer,
      correct: found.correct,
      miss: found.miss,
    })
    :false_or_missing_error(answer, bounds) =>
      @false_or_missing_errors.push(Replies { input, answer, bounds })
    :undecided(answer, bounds) => @undecided.push(Replies { input, answer, bounds })
    :unchecked(reason) => @unchecked.push(Unchecked { input, reason })
  }
}

pub fn Findings.record_failures(edit self, count: Size) { @failures += count }

// The wrong results that have units, worst first.
pub fn Findings.ranked(self) -> List<WrongNumber> {
  claim is_permutation(result, @wrong_numbers)

  // The proof has to suppose that any two errors can be compared, since the types allow numbers
  // that no memory could hold. The tested claim supposes nothing.
  claim if every a in @wrong_numbers {
    every b in @wrong_numbers { a.miss.is_worse_than(b.miss) returns _ }
  } {
    result.sorted((a, b) => a.miss.exceeds(b.miss))
  }

  tested claim every rank in 1..result.size {
    result[rank - 1].miss.units.compare(result[rank].miss.units) >= 0
  }

  var ranked = @wrong_numbers
  ranked.sort_with((a, b) => a.miss.is_worse_than(b.miss))
  ranked
}

// A run in which nothing could be compared doesn't pass.
pub fn Findings.exit_code(self) -> u8 {
  claim (result == 0)
    == (@right + @tolerated > 0
      and @right + @tolerated + @both_refused == @total()
      and @failures == 0)
  claim (result == 1) == (@wrong_numbers.size > 0 or @false_or_missing_errors.size > 0)

  if @wrong_count() > 0 { return 1 }
  is_open = not @undecided.is_empty() or not @unchecked.is_empty()
  if @right + @tolerated > 0 and not is_open and @failures == 0 { 0 } else { 3 }
}
