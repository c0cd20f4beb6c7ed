// What a run has found so far.
part proofs/findings

import ./number { Number, unit }
import ./sum { Sum }
import ./trial { Outcome, Settled }
import ./verdict { Bounds, Miss }

// How many units in the last place an error may have, and not be counted as wrong.
pub type Tolerance = Int where 0 <= it <= 1_000_000

pub data Wrong { input: Number, answer: Number, correct: Number, miss: Miss }
pub data Unchecked { input: Number, reason: Text }

// What the helpers last said about an input. `answer` is none if the calculator said "error".
pub data Replies { input: Number, answer: Number?, bounds: Bounds }

pub type Findings {
  tolerance: Tolerance,  // It's private, since it decides how a result is counted and nothing else.
  pub readonly right: Size = 0,
  pub readonly out_of_range: Size = 0,  // These are in `right` too.
  pub readonly tolerated: Size = 0,
  pub readonly both_refused: Size = 0,
  pub readonly wrong: List<Wrong> = [],
  pub readonly unitless: List<Replies> = [],  // These are wrong too, by a false or missing "error".
  pub readonly undecided: List<Replies> = [],
  pub readonly unchecked: List<Unchecked> = [],
  pub readonly failures: Size = 0,  // the calculator's, apart from those in `unchecked`
}
  claim every method { @tolerance == old @tolerance }

pub fn Findings.new(tolerance: Tolerance = 0) -> Findings {
  claim result.tolerance == tolerance

  Findings { tolerance }
}

pub fn Findings.wrong_count(self) -> Int { @wrong.size + @unitless.size }

pub fn Findings.total(self) -> Int {
  @right + @tolerated + @both_refused + @wrong_count() + @undecided.size + @unchecked.size
}

fn Findings.tolerates(self, error: Settled) -> Bool {
  not error.correct.is_zero() and error.miss.units.compare(Sum.of(Number(@tolerance))) <= 0
}

pub fn Findings.record(edit self, input: Number, outcome: Outcome) {
  spec is_tolerated = outcome is :wrong(error)
    and error.correct.value() != 0
    and error.miss.units.value() <= (old @tolerance) * unit(0)
  claim @total() == (old self).total() + 1

  // The outcome is kept with its own input and numbers, and nothing else changes.
  claim @failures == old @failures
  claim @right == old @right + if outcome is :right(_) | :out_of_range(_) { 1 } else { 0 }
  claim @out_of_range == old @out_of_range + if outcome is :out_of_range(_) { 1 } else { 0 }
  claim @tolerated == old @tolerated + if is_tolerated { 1 } else { 0 }
  claim @both_refused == old @both_refused + if outcome is :both_refused { 1 } else { 0 }
  claim @wrong
    == if outcome is :wrong(found) and not is_tolerated {
      old @wrong + [Wrong { input, answer: found.answer, correct: found.correct, miss: found.miss }]
    } else {
      old @wrong
    }

  claim @unitless
    == if outcome is :unitless(answer, bounds) {
      old @unitless + [Replies { input, answer, bounds }]
    } else {
      old @unitless
    }

  claim @undecided
    == if outcome is :undecided(answer, bounds) {
      old @undecided + [Replies { input, answer, bounds }]
    } else {
      old @undecided
    }

  claim @unchecked
    == if outcome is :unchecked(reason) {
      old @unchecked + [Unchecked { input, reason }]
    } else {
      old @unchecked
    }

  match outcome {
    :right(_) => @right += 1
    :out_of_range(_) => {
      @right += 1
      @out_of_range += 1
    }
    :both_refused => @both_refused += 1
    :wrong(found) if @tolerates(found) => @tolerated += 1
    :wrong(found) =>
      @wrong.push(Wrong { input, answer: found.answer, correct: found.correct, miss: found.miss })
    :unitless(answer, bounds) => @unitless.push(Replies { input, answer, bounds })
    :undecided(answer, bounds) => @undecided.push(Replies { input, answer, bounds })
    :unchecked(reason) => @unchecked.push(Unchecked { input, reason })
  }
}

pub fn Findings.record_failures(edit self, count: Size) { @failures += count }

// The wrong results that have units, worst first.
pub fn Findings.ranked(self) -> List<Wrong> {
  claim is_permutation(result, @wrong)

  // The proof has to suppose that any two errors can be compared, since the types allow numbers
  // that no memory could hold. The tested claim supposes nothing.
  claim if every a in @wrong {
    every b in @wrong { a.miss.is_worse_than(b.miss) returns _ }
  } {
    result.sorted((a, b) => a.miss.exceeds(b.miss))
  }

  tested claim every rank in 1..result.size {
    result[rank - 1].miss.units.compare(result[rank].miss.units) >= 0
  }

  var ranked = @wrong
  ranked.sort_with((a, b) => a.miss.is_worse_than(b.miss))
  ranked
}

// A run in which nothing could be compared doesn't pass.
pub fn Findings.exit_code(self) -> u8 {
  claim (result == 0)
    == (@right + @tolerated > 0
      and @right + @tolerated + @both_refused == @total()
      and @failures == 0)
  claim (result == 1) == (@wrong.size > 0 or @unitless.size > 0)

  if @wrong_count() > 0 { return 1 }
  is_open = not @undecided.is_empty() or not @unchecked.is_empty()
  if @right + @tolerated > 0 and not is_open and @failures == 0 { 0 } else { 3 }
}
