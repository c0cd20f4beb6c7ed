// The checking of one input: ask the calculator, and then ask the reference for more and more
// digits until its bounds are displayed alike.
import ./display { Digits, Display }
import ./number { Number }
import ./protocol { Question, Reply }
import ./verdict { Bounds, Miss, judge, measure, shown_for }

// With this many digits beyond the display's, about one case in 100,000 needs a second question.
const guard_digits = 5

const contradiction = "the reference contradicted its earlier bounds"

pub data Rules { display: Display, max_precision: Digits }

// The calculator's "error" is compared with bounds only if the display can overflow.
fn Rules.can_judge(self, answer: Number?) -> Bool {
  answer is not none or @display.exponents.max is not none
}

// A result in which a number is shown and a number should be, with how far apart they are.
pub data Measured { answer: Number, correct: Number, bounds: Bounds, miss: Miss }

// Here and in a stage, `answer` is none if the calculator said "error".
pub type Outcome =
  | right_in_range(Measured)
  | right_out_of_range(Bounds)  // A bound overflows or underflows.
  | different_number(Measured)  // It's wrong, unless it's tolerated.
  | false_or_missing_error(answer: Number?, bounds: Bounds)
  | undecided(answer: Number?, bounds: Bounds)
  | both_refused     // Both helpers said "error".
  | unchecked(Text)  // There was nothing to compare, for this reason.

pub type Stage =
  | calculating
  | bounding(answer: Number?, precision: Digits, earlier: List<Bounds>)
  | done(Outcome)

// Only `advance` moves a trial on, so its claims cover every outcome.
pub type Trial { pub readonly input: Number, pub readonly stage: Stage = :calculating }

pub fn Trial.new(take input: Number) -> Trial { Trial { input } }

// Whether the trial is waiting for the reply to this question.
pub spec fn Trial.asks(self, question: Question) -> Bool {
  match question {
    :calculate(input) => input == @input and @stage is :calculating
    :bound(input, asked) =>
      input == @input and @stage is :bounding(_, precision, _) and asked == precision
  }
}

// Returns none once the trial is done.
pub fn Trial.question(self) -> Question? {
  claim if result is some(question) { @asks(question) } else { @stage is :done(_) }

  match @stage {
    :calculating => :calculate(@input)
    :bounding(_, precision, _) => :bound(@input, precision)
    :done(_) => none
  }
}

// Takes the reply to `question`.
pub fn Trial.advance(edit self, reply: Reply, rules: Rules) {
  claim @input == old @input

  // The calculator's reply is kept as it came, and decides nothing by itself.
  claim if old @stage is :calculating {
    match reply {
      :answer(given) => @stage is :bounding(some(kept), _, _) and kept == given
      :no_value => @stage is :bounding(none, _, _)
      else => @stage is :done(:unchecked(_))
    }
  }

  claim if old @stage is :bounding(calculated, asked, before) {
    is_justified(@stage, calculated, asked, before, reply, rules)
  }

  // A case is set aside despite its bounds only if they contradict earlier ones.
  claim if old @stage is :bounding(calculated, _, before)
      and (calculated is not none or rules.display.exponents.max is not none)
      and reply is :bounds(latest) {
    (@stage is :done(:unchecked(_))) == before.any(bounds => bounds.misses(latest))
  }

  // An input for which the reference gave bounds is never refused by both.
  claim if @stage is :done(:both_refused) {
    reply is not :bounds(_) and old @stage is :bounding(_, _, before) and before.is_empty()
  }

  claim if @stage is :bounding(_, asked, _) { asked <= rules.max_precision }

  // A trial remembers only what the helpers really said.
  claim if @stage is :bounding(kept, _, remembered) {
    match old @stage {
      :bounding(_, _, before) => reply is :bounds(latest) and remembered == before + [latest]
      else => remembered.is_empty() and (kept is none) == (reply is :no_value)
    }
  }

  @stage = match @stage {
    :calculating => after_calculator(reply, rules)
    :bounding(answer, precision, earlier) =>
      after_reference(reply, answer, precision, earlier, rules)
    :done(_) => panic("a finished trial asks nothing")
  }
}

// Whether a trial may go on to `next`, given the reference's reply at `asked` digits.
spec fn is_justified(
  next: Stage,
  calculated: Number?,
  asked: Int,
  earlier: [Bounds],
  reply: Reply,
  rules: Rules,
) -> Bool {
  if calculated is none and reply is :no_value and earlier.is_empty() {
    return next is :done(:both_refused)
  }

  :bounds(bounds) = reply else return next is :done(:unchecked(_))
  display = rules.display
  if calculated is none and display.exponents.max is none { return next is :done(:unchecked(_)) }

  shown = shown_for(display, calculated)
  correct = display.displayed(bounds.low.value())
  is_settled = bounds.agree_on(display)
  match next {
    :done(:right_in_range(found) | :different_number(found)) => is_settled
      and (next is :done(:right_in_range(_))) == (shown == correct)
      and not (shown == correct and bounds.leave_range_of(display))
      and calculated == found.answer
      and found.bounds == bounds
      and correct == found.correct.value()
      and found.miss.measures(display, found.answer.value(), found.correct.value(), bounds)
    :done(:right_out_of_range(last)) =>
      is_settled and shown == correct and bounds.leave_range_of(display) and last == bounds
    :done(:false_or_missing_error(kept, last)) =>
      is_settled and (shown is none) != (correct is none) and kept == calculated and last == bounds
    :done(:undecided(kept, last)) =>
      not is_settled and asked >= rules.max_precision and kept == calculated and last == bounds
    :bounding(kept, more, _) => not is_settled
      and asked < more
      and more == min(2 * asked, rules.max_precision)
      and kept == calculated
    :done(:unchecked(_)) => true
    :done(:both_refused) | :calculating => false
  }
}

fn after_calculator(reply: Reply, rules: Rules) -> Stage {
  precision = min(rules.display.digits + guard_digits, rules.max_precision)
  match reply {
    :answer(answer) => :bounding(answer, precision, [])
    :no_value => :bounding(none, precision, [])
    :failed(complaint) => unchecked("the calculator {complaint}")
    :bounds(_) => panic("only a reference's reply is read as bounds")
  }
}

fn after_reference(
  reply: Reply,
  calculated: Number?,
  precision: Digits,
  earlier: [Bounds],
  rules: Rules,
) -> Stage {
  bounds = match reply {
    :bounds(given) => given
    :no_value if calculated is none and earlier.is_empty() => return :done(:both_refused)
    :no_value if calculated is none => return unchecked(contradiction)
    :no_value => return unchecked("the reference said error, but the calculator gave a number")
    :failed(complaint) => return unchecked("the reference {complaint}")
    :answer(_) => panic("only a calculator's reply is read as an answer")
  }

  if not rules.can_judge(calculated) {
    return unchecked("the calculator said error, but the reference gave bounds")
  }

  if not earlier.all(before => before.overlaps(bounds)) { return unchecked(contradiction) }

  display = rules.display
  match judge(display, calculated, bounds) {
    :right(_) if bounds.are_out_of_range(display) => :done(:right_out_of_range(bounds))
    :right(correct) => match take measure_result(display, calculated, bounds, correct) {
      some(measured) => :done(:right_in_range(measured))
      none => panic("a right error is out of range")
    }
    :wrong(correct) => match take measure_result(display, calculated, bounds, correct) {
      some(measured) => :done(:different_number(measured))
      none => :done(:false_or_missing_error(calculated, bounds))
    }
    :in_doubt if precision >= rules.max_precision => :done(:undecided(calculated, bounds))
    :in_doubt => :bounding(calculated, min(2 * precision, rules.max_precision), earlier + [bounds])
  }
}

// Returns none if "error" is shown, or should be.
fn measure_result(
  display: Display,
  calculated: Number?,
  bounds: Bounds,
  agreed: Number?,
) -> Measured? {
  proved require agreed?.value() == display.displayed(bounds.low.value())

  answer = try calculated
  correct = try agreed
  Measured { answer, correct, bounds, miss: try measure(display, answer, correct, bounds) }
}

fn unchecked(take reason: Text) -> Stage { :done(:unchecked(reason)) }
