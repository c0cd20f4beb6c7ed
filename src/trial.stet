// The checking of one input: ask the calculator, and then ask the reference for more and more
// digits until its bounds round alike.
import ./display { Digits, Display }
import ./number { Number }
import ./protocol { Question, Reply }
import ./verdict { Bounds, Miss, judge, measure }

// With this many digits beyond the display's, about one case in 100,000 needs a second question.
const guard_digits = 5

pub data Rules { display: Display, max_precision: Digits }

pub data Settled { answer: Number, correct: Number, miss: Miss }

pub type Outcome =
  | right(Settled)
  | wrong(Settled)
  | undecided(answer: Number, bounds: Bounds)
  | both_refused     // Both helpers said "error".
  | unchecked(Text)  // There was nothing to compare, for this reason.

// While bounding, `answer` is none if the calculator said "error".
pub type Stage =
  | calculating
  | bounding(answer: Number?, precision: Digits, earlier: List<Bounds>)
  | done(Outcome)

// Only `advance` moves a trial on, so its claims cover every outcome.
pub type Trial { pub readonly input: Number, pub readonly stage: Stage = :calculating }

pub fn Trial.new(take input: Number) -> Trial { Trial { input } }

// Whether the trial is waiting for the reply to this question.
pub spec fn Trial.asks(self, question: Question) -> Bool {
  match question {
    :calculate(input) => input == @input and @stage is :calculating
    :bound(input, asked) =>
      input == @input and @stage is :bounding(_, precision, _) and asked == precision
  }
}

// Returns none once the trial is done.
pub fn Trial.question(self) -> Question? {
  claim if result is some(question) { @asks(question) } else { @stage is :done(_) }

  match @stage {
    :calculating => :calculate(@input)
    :bounding(_, precision, _) => :bound(@input, precision)
    :done(_) => none
  }
}

// Takes the reply to `question`.
pub fn Trial.advance(edit self, reply: Reply, rules: Rules) {
  claim @input == old @input

  // The calculator's reply is kept as it came, and decides nothing by itself.
  claim if old @stage is :calculating {
    match reply {
      :answer(given) => @stage is :bounding(some(kept), _, _) and kept == given
      :no_value => @stage is :bounding(none, _, _)
      else => @stage is :done(:unchecked(_))
    }
  }

  claim if old @stage is :bounding(calculated, asked, _) {
    is_justified(@stage, calculated, asked, reply, rules)
  }

  // A case is set aside despite its bounds only if they contradict earlier ones.
  claim if old @stage is :bounding(some(_), _, before) and reply is :bounds(latest) {
    (@stage is :done(:unchecked(_))) == before.any(bounds => bounds.misses(latest))
  }

  claim if @stage is :bounding(_, asked, _) { asked <= rules.max_precision }

  // A trial remembers only what the helpers really said.
  claim if @stage is :bounding(kept, _, remembered) {
    match old @stage {
      :bounding(_, _, before) => reply is :bounds(latest) and remembered == before + [latest]
      else => remembered.is_empty() and (kept is none) == (reply is :no_value)
    }
  }

  @stage = match @stage {
    :calculating => after_calculator(reply, rules)
    :bounding(answer, precision, earlier) =>
      after_reference(reply, answer, precision, earlier, rules)
    :done(_) => panic("a finished trial asks nothing")
  }
}

// Whether a trial may go on to `next`, given the reference's reply at `asked` digits.
spec fn is_justified(
  next: Stage,
  calculated: Number?,
  asked: Int,
  reply: Reply,
  rules: Rules,
) -> Bool {
  if calculated is none and reply is :no_value { return next is :done(:both_refused) }
  (some(answer), :bounds(bounds)) = (calculated, reply) else return next is :done(:unchecked(_))

  shown = rules.display.rounded(answer.value())
  low = rules.display.rounded(bounds.low.value())
  high = rules.display.rounded(bounds.high.value())
  match next {
    :done(:right(found) | :wrong(found)) => low == high
      and (next is :done(:right(_))) == (shown == low)
      and found.answer == answer
      and found.correct.value() == low
      and found.miss.measures(rules.display, answer.value(), low, bounds)
    :done(:undecided(kept, last)) =>
      low != high and asked >= rules.max_precision and kept == answer and last == bounds
    :bounding(kept, more, _) => low != high
      and asked < more
      and more == min(2 * asked, rules.max_precision)
      and kept == calculated
    :done(:unchecked(_)) => true
    :done(:both_refused) | :calculating => false
  }
}

fn after_calculator(reply: Reply, rules: Rules) -> Stage {
  precision = min(rules.display.digits + guard_digits, rules.max_precision)
  match reply {
    :answer(answer) => :bounding(answer, precision, [])
    :no_value => :bounding(none, precision, [])
    :failed(complaint) => unchecked("the calculator {complaint}")
    :bounds(_) => panic("only a reference's reply is read as bounds")
  }
}

fn after_reference(
  reply: Reply,
  calculated: Number?,
  precision: Digits,
  earlier: [Bounds],
  rules: Rules,
) -> Stage {
  bounds = match reply {
    :bounds(given) => given
    :no_value if calculated is none => return :done(:both_refused)
    :no_value => return unchecked("the reference said error, but the calculator gave a number")
    :failed(complaint) => return unchecked("the reference {complaint}")
    :answer(_) => panic("only a calculator's reply is read as an answer")
  }

  answer =
    calculated else return unchecked("the calculator said error, but the reference gave bounds")
  if not earlier.all(before => before.overlaps(bounds)) {
    return unchecked("the reference contradicted its earlier bounds")
  }

  display = rules.display
  match judge(display, answer, bounds) {
    :right(correct) => :done(:right(settle(display, answer, bounds, correct)))
    :wrong(correct) => :done(:wrong(settle(display, answer, bounds, correct)))
    :in_doubt if precision >= rules.max_precision => :done(:undecided(answer, bounds))
    :in_doubt => :bounding(answer, min(2 * precision, rules.max_precision), earlier + [bounds])
  }
}

fn settle(display: Display, answer: Number, bounds: Bounds, correct: Number) -> Settled {
  Settled { answer, correct, miss: measure(display, answer, correct, bounds) }
}

fn unchecked(take reason: Text) -> Stage { :done(:unchecked(reason)) }
