// Whether a calculator's answer is wrong, and by how much.
import ./display { Display, rounded_steps }
import ./number { Number, unit }
import ./sum { Sum }
import ./units { Units }

// The reference's promise that the true value is from `low` to `high`.
pub data Bounds { low: Number, high: Number }

pub spec fn Bounds.misses(self, other: Bounds) -> Bool {
  @high.value() < other.low.value() or other.high.value() < @low.value()
}

pub fn Bounds.overlaps(self, other: Bounds) -> Bool {
  claim result == not @misses(other)

  @low.compare(other.high) <= 0 and other.low.compare(@high) <= 0
}

// Whether both bounds are displayed alike, and not by overflowing with opposite signs.
pub spec fn Bounds.agree_on(self, display: Display) -> Bool {
  low = display.displayed(@low.value())
  low == display.displayed(@high.value())
    and (low is not none or (@low.value() < 0) == (@high.value() < 0))
}

pub spec fn Bounds.leave_range_of(self, display: Display) -> Bool {
  display.leaves_range(@low.value()) or display.leaves_range(@high.value())
}

pub fn Bounds.are_out_of_range(self, display: Display) -> Bool {
  claim result == @leave_range_of(display)

  if display.exponents.is_open() { return false }
  (display.fit(@low) is :too_small | :too_large) or (display.fit(@high) is :too_small | :too_large)
}

// What's displayed for a calculator's answer. None stands for "error", in both.
pub spec fn shown_for(display: Display, answer: Number?) -> Int? {
  if answer is some(given) { display.displayed(given.value()) } else { none }
}

// `right` and `wrong` hold what the display should show, which is none for "error".
pub type Verdict = right(Number?) | wrong(Number?) | in_doubt

pub fn judge(display: Display, answer: Number?, bounds: Bounds) -> Verdict {
  spec shown = shown_for(display, answer)
  spec low = display.displayed(bounds.low.value())
  claim match result {
    :right(agreed) => bounds.agree_on(display) and agreed?.value() == low and shown == low
    :wrong(agreed) => bounds.agree_on(display) and agreed?.value() == low and shown != low
    :in_doubt => not bounds.agree_on(display)
  }

  // Wherever between the bounds the true value is, a good answer is never accused, and a bad one
  // never passes.
  claim every truth: Number {
    if bounds.low.value() <= truth.value() <= bounds.high.value() and result is not :in_doubt {
      (result is :right(_)) == (shown == display.displayed(truth.value()))
    }
  } by {
    if bounds.low.value() <= truth.value() <= bounds.high.value() and bounds.agree_on(display) {
      display.agrees_between(bounds.low.value(), truth.value(), bounds.high.value())
    }
  }

  correct = display.reading(bounds.low)
  if not read_alike(display.reading(bounds.high), correct) { return :in_doubt }
  if correct is none and bounds.low.is_negative() != bounds.high.is_negative() { return :in_doubt }

  reading = if answer is some(given) { display.reading(given) } else { none }
  if read_alike(reading, correct) { :right(correct) } else { :wrong(correct) }
}

fn read_alike(first: Number?, second: Number?) -> Bool {
  claim result == (first?.value() == second?.value())

  if first is some(a) and second is some(b) { return a.compare(b) == 0 }
  first is none and second is none
}

// The size of an error, in units of the correct answer's last displayed place.
pub data Miss {
  // From what's shown to what should be. It's rounded up, so 9.99 for 10.0 counts as 1.
  units: Units,
  // From the answer before rounding to the nearer bound. This breaks ties, and shows where a
  // routine's guard digits are wearing thin before any displayed digit is wrong.
  drift: Sum,
}

// Whether this is the size of an answer's error. The numbers count units of the lowest place.
pub spec fn Miss.measures(
  self,
  display: Display,
  answer: Int,
  correct: Int,
  bounds: Bounds,
) -> Bool {
  shown = display.displayed(answer) else return false
  step = unit(display.place_for(correct))
  error = (shown - correct).abs()
  outside = if answer < bounds.low.value() {
    bounds.low.value() - answer
  } else {
    max(answer - bounds.high.value(), 0)
  }

  (@units.count() - 1) * step < error <= @units.count() * step
    and @drift.value() * step == outside * unit(0)
}

// Returns none if the answer is displayed as "error".
pub fn measure(display: Display, answer: Number, correct: Number, bounds: Bounds) -> Miss? {
  proved require display.displayed(bounds.low.value()) == correct.value()
  claim (result is none) == (display.displayed(answer.value()) is none)
  claim if result is some(miss) {
    miss.measures(display, answer.value(), correct.value(), bounds)
      and miss.units.count() >= 0
      and (miss.units.count() == 0) == (display.displayed(answer.value()) == correct.value())
  }

  shown = try display.reading(answer)
  place = display.last_place(correct)
  units = if shown.compare(correct) < 0 {
    Units.between(shown, correct, place)
  } else {
    Units.between(correct, shown, place)
  }

  // The correct answer is a whole number of units, so only what's shown was rounded.
  proof display.displayed_is_rounded(bounds.low.value())
  proof rounds_distance_up(
    min(shown.value(), correct.value()),
    max(shown.value(), correct.value()),
    unit(place),
    rounded_steps(correct.value(), unit(place), display.rounding),
  )
  Miss { units, drift: distance_outside(answer, bounds).per_unit_of(place) }
}

fn distance_outside(answer: Number, bounds: Bounds) -> Sum {
  if answer.compare(bounds.low) < 0 { return Sum(bounds.low, answer.neg()) }
  if answer.compare(bounds.high) > 0 { Sum(answer, bounds.high.neg()) } else { Sum.of(Number(0)) }
}

pub spec fn Miss.exceeds(self, other: Miss) -> Bool {
  @units.count() > other.units.count()
    or @units.count() == other.units.count() and @drift.value() > other.drift.value()
}

pub fn Miss.is_worse_than(self, other: Miss) -> Bool {
  claim result == @exceeds(other)

  order = @units.compare(other.units)
  order > 0 or order == 0 and @drift.compare(other.drift) > 0
}

// If one end is a whole number of steps, rounding both outward rounds their distance up.
proof fn rounds_distance_up(low: Int, high: Int, step: Int, whole: Int) {
  require low <= high, step > 0, low == whole * step or high == whole * step

  spec count = rounded_steps(high, step, :ceiling) - rounded_steps(low, step, :floor)
  claim (count - 1) * step < high - low <= count * step
  claim count >= 0 and (count == 0) == (low == high)
}
