// Whether a calculator's answer is wrong, and by how much.
import big { Integer }
import ./display { Display, round_to_place }
import ./number { Number, unit }

// The reference's promise that the true value is from `low` to `high`.
pub data Bounds { low: Number, high: Number }

pub spec fn Bounds.misses(self, other: Bounds) -> Bool {
  @high.value() < other.low.value() or other.high.value() < @low.value()
}

pub fn Bounds.overlaps(self, other: Bounds) -> Bool {
  claim result == not @misses(other)

  @low.compare(other.high) <= 0 and other.low.compare(@high) <= 0
}

// `right` and `wrong` hold what the display should show.
pub type Verdict = right(Number) | wrong(Number) | in_doubt

pub fn judge(display: Display, answer: Number, bounds: Bounds) -> Verdict {
  spec shown = display.rounded(answer.value())
  spec low = display.rounded(bounds.low.value())
  spec high = display.rounded(bounds.high.value())
  claim match result {
    :right(agreed) => low == high and agreed.value() == low and shown == low
    :wrong(agreed) => low == high and agreed.value() == low and shown != low
    :in_doubt => low != high
  }

  // Wherever between the bounds the true value is, a good answer is never accused, and a bad one
  // never passes.
  claim every truth: Number {
    if bounds.low.value() <= truth.value() <= bounds.high.value() and result is not :in_doubt {
      (result is :right(_)) == (shown == display.rounded(truth.value()))
    }
  } by {
    if bounds.low.value() <= truth.value() <= bounds.high.value() {
      display.keeps_order(bounds.low.value(), truth.value())
      display.keeps_order(truth.value(), bounds.high.value())
    }
  }

  correct = display.round(bounds.low)
  if display.round(bounds.high).compare(correct) != 0 { return :in_doubt }
  if display.round(answer).compare(correct) == 0 { :right(correct) } else { :wrong(correct) }
}

// The size of an error, in units of the correct answer's last displayed place.
pub data Miss {
  // From what's shown to what should be. It's rounded up, so 9.99 for 10.0 counts as 1.
  units: Integer,
  // From the answer before rounding to the nearer bound. This breaks ties, and shows where a
  // routine's guard digits are wearing thin before any displayed digit is wrong.
  drift: Number,
}

// Whether this is the size of an answer's error. The numbers count units of the lowest place.
pub spec fn Miss.measures(
  self,
  display: Display,
  answer: Int,
  correct: Int,
  bounds: Bounds,
) -> Bool {
  step = unit(display.place_for(correct))
  error = (display.rounded(answer) - correct).abs()
  outside = if answer < bounds.low.value() {
    bounds.low.value() - answer
  } else {
    max(answer - bounds.high.value(), 0)
  }

  (@units.value() - 1) * step < error <= @units.value() * step
    and @drift.value() * step == outside * unit(0)
}

pub fn measure(display: Display, answer: Number, correct: Number, bounds: Bounds) -> Miss {
  claim result.measures(display, answer.value(), correct.value(), bounds)
  claim result.units.value() >= 0
  claim (result.units.value() == 0) == (display.rounded(answer.value()) == correct.value())

  place = display.last_place(correct)
  units = round_to_place(display.round(answer).sub(correct), place, :up).coefficient.abs()
  Miss { units, drift: distance_outside(answer, bounds).per_unit_of(place) }
}

fn distance_outside(answer: Number, bounds: Bounds) -> Number {
  if answer.compare(bounds.low) < 0 { return bounds.low.sub(answer) }
  if answer.compare(bounds.high) > 0 { answer.sub(bounds.high) } else { Number(0) }
}

pub spec fn Miss.exceeds(self, other: Miss) -> Bool {
  @units.value() > other.units.value()
    or @units.value() == other.units.value() and @drift.value() > other.drift.value()
}

pub fn Miss.is_worse_than(self, other: Miss) -> Bool {
  claim result == @exceeds(other)

  order = @units.compare(other.units)
  order > 0 or order == 0 and @drift.compare(other.drift) > 0
}
