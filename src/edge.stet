// Closes in on two neighboring inputs between which the correct answer begins to overflow, or to
// underflow. Many inputs are under way at once, so it doesn't wait for a midpoint's result. It
// picks at random between the two sides, and narrows that span as the results come.
import random { Rng }
import ./display { Display }
import ./domain { Domain }
import ./number { Number }
import ./pick
import ./verdict { Bounds }

// Only the first crossing is needed, unless the reference can't settle it, as at a pole.
const max_crossings = 8

// A crossing is set aside after this many turns in which nothing is learned about it. That's
// several times as many as it gets while one input is under way.
const max_idle_turns = 64

// After this many picks that are used, a crossing's turn passes to the next one.
const max_picks = 20

pub type Limit = overflow | underflow
pub type Side = inside | beyond

// The side of the limit that the correct answer is on, if its bounds tell. A zero is on neither
// side of underflow, since it doesn't underflow but is often surrounded by answers that do.
pub fn Limit.side_of(self, bounds: Bounds, display: Display) -> Side? {
  fits = (display.fit(bounds.low), display.fit(bounds.high))
  has_one_sign = bounds.low.is_negative() == bounds.high.is_negative()
  match self {
    :overflow => match fits {
      (:too_large, :too_large) if has_one_sign => :beyond
      (:too_large, _) | (_, :too_large) => none
      else => :inside
    }
    :underflow => match fits {
      (:too_small, :too_small | :zero) | (:zero, :too_small) => :beyond
      (:within | :too_large, :within | :too_large) if has_one_sign => :inside
      else => none
    }
  }
}

data Span { low: Number, high: Number }

fn Span.at(number: Number) -> Span { Span { low: number, high: number } }

fn Span.overlaps(self, other: Span) -> Bool {
  @low.compare(other.high) < 0 and other.low.compare(@high) < 0
}

// Returns false if the span reached that far already.
fn Span.stretch_to(edit self, number: Number) -> Bool {
  if number.compare(@low) < 0 {
    @low = number
  } else if number.compare(@high) > 0 {
    @high = number
  } else {
    return false
  }

  true
}

// A span of inputs whose ends are on different sides.
data Crossing {
  span: Span,
  low_side: Side,
  unclear: Span? = none,  // from the least to the greatest input in it that showed neither side
  idle_turns: Size = 0,
}

fn Crossing.narrow(edit self, input: Number, side: Side) {
  if side == @low_side { @span.low = input } else { @span.high = input }
  if @unclear is some(unclear) and not (@has(unclear.low) and @has(unclear.high)) {
    @unclear = none
  }

  @idle_turns = 0
}

fn Crossing.note_unclear(edit self, input: Number) {
  if edit @unclear is some(unclear) {
    if unclear.stretch_to(input) { @idle_turns = 0 }
  } else {
    @unclear = Span.at(input)
  }
}

// Whether the input is strictly between the ends.
fn Crossing.has(self, input: Number) -> Bool { @span.overlaps(Span.at(input)) }

// What's beside an unclear part gets as many picks as that part does, however much narrower it is.
fn Crossing.pick(self, domain: Domain, edit rng: Rng) -> Number? {
  unclear = @unclear else return pick.between(domain, @span.low, @span.high, edit rng)
  match rng.below(3) {
    0 => pick.between(domain, @span.low, unclear.low, edit rng)
    1 => pick.between(domain, unclear.low, unclear.high, edit rng)
    else => pick.between(domain, unclear.high, @span.high, edit rng)
  }
}

// The search for the inputs at one limit.
pub type Edge {
  limit: Limit,
  latest: (Number, Side)? = none,  // the last input that showed a side
  crossings: List<Crossing> = [],  // These don't overlap.
  is_found: Bool = false,
}

pub fn Edge.new(limit: Limit) -> Edge { Edge { limit } }

pub fn Edge.wants_inputs(self) -> Bool {
  not @is_found and @crossings.any(crossing => crossing.idle_turns < max_idle_turns)
}

// Notes the reference's last bounds for an input, or that it has none.
pub fn Edge.learn(
  edit self,
  input: Number,
  bounds: read Bounds?,
  display: Display,
  domain: Domain,
) {
  if @is_found { return }
  shown_side = if bounds is some(last) { @limit.side_of(last, display) } else { none }
  if edit @crossings.first_where(crossing => crossing.has(input)) is some(crossing) {
    side = shown_side else {
      crossing.note_unclear(input)
      return
    }

    crossing.narrow(input, side)
    @is_found = domain.are_neighbors(crossing.span.low, crossing.span.high)
  } else if shown_side is some(side) {
    @look_for_crossing(input, side)
  }

  if shown_side is some(side) { @latest = (input, side) }
}

fn Edge.look_for_crossing(edit self, input: Number, side: Side) {
  (other, other_side) = @latest else return
  if other_side == side or @crossings.size >= max_crossings { return }

  var span = Span.at(other)
  if span.stretch_to(input) and not @crossings.any(crossing => crossing.span.overlaps(span)) {
    low_side = if span.low == input { side } else { other_side }
    @crossings.push(Crossing { span, low_side })
  }
}

// Picks an input that isn't used, from the first crossing that has one.
pub fn Edge.pick(edit self, domain: Domain, used: Set<Number>, edit rng: Rng) -> Number? {
  claim if result is some(picked) { domain.has(picked) }

  for edit crossing in @crossings {
    if crossing.idle_turns >= max_idle_turns { continue }
    crossing.idle_turns += 1
    for _ in 0..max_picks {
      if crossing.pick(domain, edit rng) is some(input) and not used.has(input) { return input }
    }
  }

  none
}
