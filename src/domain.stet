// The inputs that may be generated: the numbers in a range that can be keyed in.
import big { Integer }
import random { Rng }
import ./display { Digits, Display, Exponents }
import ./number {
  Number, Place, digit_count, lowest_place, max_written_exponent, place_ratio, unit,
}
import ./sum { Sum }

pub type Domain { pub readonly low: Number, pub readonly high: Number, keypad: Display }
  claim @has(@low)

pub spec fn Domain.digits(self) -> Int { @keypad.digits }

pub spec fn Domain.exponents(self) -> Exponents { @keypad.exponents }

// Whether the number is in range, and can be keyed in.
pub spec fn Domain.has(self, input: Number) -> Bool {
  @low.value() <= input.value() <= @high.value() and @keypad.holds(input)
}

pub proof fn Domain.inputs_fit(self, input: Number) {
  require @has(input)
  claim digit_count(input.coefficient.value()) <= @digits()
  claim if @exponents().min is some(least) {
    input.value() == 0 or input.value().abs() >= unit(least)
  }

  claim if @exponents().max is some(most) { input.value().abs() < unit(most + 1) }

  number.zeros_add_digits(input.coefficient.value(), input.exponent - lowest_place)
}

pub proof fn Domain.has_one_spelling(self, a: Number, b: Number) {
  claim if @has(a) and @has(b) and a.value() == b.value() { a == b }

  a.coefficient.equals_by_value(b.coefficient)
}

proof fn Domain.has_no_finer_step(self, below: Number, above: Number) {
  require @has(below), @has(above), below.value() < above.value()
  claim below.value() + unit(@step_place(below)) <= above.value()

  place = @step_place(below)
  if place <= above.exponent {
    whole_steps_apart(below.steps_of(place), above.steps_of(place), unit(place))
  } else {
    // Then `below` has all of its digits, and is over ten times as far from zero as `above` is.
    fence = place + @digits() - 1
    display.digits_limit_size(below.value(), fence + 1 - lowest_place)
    display.digits_limit_size(above.value(), fence - lowest_place)
    display.units_grow(place, fence)
  }
}

proof fn whole_steps_apart(fewer: Int, more: Int, step: Int) {
  require step > 0, fewer * step < more * step
  claim fewer * step + step <= more * step
}

// Returns none if no number from `from` to `to` fits those digits and exponents.
pub fn Domain.between(
  from: Number,
  to: Number,
  digits: Digits,
  exponents: Exponents = Exponents {},
) -> Domain? {
  claim if result is some(domain) {
    from.value() <= domain.low.value()
      and domain.high.value() <= to.value()
      and domain.digits() == digits
      and domain.exponents() == exponents
  }

  // No number from `from` to `to` that could be keyed in is left out.
  claim every input: Number {
    if result is some(domain)
        and from.value() <= input.value() <= to.value()
        and domain.keypad.holds(input) {
      domain.has(input)
    }
  }

  // With a smallest exponent, that goes for the calculator's own keypad, however near zero.
  claim every input: Number {
    if exponents.min is not none
        and from.value() <= input.value() <= to.value()
        and Display { digits, finest_place: -99_999, exponents }.holds(input) {
      result is some(domain) and domain.has(input)
    }
  }

  keypad = keypad_for(from, to, digits, exponents)
  low = try key_toward(keypad, from, :ceiling)
  high = try key_toward(keypad, to, :floor)
  if low.compare(high) <= 0 { Domain { low, high, keypad } } else { none }
}

// Without a finest place, there would be no end of ever smaller inputs next to zero.
fn keypad_for(from: Number, to: Number, digits: Digits, exponents: Exponents) -> Display {
  claim every input: Number {
    if exponents.min is not none
        and Display { digits, finest_place: -max_written_exponent, exponents }.holds(input) {
      result.holds(input)
    }
  } by {
    if exponents.min is some(least) {
      display.digits_limit_size(input.value(), least - lowest_place)
    }
  }

  var finest = min(0, min(from.first_place(), to.first_place())) - 2 * digits
  if exponents.min is some(min_exponent) { finest = min(finest, min_exponent - digits + 1) }
  Display { digits, finest_place: max(finest, -max_written_exponent), exponents }
}

// The nearest number that can be keyed in, from this one up or from this one down.
fn key_toward(keypad: Display, number: Number, direction: Round) -> Number? {
  require direction is :ceiling | :floor

  spec is_upward = direction is :ceiling
  claim if result is some(key) {
    keypad.holds(key)
      and if is_upward { number.value() <= key.value() } else { key.value() <= number.value() }
  }

  claim every other: Number {
    if keypad.holds(other) and is_upward and number.value() <= other.value() {
      result is some(key) and key.value() <= other.value()
    } else if keypad.holds(other) and not is_upward and other.value() <= number.value() {
      result is some(key) and other.value() <= key.value()
    }
  } by {
    if keypad.holds(other) {
      Display { ..keypad, rounding: direction }.never_passes(number.value(), other)
      keypad.keeps_what_fits(other)
      if keypad.exponents.max is some(most) { keypad.nothing_passes_largest(other.value(), most) }
    }
  }

  rounded = Display { ..keypad, rounding: direction }.show(number)
  is_toward_zero = rounded.is_negative() == (direction is :ceiling)
  match keypad.exponents.fit(rounded) {
    :zero | :within => rounded
    :too_small if is_toward_zero => keypad.show(Number(0))
    :too_small => keypad.smallest_like(rounded)
    :too_large if is_toward_zero => keypad.largest_like(rounded)
    :too_large => none
  }
}

// Rounds a number to the keypad's digits, or returns none if that's outside the range or the
// exponents.
pub fn Domain.admit(self, number: Number) -> Number? {
  claim if result is some(found) { @has(found) }

  input = @keypad.show(number)
  if @spans(input) and @keypad.exponents.fit(input) is :zero | :within { input } else { none }
}

pub fn Domain.spans(self, number: Number) -> Bool {
  @low.compare(number) <= 0 and number.compare(@high) <= 0
}

// The input that has exactly this number's value, if there is one.
pub fn Domain.find(self, number: Number) -> Number? {
  claim every input: Number {
    (result == input) == (@has(input) and input.value() == number.value())
  } by {
    if @has(input) { @keypad.keeps_what_fits(input) }
    if result is some(found) { @has_one_spelling(input, found) }
  }

  input = try @admit(number)
  if input.compare(number) == 0 { input } else { none }
}

// The next input above this one.
pub fn Domain.after(self, input: Number) -> Number? {
  claim if result is some(found) { @has(found) }

  // It passes over no input.
  claim every above: Number {
    if @has(input) and @has(above) and input.value() < above.value() {
      result is some(next) and next.value() <= above.value()
    }
  } by {
    if @has(input) and @has(above) and input.value() < above.value() {
      @has_no_finer_step(input, above)
    }
  }

  @admit(try key_toward(@keypad, input.add(Number(1, @step_place(input))), :ceiling))
}

// No other input is nearer to this one than a 1 in this place. It's one below the input's last,
// because -10.0 is followed by -9.99.
fn Domain.step_place(self, input: Number) -> Place {
  if input.is_zero() { @keypad.finest_place } else { max(input.exponent - 1, @keypad.finest_place) }
}

// Whether these are both inputs, with no other between them.
pub fn Domain.are_neighbors(self, low: Number, high: Number) -> Bool {
  @find(low) is some(input) and @after(input) is some(next) and next.compare(high) == 0
}

// Picks an input at random, or returns none if the pick was out of range.
pub fn Domain.anywhere(self, edit rng: Rng) -> Number? {
  @admit(@random_number(@low, @high, edit rng))
}

// Picks an input from `low` to `high`, or next to one of those if it can't be keyed in. Returns
// none if the pick missed.
pub fn Domain.around(self, low: Number, high: Number, edit rng: Rng) -> Number? {
  number = @random_number(low, high, edit rng)
  if number.compare(low) < 0 or number.compare(high) > 0 { return none }
  @admit(try key_toward(@keypad, number, if rng.below(2) == 0 { :floor } else { :ceiling }))
}

// Picks an input near this one. The step may begin in any of its places, so that a search can both
// climb a broad slope and comb through the closest neighbors. It goes on to the last place, or a
// long search would run out of steps.
pub fn Domain.near(self, input: Number, edit rng: Rng) -> Number? {
  finest = if input.is_zero() { @smallest_place() } else { @keypad.last_place(input) }
  sign = if rng.below(2) == 0 { -1 } else { 1 }
  first_digit = rng.between(1, 9)
  more_digits = rng.below(@keypad.digits)
  step = random_digits(edit rng, first_digit, more_digits).mul_int(sign)
  @admit(Sum(input, Number { coefficient: step, exponent: finest }).for_rounding(@keypad.digits))
}

// The place of the smallest nonzero number that can be keyed in.
fn Domain.smallest_place(self) -> Int {
  max(@keypad.finest_place, @keypad.exponents.min else lowest_place)
}

fn Domain.random_number(self, low: Number, high: Number, edit rng: Rng) -> Number {
  if rng.below(2) == 0 {
    @by_value(low, high, edit rng)
  } else {
    @by_magnitude(low, high, edit rng)
  }
}

// A weighted mean of the ends. Their difference could have 200,000 digits.
fn Domain.by_value(self, low: Number, high: Number, edit rng: Rng) -> Number {
  digits = @keypad.digits + 2
  high_weight = random_digits(edit rng, 0, digits)
  low_weight = place_ratio(digits, 0).sub(high_weight)
  Sum(
    Number { coefficient: low.coefficient.mul(low_weight), exponent: low.exponent - digits },
    Number { coefficient: high.coefficient.mul(high_weight), exponent: high.exponent - digits },
  ).for_rounding(@keypad.digits)
}

// Gives each power of ten the same chance, since `by_value` nearly always picks from the largest.
fn Domain.by_magnitude(self, low: Number, high: Number, edit rng: Rng) -> Number {
  takes_low = high.is_zero() or not low.is_zero() and rng.below(2) == 0
  (end, other) = if takes_low { (low, high) } else { (high, low) }
  sign = end.coefficient.sign()
  far = end.first_place()
  near = if other.coefficient.sign() == sign { other.first_place() } else { @smallest_place() }
  first_place = rng.between(min(near, far), max(near, far))
  first_digit = rng.between(1, 9)
  Number {
    coefficient: random_digits(edit rng, first_digit, @keypad.digits - 1).mul_int(sign),
    exponent: first_place - (@keypad.digits - 1),
  }
}

// The digit `first`, followed by `count` random digits.
fn random_digits(edit rng: Rng, first: Int, count: Int) -> Integer {
  var number = Integer.from_int(first)
  for _ in 0..count { number = number.mul_int(10).add_int(rng.below(10)) }
  number
}
