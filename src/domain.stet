// The inputs that may be generated: the numbers in a range that can be keyed in.
part proofs/domain

import ./display { Digits, Display, Exponents }
import ./number { Number, Place, digit_count, lowest_place, max_written_exponent, unit }

pub type Domain {
  pub readonly low: Number,
  pub readonly high: Number,
  pub readonly keypad: Display,
}
  claim @has(@low)

pub spec fn Domain.digits(self) -> Int { @keypad.digits }

pub spec fn Domain.exponents(self) -> Exponents { @keypad.exponents }

// Whether the number is in range, and can be keyed in.
pub spec fn Domain.has(self, input: Number) -> Bool {
  @low.value() <= input.value() <= @high.value() and @keypad.holds(input)
}

// Returns none if no number from `from` to `to` fits those digits and exponents.
pub fn Domain.of_range(
  from: Number,
  to: Number,
  digits: Digits,
  exponents: Exponents = Exponents {},
) -> Domain? {
  claim if result is some(domain) {
    from.value() <= domain.low.value()
      and domain.high.value() <= to.value()
      and domain.digits() == digits
      and domain.exponents() == exponents
  }

  // No number from `from` to `to` that could be keyed in is left out.
  claim every input: Number {
    if result is some(domain)
        and from.value() <= input.value() <= to.value()
        and domain.keypad.holds(input) {
      domain.has(input)
    }
  }

  // With a smallest exponent, that goes for the calculator's own keypad, however near zero.
  claim every input: Number {
    if exponents.min is not none
        and from.value() <= input.value() <= to.value()
        and Display { digits, finest_place: -99_999, exponents }.holds(input) {
      result is some(domain) and domain.has(input)
    }
  }

  keypad = keypad_for(from, to, digits, exponents)
  low = try key_toward(keypad, from, :ceiling)
  high = try key_toward(keypad, to, :floor)
  if low.compare(high) <= 0 { Domain { low, high, keypad } } else { none }
}

// The display that holds just the numbers that may be generated, if they're in range.
fn keypad_for(from: Number, to: Number, digits: Digits, exponents: Exponents) -> Display {
  claim every input: Number {
    if exponents.min is not none
        and Display { digits, finest_place: -max_written_exponent, exponents }.holds(input) {
      result.holds(input)
    }
  } by {
    if exponents.min is some(least) {
      display.digits_limit_size(input.value(), least - lowest_place)
    }
  }

  cutoff = cutoff_place(from, to, digits)
  finest = match exponents.min {
    none => cutoff
    // The smallest inputs get all of their digits. A lower cutoff adds no input, but it decides
    // how a pick that's too small is rounded, and so which inputs a seed gives.
    some(min_exponent) => min(min_exponent - digits + 1, cutoff)
  }

  // Either way, every input has to be a number that can be written and read back.
  Display { digits, finest_place: max(finest, -max_written_exponent), exponents }
}

// Without a cutoff or a smallest exponent, there would be no end of ever smaller inputs next to
// zero. It's twice the digits below the ones, or below the first digit of an end that's smaller.
fn cutoff_place(from: Number, to: Number, digits: Digits) -> Int {
  min(0, min(from.first_place(), to.first_place())) - 2 * digits
}

// The nearest number that can be keyed in, from this one up or from this one down.
fn key_toward(keypad: Display, number: Number, direction: Round) -> Number? {
  require direction is :ceiling | :floor

  spec is_upward = direction is :ceiling
  claim if result is some(key) {
    keypad.holds(key)
      and if is_upward { number.value() <= key.value() } else { key.value() <= number.value() }
  }

  claim every other: Number {
    if keypad.holds(other) and is_upward and number.value() <= other.value() {
      result is some(key) and key.value() <= other.value()
    } else if keypad.holds(other) and not is_upward and other.value() <= number.value() {
      result is some(key) and other.value() <= key.value()
    }
  } by {
    if keypad.holds(other) {
      Display { ..keypad, rounding: direction }.never_passes(number.value(), other)
      keypad.keeps_what_fits(other)
      if keypad.exponents.max is some(most) { keypad.nothing_passes_largest(other.value(), most) }
    }
  }

  rounded = Display { ..keypad, rounding: direction }.show(number)
  is_toward_zero = rounded.is_negative() == (direction is :ceiling)
  match keypad.exponents.fit(rounded) {
    :zero | :within => rounded
    :too_small if is_toward_zero => keypad.show(Number(0))
    :too_small => keypad.smallest_like(rounded)
    :too_large if is_toward_zero => keypad.largest_like(rounded)
    :too_large => none
  }
}

// Rounds a number to the keypad's digits, or returns none if that's outside the range or the
// exponents.
pub fn Domain.admit(self, number: Number) -> Number? {
  claim if result is some(found) { @has(found) }

  input = @keypad.show(number)
  if @spans(input) and @keypad.exponents.fit(input) is :zero | :within { input } else { none }
}

// Like `admit`, but moves up or down to the nearest number that can be keyed in.
pub fn Domain.admit_toward(self, number: Number, direction: Round) -> Number? {
  require direction is :ceiling | :floor

  @admit(try key_toward(@keypad, number, direction))
}

pub fn Domain.spans(self, number: Number) -> Bool {
  @low.compare(number) <= 0 and number.compare(@high) <= 0
}

// The input that has exactly this number's value, if there is one.
pub fn Domain.find(self, number: Number) -> Number? {
  claim every input: Number {
    (result == input) == (@has(input) and input.value() == number.value())
  } by {
    if @has(input) { @keypad.keeps_what_fits(input) }
    if result is some(found) { @has_one_spelling(input, found) }
  }

  input = try @admit(number)
  if input.compare(number) == 0 { input } else { none }
}

// The next input above this one.
pub fn Domain.after(self, input: Number) -> Number? {
  claim if result is some(found) { @has(found) }

  // It passes over no input.
  claim every above: Number {
    if @has(input) and @has(above) and input.value() < above.value() {
      result is some(next) and next.value() <= above.value()
    }
  } by {
    if @has(input) and @has(above) and input.value() < above.value() {
      @has_no_finer_step(input, above)
    }
  }

  @admit_toward(input.add(Number(1, @step_place(input))), :ceiling)
}

// No other input is nearer to this one than a 1 in this place. It's one below the input's last,
// because -10.0 is followed by -9.99.
fn Domain.step_place(self, input: Number) -> Place {
  if input.is_zero() { @keypad.finest_place } else { max(input.exponent - 1, @keypad.finest_place) }
}

// Whether these are both inputs, with no other between them.
pub fn Domain.are_neighbors(self, low: Number, high: Number) -> Bool {
  @find(low) is some(input) and @after(input) is some(next) and next.compare(high) == 0
}
