// The inputs that may be generated: the numbers in a range that fit the calculator's digits.
import big { Integer }
import random { Rng }
import ./display { Digits, Display }
import ./number { Number, digit_count, lowest_place, max_written_exponent, unit }

pub type Domain { pub readonly low: Number, pub readonly high: Number, keypad: Display }
  claim @has(@low)

pub spec fn Domain.digits(self) -> Int { @keypad.digits }

// Whether the number is in range, and has just the digits that the keypad would show.
pub spec fn Domain.has(self, input: Number) -> Bool {
  @low.value() <= input.value() <= @high.value()
    and input.exponent == @keypad.place_for(input.value())
}

pub proof fn Domain.inputs_fit(self, input: Number) {
  require @has(input)
  claim digit_count(input.coefficient.value()) <= @digits()

  number.zeros_add_digits(input.coefficient.value(), input.exponent - lowest_place)
}

pub proof fn Domain.has_one_spelling(self, a: Number, b: Number) {
  claim if @has(a) and @has(b) and a.value() == b.value() { a == b }

  a.coefficient.equals_by_value(b.coefficient)
}

proof fn Domain.has_no_finer_step(self, below: Number, above: Number) {
  require @has(below), @has(above), below.value() < above.value()
  claim below.value() + unit(@keypad.finest_place) <= above.value()

  finest = @keypad.finest_place
  whole_steps_apart(below.steps_of(finest), above.steps_of(finest), unit(finest))
}

proof fn whole_steps_apart(fewer: Int, more: Int, step: Int) {
  require step > 0, fewer * step < more * step
  claim fewer * step + step <= more * step
}

// Returns none if no number from `from` to `to` fits in that many digits.
pub fn Domain.between(from: Number, to: Number, digits: Digits) -> Domain? {
  claim if result is some(domain) {
    from.value() <= domain.low.value()
      and domain.high.value() <= to.value()
      and domain.digits() == digits
  }

  // No number from `from` to `to` that the keypad could show is left out.
  claim every input: Number {
    if result is some(domain)
        and from.value() <= input.value() <= to.value()
        and input.exponent == domain.keypad.place_for(input.value()) {
      domain.has(input)
    }
  }

  // Without a finest place, there would be no end of ever smaller inputs next to zero.
  smallest = min(0, min(from.first_place(), to.first_place()))
  finest_place = max(smallest - 2 * digits, -max_written_exponent)
  keypad = Display { digits, finest_place }
  low = Display { ..keypad, rounding: :ceiling }.show(from)
  high = Display { ..keypad, rounding: :floor }.show(to)
  prove every input: Number {
    if from.value() <= input.value() <= to.value()
        and input.exponent == keypad.place_for(input.value()) {
      low.value() <= input.value() <= high.value()
    }
  } by {
    if from.value() <= input.value() <= to.value()
        and input.exponent == keypad.place_for(input.value()) {
      Display { ..keypad, rounding: :ceiling }.never_passes(from.value(), input)
      Display { ..keypad, rounding: :floor }.never_passes(to.value(), input)
    }
  }

  if low.compare(high) <= 0 { Domain { low, high, keypad } } else { none }
}

// Rounds a number to the nearest input, or returns none if that's out of range.
pub fn Domain.admit(self, number: Number) -> Number? {
  claim if result is some(found) { @has(found) }

  input = @keypad.show(number)
  if @low.compare(input) <= 0 and input.compare(@high) <= 0 { input } else { none }
}

// The input that has exactly this number's value, if there is one.
pub fn Domain.find(self, number: Number) -> Number? {
  claim every input: Number {
    (result == input) == (@has(input) and input.value() == number.value())
  } by {
    if @has(input) { @keypad.keeps_what_fits(input) }
    if result is some(found) { @has_one_spelling(input, found) }
  }

  input = try @admit(number)
  if input.compare(number) == 0 { input } else { none }
}

// The next input above this one.
pub fn Domain.after(self, input: Number) -> Number? {
  // It passes over no input.
  claim every above: Number {
    if @has(input) and @has(above) and input.value() < above.value() {
      result is some(next) and next.value() <= above.value()
    }
  } by {
    if @has(input) and @has(above) and input.value() < above.value() {
      @has_no_finer_step(input, above)
      upward = Display { ..@keypad, rounding: :ceiling }
      nudged_value = input.value() + unit(@keypad.finest_place)
      upward.never_passes(nudged_value, above)
      @keypad.never_passes(upward.rounded(nudged_value), input)
      @keypad.never_passes(upward.rounded(nudged_value), above)
    }
  }

  nudged = input.add(Number(1, @keypad.finest_place))
  @admit(Display { ..@keypad, rounding: :ceiling }.round(nudged))
}

// Picks an input at random, or returns none if the pick was out of range.
pub fn Domain.anywhere(self, edit rng: Rng) -> Number? {
  @admit(if rng.below(2) == 0 { @by_value(edit rng) } else { @by_magnitude(edit rng) })
}

// Picks an input near this one. The step may begin in any of its places, so that a search can both
// climb a broad slope and comb through the closest neighbors. It goes on to the last place, or a
// long search would run out of steps.
pub fn Domain.near(self, input: Number, edit rng: Rng) -> Number? {
  finest = if input.is_zero() { @keypad.finest_place } else { @keypad.last_place(input) }
  sign = if rng.below(2) == 0 { -1 } else { 1 }
  first_digit = rng.between(1, 9)
  more_digits = rng.below(@keypad.digits)
  step = random_digits(edit rng, first_digit, more_digits).mul_int(sign)
  @admit(input.add(Number { coefficient: step, exponent: finest }))
}

fn Domain.by_value(self, edit rng: Rng) -> Number {
  width = @high.sub(@low)
  digits = @keypad.digits + 2
  coefficient = width.coefficient.mul(random_digits(edit rng, 0, digits))
  @low.add(Number { coefficient, exponent: width.exponent - digits })
}

// Gives each power of ten the same chance, since `by_value` nearly always picks from the largest.
fn Domain.by_magnitude(self, edit rng: Rng) -> Number {
  takes_low = @high.is_zero() or not @low.is_zero() and rng.below(2) == 0
  (end, other) = if takes_low { (@low, @high) } else { (@high, @low) }
  sign = end.coefficient.sign()
  far = end.first_place()
  near = if other.coefficient.sign() == sign { other.first_place() } else { @keypad.finest_place }
  first_place = rng.between(min(near, far), max(near, far))
  first_digit = rng.between(1, 9)
  Number {
    coefficient: random_digits(edit rng, first_digit, @keypad.digits - 1).mul_int(sign),
    exponent: first_place - (@keypad.digits - 1),
  }
}

// The digit `first`, followed by `count` random digits.
fn random_digits(edit rng: Rng, first: Int, count: Int) -> Integer {
  var number = Integer.from_int(first)
  for _ in 0..count { number = number.mul_int(10).add_int(rng.below(10)) }
  number
}
