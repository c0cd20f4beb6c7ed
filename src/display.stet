// What a calculator's display makes of an exact number.
part proofs/display

import big { Integer, is_rounded_quotient, power }
import ./number {
  Number, Place, digit_count, lowest_place, max_written_exponent, place_ratio, unit, with_point,
}

pub type Digits = Int where 1 <= it <= 10_000

pub type MinExponent = Int where -max_written_exponent <= it <= 0
pub type MaxExponent = Int where 0 <= it <= max_written_exponent

// The places that the first digit of a nonzero number may be in. Either end may be open.
pub data Exponents { min: MinExponent? = none, max: MaxExponent? = none }

// Where a number stands to a range of exponents.
pub type Fit = zero | too_small | within | too_large

// What's displayed for a number that's too large.
pub type Overflow = error | largest

pub data Display {
  digits: Digits,  // significant digits
  rounding: Round = :half_up,
  finest_place: Place = lowest_place,  // No digit is shown to the right of this, as in FIX mode.
  exponents: Exponents = Exponents {},
  overflow: Overflow = :error,
} where exponents.max is none or finest_place <= 0

pub spec fn Exponents.fit_of(self, value: Int) -> Fit {
  if value == 0 { return :zero }
  if @min is some(least) and value.abs() < unit(least) { return :too_small }
  if @max is some(most) and value.abs() >= unit(most + 1) { :too_large } else { :within }
}

pub fn Exponents.is_open(self) -> Bool { @min is none and @max is none }

pub fn Exponents.fit(self, number: Number) -> Fit {
  claim result == @fit_of(number.value()) by {
    if @min is some(least) { digits_limit_size(number.value(), least - lowest_place) }
    if @max is some(most) { digits_limit_size(number.value(), most + 1 - lowest_place) }
  }

  if number.is_zero() { return :zero }
  if @min is some(least) and number.first_place() < least { return :too_small }
  if @max is some(most) and number.first_place() > most { :too_large } else { :within }
}

// The value that's displayed for an exact one, or none for "error".
pub spec fn Display.displayed(self, value: Int) -> Int? {
  rounded = @rounded(value)
  if @exponents.min is some(least) and rounded.abs() < unit(least) { return 0 }
  if @exponents.max is some(most) and rounded.abs() >= unit(most + 1) {
    if @overflow is :error { return none }
    return if rounded < 0 { -@largest_value(most) } else { @largest_value(most) }
  }

  rounded
}

// Whether the number has just the digits that would be shown, and is zero or within the exponents.
pub spec fn Display.holds(self, number: Number) -> Bool {
  number.exponent == @place_for(number.value())
    and @exponents.fit_of(number.value()) is :zero | :within
}

// Whether a value overflows or underflows.
pub spec fn Display.leaves_range(self, value: Int) -> Bool {
  @exponents.fit_of(@rounded(value)) is :too_small | :too_large
}

// One unit of the last displayed place short of the first power of ten that's too large.
pub spec fn Display.largest_value(self, max_exponent: Int) -> Int {
  unit(max_exponent + 1) - unit(max(max_exponent + 1 - @digits, @finest_place))
}

// An exact value, rounded to the display's digits. Both count units of the lowest place.
pub spec fn Display.rounded(self, value: Int) -> Int {
  step = unit(@place_for(value))
  rounded_steps(value, step, @rounding) * step
}

// The place of a value's last displayed digit. The first digit of a zero is in the ones.
pub spec fn Display.place_for(self, value: Int) -> Int {
  if value == 0 { return max(1 - @digits, @finest_place) }
  max(lowest_place + digit_count(value) - @digits, @finest_place)
}

// `value / step`, rounded to a whole number.
pub spec fn rounded_steps(value: Int, step: Int, rounding: Round) -> Int {
  opaque

  claim if step > 0 { is_rounded_quotient(result, value, step, rounding) }

  if step <= 0 { return 0 }
  below = value.floor_div(step)
  if is_rounded_quotient(below, value, step, rounding) { below } else { below + 1 }
}

// The place of the last digit that fits on the display.
pub fn Display.last_place(self, number: Number) -> Place {
  claim result == @place_for(number.value())

  max(number.first_place() - @digits + 1, @finest_place)
}

pub fn Display.round(self, number: Number) -> Number {
  claim result.value() == @rounded(number.value())

  round_to_place(number, @last_place(number), @rounding)
}

// The rounded number with just the digits that are displayed, so equal values give `==` results.
pub fn Display.show(self, number: Number) -> Number {
  claim result.value() == @rounded(number.value())
  claim result.exponent == @place_for(result.value())

  proof @rounds_once(number.value())

  // A carry, as from 9.996 to 10.00, leaves one zero too many, which rounding again drops.
  @round(@round(number))
}

// What's displayed for a number once it's rounded and held to the exponents, or none for "error".
pub fn Display.reading(self, number: Number) -> Number? {
  claim result?.value() == @displayed(number.value())

  rounded = @round(number)
  match @exponents.fit(rounded) {
    :zero | :within => rounded
    :too_small => Number(0)
    :too_large if @overflow is :largest => @largest_like(rounded)
    :too_large => none
  }
}

// Where a number stands to the exponents once it's rounded.
pub fn Display.fit(self, number: Number) -> Fit { @exponents.fit(@round(number)) }

// The number furthest from zero that fits the display and has this one's sign.
pub fn Display.largest_like(self, number: Number) -> Number {
  claim @exponents.max is some(most)
    and result.value()
      == if number.value() < 0 { -@largest_value(most) } else { @largest_value(most) }
  claim @holds(result)

  max_exponent = @exponents.max else panic("only a largest exponent makes a number too large")
  place = max(max_exponent + 1 - @digits, @finest_place)
  nines = place_ratio(max_exponent + 1, place).sub(Integer.from_int(1))
  proof @largest_fits(max_exponent)
  proof units_grow(@exponents.min else 0, max_exponent)
  Number { coefficient: if number.is_negative() { nines.neg() } else { nines }, exponent: place }
}

// The nonzero number nearest to zero that fits the display, with the sign of one that's too small.
pub fn Display.smallest_like(self, number: Number) -> Number {
  proved require @finest_place <= number.exponent, @exponents.fit_of(number.value()) is :too_small
  claim @exponents.min is some(least)
    and result.value() == if number.value() < 0 { -unit(least) } else { unit(least) }
  claim @holds(result)

  min_exponent = @exponents.min else panic("only a smallest exponent makes a number too small")
  proof @smallest_fits(number, min_exponent)
  proof units_grow(min_exponent, @exponents.max else 0)
  @show(Number(if number.is_negative() { -1 } else { 1 }, min_exponent))
}

// The text of a bound or a correct answer.
pub fn Display.spell(self, number: Number) -> Text {
  if @reading(number) is some(reading) { return @spell_reading(reading) }
  if number.is_negative() { "-overflow" } else { "overflow" }
}

// The text of a calculator's answer, which is none if it said "error".
pub fn Display.spell_answer(self, answer: Number?) -> Text {
  if answer is some(given) and @reading(given) is some(reading) {
    @spell_reading(reading)
  } else {
    "error"
  }
}

// A zero is spelled without an exponent, however many places it has.
fn Display.spell_reading(self, reading: Number) -> Text {
  shown = @show(reading)
  if shown.is_zero() { with_point("0", max(-shown.exponent, 0)) } else { "{shown}" }
}

pub fn round_to_place(number: Number, place: Place, rounding: Round) -> Number {
  claim result.exponent == place
  claim result.coefficient.value() == rounded_steps(number.value(), unit(place), rounding)

  coefficient = if number.is_far_below(place) {
    // Only its sign matters, so it rounds as a tenth does.
    sign = Integer.from_int(number.coefficient.sign())
    sign.div_rounded(Integer.from_int(10), rounding) else panic("ten isn't zero")
  } else if place <= number.exponent {
    number.coefficient.mul(place_ratio(number.exponent, place))
  } else {
    ratio = place_ratio(place, number.exponent)
    quotient = number.coefficient.div_rounded(ratio, rounding) else panic("the ratio isn't zero")
    proof rounding_ignores_scale(
      quotient.value(),
      number.coefficient.value(),
      ratio.value(),
      unit(number.exponent),
      rounding,
    )
    quotient
  }

  Number { coefficient, exponent: place }
}
