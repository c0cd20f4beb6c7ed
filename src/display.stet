// What a calculator's display makes of an exact number.
part proofs/display

import big { is_rounded_quotient, power }
import ./number { Number, Place, digit_count, lowest_place, place_ratio, unit, with_point }

pub type Digits = Int where 1 <= it <= 10_000

pub data Display {
  digits: Digits,  // significant digits
  rounding: Round = :half_up,
  finest_place: Place = lowest_place,  // No digit is shown to the right of this, as in FIX mode.
}

// An exact value, rounded to the display's digits. Both count units of the lowest place.
pub spec fn Display.rounded(self, value: Int) -> Int {
  step = unit(@place_for(value))
  rounded_steps(value, step, @rounding) * step
}

// The place of a value's last displayed digit. The first digit of a zero is in the ones.
pub spec fn Display.place_for(self, value: Int) -> Int {
  if value == 0 { return max(1 - @digits, @finest_place) }
  max(lowest_place + digit_count(value) - @digits, @finest_place)
}

// `value / step`, rounded to a whole number.
pub spec fn rounded_steps(value: Int, step: Int, rounding: Round) -> Int {
  opaque

  claim if step > 0 { is_rounded_quotient(result, value, step, rounding) }

  if step <= 0 { return 0 }
  below = value.floor_div(step)
  if is_rounded_quotient(below, value, step, rounding) { below } else { below + 1 }
}

// The place of the last digit that fits on the display.
pub fn Display.last_place(self, number: Number) -> Place {
  claim result == @place_for(number.value())

  max(number.first_place() - @digits + 1, @finest_place)
}

pub fn Display.round(self, number: Number) -> Number {
  claim result.value() == @rounded(number.value())

  round_to_place(number, @last_place(number), @rounding)
}

// The rounded number with just the digits that are displayed, so equal values give `==` results.
pub fn Display.show(self, number: Number) -> Number {
  claim result.value() == @rounded(number.value())
  claim result.exponent == @place_for(result.value())

  proof @rounds_once(number.value())

  // A carry, as from 9.996 to 10.00, leaves one zero too many, which rounding again drops.
  @round(@round(number))
}

// A zero is spelled without an exponent, however many places it has.
pub fn Display.spell(self, number: Number) -> Text {
  shown = @show(number)
  if shown.is_zero() { with_point("0", max(-shown.exponent, 0)) } else { "{shown}" }
}

pub fn round_to_place(number: Number, place: Place, rounding: Round) -> Number {
  claim result.exponent == place
  claim result.coefficient.value() == rounded_steps(number.value(), unit(place), rounding)

  coefficient = if place <= number.exponent {
    number.coefficient.mul(place_ratio(number.exponent, place))
  } else {
    ratio = place_ratio(place, number.exponent)
    quotient = number.coefficient.div_rounded(ratio, rounding) else panic("the ratio isn't zero")
    proof rounding_ignores_scale(
      quotient.value(),
      number.coefficient.value(),
      ratio.value(),
      unit(number.exponent),
      rounding,
    )
    quotient
  }

  Number { coefficient, exponent: place }
}
