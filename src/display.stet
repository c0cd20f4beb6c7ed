// What a calculator's display makes of an exact number.
import ./number { Number, Place, lowest_place, place_ratio }

pub type Digits = Int where 1 <= it <= 10_000

pub data Display {
  digits: Digits,  // significant digits
  rounding: Round = :half_up,
  finest_place: Place = lowest_place,  // No digit is shown to the right of this, as in FIX mode.
}

// The place of the last digit that fits on the display.
pub fn Display.last_place(self, number: Number) -> Place {
  max(number.first_place() - @digits + 1, @finest_place)
}

pub fn Display.round(self, number: Number) -> Number {
  round_to_place(number, @last_place(number), @rounding)
}

// The rounded number with just the digits that are displayed, so equal values give `==` results.
pub fn Display.show(self, number: Number) -> Number {
  // A carry, as from 9.996 to 10.00, leaves one zero too many, which rounding again drops.
  @round(@round(number))
}

pub fn Display.spell(self, number: Number) -> Text { "{@show(number)}" }

pub fn round_to_place(number: Number, place: Place, rounding: Round) -> Number {
  coefficient = if place <= number.exponent {
    number.coefficient.mul(place_ratio(number.exponent, place))
  } else {
    number.coefficient.div_rounded(place_ratio(place, number.exponent), rounding)
      else panic("a power of ten isn't zero")
  }

  Number { coefficient, exponent: place }
}
