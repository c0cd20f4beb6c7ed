// Why a larger number is never displayed as a smaller one, and rounding again changes nothing.
part of display

pub proof fn Display.keeps_order(self, low: Int, high: Int) {
  require low <= high
  claim @rounded(low) <= @rounded(high)

  low_place = @place_for(low)
  high_place = @place_for(high)

  // It's plain if they round at the same place, or if zero is between them.
  if low_place != high_place and (low > 0 or high < 0) {
    // They round at different places, so there's a power of ten between them, which both places
    // can show exactly.
    sign = if low > 0 { 1 } else { -1 }
    inner = if low > 0 { low } else { high }
    outer = if low > 0 { high } else { low }
    power_between(inner, outer)
    fence = lowest_place + digit_count(outer) - 1
    stays_on_its_side(low, low_place, sign, fence, @rounding)
    stays_on_its_side(high, high_place, sign, fence, @rounding)
  }
}

pub proof fn Display.keeps_what_fits(self, number: Number) {
  require number.exponent == @place_for(number.value())
  claim @rounded(number.value()) == number.value()
}

// Rounding never carries a value across a number that fits the display.
pub proof fn Display.never_passes(self, value: Int, fence: Number) {
  require fence.exponent == @place_for(fence.value())
  claim if value <= fence.value() { @rounded(value) <= fence.value() }
  claim if value >= fence.value() { @rounded(value) >= fence.value() }

  @keeps_what_fits(fence)
  @keeps_order(min(value, fence.value()), max(value, fence.value()))
}

proof fn Display.rounds_once(self, value: Int) {
  claim @rounded(@rounded(value)) == @rounded(value)

  place = @place_for(value)
  rounded = @rounded(value)
  next_place = @place_for(rounded)
  if next_place <= place {
    stays_on_its_side(
      rounded,
      next_place,
      rounded_steps(value, unit(place), @rounding),
      place,
      @rounding,
    )
  } else if rounded != 0 {
    // There was a carry, so the rounded value is the power of ten just beyond the display.
    beyond = place + @digits
    digits_limit_size(value, beyond - lowest_place)
    digits_limit_size(rounded, beyond - lowest_place)
    stays_on_its_side(value, place, 1, beyond, @rounding)
    stays_on_its_side(value, place, -1, beyond, @rounding)
    sign = if rounded > 0 { 1 } else { -1 }
    number.zeros_add_digits(sign, beyond - lowest_place)
    stays_on_its_side(rounded, next_place, sign, beyond, @rounding)
  }
}

proof fn digits_limit_size(whole: Int, digits: Int) {
  require digits >= 1
  claim (digit_count(whole) <= digits) == (whole.abs() < power(10, digits))

  if digits > 1 { digits_limit_size(whole.abs() / 10, digits - 1) }
}

proof fn rounding_is_unique(quotient: Int, value: Int, step: Int, rounding: Round) {
  require step > 0, is_rounded_quotient(quotient, value, step, rounding)
  claim quotient == rounded_steps(value, step, rounding)
}

proof fn rounding_ignores_scale(quotient: Int, value: Int, step: Int, scale: Int, rounding: Round) {
  require step > 0, scale > 0, is_rounded_quotient(quotient, value, step, rounding)
  claim is_rounded_quotient(quotient, value * scale, step * scale, rounding)
}

// Rounding at `place` never carries a value across a digit in a coarser place.
proof fn stays_on_its_side(value: Int, place: Int, digit: Int, coarser: Int, rounding: Round) {
  require lowest_place <= place <= coarser

  spec rounded = rounded_steps(value, unit(place), rounding) * unit(place)
  spec fence = digit * unit(coarser)
  claim if value <= fence { rounded <= fence }
  claim if value >= fence { rounded >= fence }

  big.exponents_add(10, coarser - place, place - lowest_place)
  steps = digit * power(10, coarser - place)
  rounding_is_unique(steps, fence, unit(place), rounding)
}

proof fn power_between(inner: Int, outer: Int) {
  require inner.abs() <= outer.abs(), digit_count(inner) != digit_count(outer)
  decreases outer.abs()
  claim digit_count(inner) < digit_count(outer)
  claim inner.abs() < power(10, digit_count(outer) - 1) <= outer.abs()

  if digit_count(inner.abs() / 10) != digit_count(outer.abs() / 10) {
    power_between(inner.abs() / 10, outer.abs() / 10)
  }
}
