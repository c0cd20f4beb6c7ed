// Why a larger number is never displayed as a smaller one, rounding again changes nothing, and
// nothing fits beyond the ends of the exponents.
part of display

pub proof fn Display.keeps_order(self, low: Int, high: Int) {
  require low <= high
  claim @rounded(low) <= @rounded(high)

  low_place = @place_for(low)
  high_place = @place_for(high)

  // It's plain if they round at the same place, or if zero is between them.
  if low_place != high_place and (low > 0 or high < 0) {
    // They round at different places, so there's a power of ten between them, which both places
    // can show exactly.
    sign = if low > 0 { 1 } else { -1 }
    inner = if low > 0 { low } else { high }
    outer = if low > 0 { high } else { low }
    power_between(inner, outer)
    fence = lowest_place + digit_count(outer) - 1
    stays_on_its_side(low, low_place, sign, fence, @rounding)
    stays_on_its_side(high, high_place, sign, fence, @rounding)
  }
}

pub proof fn Display.keeps_what_fits(self, number: Number) {
  require number.exponent == @place_for(number.value())
  claim @rounded(number.value()) == number.value()
}

// Rounding never carries a value across a number that fits the display.
pub proof fn Display.never_passes(self, value: Int, fence: Number) {
  require fence.exponent == @place_for(fence.value())
  claim if value <= fence.value() { @rounded(value) <= fence.value() }
  claim if value >= fence.value() { @rounded(value) >= fence.value() }

  @keeps_what_fits(fence)
  @keeps_order(min(value, fence.value()), max(value, fence.value()))
}

// What's between two values that are displayed alike is displayed that way too.
pub proof fn Display.agrees_between(self, low: Int, middle: Int, high: Int) {
  require low <= middle <= high, @displayed(low) == @displayed(high)
  require @displayed(low) is not none or (low < 0) == (high < 0)
  claim @displayed(middle) == @displayed(low)

  @keeps_order(low, middle)
  @keeps_order(middle, high)
  @keeps_sign(low)  // So ends that both overflow, with one sign, do so on the same side.
  if @exponents.max is some(most) { @nothing_passes_largest(middle, most) }
}

proof fn Display.keeps_sign(self, value: Int) {
  claim if value < 0 { @rounded(value) <= 0 } else { @rounded(value) >= 0 }
}

pub proof fn Display.largest_fits(self, most: Int) {
  require @finest_place <= most

  spec largest = @largest_value(most)
  claim unit(most) <= largest < unit(most + 1)
  claim @place_for(largest) == max(most + 1 - @digits, @finest_place)
  claim @place_for(-largest) == @place_for(largest)

  units_grow(max(most + 1 - @digits, @finest_place), most)
  digits_limit_size(largest, most + 1 - lowest_place)
  if most > lowest_place { digits_limit_size(largest, most - lowest_place) }
}

pub proof fn Display.nothing_passes_largest(self, value: Int, most: Int) {
  require @finest_place <= 0 <= most
  claim @rounded(value).abs() <= @largest_value(most) or @rounded(value).abs() >= unit(most + 1)

  place = @place_for(value)
  last = max(most + 1 - @digits, @finest_place)
  @largest_fits(most)
  digits_limit_size(value, most - lowest_place)
  if place < last {
    stays_on_its_side(value, place, 1, most, @rounding)
    stays_on_its_side(value, place, -1, most, @rounding)
  } else {
    steps = rounded_steps(value, unit(place), @rounding)
    falls_short_by_a_unit(steps, place, most + 1, last)
    falls_short_by_a_unit(-steps, place, most + 1, last)
  }
}

proof fn falls_short_by_a_unit(steps: Int, place: Int, fence: Int, finer: Int) {
  require lowest_place <= finer <= min(place, fence)
  claim if steps * unit(place) < unit(fence) { steps * unit(place) + unit(finer) <= unit(fence) }

  big.exponents_add(10, place - finer, finer - lowest_place)
  big.exponents_add(10, fence - finer, finer - lowest_place)
}

// If a smaller number fits the digits and the places, so does a 1 in the place `least`.
pub proof fn Display.smallest_fits(self, smaller: Number, least: Int) {
  require @finest_place <= smaller.exponent, lowest_place <= least
  require 0 < smaller.value().abs() < unit(least)
  claim @rounded(unit(least)) == unit(least) and @rounded(-unit(least)) == -unit(least)

  if least <= smaller.exponent { units_grow(least, smaller.exponent) }
  number.zeros_add_digits(1, least - lowest_place)
  number.zeros_add_digits(-1, least - lowest_place)
  stays_on_its_side(unit(least), @place_for(unit(least)), 1, least, @rounding)
}

pub proof fn units_grow(finer: Int, coarser: Int) {
  require lowest_place <= finer <= coarser
  claim unit(finer) <= unit(coarser)

  big.exponents_add(10, coarser - finer, finer - lowest_place)
}

proof fn Display.rounds_once(self, value: Int) {
  claim @rounded(@rounded(value)) == @rounded(value)

  place = @place_for(value)
  rounded = @rounded(value)
  next_place = @place_for(rounded)
  if next_place <= place {
    stays_on_its_side(
      rounded,
      next_place,
      rounded_steps(value, unit(place), @rounding),
      place,
      @rounding,
    )
  } else if rounded != 0 {
    // There was a carry, so the rounded value is the power of ten just beyond the display.
    beyond = place + @digits
    digits_limit_size(value, beyond - lowest_place)
    digits_limit_size(rounded, beyond - lowest_place)
    stays_on_its_side(value, place, 1, beyond, @rounding)
    stays_on_its_side(value, place, -1, beyond, @rounding)
    sign = if rounded > 0 { 1 } else { -1 }
    number.zeros_add_digits(sign, beyond - lowest_place)
    stays_on_its_side(rounded, next_place, sign, beyond, @rounding)
  }
}

pub proof fn Display.displayed_is_rounded(self, value: Int) {
  claim if @displayed(value) is some(shown) { @rounded(shown) == shown }

  @rounds_once(value)
  if @exponents.max is some(most) {
    place = max(most + 1 - @digits, @finest_place)
    nines = power(10, most + 1 - place) - 1
    @largest_fits(most)
    big.exponents_add(10, most + 1 - place, place - lowest_place)
    rounding_is_unique(nines, @largest_value(most), unit(place), @rounding)
    rounding_is_unique(-nines, -@largest_value(most), unit(place), @rounding)
  }
}

pub proof fn digits_limit_size(whole: Int, digits: Int) {
  require digits >= 1
  claim (digit_count(whole) <= digits) == (whole.abs() < power(10, digits))

  if digits > 1 { digits_limit_size(whole.abs() / 10, digits - 1) }
}

pub proof fn rounding_is_unique(quotient: Int, value: Int, step: Int, rounding: Round) {
  require step > 0, is_rounded_quotient(quotient, value, step, rounding)
  claim quotient == rounded_steps(value, step, rounding)
}

proof fn rounding_ignores_scale(quotient: Int, value: Int, step: Int, scale: Int, rounding: Round) {
  require step > 0, scale > 0, is_rounded_quotient(quotient, value, step, rounding)
  claim is_rounded_quotient(quotient, value * scale, step * scale, rounding)
}

// Rounding at `place` never carries a value across a digit in a coarser place.
proof fn stays_on_its_side(value: Int, place: Int, digit: Int, coarser: Int, rounding: Round) {
  require lowest_place <= place <= coarser

  spec rounded = rounded_steps(value, unit(place), rounding) * unit(place)
  spec fence = digit * unit(coarser)
  claim if value <= fence { rounded <= fence }
  claim if value >= fence { rounded >= fence }

  big.exponents_add(10, coarser - place, place - lowest_place)
  steps = digit * power(10, coarser - place)
  rounding_is_unique(steps, fence, unit(place), rounding)
}

proof fn power_between(inner: Int, outer: Int) {
  require inner.abs() <= outer.abs(), digit_count(inner) != digit_count(outer)
  decreases outer.abs()
  claim digit_count(inner) < digit_count(outer)
  claim inner.abs() < power(10, digit_count(outer) - 1) <= outer.abs()

  if digit_count(inner.abs() / 10) != digit_count(outer.abs() / 10) {
    power_between(inner.abs() / 10, outer.abs() / 10)
  }
}
