// Why a larger number is never displayed as a smaller one.
part of display

pub proof fn Display.keeps_order(self, low: Int, high: Int) {
  require low <= high
  claim @displayed(low) <= @displayed(high)

  low_place = @place_for(low)
  high_place = @place_for(high)
  if low_place == high_place {
    steps_keep_order(low, high, unit(low_place), @rounding)
  } else if low <= 0 <= high {
    stays_on_its_side(low, low_place, 0, low_place, @rounding)
    stays_on_its_side(high, high_place, 0, high_place, @rounding)
  } else {
    // They round at different places, so there's a power of ten between them, which both places
    // can show exactly.
    sign = if low > 0 { 1 } else { -1 }
    inner = if low > 0 { low } else { high }
    outer = if low > 0 { high } else { low }
    power_between(inner, outer)
    fence = lowest_place + digit_count(outer) - 1
    stays_on_its_side(low, low_place, sign, fence, @rounding)
    stays_on_its_side(high, high_place, sign, fence, @rounding)
  }
}

proof fn steps_keep_order(low: Int, high: Int, step: Int, rounding: Round) {
  require low <= high, step > 0
  claim rounded_steps(low, step, rounding) * step <= rounded_steps(high, step, rounding) * step

  a = rounded_steps(low, step, rounding)
  b = rounded_steps(high, step, rounding)
  quotients_keep_order(a, b, low, high, step, rounding)
  scaling_keeps_order(a, b, step)
}

proof fn quotients_keep_order(a: Int, b: Int, low: Int, high: Int, step: Int, rounding: Round) {
  require low <= high, step > 0
  require is_rounded_quotient(a, low, step, rounding), is_rounded_quotient(b, high, step, rounding)
  claim a <= b

  scaling_keeps_order(a, b + 1, step)
  scaling_keeps_order(a, 0, step)
  scaling_keeps_order(b, 0, step)
}

proof fn rounding_is_unique(quotient: Int, value: Int, step: Int, rounding: Round) {
  require step > 0, is_rounded_quotient(quotient, value, step, rounding)
  claim quotient == rounded_steps(value, step, rounding)

  other = rounded_steps(value, step, rounding)
  quotients_keep_order(quotient, other, value, value, step, rounding)
  quotients_keep_order(other, quotient, value, value, step, rounding)
}

proof fn rounding_ignores_scale(quotient: Int, value: Int, step: Int, scale: Int, rounding: Round) {
  require step > 0, scale > 0, is_rounded_quotient(quotient, value, step, rounding)
  claim is_rounded_quotient(quotient, value * scale, step * scale, rounding)

  error = quotient * step - value
  prove quotient * (step * scale) - value * scale == error * scale
  scaling_keeps_order(value, 0, scale)
  scaling_keeps_order(error, 0, scale)
  scaling_keeps_order(error, step, scale)
  scaling_keeps_order(error, -step, scale)
  scaling_keeps_order(2 * error, step, scale)
  scaling_keeps_order(2 * error, -step, scale)
}

// Rounding at `place` never carries a value across a digit in a coarser place.
proof fn stays_on_its_side(value: Int, place: Int, digit: Int, coarser: Int, rounding: Round) {
  require lowest_place <= place <= coarser

  spec rounded = rounded_steps(value, unit(place), rounding) * unit(place)
  spec fence = digit * unit(coarser)
  claim if value <= fence { rounded <= fence }
  claim if value >= fence { rounded >= fence }

  big.exponents_add(10, coarser - place, place - lowest_place)
  steps = digit * power(10, coarser - place)
  prove steps * unit(place) == fence
  rounding_is_unique(steps, fence, unit(place), rounding)
  if value <= fence { steps_keep_order(value, fence, unit(place), rounding) }
  if value >= fence { steps_keep_order(fence, value, unit(place), rounding) }
}

proof fn power_between(inner: Int, outer: Int) {
  require inner.abs() <= outer.abs(), digit_count(inner) != digit_count(outer)
  decreases outer.abs()
  claim digit_count(inner) < digit_count(outer)
  claim inner.abs() < power(10, digit_count(outer) - 1) <= outer.abs()

  if digit_count(inner.abs() / 10) != digit_count(outer.abs() / 10) {
    power_between(inner.abs() / 10, outer.abs() / 10)
  }
}
