// Random picks from a domain.
import big { Integer }
import random { Rng }
import ./domain { Domain }
import ./number { Number, lowest_place, place_ratio }
import ./sum { Sum }

// Picks an input at random, or returns none if the pick was out of range.
pub fn anywhere(domain: Domain, edit rng: Rng) -> Number? {
  domain.admit(random_number(domain, domain.low, domain.high, edit rng))
}

// Picks an input from `low` to `high`, or next to one of those if it can't be keyed in. Returns
// none if the pick missed.
pub fn between(domain: Domain, low: Number, high: Number, edit rng: Rng) -> Number? {
  number = random_number(domain, low, high, edit rng)
  if number.compare(low) < 0 or number.compare(high) > 0 { return none }
  domain.admit_toward(number, if rng.below(2) == 0 { :floor } else { :ceiling })
}

// Picks an input near this one. The step may begin in any of its places, so that a search can both
// climb a broad slope and comb through the closest neighbors. It goes on to the last place, or a
// long search would run out of steps.
pub fn near(domain: Domain, input: Number, edit rng: Rng) -> Number? {
  finest = if input.is_zero() { smallest_place(domain) } else { domain.keypad.last_place(input) }
  sign = if rng.below(2) == 0 { -1 } else { 1 }
  first_digit = rng.between(1, 9)
  more_digits = rng.below(domain.keypad.digits)
  step = random_digits(edit rng, first_digit, more_digits).mul_int(sign)
  domain.admit(
    Sum(input, Number { coefficient: step, exponent: finest }).for_rounding(domain.keypad.digits)
  )
}

// The place of the smallest nonzero number that can be keyed in.
fn smallest_place(domain: Domain) -> Int {
  max(domain.keypad.finest_place, domain.keypad.exponents.min else lowest_place)
}

fn random_number(domain: Domain, low: Number, high: Number, edit rng: Rng) -> Number {
  if rng.below(2) == 0 {
    by_value(domain, low, high, edit rng)
  } else {
    by_magnitude(domain, low, high, edit rng)
  }
}

// A weighted mean of the ends. Their difference could have 200,000 digits.
fn by_value(domain: Domain, low: Number, high: Number, edit rng: Rng) -> Number {
  digits = domain.keypad.digits + 2
  high_weight = random_digits(edit rng, 0, digits)
  low_weight = place_ratio(digits, 0).sub(high_weight)
  Sum(
    Number { coefficient: low.coefficient.mul(low_weight), exponent: low.exponent - digits },
    Number { coefficient: high.coefficient.mul(high_weight), exponent: high.exponent - digits },
  ).for_rounding(domain.keypad.digits)
}

// Gives each power of ten the same chance, since `by_value` nearly always picks from the largest.
fn by_magnitude(domain: Domain, low: Number, high: Number, edit rng: Rng) -> Number {
  takes_low = high.is_zero() or not low.is_zero() and rng.below(2) == 0
  (end, other) = if takes_low { (low, high) } else { (high, low) }
  sign = end.coefficient.sign()
  outer = end.first_place()
  inner = if other.coefficient.sign() == sign {
    other.first_place()
  } else {
    smallest_place(domain)
  }

  first_place = rng.between(min(inner, outer), max(inner, outer))
  first_digit = rng.between(1, 9)
  Number {
    coefficient: random_digits(edit rng, first_digit, domain.keypad.digits - 1).mul_int(sign),
    exponent: first_place - (domain.keypad.digits - 1),
  }
}

// The digit `first`, followed by `count` random digits.
fn random_digits(edit rng: Rng, first: Int, count: Int) -> Integer {
  var number = Integer.from_int(first)
  for _ in 0..count { number = number.mul_int(10).add_int(rng.below(10)) }
  number
}
