// Exact decimal numbers, and their text. Nothing here rounds or uses floating point.
import big { Integer, power }
import decimal

// These limit text from outside, since arithmetic on 1e999999999 would take gigabytes.
pub const max_written_exponent = 99_999
pub const max_written_digits = 30_000

// Far below any digit that can be written, so that claims can count in whole units of this place.
pub const lowest_place = -1_000_000

// The position of a digit, as a power of ten: 0 is the ones and -2 is the hundredths.
pub type Place = Int where lowest_place <= it

// The number `coefficient` * 10^`exponent`. Use `compare`, since `==` tells 1.0 from 1.00.
pub data Number { coefficient: Integer, exponent: Place }

// What a 1 in this place is worth, in units of the lowest place.
pub spec fn unit(place: Int) -> Int {
  claim result > 0

  power(10, place - lowest_place)
}

// The exact value, in units of the lowest place.
pub spec fn Number.value(self) -> Int { @coefficient.value() * unit(@exponent) }

// The value as a count of units of `place`.
pub spec fn Number.steps_of(self, place: Place) -> Int {
  claim if place <= @exponent { result * unit(place) == @value() } by {
    if place <= @exponent {
      big.exponents_add(10, @exponent - place, place - lowest_place)
    }
  }

  @coefficient.value() * power(10, max(@exponent - place, 0))
}

// How many decimal digits a whole number has, apart from its sign.
pub spec fn digit_count(whole: Int) -> Int {
  decreases whole.abs()
  claim result >= 1

  if whole.abs() < 10 { 1 } else { 1 + digit_count(whole.abs() / 10) }
}

pub fn Number.new(coefficient: Int, exponent: Place = 0) -> Number {
  Number { coefficient: Integer.from_int(coefficient), exponent }
}

// Reads text such as 12, -0.5, .5, 5. or +1.25E-07.
pub fn Number.parse(text: Str) -> Number? {
  // Every digit that's written is kept, in its own place.
  claim if result is some(read) {
    decimal.split(text) is some(parts)
      and read.exponent == parts.exponent - parts.fraction.size
      and read.coefficient.value()
        == (if parts.is_negative { -1 } else { 1 })
          * value_of_digits(parts.whole + parts.fraction, 10)
  }

  written = try decimal.split(text)
  if written.exponent.abs() > max_written_exponent { return none }
  magnitude = try big.Nat.parse_decimal("{written.whole}{written.fraction}", max_written_digits)
  number = Number {
    coefficient: Integer.from_sign_and_magnitude(written.is_negative, magnitude),
    exponent: written.exponent - written.fraction.size,
  }

  // 10e99999 would be printed as 1.0e100000.
  if number.first_place().abs() <= max_written_exponent { number } else { none }
}

pub fn Number.is_zero(self) -> Bool { @coefficient.is_zero() }

pub fn Number.is_negative(self) -> Bool {
  claim result == (@value() < 0)

  @coefficient.sign() < 0
}

// The place of the first digit that isn't 0. Zero itself starts in the ones.
pub fn Number.first_place(self) -> Int {
  claim if @value() == 0 { result == 0 }
  claim if @value() != 0 { result == lowest_place + digit_count(@value()) - 1 } by {
    digits_are_printed(@coefficient.magnitude.value())
    zeros_add_digits(@coefficient.value(), @exponent - lowest_place)
  }

  if @is_zero() { 0 } else { @exponent + @coefficient.magnitude.decimal().size - 1 }
}

// A quick test that the number is under a tenth of a 1 in this place. If it's false, the places
// from there down to the number's last are at most a few times as many as its digits.
pub fn Number.is_far_below(self, place: Int) -> Bool {
  claim if result { 10 * @value().abs() < unit(place) }

  bits = @coefficient.magnitude.bit_length()
  proof if @exponent + bits < place {
    tens_outgrow_twos(bits, place - @exponent - 1)
    big.exponents_add(10, place - @exponent, @exponent - lowest_place)
  }

  @is_zero() or @exponent + bits < place
}

// Whether `other` is negligible beside this number. If neither dwarfs the other, adding is cheap.
pub fn Number.dwarfs(self, other: Number) -> Bool {
  claim if result { 10 * other.value().abs() < @value().abs() }

  not @is_zero() and other.is_far_below(@exponent)
}

// How many units of the place `fine` make one of the place `coarse`.
pub fn place_ratio(coarse: Place, fine: Place) -> Integer {
  require fine <= coarse
  claim result.value() > 0 and result.value() * unit(fine) == unit(coarse)

  proof big.exponents_add(10, coarse - fine, fine - lowest_place)
  Integer.from_int(10).pow(coarse - fine)
}

// The number as a count of units of `place`.
fn Number.in_units(self, place: Place) -> Integer {
  require place <= @exponent
  claim result.value() * unit(place) == @value()

  if place == @exponent or @is_zero() { return @coefficient }
  @coefficient.mul(place_ratio(@exponent, place))
}

// The number divided by a 1 in this place.
pub fn Number.per_unit_of(take self, place: Place) -> Number {
  claim result.value() * unit(place) == (old self).value() * unit(0)

  exponent: Place = @exponent - place
  proof big.exponents_add(10, exponent - lowest_place, place - lowest_place)
  proof big.exponents_add(10, @exponent - lowest_place, -lowest_place)
  Number { coefficient: @coefficient, exponent }
}

pub fn Number.neg(self) -> Number {
  claim result.value() == -@value()

  Number { coefficient: @coefficient.neg(), exponent: @exponent }
}

// This writes out every place between the two numbers, and so does `sub`. If they may be far
// apart, use a `Sum`.
pub fn Number.add(self, other: Number) -> Number {
  claim result.value() == @value() + other.value()

  exponent = min(@exponent, other.exponent)
  Number { coefficient: @in_units(exponent).add(other.in_units(exponent)), exponent }
}

pub fn Number.sub(self, other: Number) -> Number {
  claim result.value() == @value() - other.value()

  @add(other.neg())
}

// Returns -1, 0 or 1, as this number is less than, equal to or greater than `other`.
pub fn Number.compare(self, other: Number) -> Int {
  claim (result < 0) == (@value() < other.value())
  claim (result == 0) == (@value() == other.value())

  if @exponent == other.exponent { return @coefficient.compare(other.coefficient) }
  if @dwarfs(other) { return @coefficient.sign() }
  if other.dwarfs(self) { return -other.coefficient.sign() }
  @sub(other).coefficient.sign()
}

// Prints every digit of the coefficient and no others, so 1.50 keeps its last zero. Whatever
// `parse` has read is printed within its limits.
pub Number is Shown {
  fn text(self) -> Text {
    sign = if @coefficient.negative { "-" } else { "" }
    digits = @coefficient.magnitude.decimal()
    first_place = if @is_zero() {
      max(@exponent, -max_written_exponent)
    } else {
      @exponent + digits.size - 1
    }

    if @exponent > 0 or first_place < -6 or -@exponent >= max_written_digits {
      "{sign}{with_point(digits, digits.size - 1)}e{first_place}"
    } else {
      "{sign}{with_point(digits, -@exponent)}"
    }
  }
}

pub fn with_point(digits: Str, places: Size) -> Text {
  if places == 0 { return digits }
  padded = digits.pad_start(places + 1, '0')
  point = padded.size - places
  "{padded[..point]}.{padded[point..]}"
}

proof fn digits_are_printed(whole: Int) {
  require whole >= 0
  claim signed_decimal(whole).size == digit_count(whole)

  if whole >= 10 { digits_are_printed(whole / 10) }
}

proof fn tens_outgrow_twos(twos: Int, tens: Int) {
  require twos <= tens
  decreases max(tens, 0)
  claim power(2, twos) <= power(10, tens)

  if tens > 0 { tens_outgrow_twos(twos - 1, tens - 1) }
}

pub proof fn zeros_add_digits(whole: Int, zeros: Int) {
  require zeros >= 0
  claim if whole != 0 {
    digit_count(whole * power(10, zeros)) == digit_count(whole) + zeros
  }

  if zeros > 0 { zeros_add_digits(whole, zeros - 1) }
}
