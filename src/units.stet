// Whole counts of units in the last place. A wild answer is off by far more than an Int holds.
import big { Integer }
import ./display { Display, round_to_place, rounded_steps, rounding_is_unique }
import ./number { Number, Place, unit }
import ./sum { Sum }

// A count is printed in full if an Int holds it, and the largest Int has this many digits.
const max_int_digits = 19

// A longer count could have thousands of digits, which would stretch every row of a table.
const shortened = Display { digits: 3, rounding: :down }

pub type Units { sum: Sum }
  // A test has to evaluate this to generate a count, and couldn't work out the sum's `value`.
  claim @sum.has_whole_terms()

pub spec fn Units.count(self) -> Int {
  claim result * unit(0) == @sum.value()

  @sum.ones()
}

pub fn Units.new(take count: Integer) -> Units {
  claim result.count() == (old count).value()

  Units { sum: Sum.of(Number { coefficient: count, exponent: 0 }) }
}

// Counts units of `place`, once each end is rounded outward to a whole number of them.
pub fn Units.between(low: Number, high: Number, place: Place) -> Units {
  claim result.count()
    == rounded_steps(high.value(), unit(place), :ceiling)
      - rounded_steps(low.value(), unit(place), :floor)

  Units { sum: Sum(whole_units(high, place, :ceiling), whole_units(low, place, :floor).neg()) }
}

fn whole_units(number: Number, place: Place, rounding: Round) -> Number {
  spec steps = rounded_steps(number.value(), unit(place), rounding)
  claim result.value() == steps * unit(0)

  whole = if number.exponent >= place { number } else { round_to_place(number, place, rounding) }
  proof if number.exponent >= place {
    rounding_is_unique(number.steps_of(place), number.value(), unit(place), rounding)
  }

  whole.per_unit_of(place)
}

// Returns -1, 0 or 1, as this count is less than, equal to or greater than `other`.
pub fn Units.compare(self, other: Units) -> Int {
  claim (result < 0) == (@count() < other.count())
  claim (result == 0) == (@count() == other.count())

  @sum.compare(other.sum)
}

pub fn Units.is_at_most(self, limit: Int) -> Bool {
  claim result == (@count() <= limit)

  @compare(Units(Integer.from_int(limit))) <= 0
}

pub Units is Shown {
  fn text(self) -> Text {
    number = @sum.for_rounding(max_int_digits)
    if number.first_place() < max_int_digits
        and round_to_place(number, 0, :down).coefficient.to_int() is some(count) {
      return "{count}"
    }

    ">={shortened.spell(number)}"
  }
}
