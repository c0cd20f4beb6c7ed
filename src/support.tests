// What the tests of several modules share.
import tasks
import ./display { Digits, Exponents }
import ./domain { Domain }
import ./number { Number }

pub fn parsed(text: Str) -> Number {
  Number.parse(text) else panic("a test's number is misspelled")
}

// This includes `low`, but not `high`.
pub fn is_between(x: Number, low: Int, high: Int) -> Bool {
  x.compare(Number(low)) >= 0 and x.compare(Number(high)) < 0
}

pub fn domain_of(
  from: Str,
  to: Str,
  digits: Digits,
  exponents: Exponents = Exponents {},
) -> Domain {
  Domain.of_range(parsed(from), parsed(to), digits, exponents)
    else panic("a test's range has no input")
}

pub type SmallPlace = Int where -12 <= it <= 12

type Reach = Int where -2 <= it <= 2

// A number with few digits, whose exponent is either close to another's or very far from it.
pub data Spread { coefficient: i16, reach: Reach, place: SmallPlace }

pub fn Spread.number(self) -> Number { Number(@coefficient, 49_990 * @reach + @place) }

// Fails the test if `work` writes out the places between two far exponents, which takes over 20 KB.
pub fn expect_no_long_number(work: concurrent fn()) {
  tasks.isolated(limits: tasks.Limits { memory: 20_000 }, work) catch stopped { panic("{stopped}") }
}
