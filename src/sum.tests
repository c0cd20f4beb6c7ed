import ./display { Display }
import ./support { SmallPlace, parsed }

type Term = (i8, SmallPlace)

fn number_of(term: Term) -> Number { Number(term.0, term.1) }

test "sums compare as they do when they're written out" (terms: [Term; 4]) {
  [a, b, c, d] = terms.map(term => number_of(term)) else panic("there are four")
  expect Sum(a, b).compare(Sum(c, d)) == a.add(b).sub(c.add(d)).coefficient.sign()
  expect Sum(a, b).is_zero() == a.add(b).is_zero()
}

test "a tie is exact, however the sums are split" {
  split = Sum(parsed("1"), parsed("-1e-40"))
  expect split.compare(Sum(parsed("-10e-41"), parsed("1.000"))) == 0
  expect split.compare(Sum.of(parsed("0.{"9".repeat(40)}"))) == 0
  expect split.compare(Sum(parsed("0.{"9".repeat(40)}"), parsed("1e-99999"))) == -1
}

test "a sum rounds as it does when it's written out" {
  display = Display { digits: each(1..=3), rounding: each(Round.all) }
  for coefficient in [1, -1, 10, 15, 25, -995, 999] {
    for place in -12..=0 {
      for tail in [-7, -1, 0, 1, 5] {
        (a, b) = (Number(coefficient), Number(tail, place))
        expect display.show(Sum(a, b).for_rounding(display.digits)) == display.show(a.add(b))
      }
    }
  }
}
