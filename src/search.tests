import big { Integer }
import ./display { Exponents }
import ./sum { Sum }
import ./support { SmallPlace, domain_of, is_between }
import ./units { Units }

fn search_of(from: Str, to: Str, digits: Int, seed: Int = 1) -> Search {
  Search(domain_of(from, to, digits), seed)
}

fn Search.first_inputs(edit self, count: Int) -> List<Number> {
  var inputs = List<Number>()
  while inputs.size < count and @next() is some(input) { inputs.push(input) }
  inputs
}

test "the ends and the landmarks come first" {
  var search = search_of("-0.12345", "99.99", 3)
  expect search.first_inputs(4).map(input => "{input}") == ["-0.123", "99.9", "0.00", "1.00"]
  search = search_of("-5", "5", 2)
  expect search.first_inputs(5).map(input => "{input}") == ["-5.0", "5.0", "0.0", "1.0", "-1.0"]
}

test "a small range is tried in full, and then the search ends" {
  (from, to, count) = each(
    ("1", "10", 91),
    ("-11", "-0.98", 94),
    ("5", "5", 1),
    ("0", "0", 1),
    ("-0.001", "0.001", 2 * (99 + 90 + 90 + 1) + 1),
  )
  var search = search_of(from, to, 2)
  expect search.first_inputs(1000).size == count
}

test "even the smallest inputs can be read back" {
  var search = search_of("0", "1e-99995", 10)
  for input in search.first_inputs(50) { expect Number.parse("{input}") == input }
}

test "every magnitude gets a turn" {
  var search = search_of("1e-9", "9e9", 10)
  expect Set.of(search.first_inputs(500).map(input => input.first_place())).size == 19
}

fn off_by(units: Int) -> Miss {
  Miss { units: Units(Integer.from_int(units)), drift: Sum.of(Number(units)) }
}

test "inputs gather near an error" {
  var search = search_of("0", "9e9", 10)
  search.learn(Number(1_234_567_890), off_by(1))
  expect search.first_inputs(400).count(input => is_between(input, 1_234_000_000, 1_235_000_000))
    > 50
}

test "one weak spot doesn't crowd out another" {
  var search = search_of("0", "9000", 10)
  search.learn(Number(25), off_by(1))
  for step in 0..100 {
    search.learn(Number(7000 + step), off_by(200 - (step - 50).abs()))
  }

  expect search.leads.map(lead => "{lead.input}") == ["7050", "25"]
}

test "exact answers, and listed inputs outside the range, aren't leads" {
  var search = search_of("0", "10", 10)
  search.learn(Number(4), off_by(0))
  search.learn(Number(11), off_by(5))
  expect search.leads.is_empty()
}

// By chance alone, the best of these inputs would be about a million from the peak.
test "the search climbs to the worst input" {
  peak = 6_283_185_307
  var search = search_of("1e9", "9e9", 10, each(1..=3)), closest = peak
  for _ in 0..3000 {
    input = search.next() else panic("the range has billions of inputs")
    distance = ((input.coefficient.to_int() else panic("it has ten digits")) - peak).abs()
    closest = min(closest, distance)
    search.learn(input, off_by(10_000_000_000 - distance))
  }

  expect closest < 1000
}

type FewDigits = Int where 1 <= it <= 4

test "inputs are in range, fit the digits and never repeat" (
  a: (i16, SmallPlace),
  b: (i16, SmallPlace),
  digits: FewDigits,
  seed: Int,
) {
  var from = Number(a.0, a.1), to = Number(b.0, b.1)
  if from.compare(to) > 0 { swap(edit from, edit to) }
  domain = Domain.of_range(from, to, digits) else return
  var search = Search(domain, seed)
  var inputs = search.first_inputs(10)
  for index, input in inputs { search.learn(input, off_by(index)) }
  inputs.append(search.first_inputs(20))
  for index, input in inputs {
    expect from.compare(input) <= 0 and input.compare(to) <= 0
    expect input.coefficient.magnitude.decimal().size <= digits
    expect inputs[..index].all(earlier => earlier.compare(input) != 0)
  }
}

type LowExponent = Int where -20 <= it <= 0
type HighExponent = Int where 0 <= it <= 6

test "a search gives all that can be keyed in, and nothing else" (
  a: (i8, SmallPlace),
  b: (i8, SmallPlace),
  least: LowExponent?,
  most: HighExponent?,
  seed: Int,
) {
  var from = Number(a.0, a.1), to = Number(b.0, b.1)
  if from.compare(to) > 0 { swap(edit from, edit to) }
  finest = min(0, min(from.first_place(), to.first_place())) - 2
  var keys: List<Number> = [Number(0)]
  for place in (least else finest)..=(most else 15) {
    for digit in 1..=9 { keys.extend([Number(digit, place), Number(-digit, place)]) }
  }

  keys.retain(key => from.compare(key) <= 0 and key.compare(to) <= 0)
  domain = Domain.of_range(from, to, 1, Exponents { min: least, max: most })
  expect (domain is none) == keys.is_empty()

  var search = Search(domain else return, seed)
  inputs = search.first_inputs(1000)
  expect inputs.size == keys.size and Set.of(inputs) == Set.of(keys)
}

// A blind search would put about 2 of the last 1,000 there.
test "inputs still gather near an error after thousands have been tried" {
  var search = search_of("1e9", "9e9", 10)
  search.learn(Number(5_555_555_555), off_by(1))
  latest = search.first_inputs(3000).last_items(1000)
  expect latest.count(input => is_between(input, 5_545_000_000, 5_565_000_000)) > 200
}

type ManyDigits = Int where 8 <= it <= 14
type Tenths = Int where 10 <= it <= 98

// The weak spot is the inputs that begin with the digits of `spot`, and its errors have no slope to
// climb. Blind picks would hit it about 5 times in the last 400.
test "steering lasts, wherever the weak spot is" (
  spot: Tenths,
  is_negative: Bool,
  place: SmallPlace,
  digits: ManyDigits,
  seed: Int,
) {
  (from, to, weak) = if is_negative { (-99, -10, -spot) } else { (10, 99, spot) }
  var search = search_of("{from}e{place}", "{to}e{place}", digits, seed), late_hits = 0
  search.learn(Number(weak * 10 + weak.sign() * 5, place - 1), off_by(1))
  for turn in 0..1200 {
    input = search.next() else panic("the range has millions of inputs")
    if Display { digits: 2, rounding: :down }.show(input) == Number(weak, place) {
      search.learn(input, off_by(1))
      if turn >= 800 { late_hits += 1 }
    }
  }

  expect late_hits > 60
}
