import ./display { Exponents }
import ./hunt { window_size }
import ./search { Search }
import ./support { domain_of, parsed }

const ten_digits = Display { digits: 10, exponents: Exponents { min: -99, max: 99 } }

test "bounds show a side only if they're both on it" {
  cases: List<(Str, Str, Side?, Side?)> = [
    ("1", "2", :inside, :inside),
    ("9.9999999995e99", "1e200", :beyond, :inside),
    ("9.9999999994e99", "1e200", none, :inside),
    ("-1e200", "1e200", none, none),
    ("0", "1e-200", :inside, :beyond),
    ("-1e-200", "1e-200", :inside, :beyond),
    ("1e-200", "9.9999999995e-100", :inside, none),
    ("0", "0", :inside, none),
  ]
  for (low, high, overflow, underflow) in cases {
    bounds = Bounds { low: parsed(low), high: parsed(high) }
    expect Limit.overflow.side_of(bounds, ten_digits) == overflow
    expect Limit.underflow.side_of(bounds, ten_digits) == underflow
  }
}

table Answer | low: Str | high: Str {
  plain      | "1"      | "1"
  huge       | "1e200"  | "1e200"
  tiny       | "1e-200" | "1e-200"
  vague      | "-1e200" | "1e200"
}

// Returns the inputs of a run, in which each result is learned a whole window late. The answer is
// plain below the first of `steps`, and changes at each.
fn tried(
  from: Str,
  to: Str,
  steps: [(Str, Answer)],
  count: Int,
  seed: Int,
  listed: [Str] = [],
) -> List<Number> {
  domain = domain_of(from, to, 10, ten_digits.exponents)
  starts = steps.map(((start, _)) => parsed(start))
  var search = Search(domain, seed), inputs = listed.map(text => parsed(text))
  for input in inputs { search.skip(input) }
  while inputs.size < count and search.next() is some(next) {
    inputs.push(next)
    input = inputs.get(inputs.size - window_size) else continue
    step = starts.find_last_where(start => start.compare(input) <= 0)
    answer: Answer = if step is some(at) { steps[at].1 } else { :plain }
    bounds = Bounds { low: parsed(answer.low), high: parsed(answer.high) }
    search.learn_bounds(input, bounds, ten_digits)
  }

  inputs
}

fn has_all(inputs: [Number], texts: Str) -> Bool {
  texts.words().all(text => inputs.has(parsed(text)))
}

type LastPlace = Int where -20 <= it <= 89
type TenDigits = Int where 1_000_000_001 <= it <= 9_999_999_998

test "the inputs on both sides of an edge are tried, wherever it is" (
  digits: TenDigits,
  is_negative: Bool,
  place: LastPlace,
  limit: Limit,
  seed: Int,
) {
  set_time_limit(120s)
  coefficient = if is_negative { -digits } else { digits }
  edge = Number(coefficient, place)
  answer: Answer = if limit is :overflow { :huge } else { :tiny }
  inputs = tried("-1e99", "1e99", [("{edge}", answer)], 5000, seed)
  expect inputs.has(edge) and inputs.has(Number(coefficient - 1, place))
}

test "an edge is found beside inputs that show neither side, or among them" {
  steps: List<(Str, Answer)> = each(
    [("-200", :vague), ("230.2585", :plain), ("230.2585093", :huge)],
    [("230.2585093", :huge), ("230.2586", :vague), ("299", :huge)],
    [("100", :vague), ("200", :plain), ("230.2585093", :huge), ("240", :vague), ("299", :huge)],
  )
  expect has_all(tried("-300", "300", steps, 5000, each(1..=3)), "230.2585092 230.2585093")
}

test "a crossing that can't be settled gives way to another" {
  steps: List<(Str, Answer)> = [("-200", :vague), ("-100", :huge), ("299", :plain)]
  expect has_all(tried("-300", "300", steps, 10_000, each(1..=3)), "298.9999999 299.0000000")
}

test "the search leaves an edge once it's found, or can't be" {
  steps: List<(Str, Answer)> = [("230.25", each(:plain, :vague)), ("230.26", :huge)]
  latest = tried("-3e6", "3e6", steps, 10_000, 1).last_items(3000)
  expect not latest.any(input => "{input}".starts_with("230.2"))
}

test "a listed input with extra digits doesn't stand in for a neighbor" {
  listed: List<Str> = ["230.258509249", "230.258509251"]
  inputs = tried("-300", "300", [("230.25850925", :huge)], 1000, 1, listed)
  expect has_all(inputs, "230.2585092 230.2585093")
}

test "an edge is found next to the smallest input" {
  inputs = tried("-1e-99", "1", [("1.000000001e-99", :huge)], 5000, each(1..=3))
  expect has_all(inputs, "1.000000000e-99 1.000000001e-99")
}
