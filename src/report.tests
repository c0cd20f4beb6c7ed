import ./display { Exponents, Overflow }
import ./number { Number, lowest_place }
import ./support { Spread, expect_no_long_number, parsed }
import ./trial { Trial }
import ./verdict { Bounds }

const rules = Rules { display: Display { digits: 3 }, max_precision: 8 }

fn Findings.check(edit self, input: Str, answer: Str, low: Str, high: Str, under: Rules = rules) {
  var trial = Trial(parsed(input))
  trial.advance(:answer(parsed(answer)), under)
  trial.advance(:bounds(Bounds { low: parsed(low), high: parsed(high) }), under)
  :done(outcome) = trial.stage else panic("the first question was at the limit")
  @record(trial.input, outcome)
}

test "a clean run takes one line" {
  var findings = Findings()
  findings.check("4", "2", "2", "2")
  expect render(findings, rules, 20) == "1 input: 1 right, 0 wrong, 0 undecided, 0 unchecked\n"
}

test "errors are ranked by units and not by size, and every open case is listed" {
  var findings = Findings()
  findings.check("1e6", "1010", "1000", "1000")
  findings.check("2", "1.42", "1.4142", "1.4143")
  findings.check("0.0001", "0.0112", "0.01", "0.01")
  findings.check("1", "1e50", "1", "1")
  findings.check("1.010025", "1", "1.0049999", "1.0050001")
  findings.record(Number(-1), :both_refused)
  findings.record(Number(7), :unchecked("the calculator quit"))
  expect render(findings, rules, 3) == """
    7 inputs: 0 right, 4 wrong, 1 undecided, 1 unchecked, 1 refused by both

    Wrong, by units in the last place (the worst 3 of 4)
        units  input   shown    correct
    >=9.99e51  1       1.00e50  1.00
           12  0.0001  0.0112   0.0100
            1  1e6     1.01e3   1.00e3

    Undecided at 8 digits
    input     shown  low rounds to  high rounds to
    1.010025  1.00   1.00           1.01

    Unchecked
    input  reason
    7      the calculator quit

    """
}

test "errors of very different sizes are ranked, in whichever order they come" {
  var findings = Findings()
  for answer in each("1 1e50 1e900", "1e900 1e50 1").words() {
    findings.check("1", answer, "0", "0")
  }

  expect first_column(render(findings, rules, 20), "Wrong") == [">=1.00e902", ">=1.00e52", "100"]
}

test "units are exact up to the largest Int, and rounded down beyond it" {
  (answer, exact, units) = each(
    ("9223372036854775808", "1", "9223372036854775807"),
    ("9223372036854775809", "1", ">=9.22e18"),
    ("9e18", "1", "8999999999999999999"),
    ("1e99999", "1", ">=9.99e99998"),
    ("1e99999", "-1", ">=1.00e99999"),
  )
  whole = Rules { display: Display { digits: 20, finest_place: 0 }, max_precision: 20 }
  var findings = Findings()
  findings.check("1", answer, exact, exact, whole)
  expect first_column(render(findings, whole, 20), "Wrong") == [units]
}

test "the exit code is 0 only if something was right and nothing is open" {
  var findings = Findings()
  findings.record(Number(-1), :both_refused)
  expect findings.exit_code() == 3
  findings.check("4", "2", "2", "2")
  expect findings.exit_code() == 0
  findings.check("5", "2", "2", "3")
  expect findings.exit_code() == 3
  findings.check("9", "2", "3", "3")
  expect findings.exit_code() == 1
}

test "the calculator's failures get the second line, and turn an exit code of 0 into 3" {
  (count, times) = each((1, "1 time"), (2, "2 times"), (1200, "1,200 times"))
  var findings = Findings()
  findings.check("4", "2", "2", "2")
  findings.record_failures(count)
  expect findings.exit_code() == 3
  findings.check("9", "2", "3", "3")
  expect findings.exit_code() == 1
  expect render(findings, rules, 20).lines()[1..3]
    == ["The calculator also failed {times}, and was replaced.", ""]
}

test "a tolerated result passes, unless the calculator also failed" {
  var findings = Findings(tolerance: 1)
  for _ in 0..1200 { findings.check("4", "2.01", "2", "2") }
  expect findings.exit_code() == 0
  findings.record_failures(1)
  expect findings.exit_code() == 3
  expect render(findings, rules, 20) == """
    1,200 inputs: 0 right, 1,200 tolerated, 0 wrong, 0 undecided, 0 unchecked
    The calculator also failed 1 time, and was replaced.

    """
}

test "an error is tolerated up to the very limit, on either side, and no further" {
  wide = Rules { display: Display { digits: 10 }, max_precision: 10 }
  (answer, tolerated) = each(
    ("1.001000000", 1),
    ("0.9990000000", 1),
    ("1.001000001", 0),
    ("0.9989999999", 0),   // a tenth of a unit too many
    ("18446744074.7", 0),  // more units than an Int holds
    ("-1e99999", 0),
  )
  var findings = Findings(tolerance: 1_000_000)
  findings.check("1", answer, "1", "1", wide)
  expect (findings.tolerated, findings.wrong_count()) == (tolerated, 1 - tolerated)
}

test "a correct answer that's rounded to zero gets no tolerance" {
  fixed = Rules { ..rules, display: Display { digits: 3, finest_place: -2 } }
  (exact, answer, tolerated) = each(("0.004", "0.01", 0), ("-0.004", "0.01", 0), ("0.005", "0", 1))
  var findings = Findings(tolerance: 5)
  findings.check("1", answer, exact, exact, fixed)
  expect (findings.tolerated, findings.wrong_count()) == (tolerated, 1 - tolerated)
}

test "a zero keeps its exponent as an input, but not on the display" {
  ten = Rules { display: Display { digits: 10 }, max_precision: 10 }
  var findings = Findings()
  findings.check("0.000000000", "1e-9", "0", "0", ten)
  expect render(findings, ten, 20).ends_with("\n    1  0e-9   1.000000000e-9  0.000000000\n")
}

test "the widest display is shown to its last digit" {
  wide = Rules { display: Display { digits: 10_000 }, max_precision: 10_000 }
  start = "1.{"0".repeat(9998)}"
  var findings = Findings()
  findings.check("1", "{start}1", "{start}3", "{start}3", wide)
  findings.check("2", "{start}4", "{start}5", "{start}6", wide)
  report = render(findings, wide, 20)
  expect report.contains("\n    2  1      {start}1  {start}3\n")
  expect report.ends_with("\n2      {start}4  {start}5  {start}6\n")
}

// The first word of each row in the section that has this title.
fn first_column(report: Str, title: Str) -> List<Text> {
  section = report.split_text("\n\n").first_where(text => text.starts_with(title)) else return []
  section.lines()[2..].map(line => "{line.trim_start().cut(' ').0}")
}

test "--top limits only the errors, however many cases there are" {
  count = 1100
  inputs = List.filled_by(count, index => "{index}")
  var findings = Findings()
  for input in inputs {
    findings.check(input, "2", "1", "1")
    findings.check(input, "1", "1", "2")
    findings.record(parsed(input), :unchecked("the calculator quit"))
  }

  for top in [0, count + 1] {
    report = render(findings, rules, top)
    expect report.starts_with(
      "3,300 inputs: 0 right, 1,100 wrong, 1,100 undecided, 1,100 unchecked\n"
    )
    expect first_column(report, "Wrong").size == min(top, count)
    expect first_column(report, "Undecided") == inputs
    expect first_column(report, "Unchecked") == inputs
  }
}

test "a false or missing error is wrong, and is listed apart, in the order tried" {
  ranged = Rules { ..rules, display: Display { digits: 3, exponents: Exponents { max: 9 } } }
  var findings = Findings()
  for _ in 0..1000 { findings.check("1", "1e10", "1e20", "1e20", ranged) }
  expect findings.exit_code() == 0
  findings.check("9", "1e10", "5", "5", ranged)
  findings.check("2", "5", "-1e20", "-1e10", ranged)
  expect findings.exit_code() == 1
  expect render(findings, ranged, 20) == """
    1,002 inputs: 1,000 right (1,000 out of range), 2 wrong, 0 undecided, 0 unchecked

    Wrongly refused or answered (the first 2 of 2)
    input  shown  correct
    9      error  5.00
    2      5.00   -overflow

    """
}

test "one long input doesn't stretch the other rows" {
  long = "1.{"1".repeat(29_999)}"
  var findings = Findings()
  for input in [long, "7"] { findings.record(parsed(input), :unchecked("it quit")) }
  expect render(findings, rules, 20).ends_with("\ninput  reason\n{long}  it quit\n7      it quit\n")
}

test "a long number, in any column of any section, lengthens only its own row" {
  wide = Rules { display: Display { digits: 10_000, finest_place: 0 }, max_precision: 10_000 }
  long = "9".repeat(each(200, 9000))
  var findings = Findings()
  for (input, answer, high) in [
    ("1", "2", "3"),
    each((long, "2", "3"), ("1", long, "3"), ("1", "2", long)),
  ] {
    findings.check(input, answer, high, high, wide)
    findings.check(input, answer, "-{high}", high, wide)
    findings.record(parsed(input), :unchecked("the calculator quit"))
  }

  expect render(findings, wide, 20).lines().all(line => line.contains(long) or line.size < 80)
}

test "a helper's control characters don't reach the report" {
  var findings = Findings()
  findings.record(Number(7), :unchecked("it said {Char(27)}[2J\r"))
  expect render(findings, rules, 20).ends_with("\n7      it said �[2J�\n")
}

test "the cost of judging and ranking doesn't grow with the exponents" (
  cases: [(Spread, Spread, Spread?); 3],
  exponents: Exponents,
  is_fixed: Bool,
  rounding: Round,
  overflow: Overflow,
) {
  finest_place = if is_fixed { -4 } else { lowest_place }
  under = Rules {
    ..rules,
    display: Display { digits: 3, rounding, finest_place, exponents, overflow },
  }

  expect_no_long_number(() => {
    var findings = Findings(tolerance: 1)
    for (answer, bound, other_bound) in cases {
      var low = bound.number(), high = (other_bound else bound).number()
      if low.compare(high) > 0 { swap(edit low, edit high) }
      findings.check("1", "{answer.number()}", "{low}", "{high}", under)
    }

    expect render(findings, under, 20).starts_with("3 inputs: ")
  })
}
