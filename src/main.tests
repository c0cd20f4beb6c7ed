// These tests run the real main on a simulated machine, with the helpers in fakes.tests.
import server/scenarios { CommandResult, run_command }
import ./fakes

// Runs the scene on a machine where `helper` plays every other program, and the file "in" lists the
// inputs 3 and 7.
pub fn with_helpers(helper: concurrent fn(Str) -> u8, scene: fn()) {
  scenarios.run(
    main,
    autostart: false,
    files: [("in", "3\n7\n")],
    other_programs: helper,
    scene: scene,
  )
}

// Here a command chooses its helpers from `fakes.by_name`.
pub fn with_tool(scene: fn()) { with_helpers(fakes.by_name, scene) }

// Runs the command on these inputs, with helpers that reply as `fakes.look_up` does.
pub fn expect_report(
  options: Str,
  inputs: Str,
  exit_code: Int,
  stdout: Str,
  answers: [(Str, Str)] = [],
  bounds: [(Str, Str)] = [],
) {
  with_helpers(
    name => fakes.look_up(if name == "ref" { bounds } else { answers }),
    () => {
      expect run_command("-c calc -r ref {options} -", input: inputs.replace(" ", "\n"))
        == CommandResult { exit_code, stdout }
    },
  )
}

// The number in the report's second line, or 0 if that line isn't about failures.
pub fn failures_in(report: Str) -> Int {
  rest = report.lines().get(1)?.strip_prefix("The calculator also failed ") else return 0
  rest.cut(' ').0.to_int() else panic("the count is a number")
}

test "a good calculator passes" with scenarios {
  with_tool(() => {
    expect run_command("-c good -r ref in")
      == CommandResult { stdout: "2 inputs: 2 right, 0 wrong, 0 undecided, 0 unchecked\n" }
  })
}

test "errors and ties are reported" with scenarios {
  stdout = """
    4 inputs: 1 right, 1 wrong, 1 undecided, 0 unchecked, 1 refused by both

    Wrong, by units in the last place (the worst 1 of 1)
    units  input  shown   correct
        2  7      0.1431  0.1429

    Undecided at 50 digits
    input  shown   low rounds to  high rounds to
    6.4    0.1563  0.1562         0.1563

    """
  with_tool(() => {
    expect run_command("-c weak -r loose --digits 4 --max-digits 50 -", input: "3\n7\n6.4\n0\n")
      == CommandResult { exit_code: 1, stdout }
  })
}

test "the display's options decide what's wrong" with scenarios {
  with_tool(() => {
    expect run_command("-c weak -r ref in --places 3").exit_code == 0
    expect run_command("-c weak -r ref in --places 3 --rounding down").stdout
      .ends_with("0.143  0.142\n")
  })
}

// Every input has a different answer, so a reply that went astray would show up as wrong.
test "many copies at once keep every reply with its input" with scenarios {
  input = List.filled_by(300, index => "{index + 1}").join("\n")
  with_tool(() => {
    expect run_command("-c good -r ref -j 7 -", input: input)
      == CommandResult { stdout: "300 inputs: 300 right, 0 wrong, 0 undecided, 0 unchecked\n" }
  })
}

test "overflow and underflow can be right" with scenarios {
  stdout = "6 inputs: 6 right (4 out of range), 0 wrong, 0 undecided, 0 unchecked\n"
  expect_report(
    "--digits 3 --min-exponent -9 --max-exponent 9",
    inputs: "9.994e9 9.995e9 -1e10 9.995e-10 9.994e-10 -1e-50",
    exit_code: 0,
    stdout: stdout,
    answers: [
      ("9.994e9", "9.99e9"),
      ("9.995e9", "error"),
      ("9.995e-10", "1e-9"),
      ("9.994e-10", "0"),
      ("-1e-50", "3e-12"),
    ],
  )
}

test "each kind of wrong result has its own table" with scenarios {
  stdout = """
    6 inputs: 0 right, 6 wrong, 0 undecided, 0 unchecked

    Wrongly refused or answered (the first 2 of 3)
    input     shown    correct
    9.994e9   error    9.99e9
    -9.995e9  -9.99e9  -overflow

    Wrong, by units in the last place (the worst 2 of 3)
    units  input      shown  correct
      100  9.995e-10  0.00   1.00e-9
        3  2          2.03   2.00

    """
  expect_report(
    "--digits 3 --min-exponent -9 --max-exponent 9 --top 2",
    inputs: "9.994e9 2 -9.995e9 5 9.995e-10 1e-12",
    exit_code: 1,
    stdout: stdout,
    answers: [
      ("9.994e9", "error"),
      ("2", "2.03"),
      ("-9.995e9", "-9.99e9"),
      ("5", "1e10"),
      ("9.995e-10", "0"),
      ("1e-12", "1e-9"),
    ],
  )
}

test "an overflow may display the largest number" with scenarios {
  stdout = """
    6 inputs: 3 right (2 out of range), 3 wrong, 0 undecided, 0 unchecked

    Wrongly refused or answered (the first 1 of 1)
    input  shown  correct
    2000   error  999.99

    Wrong, by units in the last place (the worst 2 of 2)
     units  input  shown    correct
    199998  4000   -999.99  999.99
         9  3000   999.90   999.99

    """
  expect_report(
    "--places 2 --max-exponent 2 --overflow largest",
    inputs: "999.995 -5000 999.994 2000 3000 4000",
    exit_code: 1,
    stdout: stdout,
    answers: [
      ("999.995", "999.99"),
      ("-5000", "-1e6"),
      ("999.994", "999.99"),
      ("2000", "error"),
      ("3000", "999.9"),
      ("4000", "-4000"),
    ],
  )
}

test "bounds that are displayed differently leave an error in doubt" with scenarios {
  stdout = """
    8 inputs: 2 right (2 out of range), 0 wrong, 3 undecided, 2 unchecked, 1 refused by both

    Undecided at 16 digits
    input  shown  low rounds to  high rounds to
    2      error  -overflow      overflow
    3      error  9.99e9         overflow
    5      error  1.23           1.24

    Unchecked
    input  reason
    7      the reference said error, but the calculator gave a number
    8      the reference contradicted its earlier bounds

    """
  expect_report(
    "--digits 3 --min-exponent -9 --max-exponent 9 --max-digits 16",
    inputs: "1 2 3 4 5 6 7 8",
    exit_code: 3,
    stdout: stdout,
    answers: [
      ("1", "error"),
      ("2", "error"),
      ("3", "error"),
      ("5", "error"),
      ("6", "error"),
      ("8", "error"),
      ("4", "0"),
      ("7", "1e20"),
    ],
    bounds: [
      ("1 8", "9.9949e9 9.9951e9"),
      ("1 16", "9.99501e9 9.99502e9"),
      ("2", "-1e20 1e20"),
      ("3", "9.9949e9 9.9951e9"),
      ("4", "-1e-20 1e-20"),
      ("5", "1.234 1.236"),
      ("6", "error"),
      ("7", "error"),
      ("8 8", "9.9949e9 9.9951e9"),
      ("8 16", "1e20 1e20"),
    ],
  )
}

test "a reference that gives bounds and then says error doesn't pass the run" with scenarios {
  stdout = """
    2 inputs: 1 right, 0 wrong, 0 undecided, 1 unchecked

    Unchecked
    input  reason
    2      the reference contradicted its earlier bounds

    """
  expect_report(
    "--max-exponent 99",
    inputs: "1 2",
    exit_code: 3,
    stdout: stdout,
    answers: [("2", "error")],
    bounds: [("2 15", "2.00000000049999 2.00000000050001"), ("2", "error")],
  )
}

test "a reference's error is a refusal only if it comes first" with scenarios {
  stdout = """
    4 inputs: 1 right, 0 wrong, 0 undecided, 2 unchecked, 1 refused by both

    Unchecked
    input  reason
    3      the reference contradicted its earlier bounds
    4      the reference said error, but the calculator gave a number

    """
  expect_report(
    "--max-exponent 99",
    inputs: "1 2 3 4",
    exit_code: 3,
    stdout: stdout,
    answers: [("2", "error"), ("3", "error")],
    bounds: [
      ("2", "error"),
      ("3 15", "-1e200 1e200"),
      ("3 30", "-1e200 1e200"),
      ("3", "error"),
      ("4 15", "4.00000000049999 4.00000000050001"),
      ("4", "error"),
    ],
  )
}

test "ties go by the bounds, however far past underflow those are" with scenarios {
  stdout = """
    6 inputs: 0 right, 6 wrong, 0 undecided, 0 unchecked

    Wrong, by units in the last place (the worst 6 of 6)
    units  input  shown            correct
        1  5      1.000000000e-99  0.000000000
        1  4      1.000000000e-99  0.000000000
        1  3      1.000000000e-99  0.000000000
        1  6      1.000000000e-99  0.000000000
        1  2      1.000000000e-99  0.000000000
        1  1      1.000000000e-99  0.000000000

    """
  expect_report(
    "--min-exponent -99 --max-exponent 99",
    inputs: "1 2 3 4 5 6",
    exit_code: 1,
    stdout: stdout,
    answers: [
      ("1", "1e-99"),
      ("2", "1e-99"),
      ("3", "1e-99"),
      ("4", "1e-99"),
      ("5", "1e-99"),
      ("6", "1e-99"),
    ],
    bounds: [
      ("1", "1e-50000 2e-50000"),
      ("2", "0 2e-99999"),
      ("3", "0 1e-99999"),
      ("4", "-1e-99999 0"),
      ("5", "-3e-70000 -2e-70000"),
      ("6", "0 1e-99999"),
    ],
  )
}

test "--min-exponent may be given alone" with scenarios {
  stdout = """
    4 inputs: 2 right (1 out of range), 1 wrong, 0 undecided, 1 unchecked

    Wrong, by units in the last place (the worst 1 of 1)
         units  input              shown        correct
    1000000000  9.9999999991e-100  0.000000000  1.000000000e-99

    Unchecked
    input  reason
    1e200  the calculator said error, but the reference gave bounds

    """
  expect_report(
    "--min-exponent -99 --rounding up",
    inputs: "1e-120 9.9999999991e-100 1e200 1e300",
    exit_code: 1,
    stdout: stdout,
    answers: [("1e-120", "0"), ("9.9999999991e-100", "0"), ("1e200", "error")],
  )
}

test "a run passes if its errors are all tolerated" with scenarios {
  expect_report(
    "--digits 3 --tolerance 1",
    inputs: "1 2 3",
    exit_code: 0,
    stdout: "3 inputs: 1 right, 2 tolerated, 0 wrong, 0 undecided, 0 unchecked\n",
    answers: [("2", "2.01"), ("3", "2.99")],
  )
}

test "the tolerance counts units as the ranking does, which leaves its errors out" with scenarios {
  stdout = """
    8 inputs: 1 right, 3 tolerated, 4 wrong, 0 undecided, 0 unchecked

    Wrong, by units in the last place (the worst 3 of 4)
    units  input  shown  correct
       50  -6     -6.50  -6.00
        3  3      3.03   3.00
        3  5      5.03   5.00

    """
  expect_report(
    "--digits 3 --tolerance 2 --top 3",
    inputs: "1 2 100 5 4 3 10 -6",
    exit_code: 1,
    stdout: stdout,
    answers: [
      ("2", "2.02"),
      ("100", "97.9"),
      ("5", "5.025"),
      ("4", "4.024"),
      ("3", "3.03"),
      ("10", "9.80"),
      ("-6", "-6.5"),
    ],
  )
}

test "a tolerated result is enough to pass, with none that's right" with scenarios {
  stdout = "2 inputs: 0 right, 1 tolerated, 0 wrong, 0 undecided, 0 unchecked, 1 refused by both\n"
  expect_report(
    "--places 2 --tolerance 1",
    inputs: "0.125 -1",
    exit_code: 0,
    stdout: stdout,
    answers: [("0.125", "0.12"), ("-1", "error")],
    bounds: [("-1", "error")],
  )
}

test "no tolerance covers a false or missing error, or a missed zero" with scenarios {
  stdout = """
    7 inputs: 1 right (1 out of range), 2 tolerated, 4 wrong, 0 undecided, 0 unchecked

    Wrongly refused or answered (the first 2 of 2)
    input   shown   correct
    9.99e9  error   9.99e9
    1e10    9.99e9  overflow

    Wrong, by units in the last place (the worst 2 of 2)
    units  input  shown    correct
        1  0      0.00100  0.00
        1  1e-12  1.00e-9  0.00

    """
  expect_report(
    "--digits 3 --min-exponent -9 --max-exponent 9 --tolerance 1000000",
    inputs: "1e20 2 9.99e9 1e10 0 1e-12 1e-9",
    exit_code: 1,
    stdout: stdout,
    answers: [
      ("2", "900"),
      ("9.99e9", "error"),
      ("1e10", "9.99e9"),
      ("0", "0.001"),
      ("1e-12", "1e-9"),
      ("1e-9", "0"),
    ],
  )
}

test "the tolerance settles nothing that's undecided or unchecked" with scenarios {
  stdout = """
    3 inputs: 0 right, 1 tolerated, 0 wrong, 1 undecided, 1 unchecked

    Undecided at 8 digits
    input  shown  low rounds to  high rounds to
    2      2.00   2.00           2.01

    Unchecked
    input  reason
    3      the calculator said error, but the reference gave bounds

    """
  expect_report(
    "--digits 3 --max-digits 8 --tolerance 5",
    inputs: "1 2 3",
    exit_code: 3,
    stdout: stdout,
    answers: [("1", "1.05"), ("3", "error")],
    bounds: [("2", "2.0049999 2.0050001")],
  )
}

test "a generated input's error is tolerated too" with scenarios {
  expect_report(
    "--digits 1 --tolerance 1 --from 1 --to 9",
    inputs: "",
    exit_code: 0,
    stdout: "9 inputs: 8 right, 1 tolerated, 0 wrong, 0 undecided, 0 unchecked\n",
    answers: [("7", "8")],
  )
}

test "a tolerance of 0, which is the default, tolerates nothing" with scenarios {
  stdout = """
    2 inputs: 1 right, 1 wrong, 0 undecided, 0 unchecked

    Wrong, by units in the last place (the worst 1 of 1)
    units  input  shown  correct
        1  2      2.01   2.00

    """
  expect_report(
    "--digits 3 {each("--tolerance 0", "")}",
    inputs: "1 2",
    exit_code: 1,
    stdout: stdout,
    answers: [("2", "2.01")],
  )
}

// The weak spot's errors are all of 2 units, so blind picks would give about 6 tolerated results.
test "a search steers toward tolerated errors, and asks what it would without them" with scenarios {
  with_tool(() => {
    command = "-c weak -r loose - -j 1 --digits 4 --max-digits 40 --from 0.001 --to 1000 -n 600"
    input = "7\n6.4\n"  // 1 / 6.4 is a tie, whose bounds are displayed one unit apart.
    expect run_command(command, input: input).exit_code == 1
    report = run_command("{command} --tolerance {each(2, 1_000_000)}", input: input).stdout
    expect report.contains(" tolerated, 0 wrong, ")

    // Each run starts one calculator, and then one reference.
    expect Exec.stdin_of(2) == Exec.stdin_of(0)
    expect Exec.stdin_of(3) == Exec.stdin_of(1)
    expect Exec.stdin_of(2).count(" 7.") > 50
    expect Exec.stdin_of(3).contains(" 6.4 40\n")
  })
}
