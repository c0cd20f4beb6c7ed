// Which errors --tolerance covers, and what it leaves alone.
import server/scenarios { run_command }
import ../main { expect_report, with_tool }

test "a run passes if its errors are all tolerated" with scenarios {
  expect_report(
    "--digits 3 --tolerance 1",
    inputs: "1 2 3",
    exit_code: 0,
    stdout: "3 inputs: 1 right, 2 tolerated, 0 wrong, 0 undecided, 0 unchecked\n",
    answers: [("2", "2.01"), ("3", "2.99")],
  )
}

test "the tolerance counts units as the ranking does, which leaves its errors out" with scenarios {
  stdout = """
    8 inputs: 1 right, 3 tolerated, 4 wrong, 0 undecided, 0 unchecked

    Wrong, by units in the last place (the worst 3 of 4)
    units  input  shown  correct
       50  -6     -6.50  -6.00
        3  3      3.03   3.00
        3  5      5.03   5.00

    """
  expect_report(
    "--digits 3 --tolerance 2 --top 3",
    inputs: "1 2 100 5 4 3 10 -6",
    exit_code: 1,
    stdout: stdout,
    answers: [
      ("2", "2.02"),
      ("100", "97.9"),
      ("5", "5.025"),
      ("4", "4.024"),
      ("3", "3.03"),
      ("10", "9.80"),
      ("-6", "-6.5"),
    ],
  )
}

test "a tolerated result is enough to pass, with none that's right" with scenarios {
  stdout = "2 inputs: 0 right, 1 tolerated, 0 wrong, 0 undecided, 0 unchecked, 1 refused by both\n"
  expect_report(
    "--places 2 --tolerance 1",
    inputs: "0.125 -1",
    exit_code: 0,
    stdout: stdout,
    answers: [("0.125", "0.12"), ("-1", "error")],
    bounds: [("-1", "error")],
  )
}

test "the tolerance can cover a wrong sign" with scenarios {
  stdout = """
    2 inputs: 0 right, 1 tolerated, 1 wrong, 0 undecided, 0 unchecked

    Wrong, by units in the last place (the worst 1 of 1)
    units  input  shown  correct
        3  0.02   -0.01  0.02

    """
  expect_report(
    "--places 2 --tolerance 2",
    inputs: "0.01 0.02",
    exit_code: 1,
    stdout: stdout,
    answers: [("0.01", "-0.01"), ("0.02", "-0.01")],
  )
}

test "no tolerance covers a false or missing error, or a missed zero" with scenarios {
  stdout = """
    7 inputs: 1 right (1 out of range), 2 tolerated, 4 wrong, 0 undecided, 0 unchecked

    Wrongly refused or answered (the first 2 of 2)
    input   shown   correct
    9.99e9  error   9.99e9
    1e10    9.99e9  overflow

    Wrong, by units in the last place (the worst 2 of 2)
    units  input  shown    correct
        1  0      0.00100  0.00
        1  1e-12  1.00e-9  0.00

    """
  expect_report(
    "--digits 3 --min-exponent -9 --max-exponent 9 --tolerance 1000000",
    inputs: "1e20 2 9.99e9 1e10 0 1e-12 1e-9",
    exit_code: 1,
    stdout: stdout,
    answers: [
      ("2", "900"),
      ("9.99e9", "error"),
      ("1e10", "9.99e9"),
      ("0", "0.001"),
      ("1e-12", "1e-9"),
      ("1e-9", "0"),
    ],
  )
}

test "the tolerance settles nothing that's undecided or unchecked" with scenarios {
  stdout = """
    3 inputs: 0 right, 1 tolerated, 0 wrong, 1 undecided, 1 unchecked

    Undecided at 8 digits
    input  shown  low rounds to  high rounds to
    2      2.00   2.00           2.01

    Unchecked
    input  reason
    3      the calculator said error, but the reference gave bounds

    """
  expect_report(
    "--digits 3 --max-digits 8 --tolerance 5",
    inputs: "1 2 3",
    exit_code: 3,
    stdout: stdout,
    answers: [("1", "1.05"), ("3", "error")],
    bounds: [("2", "2.0049999 2.0050001")],
  )
}

test "a generated input's error is tolerated too" with scenarios {
  expect_report(
    "--digits 1 --tolerance 1 --from 1 --to 9",
    inputs: "",
    exit_code: 0,
    stdout: "9 inputs: 8 right, 1 tolerated, 0 wrong, 0 undecided, 0 unchecked\n",
    answers: [("7", "8")],
  )
}

test "a tolerance of 0, which is the default, tolerates nothing" with scenarios {
  stdout = """
    2 inputs: 1 right, 1 wrong, 0 undecided, 0 unchecked

    Wrong, by units in the last place (the worst 1 of 1)
    units  input  shown  correct
        1  2      2.01   2.00

    """
  expect_report(
    "--digits 3 {each("--tolerance 0", "")}",
    inputs: "1 2",
    exit_code: 1,
    stdout: stdout,
    answers: [("2", "2.01")],
  )
}

// The weak spot's errors are all of 2 units, so blind picks would give about 6 tolerated results.
test "a search steers toward tolerated errors, and asks what it would without them" with scenarios {
  with_tool(() => {
    command = "-c weak -r loose - -j 1 --digits 4 --max-digits 40 --from 0.001 --to 1000 -n 600"
    input = "7\n6.4\n"  // 1 / 6.4 is a tie, whose bounds are displayed one unit apart.
    expect run_command(command, input: input).exit_code == 1
    report = run_command("{command} --tolerance {each(2, 1_000_000)}", input: input).stdout
    expect report.contains(" tolerated, 0 wrong, ")

    // Each run starts one calculator, and then one reference.
    expect Exec.stdin_of(2) == Exec.stdin_of(0)
    expect Exec.stdin_of(3) == Exec.stdin_of(1)
    expect Exec.stdin_of(2).count(" 7.") > 50
    expect Exec.stdin_of(3).contains(" 6.4 40\n")
  })
}
