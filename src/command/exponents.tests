// How overflow and underflow are judged and reported.
import server/scenarios
import ../main { expect_report }

test "overflow and underflow can be right" with scenarios {
  stdout = "6 inputs: 6 right (4 out of range), 0 wrong, 0 undecided, 0 unchecked\n"
  expect_report(
    "--digits 3 --min-exponent -9 --max-exponent 9",
    inputs: "9.994e9 9.995e9 -1e10 9.995e-10 9.994e-10 -1e-50",
    exit_code: 0,
    stdout: stdout,
    answers: [
      ("9.994e9", "9.99e9"),
      ("9.995e9", "error"),
      ("9.995e-10", "1e-9"),
      ("9.994e-10", "0"),
      ("-1e-50", "3e-12"),
    ],
  )
}

test "each kind of wrong result has its own table" with scenarios {
  stdout = """
    6 inputs: 0 right, 6 wrong, 0 undecided, 0 unchecked

    Wrongly refused or answered (the first 2 of 3)
    input     shown    correct
    9.994e9   error    9.99e9
    -9.995e9  -9.99e9  -overflow

    Wrong, by units in the last place (the worst 2 of 3)
    units  input      shown  correct
      100  9.995e-10  0.00   1.00e-9
        3  2          2.03   2.00

    """
  expect_report(
    "--digits 3 --min-exponent -9 --max-exponent 9 --top 2",
    inputs: "9.994e9 2 -9.995e9 5 9.995e-10 1e-12",
    exit_code: 1,
    stdout: stdout,
    answers: [
      ("9.994e9", "error"),
      ("2", "2.03"),
      ("-9.995e9", "-9.99e9"),
      ("5", "1e10"),
      ("9.995e-10", "0"),
      ("1e-12", "1e-9"),
    ],
  )
}

test "an overflow may display the largest number" with scenarios {
  stdout = """
    6 inputs: 3 right (2 out of range), 3 wrong, 0 undecided, 0 unchecked

    Wrongly refused or answered (the first 1 of 1)
    input  shown  correct
    2000   error  999.99

    Wrong, by units in the last place (the worst 2 of 2)
     units  input  shown    correct
    199998  4000   -999.99  999.99
         9  3000   999.90   999.99

    """
  expect_report(
    "--places 2 --max-exponent 2 --overflow largest",
    inputs: "999.995 -5000 999.994 2000 3000 4000",
    exit_code: 1,
    stdout: stdout,
    answers: [
      ("999.995", "999.99"),
      ("-5000", "-1e6"),
      ("999.994", "999.99"),
      ("2000", "error"),
      ("3000", "999.9"),
      ("4000", "-4000"),
    ],
  )
}

test "bounds that are displayed differently leave an error in doubt" with scenarios {
  stdout = """
    8 inputs: 2 right (2 out of range), 0 wrong, 3 undecided, 2 unchecked, 1 refused by both

    Undecided at 16 digits
    input  shown  low rounds to  high rounds to
    2      error  -overflow      overflow
    3      error  9.99e9         overflow
    5      error  1.23           1.24

    Unchecked
    input  reason
    7      the reference said error, but the calculator gave a number
    8      the reference contradicted its earlier bounds

    """
  expect_report(
    "--digits 3 --min-exponent -9 --max-exponent 9 --max-digits 16",
    inputs: "1 2 3 4 5 6 7 8",
    exit_code: 3,
    stdout: stdout,
    answers: [
      ("1", "error"),
      ("2", "error"),
      ("3", "error"),
      ("5", "error"),
      ("6", "error"),
      ("8", "error"),
      ("4", "0"),
      ("7", "1e20"),
    ],
    bounds: [
      ("1 8", "9.9949e9 9.9951e9"),
      ("1 16", "9.99501e9 9.99502e9"),
      ("2", "-1e20 1e20"),
      ("3", "9.9949e9 9.9951e9"),
      ("4", "-1e-20 1e-20"),
      ("5", "1.234 1.236"),
      ("6", "error"),
      ("7", "error"),
      ("8 8", "9.9949e9 9.9951e9"),
      ("8 16", "1e20 1e20"),
    ],
  )
}

test "ties go by the bounds, however far past underflow those are" with scenarios {
  stdout = """
    6 inputs: 0 right, 6 wrong, 0 undecided, 0 unchecked

    Wrong, by units in the last place (the worst 6 of 6)
    units  input  shown            correct
        1  5      1.000000000e-99  0.000000000
        1  4      1.000000000e-99  0.000000000
        1  3      1.000000000e-99  0.000000000
        1  6      1.000000000e-99  0.000000000
        1  2      1.000000000e-99  0.000000000
        1  1      1.000000000e-99  0.000000000

    """
  expect_report(
    "--min-exponent -99 --max-exponent 99",
    inputs: "1 2 3 4 5 6",
    exit_code: 1,
    stdout: stdout,
    answers: [
      ("1", "1e-99"),
      ("2", "1e-99"),
      ("3", "1e-99"),
      ("4", "1e-99"),
      ("5", "1e-99"),
      ("6", "1e-99"),
    ],
    bounds: [
      ("1", "1e-50000 2e-50000"),
      ("2", "0 2e-99999"),
      ("3", "0 1e-99999"),
      ("4", "-1e-99999 0"),
      ("5", "-3e-70000 -2e-70000"),
      ("6", "0 1e-99999"),
    ],
  )
}

test "--min-exponent may be given alone" with scenarios {
  stdout = """
    4 inputs: 2 right (1 out of range), 1 wrong, 0 undecided, 1 unchecked

    Wrong, by units in the last place (the worst 1 of 1)
         units  input              shown        correct
    1000000000  9.9999999991e-100  0.000000000  1.000000000e-99

    Unchecked
    input  reason
    1e200  the calculator said error, but the reference gave bounds

    """
  expect_report(
    "--min-exponent -99 --rounding up",
    inputs: "1e-120 9.9999999991e-100 1e200 1e300",
    exit_code: 1,
    stdout: stdout,
    answers: [("1e-120", "0"), ("9.9999999991e-100", "0"), ("1e200", "error")],
  )
}
