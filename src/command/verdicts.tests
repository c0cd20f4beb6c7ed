// What a run calls right, wrong, undecided and unchecked, when both helpers always reply.
import server/scenarios { CommandResult, run_command }
import ../main { expect_report, with_tool }

test "a good calculator passes" with scenarios {
  with_tool(() => {
    expect run_command("-c good -r ref in")
      == CommandResult { stdout: "2 inputs: 2 right, 0 wrong, 0 undecided, 0 unchecked\n" }
  })
}

test "errors and ties are reported" with scenarios {
  stdout = """
    4 inputs: 1 right, 1 wrong, 1 undecided, 0 unchecked, 1 refused by both

    Wrong, by units in the last place (the worst 1 of 1)
    units  input  shown   correct
        2  7      0.1431  0.1429

    Undecided at 50 digits
    input  shown   low rounds to  high rounds to
    6.4    0.1563  0.1562         0.1563

    """
  with_tool(() => {
    expect run_command("-c weak -r loose --digits 4 --max-digits 50 -", input: "3\n7\n6.4\n0\n")
      == CommandResult { exit_code: 1, stdout }
  })
}

test "the display's options decide what's wrong" with scenarios {
  with_tool(() => {
    expect run_command("-c weak -r ref in --places 3").exit_code == 0
    expect run_command("-c weak -r ref in --places 3 --rounding down").stdout
      .ends_with("0.143  0.142\n")
  })
}

test "with half_even, a tie goes to the even digit" with scenarios {
  stdout = """
    4 inputs: 3 right, 1 wrong, 0 undecided, 0 unchecked

    Wrong, by units in the last place (the worst 1 of 1)
    units  input  shown  correct
        1  1.25   1.3    1.2

    """
  expect_report(
    "--digits 2 --rounding half_even",
    inputs: "1.25 1.35 -1.25 9.95",
    exit_code: 1,
    stdout: stdout,
    answers: [("1.25", "1.3"), ("1.35", "1.4"), ("-1.25", "-1.2"), ("9.95", "10")],
  )
}

test "units beyond the largest Int are ranked with the rest, and shortened" with scenarios {
  stdout = """
    3 inputs: 0 right, 3 wrong, 0 undecided, 0 unchecked

    Wrong, by units in the last place (the worst 3 of 3)
                  units  input  shown                        correct
           >=9.99e99998  3      1.0000000000000000000e99999  3
              >=9.22e18  2      9223372036854775810          2
    9223372036854775807  1      9223372036854775808          1

    """
  expect_report("--digits 20 --places 0", inputs: "1 2 3", exit_code: 1, stdout: stdout, answers: [
    ("1", "9223372036854775808"),
    ("2", "9223372036854775810"),
    ("3", "1e99999"),
  ])
}

// Every input has a different answer, so a reply that went astray would show up as wrong.
test "many copies at once keep every reply with its input" with scenarios {
  input = List.filled_by(300, index => "{index + 1}").join("\n")
  with_tool(() => {
    expect run_command("-c good -r ref -j 7 -", input: input)
      == CommandResult { stdout: "300 inputs: 300 right, 0 wrong, 0 undecided, 0 unchecked\n" }
  })
}

test "a reference that gives bounds and then says error doesn't pass the run" with scenarios {
  stdout = """
    2 inputs: 1 right, 0 wrong, 0 undecided, 1 unchecked

    Unchecked
    input  reason
    2      the reference contradicted its earlier bounds

    """
  expect_report(
    "--max-exponent 99",
    inputs: "1 2",
    exit_code: 3,
    stdout: stdout,
    answers: [("2", "error")],
    bounds: [("2 15", "2.00000000049999 2.00000000050001"), ("2", "error")],
  )
}

test "a reference's error is a refusal only if it comes first" with scenarios {
  stdout = """
    4 inputs: 1 right, 0 wrong, 0 undecided, 2 unchecked, 1 refused by both

    Unchecked
    input  reason
    3      the reference contradicted its earlier bounds
    4      the reference said error, but the calculator gave a number

    """
  expect_report(
    "--max-exponent 99",
    inputs: "1 2 3 4",
    exit_code: 3,
    stdout: stdout,
    answers: [("2", "error"), ("3", "error")],
    bounds: [
      ("2", "error"),
      ("3 15", "-1e200 1e200"),
      ("3 30", "-1e200 1e200"),
      ("3", "error"),
      ("4 15", "4.00000000049999 4.00000000050001"),
      ("4", "error"),
    ],
  )
}
