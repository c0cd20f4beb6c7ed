// Runs on inputs that the user lists.
import exec { Script }
import server/scenarios { CommandResult, run_command }
import ../main { expect_report, with_tool }

test "a comment ends at a CR, and hides no input after it" with scenarios {
  stdout = """
    3 inputs: 1 right, 2 wrong, 0 undecided, 0 unchecked

    Wrong, by units in the last place (the worst 2 of 2)
    units  input  shown  correct
        2  7      9      7
        1  8      9      8

    """
  with_tool(() => {
    expect run_command("-c nines -r identity --digits 1 -", input: "9 # nine\r8\r\n# seven\r\r7\n")
      == CommandResult { exit_code: 1, stdout }
  })
}

test "a listed input reaches both helpers and the report with every digit" with scenarios {
  input = "7.{"1234567890".repeat(12)}"
  with_tool(() => {
    Exec.register("calc", Script { steps: [:read_until("\n"), :stdout("1 5\n"), :read_to_end] })
    Exec.register("exact", Script { steps: [:read_until("\n"), :stdout("2 6 6\n"), :read_to_end] })
    expect run_command("-c calc -r exact --digits 1 -", input: input).stdout
      .ends_with("\n    1  {input}  5      6\n")
    expect Exec.stdin_of(0) == "1 {input}\n"
    expect Exec.stdin_of(1) == "2 {input} 6\n"
  })
}

test "generated inputs follow the listed ones" with scenarios {
  with_tool(() => {
    expect run_command("-c good -r ref in --from -5 --to 5 -n 40").stdout
      == "42 inputs: 41 right, 0 wrong, 0 undecided, 0 unchecked, 1 refused by both\n"
  })
}

test "a search skips a listed value, and that doesn't use up --count" with scenarios {
  stdout = """
    3 inputs: 0 right, 3 wrong, 0 undecided, 0 unchecked

    Wrong, by units in the last place (the worst 3 of 3)
    units  input  shown  correct
        3  6.0    9      6
        2  7      9      7
        1  8      9      8

    """
  with_tool(() => {
    expect run_command("-c nines -r identity --digits 1 --from 6 --to 8 -n 2 -", input: "60e-1\n")
      == CommandResult { exit_code: 1, stdout }
  })
}

test "listed inputs may repeat, and rule out only their exact values" with scenarios {
  with_tool(() => {
    command = "-c good -r ref --digits 1 --from 6 --to 8 -n 50 -"
    expect run_command(command, input: "8\n8.0\n7.04\n")
      == CommandResult { stdout: "5 inputs: 5 right, 0 wrong, 0 undecided, 0 unchecked\n" }
  })
}

test "a listed -0 is sent as 0" with scenarios {
  stdout = """
    1 input: 0 right, 1 wrong, 0 undecided, 0 unchecked

    Wrong, by units in the last place (the worst 1 of 1)
    units  input  shown   correct
        2  0      0.0200  0.00

    """
  expect_report("--digits 3", inputs: "-0", exit_code: 1, stdout: stdout, answers: [
    ("-0", "7"),
    ("0", "0.02"),
  ])
}
