// The options' defaults and limits, and the command lines that are refused.
import exec { Script }
import server/scenarios { CommandResult, run_command }
import ../main { with_tool }

test "the defaults are 1,000 inputs, 10 digits, 20 errors and 4 copies" with scenarios {
  with_tool(() => {
    lines = run_command("-c weak -r ref --from 7 --to 7.9").stdout.lines().map(line => "{line}")
    expect lines[2] == "Wrong, by units in the last place (the worst 20 of 1,000)"
    expect lines[4].starts_with("2000000  7.")
    expect Exec.calls.count(words => words[0] == "weak") == 4
    expect Exec.calls.count(words => words[0] == "ref") == 4
  })
}

test "by default, a reply may take 10s, and doubt lasts up to 1,000 digits" with scenarios {
  with_tool(() => {
    Exec.register("stuck", Script { steps: [:sleep(1h)] })
    expect run_command("-c stuck -r ref in").stdout.ends_with("didn't reply within 10s\n")
    expect run_command("-c good -r loose --digits 4 -", input: "6.4").stdout
      .contains("\nUndecided at 1,000 digits\n")
  })
}

test "a command is split as a shell would, and started only when it's needed" with scenarios {
  with_tool(() => {
    _ = run_command(`-c 'crashing a "b c" $HOME ; *' -r ref -`, input: "7")
    expect Exec.calls == [["crashing", "a", "b c", "$HOME", ";", "*"]]
  })
}

fn refusal(message: Str) -> CommandResult {
  CommandResult { exit_code: 2, stderr: "lastdigit: {message}\n" }
}

test "a run that can't begin exits with 2" with scenarios {
  with_tool(() => {
    Exec.register("absent", Script { runnable: false })
    expect run_command("-c good -r absent in")
      == refusal("can't start the reference: absent isn't a program that can be run")
    expect run_command("-c good -r ref x") == refusal("\"x\": no such file or folder")
    expect run_command("-c good -r ref -", input: "1\none")
      == refusal("-: line 2 isn't a decimal number")
    expect run_command("-c good -r ref --from 2 --to 1")
      == refusal("there's no 10-digit number from 2 up to 1")
    for range in ["", "--from 1", "--to 1", "--from one --to 2"] {
      expect run_command("-c good -r ref {range}").exit_code == 2
    }

    for options in ["-c ''", "-c \"'a\"", "--digits 0", "--max-digits 9", "--timeout 0s", "-j 0"] {
      expect run_command("-c good -r ref in {options}").exit_code == 2
    }
  })
}

test "exponents are refused beyond their limits, or if they leave a range no input" with scenarios {
  with_tool(() => {
    expect run_command("-c good -r ref --max-exponent 99 --from 1e100 --to 1e101 -")
      == refusal("there's no 10-digit number from 1e100 up to 1e101 within the display's exponents")
    for (options, exit_code) in [
      ("--min-exponent 0 --max-exponent 0 --overflow error", 0),
      ("--min-exponent -99999 --max-exponent 99999", 0),
      ("--min-exponent 1", 2),
      ("--min-exponent -100000", 2),
      ("--max-exponent -1", 2),
      ("--max-exponent 100000", 2),
      ("--overflow error", 2),
      ("--overflow largest --min-exponent -9", 2),
      ("--overflow zero --max-exponent 9", 2),
    ] {
      expect run_command("-c good -r ref in {options}").exit_code == exit_code
    }
  })
}

test "a tolerance has to be a whole number from 0 to 1,000,000" with scenarios {
  with_tool(() => {
    for value in ["1000001", "-1", "1.5", "one", "''", "18446744073709551617"] {
      result = run_command("-c good -r ref in --tolerance {value}")
      expect result.exit_code == 2 and result.stdout == "" and result.stderr.contains("tolerance")
    }
  })
}
