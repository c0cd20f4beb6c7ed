// Which inputs a search generates, and where it steers.
import server/scenarios { CommandResult, run_command }
import ../main { expect_report, with_tool }

test "each seed has its own inputs, and gives them every time" with scenarios {
  with_tool(() => {
    command = "-c weak -r ref -j 1 --from 7 --to 7.9 -n 4"
    seeds = [1, 2, 3, 0, -1, 257, 1 + (1 << 32), Int.max_value(), Int.min_value()]
    reports = seeds.map(seed => run_command("{command} --seed {seed}").stdout)
    expect reports.all(report => report.starts_with("4 inputs: 0 right, 4 wrong,"))
    expect Set.of(reports).size == seeds.size
    expect run_command(command).stdout == reports[0]
    expect run_command("{command} --seed 2").stdout == reports[1]
  })
}

// The weak spot has 1,000 of the 54,001 inputs, so 600 blind picks would hit it about 6 times.
test "the hunt closes in on a weak spot, in the same way however many copies run" with scenarios {
  with_tool(() => {
    command = "-c weak -r ref in --digits 4 --from 0.001 --to 1000 -n 600 --top 600"
    alone = run_command("{command} -j 1")
    expect alone.stdout.lines().count(line => line.starts_with("    2  7.")) > 50
    expect run_command("{command} -j 5") == alone
  })
}

// At no places, the weak spot's answers all show as a correct 0. Blind picks would hit it about 4
// times, but it begins at the listed 7.
test "worn guard digits steer the hunt before any result is wrong" with scenarios {
  with_tool(() => {
    expect run_command(
      "-c weak -r ref in -j 1 --digits 4 --places 0 --from 3 --to 9000 -n 300"
    ).exit_code == 0
    expect Exec.stdin_of(0).count(" 7.") > 20
  })
}

test "a search keeps within the exponents, but listed inputs needn't" with scenarios {
  stdout = "57 inputs: 57 right (2 out of range), 0 wrong, 0 undecided, 0 unchecked\n"
  expect_report(
    "--digits 1 --min-exponent -1 --max-exponent 1 --from -500 --to 500",
    inputs: "300 0.05 7.0",
    exit_code: 0,
    stdout: stdout,
  )
}

test "a search from zero reaches down to --min-exponent" with scenarios {
  stdout = """
    83 inputs: 82 right, 1 wrong, 0 undecided, 0 unchecked

    Wrong, by units in the last place (the worst 1 of 1)
    units  input  shown  correct
        3  3e-9   0      3e-9

    """
  expect_report(
    "--digits 1 --min-exponent -9 --from 0 --to 1",
    inputs: "",
    exit_code: 1,
    stdout: stdout,
    answers: [("3e-9", "0")],
  )
}

test "a search across zero gives the smallest inputs all of their digits" with scenarios {
  stdout = """
    1,443 inputs: 1,442 right, 1 wrong, 0 undecided, 0 unchecked

    Wrong, by units in the last place (the worst 1 of 1)
    units  input    shown    correct
        2  -1.1e-8  -1.3e-8  -1.1e-8

    """
  expect_report(
    "--digits 2 --min-exponent -8 --from -1 --to 1 -n 2000",
    inputs: "",
    exit_code: 1,
    stdout: stdout,
    answers: [("-1.1e-8", "-1.3e-8")],
  )
}

test "without --min-exponent, a search stops short of zero" with scenarios {
  expect_report(
    "--digits 1 --max-exponent 9 --from 0 --to 1",
    inputs: "",
    exit_code: 0,
    stdout: "20 inputs: 20 right, 0 wrong, 0 undecided, 0 unchecked\n",
    answers: [("3e-9", "0")],
  )
}

test "the default count finds a square that underflows too soon" with scenarios {
  range = each("--from 0 --to 1", "--from -9e99 --to 9e99")
  with_tool(() => {
    expect run_command("-c flushing_square -r square --min-exponent -99 {range}").exit_code == 1
  })
}

// Only the two inputs at the edge are right, so nothing else can lead the search there.
test "false and missing errors lead a search to where overflow begins" with scenarios {
  with_tool(() => {
    command = "-c backward_cliff -r cliff --max-exponent 99 --from 1e9 --to 9e9 -n 5000 --top 0"
    stdout = "5,000 inputs: 2 right (1 out of range), 4,998 wrong, 0 undecided, 0 unchecked\n"
    expect run_command(command) == CommandResult { exit_code: 1, stdout }
  })
}
