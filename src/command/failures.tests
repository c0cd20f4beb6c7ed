// Runs in which the helpers crash, are late or talk nonsense.
import exec { Script }
import server/scenarios { CommandResult, run_command }
import ../fakes { Fault, Turn }
import ../main { failures_in, with_helpers, with_tool }

test "a crash costs only its own input" with scenarios {
  with_tool(() => {
    result = run_command("-c crashing -r ref -j 1 -", input: "3\n7\n9\n")
    expect result.exit_code == 3
    expect result.stdout == """
      3 inputs: 2 right, 0 wrong, 0 undecided, 1 unchecked

      Unchecked
      input  reason
      7      the calculator exited with code 9

      """
    expect result.stderr == """
      lastdigit: at 7, the calculator exited with code 9 (asking a fresh copy)
      lastdigit: at 7, the calculator exited with code 9

      """
  })
}

test "each kind of bad reply leaves its own input unchecked" with scenarios {
  stdout = """
    5 inputs: 2 right, 0 wrong, 0 undecided, 3 unchecked

    Unchecked
    input  reason
    2      the calculator didn't begin its reply with the question's tag: "0 2"
    3      the calculator sent an unreadable reply: "nan"
    4      the reference sent a lower bound above its upper bound: "5 3"

    """
  with_helpers(
    name => fakes.look_up(if name == "ref" { [("4", "5 3")] } else { [("3", "nan")] }),
    () => {
      Exec.register_once("calc", Script {
        steps: [:read_until("\n"), :stdout("0 2\n"), :read_to_end],
      })

      result = run_command("-c calc -r ref -j 1 -", input: "2\n1\n3\n4\n5\n")
      expect (result.exit_code, result.stdout) == (3, stdout)
    },
  )
}

test "whatever fails, a good calculator is never called wrong" with scenarios {
  with_tool(() => {
    result = simulate(() => run_command("-c good -r ref -j 2 --from 2 --to 9 -n 5"))
    expect result.stdout == "" or result.stdout.contains(" right, 0 wrong, 0 undecided, ")
    if result.exit_code == 0 { expect result.stdout.starts_with("5 inputs: 5 right,") }
  })
}

test "helpers that all misbehave at once never move a reply to another input" with scenarios {
  with_tool(() => {
    report = simulate(
      only: [],
      () => run_command("-c unruly_good -r unruly_ref -j 3 --timeout 0.3s --from 2 --to 9 -n 30"),
    ).stdout
    expect report.starts_with("30 inputs: ") and report.contains(" right, 0 wrong, 0 undecided, ")
    expect not report.contains(" 0 right")
  })
}

type Turns = List<Turn> where 1 <= it.size <= 6

// The reference has the same faults as the calculator, and none of those count.
test "a calculator's failures are counted once each, and then the run doesn't pass" (
  turns: Turns,
  last_fault: Fault?,
) with scenarios {
  var right = 0, unchecked = 0, failures = 0, is_used = false
  for turn in turns {
    if turn.fault is not none and turn.even_if_fresh {
      unchecked += 1
      is_used = false
    } else {
      if not turn.refuses { right += 1 }
      if is_used and turn.fault is some(fault) and fault != :quit { failures += 1 }
      if turn.chatters { failures += 1 }
      is_used = not turn.chatters
    }
  }

  if is_used and last_fault is some(:crash | :garble | :wrong_tag) { failures += 1 }

  input = List.filled_by(turns.size, index => "{index}").join("\n")
  with_helpers(
    name => fakes.act(name, turns, last_fault),
    () => {
      result = run_command("-c calc -r ref -j 1 -", input: input)
      expect result.stdout.contains(": {right} right, 0 wrong, 0 undecided, {unchecked} unchecked")
      expect failures_in(result.stdout) == failures
      expect result.exit_code == if right > 0 and unchecked + failures == 0 { 0 } else { 3 }
    },
  )
}

test "when copies fail at once, the count agrees with the warnings" with scenarios {
  with_tool(() => {
    result = simulate(
      only: [],
      () => run_command("-c unruly_good -r unruly_ref -j 3 --timeout 0.3s --from 2 --to 9 -n 30"),
    )
    warnings = result.stderr.lines().filter(line => line.contains(", the calculator "))
    between = warnings.count(line => line.starts_with("lastdigit: between questions,"))

    // A second warning about an input means that the fresh copy failed too.
    places = warnings.map(line => line.cut(',').0)
    answered = warnings.count(
      line => line.ends_with("(asking a fresh copy)")
        and places.count(place => place == line.cut(',').0) == 1
    )
    expect failures_in(result.stdout) == between + answered
  })
}

test "a failure between questions counts, even if the run ends before that copy does"
    with scenarios {
  ignores_signals = each(false, true)
  stdout = """
    1 input: 1 right, 0 wrong, 0 undecided, 0 unchecked
    The calculator also failed 1 time, and was replaced.

    """
  with_tool(() => {
    Exec.register("chatty", Script {
      steps: [:read_until("\n"), :stdout("1 0.5\nhello\n"), :read_to_end],
      ignores_signals,
    })

    expect run_command("-c chatty -r ref -", input: "2") == CommandResult {
      exit_code: 3,
      stdout,
      stderr: "lastdigit: between questions, the calculator spoke out of turn: \"hello\"\n",
    }
  })
}

test "a crash after the helpers' input closes isn't counted" with scenarios {
  with_tool(() => {
    Exec.register("calc", Script {
      code: 9,
      steps: [:read_until("\n"), :stdout("1 2\n"), :read_to_end],
    })

    expect run_command("-c calc -r identity -", input: "2")
      == CommandResult { stdout: "1 input: 1 right, 0 wrong, 0 undecided, 0 unchecked\n" }
  })
}

type Pace = quick | slow | just_in_time | just_late | very_late
type Paces = List<Pace> where 3 <= it.size <= 8
type FewCopies = Int where 1 <= it <= 4

table delay_of(pace: Pace) -> Duration {
  :quick        => 0.3s
  :slow         => 1.7s
  :just_in_time => 2.95s
  :just_late    => 3.05s
  :very_late    => 4s
}

test "each question has its own time limit, whatever the other copies are doing" (
  paces: Paces,
  copies: FewCopies,
) with scenarios {
  (slow, role) = each(("calc", "calculator"), ("ref", "reference"))
  delays = paces.map(pace => delay_of(pace))
  inputs = List.filled_by(paces.size, index => index)
  late = inputs.filter(input => delays[input] > 3s)
  var report = "{inputs.size} inputs: {inputs.size - late.size} right, 0 wrong, 0 undecided, {late.size} unchecked\n"
  if not late.is_empty() { report.add("\nUnchecked\ninput  reason\n") }
  for input in late {
    report.add("{input}      the {role} didn't reply within 3s\n")
  }

  with_helpers(
    name => fakes.dawdle(name, slow, delays),
    () => {
      file = inputs.map(input => "{input}").join("\n")
      result = run_command("-c calc -r ref -j {copies} --timeout 3s -", input: file)
      expect result.stdout == report

      // A fresh copy would hide from the report that a reference was stopped too soon.
      for input in inputs {
        expect result.stderr.contains(" at {input},") == late.has(input)
      }
    },
  )
}
