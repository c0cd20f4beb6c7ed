// Runs that end early, by a signal or a helper that can't be started.
import exec { Script }
import tasks
import unix { SignalKind }
import server/scenarios { CommandResult, run_command, start_command }
import ../main { failures_in, with_tool }

// A calculator that gives one wrong answer, hangs, and takes a second to stop.
fn stuck_calculator() -> Script {
  Script { steps: [:read_until("\n"), :stdout("1 0.35\n"), :sleep(1000h)], ignores_signals: true }
}

// The report of a run at two digits that got 0.35 for 1 / 3, and never got 1 / 7.
const stopped_report = """
  1 input: 0 right, 1 wrong, 0 undecided, 0 unchecked

  Wrong, by units in the last place (the worst 1 of 1)
  units  input  shown  correct
      2  3      0.35   0.33

  Stopped early, with 1 more input under way.

  """

test "Ctrl-C reports what has been found, even behind a stuck input" with scenarios {
  with_tool(() => {
    Exec.register_once("stuck", Script { steps: [:sleep(1h)] })
    Exec.register_once("stuck", Script { steps: [:read_until("\n"), :stdout("2 5\n"), :sleep(1h)] })
    process = start_command("-c stuck -r ref in")
    _ = tasks.sleep(5s)
    process.signal(:int)
    expect process.wait_for_exit(4s) == 130
    expect process.stdout().starts_with("1 input: 0 right, 1 wrong,")
    expect process.stdout().ends_with("\nStopped early, with 1 more input under way.\n")
  })
}

// Computing takes no simulated time, so a pause stands in for a long ranking.
test "after Ctrl-C, the report may take over a minute" with scenarios {
  with_tool(() => {
    Exec.register("stuck", stuck_calculator())
    process = start_command("-c stuck -r ref in -j 1 --digits 2")
    _ = tasks.sleep(1s)
    process.signal(:int)
    _ = tasks.sleep(0.1s)
    process.signal(:stop)
    _ = tasks.sleep(2m)
    process.signal(:cont)
    expect process.wait_for_exit(4s) == 130
    expect process.stdout() == stopped_report
  })
}

table Interrupt | signal: SignalKind {
  int           | :int
  term          | :term
  hup           | :hup
}

type Hindrance = signal(Interrupt) | pause(minutes: u8)
type Hindrances = List<Hindrance> where it.size <= 3

test "an interrupted run reports all it found, whatever follows the signal" (
  first: Interrupt,
  hindrances: Hindrances,
) with scenarios {
  with_tool(() => {
    Exec.register("stuck", stuck_calculator())
    process = start_command("-c stuck -r ref in -j 1 --digits 2")
    _ = tasks.sleep(1s)
    process.signal(first.signal)
    for hindrance in hindrances {
      _ = tasks.sleep(0.25s)
      match hindrance {
        :signal(next) => process.signal(next.signal)
        :pause(minutes) => {
          process.signal(:stop)
          _ = tasks.sleep(1m * minutes)
          process.signal(:cont)
        }
      }
    }

    exit_code = process.wait_for_exit(4s)
    expect (process.stdout(), process.stderr()) == (stopped_report, "")
    expect exit_code == Int(first.signal.exit_code())
  })
}

test "after Ctrl-C, a failure counts only if its fresh copy had answered" with scenarios {
  (delay, failures) = each((1s, 1), (1h, 0))
  with_tool(() => {
    Exec.register_once("calc", Script {
      code: 9,
      steps: [:read_until("\n"), :stdout("1 5\n"), :read_until("\n")],
    })

    Exec.register_once("calc", Script {
      steps: [:read_until("\n"), :sleep(delay), :stdout("4 5\n"), :read_to_end],
    })

    Exec.register("stuck", Script { steps: [:sleep(1h)] })
    process = start_command("-c calc -r stuck -j 1 in")
    _ = tasks.sleep(5s)
    process.signal(:int)
    expect process.wait_for_exit(4s) == 130
    expect failures_in(process.stdout()) == failures
  })
}

test "a helper that can't be started again doesn't lose what was found" with scenarios {
  stderr = """
    lastdigit: at 7, the calculator exited with code 9 (asking a fresh copy)
    lastdigit: can't start the calculator: once isn't a program that can be run

    """
  with_tool(() => {
    Exec.register_once("once", Script {
      code: 9,
      steps: [:read_until("\n"), :stdout("1 0.35\n"), :sleep(3s)],
    })

    Exec.register_once("once", Script { runnable: false })
    expect run_command("-c once -r ref in -j 1 --digits 2")
      == CommandResult { exit_code: 2, stdout: stopped_report, stderr }
  })
}
