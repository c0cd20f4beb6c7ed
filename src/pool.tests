import exec { FakeExec, FakeStreams, Script, ScriptStep, Scripts }
import ./helpers { CannotStart }
import ./number { Number }
import ./protocol { Question, Reply }

with Exec, Scripts = FakeExec.new(), Net = FakeStreams.new()

// Says what the next calculator process does once it has read its first question.
fn next_calculator(steps: [ScriptStep], code: Int = 0) {
  var script = Script { code, steps: [:read_until("\n")] }
  script.steps.extend(steps)
  Exec.register_once("calc", script)
}

data Heard { trial: Size, reply: Reply }

fn Pool.hear(edit self) -> List<Heard> {
  @wait().map(paired => Heard { trial: paired.job.trial, reply: paired.reply })
}

fn new_pool(copies: Int = 1) -> Pool {
  Pool(Helpers { calculator: ["calc"], reference: ["ref"], copies, timeout: 5s })
}

// Asks about the inputs 100, 101 and so on.
fn Pool.ask_about(edit self, count: Size) {
  for trial in 0..count {
    @ask(Query { trial, question: :calculate(Number(100 + trial)) })
  }
}

// Returns the replies as they came.
fn replies_to(count: Size, copies: Int = 1) -> List<Heard> {
  var pool = new_pool(copies)
  pool.ask_about(count)

  var replies = List<Heard>()
  while replies.size < count { replies.append(pool.hear()) }
  pool.finish()
  replies
}

fn answered(trial: Size, answer: Int) -> Heard { Heard { trial, reply: :answer(Number(answer)) } }

test "replies that overtake each other keep their inputs" {
  next_calculator([:sleep(3s), :stdout("1 70\n"), :read_to_end])
  next_calculator([:stdout("2 71\n"), :read_until("3 102\n"), :stdout("3 72\n"), :read_to_end])
  expect replies_to(3, copies: 2) == [answered(1, 71), answered(2, 72), answered(0, 70)]
  expect Exec.calls.size == 2
}

test "a crash fails its own input, and half a number isn't an answer" {
  next_calculator([:stdout("1 7")], code: 9)
  next_calculator([:stdout("2 71\n"), :read_to_end])
  expect replies_to(2)
    == [Heard { trial: 0, reply: :failed("exited with code 9") }, answered(1, 71)]
}

test "a helper that hangs is replaced" {
  next_calculator([:sleep(1h), :stdout("1 70\n")])
  next_calculator([:stdout("2 71\n"), :read_to_end])
  expect replies_to(2)
    == [Heard { trial: 0, reply: :failed("didn't reply within 5s") }, answered(1, 71)]
}

test "an input isn't blamed for what a used process does" {
  trouble: ScriptStep = each(:sleep(1s), :sleep(1h), :stdout("1 70\n"))
  next_calculator([:stdout("1 70\n"), :read_until("\n"), trouble])
  next_calculator([:stdout("3 71\n"), :read_to_end])
  expect replies_to(2) == [answered(0, 70), answered(1, 71)]
  expect Exec.stdin_of(1) == "3 101\n"
}

test "a program that can't be run is a failure of the whole run" {
  Exec.register("calc", Script { runnable: false })
  expect replies_to(1) fails CannotStart { role: :calculator, .. }
}

fn Pool.next_replies(edit self) -> List<Heard> {
  loop {
    replies = @hear()
    if not replies.is_empty() { return replies }
  }
}

test "a helper may be idle for longer than the time limit" {
  (program, question) =
    each(("calc", Question.calculate(Number(1))), ("ref", Question.bound(Number(1), 15)))
  var script = Script {}
  for tag in [1, 2] {
    script.steps.extend([:read_until("\n"), :stdout("{tag} error\n")])
  }

  script.steps.push(:read_to_end)
  Exec.register(program, script)

  var pool = new_pool()
  for trial in 0..2 {
    pool.ask(Query { trial, question })
    expect pool.next_replies() == [Heard { trial, reply: :no_value }]
    _ = tasks.within(24h, () => pool.wait())
    expect Exec.signals.is_empty() and Exec.calls.size == 1
  }
}

test "each question gets the whole time limit, and no more" {
  next_calculator([
    :sleep(4.9s),
    :stdout("1 70\n"),
    :read_until("\n"),
    :sleep(4.9s),
    :stdout("2 71\n"),
    :read_until("\n"),
    :sleep(3s),
    :stdout("3 7"),
    :sleep(2.1s),
    :stdout("9\n"),
  ])
  next_calculator([:stdout("4 72\n"), :read_to_end])
  expect replies_to(3) == [answered(0, 70), answered(1, 71), answered(2, 72)]
}

test "nothing is believed from a helper that's being stopped" {
  steps: List<ScriptStep> = [
    :read_until("\n"),
    :stdout("1 nan\n"),
    :sleep(0.5s),
    :stdout("1 70\n"),
    :sleep(1h),
  ]
  Exec.register("calc", Script { steps, ignores_signals: true })
  expect replies_to(1) == [Heard { trial: 0, reply: :failed("sent an unreadable reply: \"nan\"") }]
}

test "what a helper says once it's stopped for being late isn't its answer" {
  steps: List<ScriptStep> = [:read_until("\n"), :sleep(5.5s), :stdout("1 69\n"), :sleep(1h)]
  Exec.register("calc", Script { steps, ignores_signals: true })
  expect replies_to(1) == [Heard { trial: 0, reply: :failed("didn't reply within 5s") }]
}

test "a helper isn't stopped because its reply was read late" {
  next_calculator([:stdout("1 70\n"), :read_to_end])
  next_calculator([:sleep(1s), :stdout("2 71\n"), :read_to_end])

  var pool = new_pool(copies: 2)
  pool.ask_about(2)
  expect pool.next_replies() == [answered(0, 70)]
  _ = tasks.sleep(1m)
  expect pool.next_replies() == [answered(1, 71)]
  expect Exec.signals.is_empty()
}

test "at the end, a helper gets a second to exit, and another after SIGTERM" {
  (lingers, ends_after, is_signaled) = each((0.9s, 0.9s, false), (1.9s, 1.9s, true), (1h, 2s, true))
  steps: List<ScriptStep> = [:read_until("\n"), :stdout("1 70\n"), :read_to_end, :sleep(lingers)]
  Exec.register("calc", Script { steps, ignores_signals: true })
  began = Clock.now()
  _ = replies_to(1)
  expect ends_after <= Clock.now() - began < ends_after + 50ms
  expect Exec.signals.has(:term) == is_signaled
}

test "a reply isn't lost when another copy can't be replaced at the same moment" {
  next_calculator([:sleep(3s), :stdout("1 70\n"), :read_to_end])
  next_calculator([:stdout("2 71\n"), :sleep(3s)], code: 9)
  Exec.register_once("calc", Script { runnable: false })

  var pool = new_pool(copies: 2)
  pool.ask_about(3)

  expect pool.next_replies() == [answered(1, 71)]

  _ = tasks.sleep(4s)  // The reply and the crash both come while the program is busy.
  expect pool.next_replies() == [answered(0, 70)]
  expect pool.next_replies() fails CannotStart { .. }
}

// A pause of the program and its helpers, just before the clock is read for this time.
data Pause { reading: u8, seconds: u16 }

shared type PausingClock { pauses: List<Pause>, readings: Size = 0 }

PausingClock is Clock {
  forward now, monotonic_micros

  fn monotonic(edit self) -> MonotonicTime {
    @readings += 1
    past = @pauses.filter(pause => pause.reading < @readings)
    Clock.monotonic() + 1s * past.sum(pause => Int(pause.seconds))
  }
}

test "pauses of any length, at any moments, change no reply and hide no hang" (
  pauses: List<Pause>,
) {
  next_calculator([
    :stdout("1 70\n"),
    :read_until("\n"),
    :sleep(4.5s),
    :stdout("3 72\n"),
    :read_to_end,
  ])
  next_calculator([:sleep(1000h)])
  with Clock = PausingClock { pauses } {
    expect replies_to(3, copies: 2) == [
      answered(0, 70),
      answered(2, 72),
      Heard { trial: 1, reply: :failed("didn't reply within 5s") },
    ]
  }
}

test "a start that times out, as one does in a long pause, blames no helper" {
  next_calculator([:stdout("1 70\n"), :read_to_end])
  Exec.spawn.answer_next(:timed_out)
  expect replies_to(1) == [answered(0, 70)]
}
