// The helper programs that the user named: how a copy is started, and how its end is described.
import exec
import ./protocol { Role }

pub type Words = List<Text> where it.size > 0

pub data Helpers {
  calculator: Words,
  reference: Words,
  copies: Int,        // of each
  timeout: Duration,  // for one reply
} where copies >= 1

pub data CannotStart { role: Role, reason: Text }

pub fn Helpers.start(self, role: Role) -> exec.StartResult {
  words = match role {
    :calculator => @calculator
    :reference => @reference
  }

  options = exec.Start {
    input: :pipe,
    output: :pipe,
    error: :inherit,
    // The terminal's Ctrl-C doesn't reach a tree, and whatever a helper starts ends with it.
    group: :tree(0s),
    input_permit: exec.any_input(),
  }

  command = exec.any_program(words[0], words[1..])
  var started = exec.start(command, options)

  // A start has a time limit of its own, which runs on while this program is suspended.
  if started is :failed(:busy) { started = exec.start(command, options) }
  match started {
    :started(_) => {}
    :not_runnable => fail CannotStart { role, reason: "{words[0]} isn't a program that can be run" }
    :failed(cause) => fail CannotStart { role, reason: "{words[0]}: {cause}" }
  }

  started
}

// The text completes "the calculator ...".
pub fn describe_exit(status: exec.ExitStatus) -> Text {
  match status {
    :exited(code) => "exited with code {code}"
    :killed(signal) => "was killed by signal {signal}"
    :needs_terminal => "tried to use the terminal"
    :not_runnable | :too_large | :timed_out | :canceled | :failed(_) => "was lost: {status}"
  }
}
