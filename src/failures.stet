// Which of the helpers' failures count against a run: the calculator's, unless they leave an input
// unchecked, which the report shows already.
import ./conversation { Conversation }
import ./protocol { Role }

// Why a copy of a helper is out of service.
pub type Loss =
  | dismissed  // It was late, sent a bad reply or spoke out of turn.
  | crashed    // It was killed, or exited with another code than 0.
  | quit       // It exited with code 0, which is no failure.

// Copies are known by their keys. A copy's first failure is its last, so none is counted twice.
pub type Failures {
  pub readonly counted: Set<Int> = Set(),
  // For each trial whose question has gone to a fresh copy, the copy that failed on it. A trial has
  // only one question at a time.
  pending: Map<Size, Int> = Map(),
}

pub fn Failures.new() -> Failures { Failures {} }

// A failure between questions counts at once. Any other counts once a fresh copy has answered.
pub fn Failures.note_loss(edit self, key: Int, role: Role, conversation: Conversation, loss: Loss) {
  may_count = role is :calculator and loss is not :quit
  match conversation.job {
    none => if may_count { @counted.add(key) }
    // The input is left unchecked, so this failure doesn't count, and nor does one that led to it.
    some(job) if conversation.is_first_question() => _ = @pending.swap_remove(job.trial)
    some(job) => if may_count { @pending[job.trial] = key }
  }
}

pub fn Failures.note_answer(edit self, trial: Size) {
  if @pending.swap_remove(trial) is some(key) { @counted.add(key) }
}
