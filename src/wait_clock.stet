// The clock that the helpers' time limits go by. It runs only while this program waits for them,
// since nothing is written or read while it's busy or suspended. Nothing announces a pause, so it
// waits in short slices, and takes one that overruns for a pause.
import tasks

// A slice has overrun once it takes more than this many times as long as it should. A shorter pause
// can't be told from waking late, and counts in full.
const overrun_factor = 2

// With this many, a pause that goes unnoticed takes at most a fifth of a helper's time.
const slices_per_timeout = 10

// However long the timeout is, a pause of over twice this is noticed.
const longest_slice = 20ms

// However short the timeout is, a slice has to be a real wait.
const shortest_slice = 1ms

// A pause counts as a little time, so that a hang times out even on a machine that's always late.
const pause_cost = 1ms

pub type WaitClock {
  pub readonly timeout: Duration,  // for one reply
  pub readonly now: Duration = 0s,
}

pub fn WaitClock.new(timeout: Duration) -> WaitClock { WaitClock { timeout } }

// The deadline of a question that's sent now.
pub fn WaitClock.new_deadline(self) -> Duration { @now + @timeout }

pub fn WaitClock.has_reached(self, deadline: Duration) -> Bool { deadline <= @now }

// Runs the clock during `wait`. If there's a deadline, that's cut short then, or after a slice.
pub fn WaitClock.run_during(edit self, deadline: Duration?, wait: fn()) {
  claim @now <= old @now + overrun_factor * longest_slice
  claim before time_of_wait(limit, _) {
    if deadline is some(due) { limit <= due - old @now }
  }

  slice = (@timeout / slices_per_timeout).clamp(shortest_slice, longest_slice)
  patience = if deadline is some(due) { min(slice, due - @now) } else { forever }
  elapsed = time_of_wait(patience, wait)
  @now += if elapsed <= overrun_factor * slice { elapsed } else { pause_cost }
}

// Cuts `wait` short after `limit`, and returns how long it really took.
fn time_of_wait(limit: Duration, wait: fn()) -> Duration {
  began = Clock.monotonic()
  tasks.limit_waits(limit, wait)
  Clock.monotonic() - began
}
