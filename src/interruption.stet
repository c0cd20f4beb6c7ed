// Stopping work at a signal, without ever cutting off what it does afterward.
import sockets { Signals }
import tasks
import unix { SignalKind }

// Runs `work`, cancels it at SIGINT, SIGTERM or SIGHUP, and returns the first of those that came.
// `sockets.until_signal` won't do, since a second Ctrl-C kills the program, as does its time limit.
pub fn until_interrupted(work: fn() -> u8) -> (u8, SignalKind?) {
  sockets.receive_signals(heeded_signals(), signals => {
    (exit_code, received) = tasks.race(work, () => signals.next())
    (exit_code, received else signals.next(wait: 0s))
  })
}

// Leaves out any that were ignored at the start, as Ctrl-C is in a script's background job.
fn heeded_signals() -> List<SignalKind> {
  wanted: List<SignalKind> = [:int, :term, :hup]

  // This only asks. With no grace period, a signal that comes now ends the program as usual.
  :held(level, heeded) = Signals.catch(wanted, mutes: false, ms: 0) else return wanted
  _ = Signals.release(level, failed: false)
  heeded
}
