// The running copies of the helpers: handing them questions, and replacing those that fail.
import children { Children }
import exec
import io
import tasks
import ./backlog { Backlog }
import ./conversation { Conversation, Job, Paired, Query }
import ./failures { Failures, Loss }
import ./helpers { Helpers, describe_exit }
import ./protocol { Request, Role }
import ./wait_clock { WaitClock }

// How long a helper gets to exit by itself once its input is closed, or after SIGTERM.
const grace = 1s

// README.md promises that no more of a suspended wait counts. It's two of the clock's longest
// slices, but is written out so that a change to those can't quietly loosen the claims.
const longest_counted_wait = 40ms

type Worker {
  role: Role,
  conversation: Conversation,
  deadline: Duration = 0s,  // The open question is overdue once the clock reaches this.
}

pub type Pool {
  helpers: Helpers,
  clock: WaitClock,
  processes: Children<Int>,
  workers: Map<Int, Worker> = Map(),  // These have the same keys as the processes.
  backlog: Backlog = Backlog(),
  pub readonly failures: Failures = Failures(),
  last_key: Int = 0,
  // Tags are unique in the whole run, so even if a helper relays to a device that outlives it, a
  // late reply can't pass for the answer to a later question.
  last_tag: Int = 0,
}
  claim @clock.timeout == @helpers.timeout
  claim every key, _ in @workers { key <= @last_key }
  // A question goes only to the kind of helper that it's for.
  claim every _, worker in @workers {
    if worker.conversation.job is some(job) { job.request.question.role() == worker.role }
  }
  claim every method { @last_tag >= old @last_tag }
  claim every method {
    every key in old @failures.counted { @failures.counted.has(key) }
  }

pub fn Pool.new(take helpers: Helpers) -> Pool {
  claim every query: Query { result.owed(query) == 0 }

  Pool {
    clock: WaitClock(helpers.timeout),
    helpers,
    processes: Children<Int>.new(max_queued_bytes: 1 << 20),
  }
}

// How many replies to this query are still to come: it may be in the backlog, or with a worker.
pub spec fn Pool.owed(self, query: Query) -> Int {
  @backlog.count_of(query) + @workers.entry_list()
    .count(entry => entry.value.conversation.job is some(job) and job.is_for(query))
}

// Queues a question. `wait` will return exactly one reply to it.
pub fn Pool.ask(edit self, take query: Query) {
  claim every other: Query {
    @owed(other) == (old self).owed(other) + Int(other == old query)
  }

  @backlog.push(query)
}

// Sends what it can, and waits until something happens, a slice is over or the task is canceled.
// Returns the replies that came, if any.
pub fn Pool.wait(edit self) -> List<Paired> {
  // Whatever the helpers do, no query is lost, answered twice or changed, and no reply is made up.
  claim every query: Query {
    if succeeds {
      @owed(query) + result.count(paired => paired.job.is_for(query)) == (old self).owed(query)
    } else {
      @owed(query) == (old self).owed(query)
    }
  }

  // A helper is never believed once it has been told to stop. A time limit in `processes` would
  // stop it without its conversation knowing.
  claim never uses Children.stop except [Pool.dismiss]
  claim never uses Children.set_time_limit
  claim before Children<Int>.add(_, _, _, time_limit, _) { time_limit == forever }

  // No question is left open past its deadline.
  claim if succeeds {
    every _, worker in @workers {
      if worker.conversation.awaits_reply() { @clock.now < worker.deadline }
    }
  }

  // However long the program is suspended, a call uses up little of a helper's time.
  claim @clock.now <= old @clock.now + longest_counted_wait

  // Starting a process can fail, so that's all done before any reply is taken.
  @hand_out_retries()
  for role in Role.all { @hand_out(role) }
  @wait_for_events()

  var replies = List<Paired>()
  while @processes.next() is some(event) {
    reply = match take event {
      :output(key, bytes) => @on_output(key, bytes)
      :exited(key, result) => @on_exit(key, result.status)
      :error(_, _) | :writable(_) => none
    }

    if reply is some(paired) { replies.push(paired) }
  }

  // This comes last, so that a reply that has already arrived is never too late.
  @dismiss_overdue()
  replies
}

// Closes the helpers' input, and stops any that don't take the hint.
pub fn Pool.finish(edit self) {
  claim identical(@failures.counted, old @failures.counted)

  for key, _ in @workers {
    @processes.close(key)
    @processes.set_time_limit(key, grace)
  }

  while not @processes.is_empty() and not tasks.is_canceled() {
    @processes.wait()
    while @processes.next() is not none {}
  }

  @processes.stop_all()
}

fn Pool.wait_for_events(edit self) {
  claim @clock.now <= old @clock.now + longest_counted_wait

  // It never plans to wait past any open question's deadline.
  claim before WaitClock.run_during(_, deadline, _) {
    every _, worker in old @workers {
      if worker.conversation.awaits_reply() { deadline is some(due) and due <= worker.deadline }
    }
  }

  @clock.run_during(@nearest_deadline(), () => @processes.wait())
}

// Returns none if no question is open.
fn Pool.nearest_deadline(self) -> Duration? {
  var nearest: Duration? = none
  for _, worker in @workers {
    if worker.conversation.awaits_reply() {
      nearest = min(worker.deadline, nearest else worker.deadline)
    }
  }

  nearest
}

fn Pool.hand_out_retries(edit self) {
  claim every query: Query { @owed(query) == (old self).owed(query) }

  while @backlog.next_retry_role() is some(role) {
    fresh = @start(role)
    query = @backlog.pop_retry() else panic("it has one")
    @send(fresh, query)
  }
}

fn Pool.hand_out(edit self, role: Role) {
  claim every query: Query { @owed(query) == (old self).owed(query) }

  while @backlog.has_any_for(role) {
    key = @ready_worker(role) else return
    query = @backlog.pop(role) else panic("it has one")
    @send(key, query)
  }
}

spec fn Pool.has_idle(self, key: Int, role: Role) -> Bool {
  @workers.get(key) is some(worker) and worker.role == role and worker.conversation.is_ready()
}

// Finds an idle worker, or starts one if there's room.
fn Pool.ready_worker(edit self, role: Role) -> Int? {
  claim if succeeds and result is some(found) { @has_idle(found, role) }
  claim every query: Query { @owed(query) == (old self).owed(query) }

  for key, worker in @workers {
    if worker.role == role and worker.conversation.is_ready() { return key }
  }

  if @workers.count((_, worker) => worker.role == role) < @helpers.copies {
    @start(role)
  } else {
    none
  }
}

fn Pool.start(edit self, role: Role) -> Int {
  claim every query: Query { @owed(query) == (old self).owed(query) }

  started = @helpers.start(role)
  @last_key += 1
  if not @processes.add(@last_key, started, stop: exec.StopOptions { grace }) {
    panic("keys are never reused")
  }

  @workers[@last_key] = Worker { role, conversation: Conversation() }
  @last_key
}

fn Pool.send(edit self, key: Int, query: Query) {
  proved require @has_idle(key, query.question.role())
  claim every other: Query { @owed(other) == (old self).owed(other) + Int(other == query) }

  // The question goes to this worker's own process, with a tag that has never been used.
  claim @last_tag == old @last_tag + 1
  claim @workers.get(key) is some(asked)
    and asked.conversation.job is some(job)
    and job.request.tag == @last_tag
    and any Children<Int>.send(_, to, sent) returned _ { to == key and sent == job.request.line() }

  // It gets the whole time limit, and no other question's deadline moves.
  claim @workers.get(key) is some(asked) and asked.deadline == @clock.now + @helpers.timeout
  claim every other, worker in old @workers {
    other == key or @workers.get(other)?.deadline == worker.deadline
  }

  @last_tag += 1
  edit worker = @workers.get(key) else panic("the caller found this worker")
  request = Request { tag: @last_tag, question: query.question }
  line = worker.conversation.ask(Job { trial: query.trial, request })
  worker.deadline = @clock.new_deadline()

  // A process that doesn't take the line will exit or time out, and `on_exit` deals with both.
  _ = @processes.send(key, line)
}

fn Pool.on_output(edit self, key: Int, take bytes: List<u8>) -> Paired? {
  claim every query: Query {
    @owed(query) + Int(result is some(paired) and paired.job.is_for(query))
      == (old self).owed(query)
  }

  edit worker = @workers.get(key) else panic("a worker is kept until its process exits")
  if worker.conversation.complaint is not none { return none }  // It's being stopped already.

  paired = worker.conversation.hear(bytes)
  if paired is some(answered) { @failures.note_answer(answered.job.trial) }
  if worker.conversation.complaint is some(complaint) {
    if worker.conversation.job is none { warn_between_questions(worker.role, complaint) }
    @dismiss(key)
  }

  paired
}

fn Pool.dismiss_overdue(edit self) {
  claim every query: Query { @owed(query) == (old self).owed(query) }

  // It gives up on every question that has reached its own deadline, and on no other.
  claim every key, earlier in old @workers {
    @workers.get(key) is some(later)
      and later.conversation.awaits_reply()
        == (earlier.conversation.awaits_reply() and @clock.now < earlier.deadline)
  }

  keys = @workers.keys()
  for at, key in keys {
    invariant every other: Int { @workers.has(other) == (old @workers).has(other) }
    invariant every other, earlier in old @workers {
      @workers.get(other) is some(later)
        and later.deadline == earlier.deadline
        and later.conversation.awaits_reply()
          == (earlier.conversation.awaits_reply()
            and (@clock.now < earlier.deadline or not keys[..at].has(other)))
    }

    edit worker = @workers.get(key) else panic("a worker is kept until its process exits")
    if worker.conversation.awaits_reply() and @clock.has_reached(worker.deadline) {
      worker.conversation.give_up("didn't reply within {@helpers.timeout}")
      @dismiss(key)
    }
  }
}

fn Pool.dismiss(edit self, key: Int) {
  proved require @workers.get(key) is some(worker) and worker.conversation.complaint is not none
  claim before Children<Int>.stop(_, stopped) { stopped == key }

  // This can't wait for the process to exit, since the run may end first.
  dismissed = @workers.get(key) else panic("the caller found this worker")
  @failures.note_loss(key, dismissed.role, dismissed.conversation, :dismissed)
  @processes.stop(key)
}

fn Pool.on_exit(edit self, key: Int, status: exec.ExitStatus) -> Paired? {
  claim every query: Query {
    @owed(query) + Int(result is some(paired) and paired.job.is_for(query))
      == (old self).owed(query)
  }

  worker = @workers.swap_remove(key) else panic("a worker is kept until its process exits")
  complaint = worker.conversation.complaint else describe_exit(status)
  was_dismissed = worker.conversation.complaint is not none
  if not was_dismissed {
    loss: Loss = if status is :exited(0) { :quit } else { :crashed }
    @failures.note_loss(key, worker.role, worker.conversation, loss)
  }

  job = worker.conversation.job else {
    if not was_dismissed { warn_between_questions(worker.role, complaint) }
    return none
  }

  warning = "lastdigit: at {job.request.question.input()}, the {worker.role} {complaint}"
  if worker.conversation.is_first_question() {
    io.print_error(warning)
    return job.failed(complaint)
  }

  io.print_error("{warning} (asking a fresh copy)")
  @backlog.push_retry(job.query())
  none
}

fn warn_between_questions(role: Role, complaint: Str) {
  io.print_error("lastdigit: between questions, the {role} {complaint}")
}
