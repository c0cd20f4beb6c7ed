// A whole run: the trials that are under way, and the loop that drives them.
part proofs/hunt

import tasks
import ./conversation { Paired, Query }
import ./findings { Findings, Tolerance }
import ./inputs { Inputs }
import ./pool { Pool }
import ./trial { Rules, Trial }

// How many trials are under way at once. They're recorded in the order that they began, and each
// record makes room for one new input. So neither the inputs nor the report depend on which helper
// happened to be quickest.
pub const window_size = 128

pub type Hunt {
  rules: Rules,
  inputs: Inputs,
  window: Deque<Trial> = Deque(),
  window_start: Size = 0,  // the position in the run of the window's first trial
  pub readonly findings: Findings,
}
  // The window holds the latest inputs, each once and just as it was given.
  claim @window_start + @window.size == @inputs.given.size
  claim every index, trial in @window { @inputs.given.get(@window_start + index) == trial.input }

pub spec fn Hunt.inputs_tried(self) -> Int { @inputs.given.size }

spec fn Hunt.under_way(self) -> Int { @window.items().count(trial => trial.stage is not :done(_)) }

spec fn Hunt.awaits(self, query: Query) -> Bool {
  @window.items().get(query.trial - @window_start) is some(trial) and trial.asks(query.question)
}

// The pool owes one reply to each unfinished trial, for the question that it's asking, and no
// others.
pub spec fn Hunt.agrees_with(self, pool: Pool) -> Bool {
  every query: Query { pool.owed(query) == Int(@awaits(query)) }
}

pub spec fn Hunt.is_new(self) -> Bool {
  @inputs_tried() == 0 and @findings.total() == 0 and @findings.failures == 0
}

pub fn Hunt.new(rules: Rules, take inputs: Inputs, tolerance: Tolerance) -> Hunt {
  proved require inputs.given.is_empty()

  Hunt { rules, inputs, findings: Findings(tolerance) }
}

// Checks inputs until there are none left, or the task is canceled.
pub fn Hunt.run(edit self, edit pool: Pool) {
  proved require @agrees_with(pool), @findings.total() == @window_start
  claim @findings.total() == @window_start
  claim @agrees_with(pool)  // However the run ends, each reply that was read has been delivered.
  claim if succeeds and is_interrupted never returned true {
    @window.is_empty() and Inputs.next returned none
  }

  @fill_window(edit pool)
  while not @window.is_empty() and not is_interrupted() {
    invariant @window.size >= window_size or Inputs.next returned none
    invariant @agrees_with(pool)

    replies = pool.wait()
    for at, paired in replies {
      invariant every query: Query {
        pool.owed(query) + replies[at..].count(left => left.job.is_for(query))
          == Int(@awaits(query))
      }

      @deliver(paired, edit pool)
    }

    while @record_oldest() {
      invariant @window.size >= window_size or Inputs.next returned none
      invariant @agrees_with(pool)

      @fill_window(edit pool)
    }
  }
}

// A claim can name this, but not the function that it calls.
fn is_interrupted() -> Bool { tasks.is_canceled() }

// Records the calculator's failures, and the trials that finished behind a slow one. Returns how
// many trials never finished.
pub fn Hunt.close(edit self, pool: Pool) -> Int {
  claim @findings.failures == old @findings.failures + pool.failures.counted.size
  claim result == (old self).under_way()
  claim @findings.total() + result == (old @findings).total() + old @window.size
  claim before Findings.record(_, input, outcome) {
    any trial in old @window { trial.input == input and trial.stage == :done(outcome) }
  }

  var unfinished = 0
  while @window.pop_front() is some(trial) {
    invariant @findings.total() + unfinished + @window.size
      == (old @findings).total() + old @window.size

    @window_start += 1
    if trial.stage is :done(outcome) {
      @findings.record(trial.input, outcome)
    } else {
      unfinished += 1
    }
  }

  @findings.record_failures(pool.failures.counted.size)
  unfinished
}

fn Hunt.fill_window(edit self, edit pool: Pool) {
  proved require @agrees_with(pool)
  claim @agrees_with(pool)
  claim @window.size >= window_size or Inputs.next returned none

  while @window.size < window_size and @inputs.next() is some(input) {
    invariant @agrees_with(pool)

    @window.push_back(Trial(input))
    @ask(@window.size - 1, edit pool)
  }
}

fn Hunt.deliver(edit self, paired: Paired, edit pool: Pool) {
  proved require @awaits(paired.job.query())

  // A trial is only given the reply to the question that it's asking, about its own input.
  claim before Trial.advance(trial, reply, rules) {
    trial.asks(paired.job.request.question) and reply == paired.reply and rules == old @rules
  }

  claim every query: Query {
    pool.owed(query) - Int(@awaits(query))
      == (old pool).owed(query) - Int((old self).awaits(query)) + Int(paired.job.is_for(query))
  }

  index = paired.job.trial - @window_start
  @window[index].advance(paired.reply, @rules)
  @ask(index, edit pool)
}

fn Hunt.ask(self, index: Int, edit pool: Pool) {
  if @window[index].question() is some(question) {
    pool.ask(Query { trial: @window_start + index, question })
  }
}

// Returns false unless the oldest trial is done.
fn Hunt.record_oldest(edit self) -> Bool {
  claim @window_start == old @window_start + Int(result)
  claim @findings.total() == (old @findings).total() + Int(result)
  claim before Findings.record(_, input, outcome) {
    (old @window).first() is some(oldest)
      and oldest.input == input
      and oldest.stage == :done(outcome)
  }

  claim every query: Query { @awaits(query) == (old self).awaits(query) }

  trial = @window.first() else return false
  :done(outcome) = trial.stage else return false
  @findings.record(trial.input, outcome)
  @inputs.learn(trial.input, outcome, @rules.display)
  _ = @window.pop_front()
  @window_start += 1
  true
}
