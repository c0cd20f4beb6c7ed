// A whole run: the trials that are under way, and the loop that drives them.
import tasks
import ./conversation { Paired, Query }
import ./findings { Findings }
import ./inputs { Inputs }
import ./pool { Pool }
import ./trial { Rules, Trial }

// How many trials are under way at once. They're recorded in the order that they began, and each
// record makes room for one new input. So neither the inputs nor the report depend on which helper
// happened to be quickest.
pub const window_size = 128

pub type Hunt {
  rules: Rules,
  inputs: Inputs,
  window: Deque<Trial> = Deque(),
  window_start: Size = 0,  // the position in the run of the window's first trial
  pub readonly findings: Findings = Findings(),
}

pub fn Hunt.new(rules: Rules, take inputs: Inputs) -> Hunt { Hunt { rules, inputs } }

// Checks inputs until there are none left, or the task is canceled.
pub fn Hunt.run(edit self, edit pool: Pool) {
  @fill_window(edit pool)
  while not @window.is_empty() and not tasks.is_canceled() {
    for paired in pool.wait() { @deliver(paired, edit pool) }
    while @record_oldest() { @fill_window(edit pool) }
  }
}

// Records the trials that finished behind a slow one, and returns how many never finished.
pub fn Hunt.close(edit self) -> Int {
  var unfinished = 0
  while @window.pop_front() is some(trial) {
    if trial.stage is :done(outcome) {
      @findings.record(trial.input, outcome)
    } else {
      unfinished += 1
    }
  }

  unfinished
}

fn Hunt.fill_window(edit self, edit pool: Pool) {
  while @window.size < window_size and @inputs.next() is some(input) {
    @window.push_back(Trial { input })
    @ask(@window.size - 1, edit pool)
  }
}

fn Hunt.deliver(edit self, paired: Paired, edit pool: Pool) {
  index = paired.job.trial - @window_start
  @window[index].advance(paired.reply, @rules)
  @ask(index, edit pool)
}

fn Hunt.ask(self, index: Int, edit pool: Pool) {
  if @window[index].question() is some(question) {
    pool.ask(Query { trial: @window_start + index, question })
  }
}

// Returns false unless the oldest trial is done.
fn Hunt.record_oldest(edit self) -> Bool {
  trial = @window.first() else return false
  :done(outcome) = trial.stage else return false
  @findings.record(trial.input, outcome)
  if outcome is :right(settled) | :wrong(settled) { @inputs.learn(trial.input, settled.miss) }
  _ = @window.pop_front()
  @window_start += 1
  true
}
