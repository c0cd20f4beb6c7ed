// What has passed between this program and one helper process. This is where replies are paired
// with their inputs. A process has one question at a time, so a crash has just one suspect.
import streams
import ./protocol { Question, Reply, Request }

// Room for a tag and two of the longest numbers.
const max_line_bytes = 65_536
const quoted_bytes = 60

// `trial` is the position of an input in the run.
pub data Query { trial: Size, question: Question }

// A query that has been given a tag.
pub data Job { trial: Size, request: Request }

pub fn Job.query(self) -> Query { Query { trial: @trial, question: @request.question } }

pub spec fn Job.is_for(self, query: Query) -> Bool {
  @trial == query.trial and @request.question == query.question
}

// Only a conversation can make one, so no other code can move a reply to another input.
pub type Paired { pub readonly job: Job, pub readonly reply: Reply }
  claim @job.request.question.allows(@reply)

pub type Conversation {
  pub readonly job: Job? = none,
  // Why the process can't be trusted any more. Nothing that it says afterward is used.
  pub readonly complaint: Text? = none,
  has_replied: Bool = false,
  lines: streams.LineReader,
}
  claim every method {
    if old @complaint is not none { @complaint is not none }
  }

pub fn Conversation.new() -> Conversation {
  Conversation { lines: streams.LineReader.new_fail_fast(max_line_bytes) }
}

pub fn Conversation.is_ready(self) -> Bool { @job is none and @complaint is none }

pub fn Conversation.awaits_reply(self) -> Bool { @job is not none and @complaint is none }

pub fn Conversation.give_up(edit self, take complaint: Text) { @complaint = complaint }

// Returns the line to send.
pub fn Conversation.ask(edit self, job: Job) -> Text {
  require @is_ready()
  claim @job == job and result == job.request.line()

  @job = job
  job.request.line()
}

// Takes some of the process's output, which may end anywhere. A line counts only once its newline
// arrives, since a number that was cut short by a crash would look like a wrong answer.
pub fn Conversation.hear(edit self, take bytes: List<u8>) -> Paired? {
  // A reply goes to the open question and closes it. Nothing else closes a question.
  claim match result {
    some(given) => old @job is some(open) and given.job == open and @job is none
    none => @job == old @job
  }

  // The reply is what one of the process's lines said, after that question's tag.
  claim if result is some(given) and old @job is some(open) {
    any Conversation.next_line(_, _) returned some(line) {
      open.request.is_answered_by(line, given.reply)
    }
  }

  claim if old @complaint is not none { result is none }

  var paired: Paired? = none
  while @complaint is none and @next_line(edit bytes) is some(line) {
    invariant match paired {
      some(given) => old @job == given.job and @job is none
      none => @job == old @job
    }

    if @hear_line(line) is some(heard) { paired = heard }
  }

  paired
}

fn Conversation.next_line(edit self, edit bytes: List<u8>) -> Text? {
  has_line = @lines.next_from_buffer(edit bytes, false) catch _ {
    @complaint = "sent a line of over {max_line_bytes.with_commas()} bytes"
    return none
  }

  if has_line { @lines.line().utf8_lossy() } else { none }
}

fn Conversation.hear_line(edit self, line: Str) -> Paired? {
  claim if result is some(given) {
    old @job is some(open) and open.request.is_answered_by(line, given.reply)
  }

  job = @job else {
    @complaint = "spoke out of turn: {quoted(line)}"
    return none
  }

  reply = job.request.read_reply(line) catch bad {
    // The tag is left out, since it depends on timing and the report shouldn't.
    @complaint = "{bad.complaint}: {quoted(without_tag(line, "{job.request.tag}"))}"
    return none
  }

  paired = Paired { job, reply }
  @job = none
  @has_replied = true
  paired
}

// Stands in for the reply that a process never gave.
pub fn Job.failed(take self, take complaint: Text) -> Paired {
  Paired { job: self, reply: :failed(complaint) }
}

fn without_tag(line: Str, tag: Str) -> Text {
  if line.words().first() == tag { line.trim_start()[tag.size..].trim_start() } else { line }
}

fn quoted(line: Str) -> Text {
  "\"{line.first_bytes(quoted_bytes)}{if line.size > quoted_bytes { "..." } else { "" }}\""
}

// Whether the end of the process can be blamed on the open question. If it has answered others, it
// may have been on its way out already, so the question deserves a fresh process.
pub fn Conversation.is_first_question(self) -> Bool { not @has_replied }
