// Stand-ins for the helpers, which run on a simulated machine.
import big { Integer }
import io
import tasks
import ./display { Display }
import ./number { Number }
import ./support { is_between, parsed }

// A question as a helper reads it. Only a reference's has `digits`.
data Question { tag: Text, x: Text, digits: Int? }

fn Question.parse(line: Str) -> Question {
  match line.words().list() {
    [tag, x] => Question { tag, x, digits: none }
    [tag, x, digits] => Question {
      tag,
      x,
      digits: digits.to_int() else panic("a precision is a number"),
    }
    else => panic("a question has a tag, an input and perhaps a precision")
  }
}

fn Question.index(self) -> Int { @x.to_int() else panic("an input is an index") }

fn Question.reply(self, reply: Str) { io.write_stdout("{@tag} {reply}\n") }

// The right reply for y = x.
fn Question.identity(self) -> Text {
  if @digits is none { @x } else { "{@x} {@x}" }
}

type Exit { code: u8 }

const crash = Exit { code: 9 }

// Handles each question until the input ends. Returns the exit code if the helper ends before that.
fn serve(handle: fn(Question) fails Exit | io.Error) -> u8? {
  io.each_stdin_line(line => handle(Question.parse(line.utf8_lossy()))) catch e {
    return if e is Exit(exit) { exit.code } else { crash.code }
  }

  none
}

// Plays one of the routines in `compute`. With "unruly_" before its name, it also misbehaves.
pub fn by_name(name: Str) -> u8 {
  serve(question => {
    // Some inputs take longer than others, so replies from different copies overtake each other.
    _ = tasks.sleep(Duration.from_ms(question.x.bytes.sum(byte => Int(byte)) * 37 % 50))
    if name.strip_prefix("unruly_") is some(routine) {
      misbehave(question, compute(routine, question))
    } else {
      question.reply(compute(name, question))
    }
  }) else 0
}

// Goes wrong at random, but its first whole line with the right tag is always true.
fn misbehave(question: Question, truth: Str) {
  lie = truth.words().map(_ => "99").join(" ")
  tag = question.tag.to_int() else panic("a tag is a number")
  match Random.below(12) {
    0 => fail crash
    1 => _ = tasks.sleep(Duration.from_ms(200 + Random.below(200)))  // around the tests' --timeout
    2 => io.write_stdout("{tag + 1} {lie}\n")
    3 => io.write_stdout("{tag - 1} {lie}\n")
    4 => {
      io.write_stdout("{tag} {lie}")
      fail crash
    }
    else => {}
  }

  question.reply(truth)
  if Random.below(6) == 0 {
    _ = tasks.sleep(10ms)
    question.reply(lie)
  }
}

fn compute(routine: Str, question: Question) -> Text {
  x = parsed(question.x)
  match routine {
    "nines" => "9"
    "identity" => question.identity()
    "square" => "{square(x)} {square(x)}"
    "flushing_square" if not x.is_negative() and x.compare(Number(1, -45)) <= 0 => "0"
    "flushing_square" => "{square(x)}"
    "cliff" => if x.compare(Number(cliff)) < 0 { "1 1" } else { "1e200 1e200" }
    "backward_cliff" => if backward_cliff_overflows(x) { "error" } else { "1" }

    // The rest work out 1 / x.
    _ if x.is_zero() => "error"
    "crashing" if is_between(x, 7, 8) => fail crash
    "weak" if is_between(x, 7, 8) => "{reciprocal(x, 30, :down).add(Number(2, -4))}"
    "good" | "crashing" | "weak" => "{reciprocal(x, 30, :down)}"
    "ref" | "loose" => {
      digits = question.digits else panic("a reference is given a precision")
      low = reciprocal(x, digits, :floor)
      slack = Number(if routine == "loose" { 1 } else { 0 }, low.exponent)
      "{low.sub(slack)} {reciprocal(x, digits, :ceiling).add(slack)}"
    }
    else => panic("a test's helper is misspelled")
  }
}

// The "cliff" routine is 1 below this input, and 1e200 from there on.
const cliff = 6_283_185_307

// This has the two sides backward, apart from the two inputs at the very edge.
fn backward_cliff_overflows(x: Number) -> Bool {
  is_beyond = x.compare(Number(cliff)) >= 0
  if is_between(x, cliff - 1, cliff + 1) { is_beyond } else { not is_beyond }
}

fn square(x: Number) -> Number {
  Number { coefficient: x.coefficient.mul(x.coefficient), exponent: 2 * x.exponent }
}

fn reciprocal(x: Number, digits: Int, rounding: Round) -> Number {
  scale = digits + 20
  coefficient =
    Integer.from_int(10).pow(scale).div_rounded(x.coefficient, rounding) else panic("x is 0")
  Display { digits, rounding }.round(Number { coefficient, exponent: -scale - x.exponent })
}

pub type Fault = crash | hang | garble | wrong_tag | quit  // To quit is to exit with code 0.

// What a helper does at one input.
pub data Turn {
  fault: Fault?,
  even_if_fresh: Bool,  // Otherwise, only a copy that has answered before has the fault.
  refuses: Bool,        // It answers "error".
  chatters: Bool,       // An extra line follows the answer.
}

// Plays "calc" or "ref" for y = x, where each input is an index in `turns`. The copy that answers
// the last one goes on to `last_fault`. A copy whose input is closed says goodbye, and fails.
pub fn act(name: Str, turns: [Turn], last_fault: Fault?) -> u8 {
  var is_used = false
  serve(question => {
    turn = turns[question.index()]
    if turn.fault is some(fault) and (is_used or turn.even_if_fresh) { commit(fault, question) }
    if name == "ref" { _ = tasks.sleep(1s) }  // The run outlasts the calculator's last fault.

    answer: Text = if turn.refuses { "error" } else { question.identity() }
    question.reply(if turn.chatters { "{answer}\nhello" } else { answer })
    is_used = true
    if question.index() == turns.size - 1 and last_fault is some(fault) {
      _ = tasks.sleep(10ms)
      commit(fault, question)
    }
  }) else {
    Console.print("goodbye")
    return 5
  }
}

fn commit(fault: Fault, question: Question) {
  match fault {
    :crash => fail crash
    :hang => _ = tasks.sleep(1h)
    :garble => question.reply("nan")
    :wrong_tag => io.write_stdout("0 0\n")
    :quit => {}
  }

  fail Exit { code: 0 }
}

// Plays "calc" or "ref" for y = x, where each input is an index in `delays`. Only the helper that's
// named `slow` takes that long.
pub fn dawdle(name: Str, slow: Str, delays: [Duration]) -> u8 {
  serve(question => {
    if name == slow { _ = tasks.sleep(delays[question.index()]) }
    question.reply(question.identity())
  }) else 0
}

// Plays either helper from a list of questions and their replies. A reference's question is "X" or
// "X DIGITS". Any that isn't listed is answered for y = x.
pub fn look_up(replies: [(Str, Str)]) -> u8 {
  serve(question => {
    listed = replies.first_where(((asked, _)) => question.matches(asked))
    question.reply(if listed is some((_, reply)) { reply } else { question.identity() })
  }) else 0
}

fn Question.matches(self, asked: Str) -> Bool {
  asked == @x or @digits is some(digits) and asked == "{@x} {digits}"
}
