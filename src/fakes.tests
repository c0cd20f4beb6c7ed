// Stand-ins for the helpers, which run on a simulated machine. Most of them work out 1 / x.
import big { Integer }
import io
import tasks
import ./display { Display }
import ./number { Number }
import ./support { is_between, parsed }

// Runs the stand-in with this name.
pub fn helper(name: Str) -> u8 {
  io.each_stdin_line(line => {
    text = line.utf8_lossy()
    words = text.words().list()
    if name.strip_prefix("unruly_") is some(usual) {
      misbehave(words[0], reply(usual, words[1..]))
    } else {
      io.write_stdout("{words[0]} {reply(name, words[1..])}\n")
    }
  }) catch _ {
    return 9
  }

  0
}

type Crash {}

// Goes wrong at random, but its first whole line with the right tag is always true.
fn misbehave(tag: Str, truth: Str) {
  lie = truth.words().map(_ => "99").join(" ")
  number = tag.to_int() else panic("a tag is a number")
  match Random.below(12) {
    0 => fail Crash {}
    1 => _ = tasks.sleep(Duration.from_ms(200 + Random.below(200)))  // around the tests' --timeout
    2 => io.write_stdout("{number + 1} {lie}\n")
    3 => io.write_stdout("{number - 1} {lie}\n")
    4 => {
      io.write_stdout("{tag} {lie}")
      fail Crash {}
    }
    else => {}
  }

  io.write_stdout("{tag} {truth}\n")
  if Random.below(6) == 0 {
    _ = tasks.sleep(10ms)
    io.write_stdout("{tag} {lie}\n")
  }
}

fn reply(name: Str, question: [Str]) -> Text {
  x = parsed(question[0])

  // Some inputs take longer than others, so replies from different copies overtake each other.
  _ = tasks.sleep(Duration.from_ms(question[0].bytes.sum(byte => Int(byte)) * 37 % 50))
  if name == "nines" { return "9" }
  if name == "identity" { return "{x} {x}" }
  if name == "square" { return "{square(x)} {square(x)}" }
  if name == "flushing_square" {
    return if not x.is_negative() and x.compare(Number(1, -45)) <= 0 { "0" } else { "{square(x)}" }
  }

  if x.is_zero() { return "error" }
  match name {
    "ref" | "loose" => {
      digits = question[1].to_int() else panic("a reference is given a precision")
      low = reciprocal(x, digits, :floor)
      slack = Number(if name == "loose" { 1 } else { 0 }, low.exponent)
      "{low.sub(slack)} {reciprocal(x, digits, :ceiling).add(slack)}"
    }
    "crashing" if is_between(x, 7, 8) => fail Crash {}
    "weak" if is_between(x, 7, 8) => "{reciprocal(x, 30, :down).add(Number(2, -4))}"
    else => "{reciprocal(x, 30, :down)}"
  }
}

fn square(x: Number) -> Number {
  Number { coefficient: x.coefficient.mul(x.coefficient), exponent: 2 * x.exponent }
}

fn reciprocal(x: Number, digits: Int, rounding: Round) -> Number {
  scale = digits + 20
  coefficient =
    Integer.from_int(10).pow(scale).div_rounded(x.coefficient, rounding) else panic("x is 0")
  Display { digits, rounding }.round(Number { coefficient, exponent: -scale - x.exponent })
}

pub type Fault = crash | hang | garble | wrong_tag | quit  // To quit is to exit with code 0.

// What a helper does at one input.
pub data Turn {
  fault: Fault?,
  even_if_fresh: Bool,  // Otherwise, only a copy that has answered before has the fault.
  refuses: Bool,        // It answers "error".
  chatters: Bool,       // An extra line follows the answer.
}

type Exit { code: u8 }

// Plays "calc" or "ref" for y = x, where each input is an index in `turns`. The copy that answers
// the last one goes on to `last_fault`. A copy whose input is closed says goodbye, and fails.
pub fn act(name: Str, turns: [Turn], last_fault: Fault?) -> u8 {
  var is_used = false
  io.each_stdin_line(line => {
    text = line.utf8_lossy()
    [tag, x, ..] = text.words().list() else panic("a question has a tag and an input")
    index = x.to_int() else panic("an input is an index")
    turn = turns[index]
    if turn.fault is some(fault) and (is_used or turn.even_if_fresh) { commit(fault, tag) }
    if name == "ref" { _ = tasks.sleep(1s) }  // The run outlasts the calculator's last fault.

    answer: Text = if turn.refuses { "error" } else if name == "ref" { "{x} {x}" } else { x }
    io.write_stdout("{tag} {answer}\n{if turn.chatters { "hello\n" } else { "" }}")
    is_used = true
    if index == turns.size - 1 and last_fault is some(fault) {
      _ = tasks.sleep(10ms)
      commit(fault, tag)
    }
  }) catch e {
    return if e is Exit(exit) { exit.code } else { 9 }
  }

  Console.print("goodbye")
  5
}

fn commit(fault: Fault, tag: Str) {
  match fault {
    :crash => fail Exit { code: 7 }
    :hang => _ = tasks.sleep(1h)
    :garble => io.write_stdout("{tag} nan\n")
    :wrong_tag => io.write_stdout("0 0\n")
    :quit => {}
  }

  fail Exit { code: 0 }
}

// Plays "calc" or "ref" for y = x, where each input is an index in `delays`. Only the helper that's
// named `slow` takes that long.
pub fn dawdle(name: Str, slow: Str, delays: [Duration]) -> u8 {
  io.each_stdin_line(line => {
    text = line.utf8_lossy()
    [tag, x, ..] = text.words().list() else panic("a question has a tag and an input")
    if name == slow {
      _ = tasks.sleep(delays[x.to_int() else panic("an input is an index")])
    }

    io.write_stdout(if name == "ref" { "{tag} {x} {x}\n" } else { "{tag} {x}\n" })
  }) catch _ {
    return 9
  }

  0
}

// Plays "calc" or "ref" from a list of questions and their replies. A reference's question is "X"
// or "X DIGITS". Any that isn't listed is answered for y = x.
pub fn look_up(name: Str, replies: [(Str, Str)]) -> u8 {
  io.each_stdin_line(line => {
    text = line.utf8_lossy()
    (tag, some(question)) = text.cut(' ') else panic("a question has a tag and an input")
    x = question.cut(' ').0
    if replies.first_where(((asked, _)) => asked == question or asked == x) is some((_, given)) {
      io.write_stdout("{tag} {given}\n")
    } else {
      io.write_stdout(if name == "ref" { "{tag} {x} {x}\n" } else { "{tag} {x}\n" })
    }
  }) catch _ {
    return 9
  }

  0
}
