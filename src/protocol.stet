// The lines that pass between this program and its helpers. README.md describes them.
import ./display { Digits }
import ./number { Number }
import ./verdict { Bounds }

pub type Role = calculator | reference

pub type Question = calculate(input: Number) | bound(input: Number, precision: Digits)

pub type Reply =
  | answer(Number)
  | bounds(Bounds)
  | no_value      // The helper said "error", as for the logarithm of -1.
  | failed(Text)  // It gave no usable reply. The text completes "the calculator ...".

pub fn Question.role(self) -> Role {
  match self {
    :calculate(_) => :calculator
    :bound(_, _) => :reference
  }
}

pub fn Question.input(self) -> Number {
  match self {
    :calculate(input) | :bound(input, _) => input
  }
}

// Whether this is the kind of reply that the question asks for.
pub spec fn Question.allows(self, reply: Reply) -> Bool {
  match reply {
    :answer(_) => self is :calculate(_)
    :bounds(bounds) => self is :bound(_, _) and bounds.low.value() <= bounds.high.value()
    :no_value | :failed(_) => true
  }
}

// A question, and the tag that its reply has to begin with.
pub data Request { tag: Int, question: Question }

pub fn Request.line(self) -> Text {
  match @question {
    :calculate(input) => "{@tag} {input}\n"
    :bound(input, precision) => "{@tag} {input} {precision}\n"
  }
}

pub table BadReply | complaint: Str {
  wrong_tag        | "didn't begin its reply with the question's tag"
  unreadable       | "sent an unreadable reply"
  reversed_bounds  | "sent a lower bound above its upper bound"
}

// Whether the line is this request's tag and then this reply, with nothing else.
pub spec fn Request.is_answered_by(self, line: Str, reply: Reply) -> Bool {
  opaque

  words = line.word_list()
  words.size > 0 and words[0] == signed_decimal(@tag) and @question.allows(reply) and match reply {
    :answer(answer) => words.size == 2 and spells(words[1], answer)
    :bounds(bounds) =>
      words.size == 3 and spells(words[1], bounds.low) and spells(words[2], bounds.high)
    :no_value => words.size == 2 and words[1] == "error"
    :failed(_) => false
  }
}

spec fn spells(word: [u8], number: Number) -> Bool {
  word.utf8() is some(text) and Number.parse(text) == number
}

pub fn Request.read_reply(self, line: Str) -> Reply {
  claim if succeeds { @is_answered_by(line, result) }

  // No good reply is refused.
  claim every reply: Reply {
    if @is_answered_by(line, reply) { succeeds }
  }

  words = line.words().list()
  if words.is_empty() or words[0] != "{@tag}" { fail BadReply.wrong_tag }
  match words[1..] {
    ["error"] => :no_value
    [answer] if @question is :calculate(_) => :answer(read_number(answer))
    [low, high] if @question is :bound(_, _) => {
      bounds = Bounds { low: read_number(low), high: read_number(high) }
      if bounds.low.compare(bounds.high) > 0 { fail BadReply.reversed_bounds }
      :bounds(bounds)
    }
    else => fail BadReply.unreadable
  }
}

fn read_number(word: Str) -> Number { Number.parse(word) else fail BadReply.unreadable }
