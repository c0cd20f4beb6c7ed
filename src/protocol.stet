// The lines that pass between this program and its helpers. README.md describes them.
import ./display { Digits }
import ./number { Number }
import ./verdict { Bounds }

pub type Role = calculator | reference

pub type Question = calculate(input: Number) | bound(input: Number, precision: Digits)

pub type Reply =
  | answer(Number)
  | bounds(Bounds)
  | no_value      // The helper said "error", as for the logarithm of -1.
  | failed(Text)  // It gave no usable reply. The text completes "the calculator ...".

pub fn Question.role(self) -> Role {
  match self {
    :calculate(_) => :calculator
    :bound(_, _) => :reference
  }
}

pub fn Question.input(self) -> Number {
  match self {
    :calculate(input) | :bound(input, _) => input
  }
}

// A question, and the tag that its reply has to begin with.
pub data Request { tag: Int, question: Question }

pub fn Request.line(self) -> Text {
  match @question {
    :calculate(input) => "{@tag} {input}\n"
    :bound(input, precision) => "{@tag} {input} {precision}\n"
  }
}

pub table BadReply | complaint: Str {
  wrong_tag        | "didn't begin its reply with the question's tag"
  unreadable       | "sent an unreadable reply"
  reversed_bounds  | "sent a lower bound above its upper bound"
}

pub fn Request.read_reply(self, line: Str) -> Reply {
  claim if succeeds {
    line.word_list().size > 0 and line.word_list()[0] == signed_decimal(@tag)
  }

  claim if succeeds and result is :bounds(bounds) { bounds.low.value() <= bounds.high.value() }

  words = line.words().list()
  if words.is_empty() or words[0] != "{@tag}" { fail BadReply.wrong_tag }
  match words[1..] {
    ["error"] => :no_value
    [answer] if @question is :calculate(_) => :answer(read_number(answer))
    [low, high] if @question is :bound(_, _) => {
      bounds = Bounds { low: read_number(low), high: read_number(high) }
      if bounds.low.compare(bounds.high) > 0 { fail BadReply.reversed_bounds }
      :bounds(bounds)
    }
    else => fail BadReply.unreadable
  }
}

fn read_number(word: Str) -> Number { Number.parse(word) else fail BadReply.unreadable }
