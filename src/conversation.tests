import ./support { parsed }

fn job(trial: Size, tag: Int) -> Job {
  Job { trial, request: Request { tag, question: :calculate(parsed("2")) } }
}

fn asked() -> Conversation {
  var conversation = Conversation()
  expect conversation.ask(job(3, 41)) == "41 2\n"
  conversation
}

fn answered(trial: Size, answer: Str) -> Paired {
  Paired { job: job(trial, 41), reply: :answer(parsed(answer)) }
}

test "a reply counts only when its line is whole, wherever it's cut" {
  line = "41 1.414\r\n"
  cut = each(0..10)
  var conversation = asked()
  expect conversation.hear(line.bytes[..cut]) is none
  expect conversation.is_first_question() and not conversation.is_ready()
  expect conversation.hear(line.bytes[cut..]) == answered(3, "1.414")
  expect conversation.is_ready() and not conversation.is_first_question()
}

test "a CR alone doesn't end a reply" {
  var conversation = asked()
  expect conversation.hear("41 1.414\r".bytes) is none and conversation.awaits_reply()
  expect conversation.hear("41 9\n".bytes) is none and conversation.complaint is not none
}

test "a second reply doesn't replace the first" {
  var conversation = asked()
  expect conversation.hear("41 1.414\n41 9\n".bytes) == answered(3, "1.414")
  expect conversation.complaint == "spoke out of turn: \"41 9\""
  expect not conversation.is_ready()
}

test "a late repeat isn't taken for the next input's reply" {
  var conversation = asked()
  _ = conversation.hear("41 1.414\n".bytes)
  _ = conversation.ask(job(4, 42))
  expect conversation.hear("41 1.414\n42 1.732\n".bytes) is none
  expect conversation.hear("42 1.732\n".bytes) is none
  expect conversation.job == job(4, 42)
}

test "a reply that's only a tag is quoted without it" {
  var conversation = asked()
  expect conversation.hear("41\n".bytes) is none
  expect conversation.complaint == "sent an unreadable reply: \"\""
}

test "a complaint doesn't depend on the tag, however the reply is spaced" (rest: Text) {
  before = each("", " ", "\t")
  after = each("", "\r", " {rest}", "\t{rest}", "  {rest}")
  complaints = [7, 1234].map(tag => {
    var conversation = Conversation()
    _ = conversation.ask(job(3, tag))
    _ = conversation.hear("{before}{tag}{after}\n".bytes)
    conversation.complaint
  })

  expect complaints[0] == complaints[1]
}

test "an endless line is given up on" {
  var conversation = asked()
  expect conversation.hear("9".repeat(70_000).bytes) is none
  expect conversation.complaint == "sent a line of over 65,536 bytes"
}

test "a line may have 65,536 bytes with its newline, and no more" {
  size = each(65_536, 65_537)
  var conversation = asked()
  expect (conversation.hear("{"41 7".pad_end(size - 1)}\n".bytes) is none) == (size > 65_536)
}

test "any bytes at all give at most one reply, to the open question" (chunks: List<List<u8>>) {
  var conversation = asked(), replies = 0
  for chunk in chunks {
    if conversation.hear(concat(["41 1", chunk, "\n"])) is some(paired) {
      expect paired.job == job(3, 41)
      replies += 1
    }
  }

  expect replies <= 1
}
