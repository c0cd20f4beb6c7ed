import ./display { Exponents, Overflow }
import ./support { domain_of, is_between, parsed }
import ./trial { Rules, Trial }
import ./verdict { Bounds }

test "listed inputs come first, as they are, and don't count toward the generated ones" {
  listed = parse_list("1.{"0".repeat(29_998)}1\n2.50\n2.50\n-7e99999\n1")
  domain = domain_of("2", "9", 2)
  var inputs = Inputs(listed, Search(domain, 1), 2), given = List<Number>()
  while inputs.next() is some(input) { given.push(input) }
  expect given == listed + [Number(20, -1), Number(90, -1)]
}

// The number `tenths` / 10, written with extra zeros. It's near the range that's searched below.
data Spelling { tenths: Int, zeros: Int } where -12 <= tenths <= 112, 0 <= zeros <= 3

fn Spelling.number(self) -> Number { Number(@tenths * 10.pow(@zeros), -1 - @zeros) }

test "a search gives the values that aren't listed, however those are spelled" (
  spellings: List<Spelling>,
  count: u8,
  seed: Int,
) {
  domain = domain_of("-1", "10", 1)
  var unlisted = List<Number>()
  for hundredths in -100..=1000 {
    fits = hundredths.abs() < 10
      or hundredths.abs() < 100 and hundredths % 10 == 0
      or hundredths % 100 == 0
    if fits and spellings.all(spelling => spelling.tenths * 10 != hundredths) {
      unlisted.push(Number(hundredths, -2))
    }
  }

  listed = spellings.map(spelling => spelling.number())
  var inputs = Inputs(listed, Search(domain, seed), count), given = List<Number>()
  while inputs.next() is some(input) { given.push(input) }
  expect given.size == listed.size + min(Int(count), unlisted.size)
  expect given[..listed.size] == listed
  for input in given[listed.size..] {
    found = unlisted.find_where(left => left.compare(input) == 0)
    expect found is not none
    if found is some(at) { _ = unlisted.remove(at) }
  }
}

test "inputs don't gather near a result that's out of range, or has no units" {
  (overflow, answer, exact, is_lead) = each(
    (Overflow.error, "3e-12", "1e-50", false),
    (Overflow.error, "1e20", "1e50", false),
    (Overflow.largest, "1e20", "1e50", false),
    (Overflow.error, "1e20", "5", false),
    (Overflow.error, "5", "1e50", false),
    (Overflow.largest, "5", "1e50", true),
    (Overflow.error, "5", "1e-50", true),
  )
  display = Display { digits: 10, exponents: Exponents { min: -9, max: 9 }, overflow }
  rules = Rules { display, max_precision: 10 }
  var trial = Trial(Number(1_234_567_890))
  trial.advance(:answer(parsed(answer)), rules)
  trial.advance(:bounds(Bounds { low: parsed(exact), high: parsed(exact) }), rules)
  :done(outcome) = trial.stage else panic("the first question was at the limit")

  domain = domain_of("0", "9e9", 10)
  var inputs = Inputs([], Search(domain, 1), 400), nearby = 0
  inputs.learn(trial.input, outcome, display)
  while inputs.next() is some(input) {
    if is_between(input, 1_234_000_000, 1_235_000_000) { nearby += 1 }
  }

  expect if is_lead { nearby > 50 } else { nearby == 0 }
}

table Ending | text: Str {
  cr         | "\r"
  lf         | "\n"
  cr_lf      | "\r\n"
}

type Content = nothing | number(i16) | junk
data Line { content: Content, is_indented: Bool, comment: Text?, ending: Ending }

test "every number outside a comment is read, or the first bad line is named" (
  lines: List<Line>,
  has_byte_order_mark: Bool,
  has_last_ending: Bool,
) {
  var file: Text = if has_byte_order_mark { "\u{feff}" } else { "" }
  for index, line in lines {
    if line.is_indented { file.add(" \t") }
    file.add(match line.content {
      :nothing => ""
      :number(value) => "{value}"
      :junk => "1 2"
    })

    if line.comment is some(comment) {
      file.add("# 5{comment.replace("\r", "").replace("\n", "")}")
    }

    // After a CR, an empty line can't end with LF alone, since the two would be one ending.
    if file.ends_with("\r") and line.ending is :lf { file.add("\r") }
    if has_last_ending or index < lines.size - 1 { file.add(line.ending.text) }
  }

  if lines.find_where(line => line.content is :junk) is some(index) {
    expect parse_list(file) fails BadLine { line_number: index + 1 }
  } else {
    expect parse_list(file)
      == lines.filter_map(line => if line.content is :number(value) { Number(value) } else { none })
  }
}
