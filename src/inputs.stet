// Where a run's inputs come from.
import ./display { Display }
import ./number { Number }
import ./search { Search }
import ./trial { Outcome }

pub data BadLine { line_number: Int }

fn without_comment(line: Str) -> Str { line.cut('#').0.trim() }

// CR, LF and CR LF each end one line.
fn with_lf_endings(text: Str) -> Text {
  claim not result.bytes.has('\r')

  text.replace("\r\n", "\n").replace("\r", "\n")
}

// Reads one number from each line, apart from blank lines and comments.
pub fn parse_list(text: Str) -> List<Number> {
  claim if succeeds {
    lines = with_lf_endings(text).lines()
    result == lines.filter_map(line => Number.parse(without_comment(line)))
      and result.size == lines.count(line => not without_comment(line).is_empty())
  }

  var numbers = List<Number>()
  plain = with_lf_endings(text)
  lines = plain.lines()
  for index, line in lines {
    invariant numbers == lines[..index].filter_map(done => Number.parse(without_comment(done)))
    invariant numbers.size == lines[..index].count(done => not without_comment(done).is_empty())

    written = without_comment(line)
    if written.is_empty() { continue }
    numbers.push(Number.parse(written) else fail BadLine { line_number: index + 1 })
  }

  numbers
}

expect parse_list("# edges\n1.0\r\n\n -2 # two") == [Number(10, -1), Number(-2)]
expect parse_list("1\n\n2 3") fails BadLine { line_number: 3 }

// The inputs that the user listed, and then those that a search generates.
pub type Inputs {
  listed: List<Number>,
  listed_taken: Size = 0,
  search: Search?,
  left_to_generate: Size,
  pub readonly given: ProofOnly<List<Number>> = proof_only([]),  // all that `next` has returned
}
  // What has been given begins with the listed inputs.
  claim @given.size >= @listed_taken
    and (@listed_taken >= @listed.size or @given.size == @listed_taken)
  claim every at in 0..@listed_taken { @given.get(at) == @listed.get(at) }
  // The search has an input left just if its value hasn't been given.
  claim if @search is some(search) {
    every input: Number {
      search.has_left(input)
        == (search.covers(input) and every earlier in @given { earlier.value() != input.value() })
    }
  }
  // A run has one search, which forgets no input.
  claim every method {
    if old @search is some(earlier) { @search is some(later) and later.continues(earlier) }
  }

pub fn Inputs.new(take listed: List<Number>, take search: Search?, count: Size) -> Inputs {
  proved require if search is some(fresh) {
    every input: Number { not fresh.has_used(input) }
  }

  claim identical(result.search, old search)
  claim result.listed == old listed
    and result.listed_taken == 0
    and result.left_to_generate == count

  Inputs { listed, search, left_to_generate: count }
}

// Returns none once there are no more.
pub fn Inputs.next(edit self) -> Number? {
  claim @given == if result is some(latest) { old @given + [latest] } else { old @given }

  // It gives as many generated inputs as were asked for, unless the search runs out.
  claim if old @listed_taken >= @listed.size {
    if old @left_to_generate == 0 or old @search is none {
      result is none
    } else {
      @left_to_generate == old @left_to_generate - 1
        and any Search.next(_) returned found { found == result }
    }
  }

  claim if old @listed_taken >= @listed.size and result is some(generated) {
    @search is some(later) and later.has_used(generated)
  }

  // It gives fewer only once every value in the search's range has been given.
  claim if result is none and old @left_to_generate > 0 and @search is some(spent) {
    every input: Number {
      if spent.covers(input) {
        any earlier in @given { earlier.value() == input.value() }
      }
    }
  }

  // No generated input has the value of a listed one, or of any other that came before it.
  claim if old @listed_taken >= @listed.size and result is some(generated) {
    every other in @listed + old @given { other.value() != generated.value() }
  }

  // The listed inputs come first, in order and with every digit.
  claim @listed == old @listed
  claim if (old @listed).get(old @listed_taken) is some(listed) {
    result == listed
      and @listed_taken == old @listed_taken + 1
      and @left_to_generate == old @left_to_generate
  }

  input = if @listed.get(@listed_taken) is some(listed) {
    if edit @search is some(search) { search.skip(listed) }
    @listed_taken += 1
    listed
  } else {
    if @left_to_generate == 0 { return none }
    @left_to_generate -= 1
    edit search = @search else return none
    try search.next()
  }

  @given = proof_only(@given + [input])
  input
}

// Steers the search. Only a result whose error was measured can draw picks to its neighbors.
pub fn Inputs.learn(edit self, input: Number, outcome: Outcome, display: Display) {
  claim identical(self, Inputs { ..old self, search: @search })

  edit search = @search else return
  match outcome {
    :right_in_range(measured) | :different_number(measured) => {
      search.learn(input, measured.miss)
      search.learn_bounds(input, measured.bounds, display)
    }
    :right_out_of_range(bounds) | :false_or_missing_error(_, bounds) | :undecided(_, bounds) =>
      search.learn_bounds(input, bounds, display)
    :both_refused | :unchecked(_) => search.learn_bounds(input, none, display)
  }
}
