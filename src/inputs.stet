// Where a run's inputs come from.
import ./number { Number }

pub data BadLine { line_number: Int }

// Reads one number from each line, apart from blank lines and comments.
pub fn parse_list(text: Str) -> List<Number> {
  var numbers = List<Number>()
  for index, line in text.lines() {
    written = line.cut('#').0.trim()
    if written.is_empty() { continue }
    numbers.push(Number.parse(written) else fail BadLine { line_number: index + 1 })
  }

  numbers
}

expect parse_list("# edges\n1.0\r\n\n -2 # two") == [Number(10, -1), Number(-2)]
expect parse_list("1\n\n2 3") fails BadLine { line_number: 3 }

pub type Inputs { listed: List<Number>, listed_taken: Size = 0 }

pub fn Inputs.new(take listed: List<Number>) -> Inputs { Inputs { listed } }

// Returns none once there are no more.
pub fn Inputs.next(edit self) -> Number? {
  input = try @listed.get(@listed_taken)
  @listed_taken += 1
  input
}
