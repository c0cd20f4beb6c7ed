// The text of the report.
import printf
import unicode
import ./display { Display }
import ./findings { Findings, Replies, Unchecked, WrongNumber }
import ./trial { Rules }

// A longer cell sticks out of its column, or every other row would be padded to match it.
const max_column_width = 80

// Lists up to `top` errors of each kind, and every case that's undecided or unchecked.
// `unfinished` is how many inputs were still under way when the run stopped.
pub fn render(findings: Findings, rules: Rules, top: Size, unfinished: Int = 0) -> Text {
  summary(findings)
    + failures_line(findings.failures)
    + false_or_missing_section(findings, rules.display, top)
    + ranking_section(findings, rules.display, top)
    + undecided_section(findings, rules)
    + unchecked_section(findings)
    + stopped_line(unfinished)
}

fn summary(findings: Findings) -> Text {
  var line = "{findings.total().with_noun("input", "inputs")}: {findings.right.with_commas()} right"
  if findings.out_of_range > 0 {
    line.add(" ({findings.out_of_range.with_commas()} out of range)")
  }

  if findings.tolerated > 0 { line.add(", {findings.tolerated.with_commas()} tolerated") }
  line.add(", {findings.wrong_count().with_commas()} wrong")
  line.add(", {findings.undecided.size.with_commas()} undecided")
  line.add(", {findings.unchecked.size.with_commas()} unchecked")
  if findings.both_refused > 0 {
    line.add(", {findings.both_refused.with_commas()} refused by both")
  }

  line + "\n"
}

fn failures_line(failures: Size) -> Text {
  if failures == 0 { return "" }
  "The calculator also failed {failures.with_noun("time")}, and was replaced.\n"
}

fn stopped_line(unfinished: Int) -> Text {
  if unfinished == 0 { return "" }
  "\nStopped early, with {unfinished.with_noun("more input", "more inputs")} under way.\n"
}

fn false_or_missing_section(findings: Findings, display: Display, top: Size) -> Text {
  // The rows are the first that were found, in that order.
  claim any section(_, _, rows, _) returned text {
    text == result
      and rows.size == min(top, findings.false_or_missing_errors.size)
      and every at, cells in rows {
        cells.first() == "{findings.false_or_missing_errors[at].input}"
      }
  }

  rows = findings.false_or_missing_errors.first_items(top)
    .map(wrong => false_or_missing_row(wrong, display))
  total = findings.false_or_missing_errors.size.with_commas()
  title = "Wrongly refused or answered (the first {rows.size.with_commas()} of {total})"
  section(title, ["input", "shown", "correct"], rows, [])
}

fn false_or_missing_row(wrong: Replies, display: Display) -> List<Text> {
  ["{wrong.input}", display.spell_answer(wrong.answer), display.spell(wrong.bounds.low)]
}

fn ranking_section(findings: Findings, display: Display, top: Size) -> Text {
  // The rows are the top of the ranking, in its order.
  claim any section(_, _, rows, _) returned text {
    text == result
      and rows.size == min(top, findings.wrong_numbers.size)
      and any Findings.ranked(_) returned ranked {
        every at, cells in rows {
          ranked.get(at) is some(wrong) and cells.get(1) == "{wrong.input}"
        }
      }
  }

  rows = findings.ranked().first_items(top).map(wrong => ranking_row(wrong, display))
  total = findings.wrong_numbers.size.with_commas()
  title = "Wrong, by units in the last place (the worst {rows.size.with_commas()} of {total})"
  section(title, ["units", "input", "shown", "correct"], rows, [:right])
}

fn ranking_row(wrong: WrongNumber, display: Display) -> List<Text> {
  [
    "{wrong.miss.units}",
    "{wrong.input}",
    display.spell_answer(wrong.answer),
    display.spell(wrong.correct),
  ]
}

fn undecided_section(findings: Findings, rules: Rules) -> Text {
  // Every case has a row, which begins with its input.
  claim any section(_, _, rows, _) returned text {
    text == result
      and rows.size == findings.undecided.size
      and every at, cells in rows { cells.first() == "{findings.undecided[at].input}" }
  }

  rows = findings.undecided.map(undecided => undecided_row(undecided, rules.display))
  title = "Undecided at {rules.max_precision.with_noun("digit", "digits")}"
  section(title, ["input", "shown", "low rounds to", "high rounds to"], rows, [])
}

fn undecided_row(undecided: Replies, display: Display) -> List<Text> {
  [
    "{undecided.input}",
    display.spell_answer(undecided.answer),
    display.spell(undecided.bounds.low),
    display.spell(undecided.bounds.high),
  ]
}

fn unchecked_section(findings: Findings) -> Text {
  claim any section(_, _, rows, _) returned text {
    text == result
      and rows.size == findings.unchecked.size
      and every at, cells in rows { cells.first() == "{findings.unchecked[at].input}" }
  }

  rows = findings.unchecked.map(unchecked => unchecked_row(unchecked))
  section("Unchecked", ["input", "reason"], rows, [])
}

fn unchecked_row(unchecked: Unchecked) -> List<Text> { ["{unchecked.input}", unchecked.reason] }

fn section(
  title: Str,
  take header: List<Text>,
  take rows: List<List<Text>>,
  alignments: [unicode.Align],
) -> Text {
  if rows.is_empty() { return "" }
  rows.insert(0, header)
  widths = List.filled_by(header.size - 1, column => column_width(rows, column))
  var text = "\n{title}\n"
  for cells in rows {
    for column, width in widths {
      text.add(match alignments.get(column) else :left {
        :left => "{cells[column].pad_end(width)}  "
        :right => "{cells[column].pad_start(width)}  "
      })
    }

    // The last cell isn't padded, and may quote a helper.
    text.add("{printf.replace_control_chars(cells[widths.size])}\n")
  }

  text
}

fn column_width(rows: [List<Text>], column: Int) -> Int {
  rows.map(cells => cells[column].size).filter(size => size <= max_column_width).max()
    else panic("a header is short")
}
