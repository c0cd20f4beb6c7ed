// The lastdigit command: its options, its report and its exit code.
import cli
import io
import random
import shlex
import tasks
import ./display { Digits, Display, Exponents, MaxExponent, MinExponent, Overflow }
import ./domain { Domain }
import ./findings { Tolerance }
import ./helpers { CannotStart, Helpers, Words }
import ./hunt { Hunt, window_size }
import ./inputs { BadLine, Inputs }
import ./interruption { until_interrupted }
import ./number { Number, lowest_place, max_written_exponent }
import ./pool { Pool }
import ./report
import ./search { Search }
import ./trial { Rules }

type CommandLine = Text where is_command(it), "must name a program, and close its quotes"
type NumberText = Text where Number.parse(it) is not none, "must be a decimal number"
type Places = Int where 0 <= it <= max_written_exponent
type Copies = Int where 1 <= it <= window_size
type Timeout = Duration where it > 0s, "must be more than 0s"

// Checks a calculator's last displayed digit against a reference's bounds.
data Options {
  file: cli.FileOrDash?,       // inputs to check, one on each line
  calculator: CommandLine,     // reads "TAG X", and replies "TAG Y"
  reference: CommandLine,      // reads "TAG X DIGITS", and replies "TAG LOW HIGH"
  from: NumberText?,           // generate inputs from this number
  to: NumberText?,             // up to this one
  count: Size = 1000,          // how many inputs to generate
  seed: Int = 1,               // another seed generates other inputs
  digits: Digits = 10,         // significant digits on the display
  places: Places?,             // show at most this many digits after the point
  rounding: Round = :half_up,  // half_up, half_even, half_down, up, down, ceiling or floor
  min_exponent: MinExponent?,  // below this exponent, a number underflows to zero
  max_exponent: MaxExponent?,  // above this exponent, a number overflows
  overflow: Overflow?,         // what an overflow displays, which is error by default
  tolerance: Tolerance = 0,    // tolerate errors of up to this many units in the last place
  max_digits: Digits = 1000,   // the most digits to ask the reference for
  copies: Copies = 4,          // how many processes of each helper to run
  timeout: Timeout = 10s,      // how long to wait for one reply
  top: Size = 20,              // how many errors to list
}
  where digits <= max_digits, "--max-digits is below --digits",
    overflow is none or max_exponent is not none, "--overflow needs --max-exponent",
    (from is none) == (to is none), "--from and --to go together",
    file is not none or from is not none, "give a FILE of inputs, or --from and --to"

Options is cli.Cli {
  file as "FILE",
  calculator as "-c --calculator COMMAND",
  reference as "-r --reference COMMAND",
  from as "--from X",
  to as "--to X",
  count as "-n --count",
  rounding as "--rounding MODE",
  overflow as "--overflow MODE",
  copies as "-j --copies"
}

fn is_command(line: Str) -> Bool { shlex.split(line) is some(words) and words.size > 0 }

fn words_of(line: CommandLine) -> Words {
  shlex.split(line) else panic("its type says that it splits")
}

fn Options.exponents(self) -> Exponents { Exponents { min: @min_exponent, max: @max_exponent } }

fn Options.rules(self) -> Rules {
  claim result.max_precision == @max_digits
  claim result.display.digits == @digits and result.display.rounding == @rounding
  claim result.display.exponents.min == @min_exponent
  claim result.display.exponents.max == @max_exponent
  claim (result.display.overflow is :largest) == (@overflow is some(:largest))
  claim match @places {
    some(fixed) => result.display.finest_place == -fixed
    none => result.display.finest_place == lowest_place
  }

  finest_place = if @places is some(places) { -places } else { lowest_place }
  display = Display {
    digits: @digits,
    rounding: @rounding,
    finest_place,
    exponents: @exponents(),
    overflow: @overflow else :error,
  }

  Rules { display, max_precision: @max_digits }
}

fn Options.helpers(self) -> Helpers {
  Helpers {
    calculator: words_of(@calculator),
    reference: words_of(@reference),
    copies: @copies,
    timeout: @timeout,
  }
}

type Refusal { message: Text }

fn read_list(file: cli.FileOrDash) -> List<Number> {
  bytes = io.reader_or_stdin(file.path()).read_all() catch e { fail Refusal { message: "{e}" } }
  inputs.parse_list(bytes.utf8_lossy()) catch bad {
    fail Refusal { message: "{file.text()}: line {bad.line_number} isn't a decimal number" }
  }
}

fn number_of(text: NumberText) -> Number {
  Number.parse(text) else panic("its type says that it's a number")
}

fn Options.search(self) -> Search? {
  claim before random.new(seed) { seed == @seed }
  claim before Search.new(searched, _) {
    searched.digits() == @digits
      and searched.exponents().min == @min_exponent
      and searched.exponents().max == @max_exponent
  }

  (from, to) = (try @from, try @to)
  domain = Domain.of_range(number_of(from), number_of(to), @digits, @exponents()) else {
    within = if @exponents().is_open() { "" } else { " within the display's exponents" }
    fail Refusal { message: "there's no {@digits}-digit number from {from} up to {to}{within}" }
  }

  Search(domain, @seed)
}

fn gather_inputs(options: Options) -> Inputs {
  claim before Inputs.new(_, _, count) { count == options.count }

  listed = if options.file is some(file) { read_list(file) } else { List<Number>() }
  Inputs(listed, options.search(), options.count)
}

fn complain(message: Str) -> u8 {
  io.print_error("lastdigit: {message}")
  2
}

// However the hunt ends, this stops the helpers and reports what was found.
fn hunt_and_report(options: Options, edit hunt: Hunt) -> u8 {
  proved require hunt.is_new()
  claim if hunt.findings.total() > 0 { io.write_stdout called }

  // Every input that was tried is counted once: as a finding, or as still under way.
  claim any Hunt.close(_, _) returned left { hunt.findings.total() + left == hunt.inputs_tried() }

  // The report has the pool's last count of failures.
  claim any Pool.finish(finished) returned _ {
    hunt.findings.failures == finished.failures.counted.size
  }

  // A run passes only if something was right or tolerated, no failure was counted, and nothing was
  // wrong, undecided or unchecked.
  claim if result == 0 {
    hunt.findings.right + hunt.findings.tolerated > 0
      and hunt.findings.failures == 0
      and hunt.findings.wrong_numbers.is_empty()
      and hunt.findings.false_or_missing_errors.is_empty()
      and hunt.findings.undecided.is_empty()
      and hunt.findings.unchecked.is_empty()
  }

  var pool = Pool(options.helpers())
  var failure: CannotStart? = none
  hunt.run(edit pool) catch e {
    // A signal can interrupt a start, which is no fault of the helper's.
    if not tasks.is_canceled() { failure = e }
  }

  pool.finish()

  unfinished = hunt.close(pool)
  if failure is none or hunt.findings.total() > 0 {
    text = report.render(hunt.findings, options.rules(), options.top, unfinished)
    tasks.uncanceled(forever, () => io.write_stdout(text)) catch e {
      return complain("the report was lost: {e}")
    }
  }

  if failure is some(e) { return complain("can't start the {e.role}: {e.reason}") }
  hunt.findings.exit_code()
}

fn main() -> u8 {
  options = cli.read<Options>("lastdigit") catch e { return cli.report(e) }
  gathered = gather_inputs(options) catch e { return complain(e.message) }
  var hunt = Hunt(options.rules(), gathered, options.tolerance)
  (exit_code, received) = until_interrupted(() => hunt_and_report(options, edit hunt))

  // Shells expect a program to end by the signal that it received.
  if received is some(signal) { Signals.exit_with_signal(signal) }
  exit_code
}
