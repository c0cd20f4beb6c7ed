// Runs the real main on a simulated machine, with the helpers in fakes.tests. The tests that use
// this are in command/, a file for each subject.
import server/scenarios { CommandResult, run_command }
import ./fakes

// Runs the scene on a machine where `helper` plays every other program, and the file "in" lists the
// inputs 3 and 7.
pub fn with_helpers(helper: concurrent fn(Str) -> u8, scene: fn()) {
  scenarios.run(
    main,
    autostart: false,
    files: [("in", "3\n7\n")],
    other_programs: helper,
    scene: scene,
  )
}

// Here a command chooses its helpers from `fakes.by_name`.
pub fn with_tool(scene: fn()) { with_helpers(fakes.by_name, scene) }

// Runs the command on these inputs, with helpers that reply as `fakes.look_up` does.
pub fn expect_report(
  options: Str,
  inputs: Str,
  exit_code: Int,
  stdout: Str,
  answers: [(Str, Str)] = [],
  bounds: [(Str, Str)] = [],
) {
  with_helpers(
    name => fakes.look_up(if name == "ref" { bounds } else { answers }),
    () => {
      expect run_command("-c calc -r ref {options} -", input: inputs.replace(" ", "\n"))
        == CommandResult { exit_code, stdout }
    },
  )
}

// The number in the report's second line, or 0 if that line isn't about failures.
pub fn failures_in(report: Str) -> Int {
  rest = report.lines().get(1)?.strip_prefix("The calculator also failed ") else return 0
  rest.cut(' ').0.to_int() else panic("the count is a number")
}
