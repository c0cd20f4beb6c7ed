import ./display { Exponents }
import ./support { parsed }

const rules = Rules { display: Display { digits: 3 }, max_precision: 40 }

fn answer(text: Str) -> Reply { :answer(parsed(text)) }
fn bounds(low: Str, high: Str) -> Reply { :bounds(Bounds { low: parsed(low), high: parsed(high) }) }

// Returns the outcome of these replies, and each precision that was asked for.
fn play(replies: [Reply], under: Rules = rules) -> (Outcome, List<Int>) {
  var trial = Trial { input: Number(2) }, precisions = List<Int>()
  for reply in replies {
    if trial.question() is some(:bound(_, precision)) { precisions.push(precision) }
    trial.advance(reply, under)
  }

  :done(outcome) = trial.stage else panic("the trial wants more replies")
  (outcome, precisions)
}

test "a clear case asks the reference once" {
  (outcome, precisions) = play([answer("1.41"), bounds("1.414", "1.4143")])
  expect outcome is :right_in_range(_)
  expect precisions == [8]
}

test "doubt doubles the digits until it's settled" {
  doubtful = bounds("1.4149", "1.4151")
  (outcome, precisions) = play([answer("1.41"), doubtful, doubtful, bounds("1.41501", "1.41502")])
  expect outcome is :different_number(measured) and "{measured.correct}" == "1.42"
  expect precisions == [8, 16, 32]
}

test "doubt that lasts to the limit is undecided" {
  doubtful = bounds("1.4149", "1.4151")
  (outcome, precisions) = play([answer("7"), doubtful, doubtful, doubtful, doubtful])
  expect outcome is :undecided(_, _)
  expect precisions == [8, 16, 32, 40]
}

test "even the first question keeps to the limit, and can settle the case" {
  (outcome, precisions) = play([answer("7"), bounds("1", "1")], Rules { ..rules, max_precision: 4 })
  expect outcome is :different_number(_)
  expect precisions == [4]
}

test "a reference that contradicts itself convicts nobody" {
  expect play([answer("1.41"), bounds("1.4149", "1.4151"), bounds("3", "3")]).0
    == :unchecked("the reference contradicted its earlier bounds")
}

test "errors and failures are never called wrong" {
  expect play([:no_value, :no_value]).0 is :both_refused
  expect play([:no_value, bounds("1", "1")]).0
    == :unchecked("the calculator said error, but the reference gave bounds")
  expect play([answer("1"), :no_value]).0
    == :unchecked("the reference said error, but the calculator gave a number")
  expect play([:failed("quit")]).0 == :unchecked("the calculator quit")
  expect play([answer("1"), :failed("quit")]).0 == :unchecked("the reference quit")
}

fn ranged(exponents: Exponents = Exponents { min: -9, max: 9 }) -> Rules {
  Rules { ..rules, display: Display { digits: 3, exponents } }
}

test "with a largest exponent, an error is judged, whether it's said or displayed" {
  error: Reply = each(:no_value, answer("1e10"), answer("-1e10"))
  expect play([error, bounds("1e10", "1e90")], ranged()).0 is :right_out_of_range(_)
  expect play([error, bounds("1", "1")], ranged()).0 is :false_or_missing_error(_, _)
  expect play([error, bounds("0", "1e-90")], ranged()).0 is :false_or_missing_error(_, _)

  doubtful = each(bounds("-1e20", "1e20"), bounds("9.99e9", "1e20"))
  (outcome, precisions) = play([error, doubtful, bounds("1e10", "1e10")], ranged())
  expect outcome is :right_out_of_range(_)
  expect precisions == [8, 16]
}

test "a smallest exponent alone leaves an error unchecked" {
  expect play([:no_value, bounds("1", "1")], ranged(Exponents { min: -9 })).0 is :unchecked(_)
}

test "a right result is out of range just if one of its last bounds is" {
  expect play([answer("0"), bounds("0", "1e-20")], ranged()).0 is :right_out_of_range(_)
  expect play([answer("0"), bounds("-1e-20", "0")], ranged()).0 is :right_out_of_range(_)
  expect play([answer("1e-20"), bounds("-1e-20", "1"), bounds("0", "0")], ranged()).0
    is :right_in_range(_)

  fixed = Rules { ..rules, display: Display { ..ranged().display, finest_place: -2 } }
  expect play([answer("0"), bounds("1e-20", "1e-20")], fixed).0 is :right_in_range(_)
}
