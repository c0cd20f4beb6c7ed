import ./support { parsed }

const three_digits = Display { digits: 3 }

fn between(low: Str, high: Str) -> Bounds { Bounds { low: parsed(low), high: parsed(high) } }

fn miss_of(answer: Str, exact: Str) -> Miss {
  measure(three_digits, parsed(answer), three_digits.round(parsed(exact)), between(exact, exact))
    else panic("nothing overflows")
}

fn units_of(answer: Str, exact: Str) -> Text { "{miss_of(answer, exact).units}" }

test "bounds that round alike settle a case" {
  bounds = between("1.4141", "1.4143")
  expect judge(three_digits, parsed(each("1.41", "141e-2", "1.41499")), bounds) is :right(_)
  expect judge(three_digits, parsed(each("1.42", "-1.41", "1.415", "0")), bounds)
    == :wrong(parsed("1.41"))
}

test "bounds on both sides of a power of ten can round alike" {
  expect judge(three_digits, parsed("10"), between("9.9999", "10.0001")) is :right(_)
}

test "bounds that round apart settle nothing, however far off the answer is" {
  answer = parsed(each("1.41", "1.42", "99"))
  expect judge(three_digits, answer, between("1.414999999999999999999999", "1.415")) is :in_doubt
  expect judge(three_digits, answer, between("-1e-900", "1e-900")) is :in_doubt
}

test "errors are counted in the correct answer's last place" {
  expect units_of("1.41", "1.4142") == "0"
  expect units_of("1.44", "1.4142") == "3"
  expect units_of("-1.38e50", "-1.4142e50") == "3"
  expect units_of("10.0", "9.97") == "3"
  expect units_of("9.97", "10") == "1"
  expect units_of("1e-13", "0") == "1"
  expect units_of("0", "1.23e-200") == "123"

  // This count is too long to be printed in full.
  expect miss_of("1e20", "1").units.compare(Units(parsed("9999999999999999999900").coefficient))
    == 0
}

test "of two equal errors, the one further from the true value is worse" {
  expect miss_of("1.43", "1.414").is_worse_than(miss_of("1.4249", "1.405"))
  expect miss_of("1.42", "1.411").is_worse_than(miss_of("1.42", "1.414"))
  expect miss_of("1.413", "1.41").is_worse_than(miss_of("141.1", "141"))
  expect not miss_of("1.42", "1.411").is_worse_than(miss_of("1.42", "1.411"))
}
