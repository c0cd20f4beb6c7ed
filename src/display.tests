import ./support { SmallPlace, parsed }

fn spelled(display: Display, texts: Str) -> Text {
  texts.words().map(text => display.spell(parsed(text))).join(" ")
}

test "each way of rounding, at ties and beside them" {
  numbers = "1.25 1.35 -1.25 1.2500000000000000000001 -1.21"
  expect spelled(Display { digits: 2, rounding: :half_up }, numbers) == "1.3 1.4 -1.3 1.3 -1.2"
  expect spelled(Display { digits: 2, rounding: :half_even }, numbers) == "1.2 1.4 -1.2 1.3 -1.2"
  expect spelled(Display { digits: 2, rounding: :half_down }, numbers) == "1.2 1.3 -1.2 1.3 -1.2"
  expect spelled(Display { digits: 2, rounding: :down }, numbers) == "1.2 1.3 -1.2 1.2 -1.2"
  expect spelled(Display { digits: 2, rounding: :up }, numbers) == "1.3 1.4 -1.3 1.3 -1.3"
  expect spelled(Display { digits: 2, rounding: :floor }, numbers) == "1.2 1.3 -1.3 1.2 -1.3"
  expect spelled(Display { digits: 2, rounding: :ceiling }, numbers) == "1.3 1.4 -1.2 1.3 -1.2"
}

test "a display shows all of its digits, even after a carry" {
  expect spelled(Display { digits: 3 }, "2 9.996 999.5 0 0e9 1.2345e-400")
    == "2.00 10.0 1.00e3 0.00 0.00 1.23e-400"
}

test "fixed places drop small digits, and large numbers keep only what fits" {
  expect spelled(Display { digits: 4, finest_place: -2 }, "0.004 0.005 3.14159 123.456 -0.004")
    == "0.00 0.01 3.14 123.5 0.00"
}

test "a displayed zero never has an exponent" {
  expect spelled(Display { digits: 10 }, "0 -0e-50") == "0.000000000 0.000000000"
  expect spelled(Display { digits: 1 }, "0e7") == "0"
  expect spelled(Display { digits: 10, finest_place: -8 }, "1e-9 1e-8") == "0.00000000 1e-8"
  expect spelled(Display { digits: 10_000 }, "0") == "0.{"0".repeat(9999)}"
}

const nine = Exponents { min: -9, max: 9 }

test "a number is rounded before it's held to the exponents" {
  display = Display { digits: 3, exponents: nine }
  expect spelled(display, "9.994e9 9.995e9 -9.994e9 -9.995e9")
    == "9.99e9 overflow -9.99e9 -overflow"
  expect spelled(display, "9.995e-10 9.994e-10 -9.995e-10 0e-50") == "1.00e-9 0.00 -1.00e-9 0.00"
  expect spelled(Display { ..display, rounding: :floor }, "9.999e9 -9.991e9 9.999e-10 -9.991e-10")
    == "9.99e9 -overflow 0.00 -1.00e-9"
}

test "every way of rounding overflows and underflows" {
  display = Display { digits: 3, rounding: each(Round.all), exponents: nine }
  numbers = "1e10 -1e99999 9.99e-10 -1e-99999"
  expect spelled(display, numbers) == "overflow -overflow 0.00 0.00"
  expect spelled(Display { ..display, overflow: :largest }, numbers) == "9.99e9 -9.99e9 0.00 0.00"
}

test "either end of the exponents may be open" {
  expect spelled(Display { digits: 1, exponents: Exponents { min: 0 } }, "0.9 1e50") == "0 1e50"
  expect spelled(Display { digits: 1, exponents: Exponents { max: 0 } }, "1e-50 10")
    == "1e-50 overflow"
}

test "the largest number fits both the digits and the places" {
  (digits, largest) = each((10, "999.99"), (4, "999.9"), (2, "9.9e2"))
  exponents = Exponents { max: 2 }
  expect spelled(Display { digits, finest_place: -2, exponents, overflow: :largest }, "1000")
    == largest
}

type FewDigits = Int where 1 <= it <= 5

test "rounding twice changes nothing more" (
  coefficient: i32,
  exponent: SmallPlace,
  digits: FewDigits,
  rounding: Round,
  finest_place: SmallPlace,
) {
  display = Display { digits, rounding, finest_place }
  once = display.round(Number(coefficient, exponent))
  expect display.round(once).compare(once) == 0
}
