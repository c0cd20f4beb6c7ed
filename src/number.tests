import ./support { SmallPlace, parsed }

test "the usual spellings are read exactly" {
  expect parsed("12") == Number(12)
  expect parsed("-0.50") == Number(-50, -2)
  expect parsed(".5") == Number(5, -1)
  expect parsed("5.") == Number(5)
  expect parsed("+1.25E-07") == Number(125, -9)
  expect parsed("1e+99999") == Number(1, 99_999)
  expect parsed("-0") == Number(0)
}

test "anything else is refused" {
  expect Number.parse(each("", ".", "-", "e5", "1e", "1e1.5", "1.2.3", "-+1", "+-1", ".-1")) is none
  expect Number.parse(each(" 1", "1,5", "1_0", "0x10", "nan", "inf", "1e2E3", "١")) is none
  expect Number.parse(each("1e100000", "1e-100000", "10e99999", "1e-9223372036854775808")) is none
  expect Number.parse("1".repeat(30_001)) is none
}

test "printing keeps the digits that were written" {
  text = each("0", "0.00", "-1.50", "1200", "0.000001", "1.0e-7", "-1.20e5", "1e1")
  expect "{parsed(text)}" == text
}

test "what's printed reads back the same" (coefficient: Int, exponent: SmallPlace) {
  expect parsed("{Number(coefficient, exponent)}") == Number(coefficient, exponent)
}

test "comparing sees digits that a float would lose" {
  expect parsed("0.1").add(parsed("0.2")).compare(parsed("0.3")) == 0
  expect parsed("1.00000000000000000000000000001").compare(parsed("1")) == 1
  expect parsed("-1e400").compare(parsed("-1e-400")) == -1
}

test "the longest numbers keep every digit" {
  digits = "1234567890".repeat(3000)
  text = each(digits, "-{digits[..12_345]}.{digits[12_345..]}", "1.{digits[1..]}e-99999")
  expect "{parsed(text)}" == text
}

test "numbers at the limits are printed within them" {
  ones = "1".repeat(29_999)
  (text, printed) =
    each(("0.000e-99999", "0e-99999"), (".1{ones}", "1.{ones}e-1"), ("1.{ones}e-6", "1.{ones}e-6"))
  expect "{parsed(text)}" == printed
}

test "whatever can be read is printed so that it can be read again, at every limit" {
  size = each(2, 29_995, 30_000)
  zeros = each(0, 1, size)
  digits = "0".repeat(zeros) + "7".repeat(size - zeros)
  point = each(0, 1, size)
  exponent = each(-99_999, -7, -6, -1, 0, 1, 99_999)
  read = Number.parse("{digits[..point]}.{digits[point..]}e{exponent}") else return
  again = Number.parse("{read}")
  expect again == read or read.is_zero() and again?.is_zero() == true
}

test "comparing agrees with subtracting" (a: (i16, SmallPlace), b: (i16, SmallPlace)) {
  (first, second) = (Number(a.0, a.1), Number(b.0, b.1))
  expect first.compare(second) == first.sub(second).coefficient.sign()
}
