import ./support { domain_of, parsed }

test "a range may hold no input at all" {
  expect Domain.of_range(parsed("1.01"), parsed("1.09"), 2) is none
  expect Domain.of_range(parsed("2"), parsed("1"), 2) is none
}

test "a range's ends move in to what can be keyed in" {
  (from, to, ends) = each(
    ("-1e50", "1e50", "-9.99e9 9.99e9"),
    ("1e-50", "9.999e9", "1.00e-9 9.99e9"),
    ("-1", "-1e-50", "-1.00 -1.00e-9"),
    ("-1e-50", "1e-50", "0.00 0.00"),
  )
  domain = domain_of(from, to, 3, Exponents { min: -9, max: 9 })
  expect "{domain.low} {domain.high}" == ends
}

test "digits go twice the display's length below the ones, or below a smaller end" {
  (from, to, least) =
    each(("-500", "900", "0.0001"), ("0", "900", "0.0001"), ("-9", "0.01", "0.000001"))
  expect domain_of(from, to, 2).after(Number(0)) == parsed(least)
}

test "with a smallest exponent, the smallest inputs have all their digits down to 1e-99999" {
  (least, second) = each((-99, "1.000000001e-99"), (-99_997, "1.01e-99997"), (-99_999, "2e-99999"))
  domain = domain_of("-1", "1", 10, Exponents { min: least })
  first = domain.after(Number(0)) else panic("the range goes on")
  expect first.compare(Number(1, least)) == 0
  expect domain.after(first) == parsed(second)
}
