import ./display { Exponents }
import ./support { Spread, domain_of, expect_no_long_number }

test "picks near zero aren't too small to key in" {
  domain = domain_of("-1000", "1000", 10, Exponents { min: -9, max: 9 })
  var rng = random.new(1)
  for _ in 0..100 { expect near(domain, Number(0), edit rng) is not none }
}

test "the cost of choosing an input doesn't grow with the exponents" (
  a: Spread,
  b: Spread,
  lead: Spread,
  exponents: Exponents,
  seed: Int,
) {
  expect_no_long_number(() => {
    var from = a.number(), to = b.number(), rng = random.new(seed)
    if from.compare(to) > 0 { swap(edit from, edit to) }
    domain = Domain.of_range(from, to, 10, exponents) else return
    picks = [
      anywhere(domain, edit rng),
      between(domain, from, to, edit rng),
      near(domain, lead.number(), edit rng),
      domain.after(domain.low),
    ]
    expect picks.all(picked => domain.spans(picked else domain.low))
    expect domain.after(domain.high) is none
  })
}
