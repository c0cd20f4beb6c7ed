// The lemmas about which inputs a domain has.
part of domain

pub proof fn Domain.inputs_fit(self, input: Number) {
  require @has(input)
  claim digit_count(input.coefficient.value()) <= @digits()
  claim if @exponents().min is some(least) {
    input.value() == 0 or input.value().abs() >= unit(least)
  }

  claim if @exponents().max is some(most) { input.value().abs() < unit(most + 1) }

  number.zeros_add_digits(input.coefficient.value(), input.exponent - lowest_place)
}

pub proof fn Domain.has_one_spelling(self, a: Number, b: Number) {
  claim if @has(a) and @has(b) and a.value() == b.value() { a == b }

  a.coefficient.equals_by_value(b.coefficient)
}

proof fn Domain.has_no_finer_step(self, below: Number, above: Number) {
  require @has(below), @has(above), below.value() < above.value()
  claim below.value() + unit(@step_place(below)) <= above.value()

  place = @step_place(below)
  if place <= above.exponent {
    whole_steps_apart(below.steps_of(place), above.steps_of(place), unit(place))
  } else {
    // Then `below` has all of its digits, and is over ten times as far from zero as `above` is.
    fence = place + @digits() - 1
    display.digits_limit_size(below.value(), fence + 1 - lowest_place)
    display.digits_limit_size(above.value(), fence - lowest_place)
    display.units_grow(place, fence)
  }
}

proof fn whole_steps_apart(fewer: Int, more: Int, step: Int) {
  require step > 0, fewer * step < more * step
  claim fewer * step + step <= more * step
}
