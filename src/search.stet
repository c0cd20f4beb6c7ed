// Chooses new inputs.
import random { Rng }
import ./domain { Domain }
import ./number { Number }

// After this many random picks that are used or out of range, the domain is probably nearly spent.
const max_picks = 20

pub type Search {
  domain: Domain,
  rng: Rng,
  landmarks: List<Number>,  // Those that are left to try, last first.
  used: Set<Number> = Set(),
  sweep: Number?,  // Every input below this one is used. It's none once they all are.
}

pub fn Search.new(take domain: Domain, seed: Int) -> Search {
  // Routines tend to change their method, or lose their digits, at these.
  landmarks = [Number(-1), Number(1), Number(0), domain.high, domain.low].filter_map(
    number => domain.admit(number)
  )
  Search { rng: random.new(seed), landmarks, sweep: domain.low, domain }
}

// Returns an input that it hasn't returned before, or none if there are no more.
pub fn Search.next(edit self) -> Number? {
  while @landmarks.pop() is some(input) {
    if @used.add(input) { return input }
  }

  for _ in 0..max_picks {
    if @domain.anywhere(edit @rng) is some(input) and @used.add(input) { return input }
  }

  while @sweep.take() is some(input) {
    @sweep = @domain.after(input)
    if @used.add(input) { return input }
  }

  none
}
