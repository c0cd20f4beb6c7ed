// Chooses new inputs: about half of them near the worst errors so far, and the rest anywhere. A few
// go to finding where the correct answer overflows or underflows.
import random { Rng }
import ./display { Display }
import ./domain { Domain }
import ./edge { Edge }
import ./number { Number }
import ./pick
import ./verdict { Bounds, Miss }

// After this many random picks that are used or out of range, the domain is probably nearly spent.
const max_picks = 20

const max_leads = 16

// An edge that's being closed in on gets about one in this many inputs.
const inputs_per_edge_pick = 8

// A region's inputs have the same sign, magnitude and first digit. Each has one lead at most, or
// the neighbors of a single bad input would soon crowd out every other weak spot.
const regions = Display { digits: 1, rounding: :down }

data Lead { region: Number, input: Number, miss: Miss }

pub type Search {
  domain: Domain,
  rng: Rng,
  landmarks: List<Number>,  // Those that are left to try, last first.
  leads: List<Lead> = [],   // worst first
  edges: List<Edge> = [Edge(:overflow), Edge(:underflow)],
  used: Set<Number> = Set(),  // returned or skipped
  sweep: Number?,             // Every input below this one is used. It's none once they all are.
}
  claim every input in @landmarks { @domain.has(input) }
  claim every input in @used { @domain.has(input) }
  claim if @sweep is some(input) { @domain.has(input) }
  claim every input: Number {
    if @domain.has(input) and not @used.has(input) {
      @sweep is some(least) and least.value() <= input.value()
    }
  }
  claim every method { @continues(old self) }

pub spec fn Search.covers(self, input: Number) -> Bool { @domain.has(input) }

pub spec fn Search.has_used(self, input: Number) -> Bool { @used.has(input) }

// Whether the search could still return this input.
pub spec fn Search.has_left(self, input: Number) -> Bool {
  @domain.has(input) and not @used.has(input)
}

pub spec fn Search.continues(self, earlier: Search) -> Bool {
  @domain == earlier.domain and every input in earlier.used { @used.has(input) }
}

pub fn Search.new(take domain: Domain, seed: Int) -> Search {
  claim every input: Number { result.has_left(input) == (old domain).has(input) }

  // Routines tend to change their method, or lose their digits, at these.
  landmarks = [Number(-1), Number(1), Number(0), domain.high, domain.low].filter_map(
    number => domain.admit(number)
  )
  Search { rng: random.new(seed), landmarks, sweep: domain.low, domain }
}

// Notes how far off the calculator was at an input.
pub fn Search.learn(edit self, input: Number, miss: Miss) {
  claim identical(@used, old @used)

  if miss.drift.is_zero() or @domain.admit(input) is none { return }
  region = regions.show(input)
  if @leads.find_where(lead => lead.region == region) is some(rival) {
    if not miss.is_worse_than(@leads[rival].miss) { return }
    _ = @leads.remove(rival)
  }

  rank = @leads.partition_point(lead => not miss.is_worse_than(lead.miss))
  @leads.insert(rank, Lead { region, input, miss })
  @leads.truncate(max_leads)
}

// Notes whether the correct answer at an input overflows or underflows, if it has bounds.
pub fn Search.learn_bounds(edit self, input: Number, bounds: read Bounds?, display: Display) {
  claim identical(@used, old @used)

  if display.exponents.is_open() or not @domain.spans(input) { return }
  for edit edge in @edges { edge.learn(input, bounds, display, @domain) }
}

// Keeps the search from returning this number's value, however it's spelled.
pub fn Search.skip(edit self, number: Number) {
  claim every input: Number {
    @has_left(input) == ((old self).has_left(input) and input.value() != number.value())
  }

  if @domain.find(number) is some(input) { _ = @used.add(input) }
}

// Returns an input that it hasn't returned or skipped, or none if there are no more.
pub fn Search.next(edit self) -> Number? {
  claim if result is some(fresh) { @domain.has(fresh) and @used.has(fresh) }
  claim every input: Number {
    if result is some(fresh) and @has_left(input) { input.value() != fresh.value() }
  } by {
    if result is some(fresh) { @domain.has_one_spelling(input, fresh) }
  }

  claim every earlier in old @used {
    if result is some(fresh) { earlier.value() != fresh.value() }
  }

  // It uses up only the input that it returns, and ends only when there's none left.
  claim every input: Number {
    @used.has(input) == ((old @used).has(input) or result == input)
  }

  claim if result is none {
    every input: Number { not @has_left(input) }
  }

  while @landmarks.pop() is some(input) {
    if @used.add(input) { return input }
  }

  if @pick_at_edge() is some(input) and @used.add(input) { return input }
  for _ in 0..max_picks {
    if @pick() is some(input) and @used.add(input) { return input }
  }

  while @sweep.take() is some(input) {
    @sweep = @domain.after(input)
    if @used.add(input) { return input }
  }

  none
}

fn Search.pick_at_edge(edit self) -> Number? {
  claim if result is some(picked) { @domain.has(picked) }

  for edit edge in @edges {
    if edge.wants_inputs() and @rng.below(inputs_per_edge_pick) == 0 {
      return edge.pick(@domain, @used, edit @rng)
    }
  }

  none
}

fn Search.pick(edit self) -> Number? {
  claim if result is some(picked) { @domain.has(picked) }

  if @leads.is_empty() or @rng.below(2) == 0 { return pick.anywhere(@domain, edit @rng) }

  // The lower of two draws favors the worst leads.
  first_draw = @rng.below(@leads.size)
  rank = min(first_draw, @rng.below(@leads.size))
  pick.near(@domain, @leads[rank].input, edit @rng)
}
