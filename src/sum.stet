// Exact sums that stay small. As one number, 1 - 1e-99999 would have 99,999 digits.
import ./number { Number, Place, unit }

// `minor` is zero unless `major` dwarfs it.
pub type Sum { major: Number, minor: Number }

// The exact value, in units of the lowest place.
pub spec fn Sum.value(self) -> Int { @major.value() + @minor.value() }

pub spec fn Sum.has_whole_terms(self) -> Bool { @major.exponent >= 0 and @minor.exponent >= 0 }

// The value as a count of ones, if it has whole terms.
pub spec fn Sum.ones(self) -> Int { @major.steps_of(0) + @minor.steps_of(0) }

pub fn Sum.new(take a: Number, take b: Number) -> Sum {
  claim result.value() == (old a).value() + (old b).value()

  if a.dwarfs(b) { return Sum { major: a, minor: b } }
  if b.dwarfs(a) { return Sum { major: b, minor: a } }
  Sum.of(a.add(b))
}

pub fn Sum.of(take number: Number) -> Sum { Sum { major: number, minor: Number(0) } }

pub fn Sum.is_zero(self) -> Bool { @major.is_zero() }

// The sum divided by a 1 in this place.
pub fn Sum.per_unit_of(take self, place: Place) -> Sum {
  claim result.value() * unit(place) == (old self).value() * unit(0)

  Sum { major: @major.per_unit_of(place), minor: @minor.per_unit_of(place) }
}

// A short number that rounds as the sum does, in any mode, to this many digits or fewer.
pub fn Sum.for_rounding(self, digits: Size) -> Number {
  if @minor.is_zero() { return @major }
  place = @major.exponent - digits - 1
  if not @minor.is_far_below(place) { return @major.add(@minor) }
  @major.add(Number(@minor.coefficient.sign(), place))
}

// Returns -1, 0 or 1, as this sum is less than, equal to or greater than `other`.
pub fn Sum.compare(self, other: Sum) -> Int {
  claim (result < 0) == (@value() < other.value())
  claim (result == 0) == (@value() == other.value())

  if @minor.is_zero() and other.minor.is_zero() { return @major.compare(other.major) }
  if @major == other.major { return @minor.compare(other.minor) }
  sign_of_total(@major, [other.major.neg(), @minor, other.minor.neg()])
}

// A term that's dwarfed is under a tenth of the lead, so this many can't add up to change its sign.
const max_dwarfed_terms = 10

// Adds only terms that are close in size, until one outweighs all that are left.
fn sign_of_total(take lead: Number, take rest: List<Number>) -> Int {
  require rest.size <= max_dwarfed_terms

  spec total = (old lead).value() + (old rest).sum(term => term.value())
  claim (result < 0) == (total < 0) and (result == 0) == (total == 0)

  while rest.find_where(term => not lead.dwarfs(term)) is some(at) {
    invariant rest.size <= max_dwarfed_terms
    invariant lead.value() + rest.sum(term => term.value()) == total

    if rest[at].dwarfs(lead) {
      swap(edit lead, edit rest[at])
    } else {
      lead = lead.add(rest.remove(at))
    }
  }

  proof tenths_add_up(rest, lead.value().abs())
  lead.coefficient.sign()
}

proof fn tenths_add_up(terms: [Number], whole: Int) {
  require every term in terms { 10 * term.value().abs() < whole }
  claim 10 * terms.sum(term => term.value()).abs() <= terms.size * (whole - 1)

  if terms.size > 0 { tenths_add_up(terms[..terms.size - 1], whole) }
}
