import ./number { Number }

pub fn parsed(text: Str) -> Number {
  Number.parse(text) else panic("a test's number is misspelled")
}

pub type SmallPlace = Int where -12 <= it <= 12
