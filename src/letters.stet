// Sets of letters. A letter is one Unicode code point.

// The members are kept in order, since a set may have thousands, as one of Korean syllables does.
pub type Letters { pub readonly members: List<Char> }
  claim not @members.is_empty()
  claim @members.sorted((a, b) => a < b)

pub data NamedSet { name: Text, letters: Letters }

// One letter of a spelling, as it's written.
pub type Symbol = letter(Char) | set(Frozen<NamedSet>)

pub fn Symbol.letters(self) -> Letters {
  match self {
    :letter(letter) => Letters.only(letter)
    :set(set) => set.letters
  }
}

// A letter that's repeated counts once. Returns none if there are no letters.
pub fn Letters.of(letters: [Char]) -> Letters? {
  claim (result is none) == letters.is_empty()
  claim if result is some(set) {
    every letter: Char { set.members.has(letter) == letters.has(letter) }
  }

  if letters.is_empty() { return none }
  var members = letters.sorted()
  members.dedup()
  Letters { members }
}

pub fn Letters.only(letter: Char) -> Letters { Letters { members: [letter] } }

pub fn Letters.has(self, letter: Char) -> Bool {
  claim result == @members.has(letter)

  @members.get(@members.partition_point(member => member < letter)) == letter
}

pub fn Letters.is_within(self, other: Letters) -> Bool {
  claim result == every letter in @members { other.members.has(letter) }

  // Two rules often name the same set, and that's quick to see.
  @members == other.members or @members.all(letter => other.has(letter))
}

pub fn Letters.overlaps(self, other: Letters) -> Bool { @members.any(letter => other.has(letter)) }

pub fn Letters.shared_with(self, other: Letters) -> Letters {
  proved require @overlaps(other)
  claim every letter: Char { result.has(letter) == (@has(letter) and other.has(letter)) }
  claim @is_within(other) or result.members.size < @members.size

  Letters { members: @members.filter(letter => other.has(letter)) }
}

pub fn Letters.without(self, other: Letters) -> Letters {
  proved require not @is_within(other)
  claim every letter: Char {
    result.has(letter) == (@has(letter) and not other.has(letter))
  }

  claim not @overlaps(other) or result.members.size < @members.size

  Letters { members: @members.filter(letter => not other.has(letter)) }
}

test "a set has just its letters" (letters: List<Char>, other: Char) {
  set = Letters.of(letters) else {
    expect letters.is_empty()
    return
  }

  expect letters.all(letter => set.has(letter)) and set.has(other) == letters.has(other)
  expect Letters.of(letters.reversed() + letters) == set
}
