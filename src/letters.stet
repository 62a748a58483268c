// Sets of letters. A letter is one Unicode code point.

// The members are kept in order, since a set may have thousands, as one of Korean syllables does.
pub type Letters { pub readonly members: List<Char> }
  claim not @members.is_empty()
  claim @members.sorted((a, b) => a < b)

// A letter that's repeated counts once. Returns none if there are no letters.
pub fn Letters.of(letters: [Char]) -> Letters? {
  claim (result is none) == letters.is_empty()
  claim if result is some(set) {
    every letter: Char { set.members.has(letter) == letters.has(letter) }
  }

  if letters.is_empty() { return none }
  var members = letters.sorted()
  members.dedup()
  Letters { members }
}

pub fn Letters.has(self, letter: Char) -> Bool {
  claim result == @members.has(letter)

  @members.get(@members.partition_point(member => member < letter)) == letter
}

test "a set has just its letters" (letters: List<Char>, other: Char) {
  set = Letters.of(letters) else {
    expect letters.is_empty()
    return
  }

  expect letters.all(letter => set.has(letter)) and set.has(other) == letters.has(other)
  expect Letters.of(letters.reversed() + letters) == set
}
