// Sets of letters. A letter is one Unicode code point.
import ./bits { Bits }

// A set may have thousands of members, as one of Korean syllables does. So they're kept in order,
// and a large set also has them as bits, which are compared 64 at a time.
pub type Letters { pub readonly members: List<Char>, bits: Frozen<Bits>? }
  claim not @members.is_empty()
  claim @members.sorted((a, b) => a < b)
  claim if @bits is some(bits) { bits.are_just(@members) }

// A few letters can lie far apart, so a smaller set is quicker to compare without bits.
const large_size = 64

pub data NamedSet { name: Text, letters: Letters }

// One letter of a spelling, as it's written.
pub type Symbol = letter(Char) | set(Frozen<NamedSet>)

pub fn Symbol.letters(self) -> Letters {
  match self {
    :letter(letter) => Letters.only(letter)
    :set(set) => set.letters
  }
}

// A letter that's repeated counts once. Returns none if there are no letters.
pub fn Letters.of(letters: [Char]) -> Letters? {
  claim (result is none) == letters.is_empty()
  claim if result is some(set) {
    every letter: Char { set.members.has(letter) == letters.has(letter) }
  }

  if letters.is_empty() { return none }
  var members = letters.sorted()
  members.dedup()
  Letters.in_order(members)
}

pub fn Letters.only(letter: Char) -> Letters { Letters { members: [letter], bits: none } }

fn Letters.in_order(take members: List<Char>) -> Letters {
  proved require not members.is_empty(), members.sorted((a, b) => a < b)
  claim result.members == old members

  bits: Frozen<Bits>? = if members.size < large_size { none } else { Frozen.of(Bits.of(members)) }
  Letters { members, bits }
}

pub fn Letters.has(self, letter: Char) -> Bool {
  claim result == @members.has(letter)

  if @bits is some(bits) { return bits.has(letter) }
  @members.get(@members.partition_point(member => member < letter)) == letter
}

pub fn Letters.is_within(self, other: Letters) -> Bool {
  claim result == every letter in @members { other.members.has(letter) }

  if @bits is some(own) and other.bits is some(others) {
    prove every letter in @members {
      own.has_code(Int(letter)) and others.has_code(Int(letter)) == other.members.has(letter)
    }

    return own.is_within(others)
  }

  // Two rules often name the same set, and that's quick to see.
  @members == other.members or @members.all(letter => other.has(letter))
}

pub fn Letters.overlaps(self, other: Letters) -> Bool {
  claim result == any letter in @members { other.members.has(letter) }

  match (@bits, other.bits) {
    (some(own), some(others)) => {
      prove every letter in @members {
        own.has_code(Int(letter)) and others.has_code(Int(letter)) == other.members.has(letter)
      }

      own.overlaps(others)
    }
    (some(_), none) => other.members.any(letter => @has(letter))
    (none, _) => @members.any(letter => other.has(letter))
  }
}

// Whether the sets have all of these letters between them.
pub fn Letters.is_within_union(self, sets: [Letters]) -> Bool {
  claim never panics
  claim result == every letter in @members {
    any set in sets { set.members.has(letter) }
  }

  var missing = if @bits is some(bits) { bits.value } else { Bits.of(@members) }
  spec all = missing
  for at, set in sets {
    invariant every code: Int {
      missing.has_code(code)
        == (all.has_code(code) and not any done in sets[..at] { done.has_code(code) })
    }

    set.remove_from(edit missing)
  }

  prove every letter in @members {
    missing.has_code(Int(letter)) == not any set in sets { set.members.has(letter) }
  }

  missing.is_empty()
}

fn Letters.remove_from(self, edit bits: Bits) {
  claim every code: Int {
    bits.has_code(code) == ((old bits).has_code(code) and not @has_code(code))
  }

  match @bits {
    some(own) => bits.remove_all(own)
    none => for letter in @members { bits.remove(letter) }
  }
}

spec fn Letters.has_code(self, code: Int) -> Bool {
  any letter in @members { Int(letter) == code }
}

pub fn Letters.shared_with(self, other: Letters) -> Letters {
  proved require @overlaps(other)
  claim every letter: Char { result.has(letter) == (@has(letter) and other.has(letter)) }
  claim @is_within(other) or result.members.size < @members.size

  Letters.in_order(@members.filter(letter => other.has(letter)))
}

pub fn Letters.without(self, other: Letters) -> Letters {
  proved require not @is_within(other)
  claim every letter: Char {
    result.has(letter) == (@has(letter) and not other.has(letter))
  }

  claim not @overlaps(other) or result.members.size < @members.size

  Letters.in_order(@members.filter(letter => not other.has(letter)))
}

test "a set has just its letters" (letters: List<Char>, other: Char) {
  set = Letters.of(letters) else {
    expect letters.is_empty()
    return
  }

  expect letters.all(letter => set.has(letter)) and set.has(other) == letters.has(other)
  expect Letters.of(letters.reversed() + letters) == set
}
