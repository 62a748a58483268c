// Sets of code points that are compared 64 at a time.

// There's a bit for each code point from the lowest to the highest, and each word has 64 of them.
// `first` is the number of words that are left out below. A BitSet would keep those, and for Korean
// syllables they'd be four fifths of the work.
pub type Bits { first: u16, words: List<u64> }

pub fn Bits.of(letters: [Char]) -> Bits {
  proved require not letters.is_empty(), letters.sorted((a, b) => a < b)
  claim never panics
  claim result.are_just(letters)

  first = u16(Int(letters[0]) / 64)
  var bits = Bits { first, words: List.filled(Int(letters[letters.size - 1]) / 64 - first + 1, 0) }
  for letter in letters { bits.words[Int(letter) / 64 - first] |= bit_of(letter) }

  bits
}

pub fn Bits.has(self, letter: Char) -> Bool {
  claim result == @has_code(Int(letter))

  (@word(Int(letter) / 64) & bit_of(letter)) != 0
}

pub fn Bits.is_empty(self) -> Bool {
  claim result == every code: Int { not @has_code(code) }

  proof has_code_by_words(self, self)
  @words.all(word => word == 0)
}

pub fn Bits.is_within(self, other: Bits) -> Bool {
  claim result == every code: Int { not @has_code(code) or other.has_code(code) }

  proof has_code_by_words(self, other)
  every at, word in @words { (word & ~other.word(@first + at)) == 0 }
}

pub fn Bits.overlaps(self, other: Bits) -> Bool {
  claim result == any code: Int { @has_code(code) and other.has_code(code) }

  proof has_code_by_words(self, other)
  any at, word in @words { (word & other.word(@first + at)) != 0 }
}

pub fn Bits.remove(edit self, letter: Char) {
  claim every code: Int {
    @has_code(code) == ((old self).has_code(code) and code != Int(letter))
  }

  edit word = @words.get(Int(letter) / 64 - @first) else return
  word &= ~bit_of(letter)
}

pub fn Bits.remove_all(edit self, other: Bits) {
  claim every code: Int {
    @has_code(code) == ((old self).has_code(code) and not other.has_code(code))
  }

  for at in 0..@words.size { @words[at] &= ~other.word(@first + at) }
}

fn Bits.word(self, at: Int) -> u64 {
  if @first <= at < @first + @words.size { @words[at - @first] } else { 0 }
}

fn bit_of(letter: Char) -> u64 { u64(1) << (Int(letter) % 64) }

pub spec fn Bits.has_code(self, code: Int) -> Bool {
  opaque

  code >= 0
    and @first <= code / 64 < @first + @words.size
    and has_bit(@words[code / 64 - @first], code % 64)
}

pub spec fn Bits.are_just(self, letters: [Char]) -> Bool {
  every code: Int {
    @has_code(code) == any letter in letters { Int(letter) == code }
  }
}

proof fn has_code_by_words(a: Bits, b: Bits) {
  claim every at in 0..a.words.size {
    every bit in 0..64 {
      a.has_code(64 * (a.first + at) + bit) == has_bit(a.words[at], bit)
        and b.has_code(64 * (a.first + at) + bit) == has_bit(b.word(a.first + at), bit)
    }
  }
}
