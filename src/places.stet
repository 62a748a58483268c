// The places in a word that a rule looks at, and the letters that it sees from there.
part proofs/places

import ./letters { Letters, NamedSet, Symbol }
import ./patterns { Pattern }

// `last` is just after the last letter from the set, and looks back from there as an ending does.
pub type Place = beginning | ending | last(Frozen<NamedSet>)

// The form's letters, from this place inward.
pub spec fn Place.view(self, form: Str) -> List<Char> {
  opaque

  claim result.size == @reach(form)

  @turned(letters_of(form)[..@reach(form)])
}

// How many of the form's letters can be seen from here. It's 0 if a set has no last letter there.
pub spec fn Place.reach(self, form: Str) -> Int {
  claim 0 <= result <= letters_of(form).size

  :last(set) = self else return letters_of(form).size
  1 + (letters_of(form).find_last_where(letter => set.letters.members.has(letter)) else -1)
}

pub spec fn Place.turned(self, letters: [Char]) -> [Char] {
  if self is :beginning { letters } else { letters.reversed() }
}

pub spec fn letters_of(text: Str) -> List<Char> {
  opaque

  claim result.size <= text.size

  text.chars.remaining()
}

// Turns a spelling from the order that it's written in to the order that this place sees.
pub fn Place.inward<T: Copy>(self, spelling: [T]) -> List<T> {
  if self is :beginning { spelling.list() } else { spelling.reversed() }
}

pub fn Place.pattern(self, spelling: [Symbol]) -> Pattern {
  Pattern { slots: @inward(spelling).map(symbol => symbol.letters()) }
}

pub fn Place.plain(self, spelling: Str) -> Pattern {
  claim result.is_just(@turned(letters_of(spelling)))

  @pattern(spelling.char_list().map(letter => Symbol.letter(letter)))
}

// Returns the pattern's only spelling, or none if it has several.
pub fn Place.spelling_of(self, pattern: Pattern) -> Text? {
  claim if result is some(spelling) { pattern.is_just(@turned(letters_of(spelling))) }

  if pattern.slots.any(slot => slot.members.size > 1) { return none }
  var spelling = ""
  for letter in @inward(pattern.slots.map(slot => slot.members[0])) { spelling.push_char(letter) }
  spelling
}

// Whether `long` begins or ends with `short`, whichever this place looks at.
pub fn Place.extends(self, long: Str, short: Str) -> Bool {
  claim result == @turned(letters_of(short)).is_prefix_of(@turned(letters_of(long)))

  proof ends_with_letters(long, short)
  if self is :beginning { long.starts_with(short) } else { long.ends_with(short) }
}

pub fn Place.has_one_of(self, form: Str, patterns: [Pattern]) -> Bool {
  claim result == patterns.any(pattern => pattern.fits(@view(form)))

  patterns.any(pattern => @strip(form, pattern) is not none)
}

// Returns what can be seen from here without the pattern's letters, or none if it lacks them.
pub fn Place.strip(self, form: Str, pattern: Pattern) -> Str? {
  from form
  claim (result is not none) == pattern.fits(@view(form))
  claim if result is some(kept) {
    @turned(letters_of(kept)) == @view(form)[pattern.slots.size..]
  }

  var rest = @cut(form).0
  for at, slot in pattern.slots {
    invariant at <= @view(form).size and @turned(letters_of(rest)) == @view(form)[at..]
    invariant every done in 0..at { pattern.slots[done].members.has(@view(form)[done]) }

    if not slot.has(try @take_letter(edit rest)) { return none }
  }

  rest
}

// Returns the part of the form that can be seen from here, and the part that follows it.
pub inline fn Place.cut(self, form: Str) -> (Str, Str) {
  from form
  claim letters_of(result.0) == letters_of(form)[..@reach(form)]
  claim letters_of(result.1) == letters_of(form)[@reach(form)..]
  claim if self is not :last(_) { result.0 == form and result.1.is_empty() }

  if self is :last(set) { cut_after_last(form, set.letters) } else { (form, "") }
}

fn cut_after_last(form: Str, set: Letters) -> (Str, Str) {
  from form
  claim letters_of(result.0) + letters_of(result.1) == letters_of(form)
  claim every letter in letters_of(result.1) { not set.members.has(letter) }
  claim letters_of(result.0).last() is none
    or (letters_of(result.0).last() is some(last) and set.members.has(last))

  var seen = form
  loop {
    decreases seen.size
    invariant seen.size <= form.size and seen == form.bytes[..seen.size]
    invariant every at in letters_of(seen).size..letters_of(form).size {
      not set.members.has(letters_of(form)[at])
    }

    var rest = seen
    letter = rest.next_back() else break
    proof has_last_letter(seen, rest, letter)
    if set.has(letter) { break }
    seen = rest
  }

  proof letters_join(form, seen, form[seen.size..])
  (seen, form[seen.size..])
}

pub fn Place.letter_at(self, form: Str, depth: Size) -> Char {
  proved require depth < @view(form).size
  claim result == @view(form)[depth]

  @inward(@cut(form).0.char_list())[depth]
}

fn Place.take_letter(self, edit rest: Str) -> Char? {
  claim match result {
    some(letter) => @turned(letters_of(old rest)) == [letter] + @turned(letters_of(rest))
    none => letters_of(old rest).is_empty()
  }

  match self {
    :beginning => rest.next_char()
    :ending | :last(_) => {
      letter = try rest.next_back()
      proof has_last_letter(old rest, rest, letter)
      letter
    }
  }
}
