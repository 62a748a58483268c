// The places in a word that a rule looks at, and the letters that it sees from there.
part proofs/places

import ./letters { Symbol }
import ./patterns { Pattern }

pub type Place = beginning | ending

// The form's letters, from this place inward.
pub spec fn Place.view(self, form: Str) -> List<Char> {
  claim result.size == letters_of(form).size

  match self {
    :beginning => letters_of(form)
    :ending => letters_of(form).reversed()
  }
}

pub spec fn letters_of(text: Str) -> List<Char> {
  opaque

  claim result.size <= text.size

  text.chars.remaining()
}

// Turns a spelling from the order that it's written in to the order that this place sees.
pub fn Place.inward<T: Copy>(self, spelling: [T]) -> List<T> {
  if self is :beginning { spelling.list() } else { spelling.reversed() }
}

pub fn Place.pattern(self, spelling: [Symbol]) -> Pattern {
  Pattern { slots: @inward(spelling).map(symbol => symbol.letters()) }
}

pub fn Place.plain(self, spelling: Str) -> Pattern {
  @pattern(spelling.char_list().map(letter => Symbol.letter(letter)))
}

pub fn Place.has_one_of(self, form: Str, patterns: [Pattern]) -> Bool {
  claim result == patterns.any(pattern => pattern.fits(@view(form)))

  patterns.any(pattern => @strip(form, pattern) is not none)
}

// Returns what's left of the form without the pattern's letters, or none if it lacks them.
pub fn Place.strip(self, form: Str, pattern: Pattern) -> Str? {
  from form
  claim (result is not none) == pattern.fits(@view(form))
  claim if result is some(kept) { @view(kept) == @view(form)[pattern.slots.size..] }

  var rest = form
  for at, slot in pattern.slots {
    invariant at <= @view(form).size and @view(rest) == @view(form)[at..]
    invariant every done in 0..at { pattern.slots[done].members.has(@view(form)[done]) }

    if not slot.has(try @take_letter(edit rest)) { return none }
  }

  rest
}

pub fn Place.letter_at(self, form: Str, depth: Size) -> Char {
  proved require depth < @view(form).size
  claim result == @view(form)[depth]

  @inward(form.char_list())[depth]
}

fn Place.take_letter(self, edit rest: Str) -> Char? {
  claim match result {
    some(letter) => @view(old rest) == [letter] + @view(rest)
    none => @view(old rest).is_empty()
  }

  match self {
    :beginning => {
      letter = try rest.next_char()
      proof has_first_letter(old rest, letter, rest)
      letter
    }
    :ending => {
      letter = try rest.next_back()
      proof has_last_letter(old rest, rest, letter)
      letter
    }
  }
}
