// Spellings in which each letter may be any of a set, and how they compare.
part proofs/patterns

import ./letters { Letters }
import ./search { Search }

// The slots run inward from a place in the word, so an ending's first slot is its last letter. A
// plain letter is a set of one.
pub data Pattern { slots: List<Letters> = [] }

// The word's letters run inward too, and may go on past the pattern.
pub spec fn Pattern.fits(self, word: [Char]) -> Bool {
  @slots.size <= word.size and every at, slot in @slots { slot.members.has(word[at]) }
}

// The pattern has this spelling and no other.
pub spec fn Pattern.is_just(self, word: [Char]) -> Bool {
  @slots.size == word.size
    and every at, slot in @slots { slot.members.size == 1 and slot.members[0] == word[at] }
}

pub spec fn any_fits(patterns: [Pattern], word: [Char]) -> Bool {
  any pattern in patterns { pattern.fits(word) }
}

// Every word that fits one of `narrow` also fits one of `wide`.
pub spec fn allow_no_more(narrow: [Pattern], wide: [Pattern]) -> Bool {
  opaque

  every word: List<Char> {
    if any_fits(narrow, word) { any_fits(wide, word) }
  }
}

// The two lists come to the same alternatives when their sets are spelled out.
pub spec fn spell_the_same(a: [Pattern], b: [Pattern]) -> Bool {
  opaque

  every spelling: List<Char> { have_spelling(a, spelling) == have_spelling(b, spelling) }
}

spec fn have_spelling(patterns: [Pattern], spelling: [Char]) -> Bool {
  any pattern in patterns {
    pattern.slots.size == spelling.size and pattern.fits(spelling)
  }
}

pub proof fn same_spellings_fit_the_same_words(a: [Pattern], b: [Pattern], word: List<Char>) {
  require spell_the_same(a, b)
  claim any_fits(a, word) == any_fits(b, word)

  if (a + b).first_where(pattern => pattern.fits(word)) is some(pattern) {
    spelling = word[..pattern.slots.size].list()
    prove have_spelling(a, spelling) or have_spelling(b, spelling)
  }
}

// The key that puts alternatives in order for a Search. One with a set may cover many plain ones,
// so it comes before them.
pub fn Pattern.search_order(self) -> (Bool, List<Char>) {
  (@slots.all(slot => slot.members.size == 1), @slots.map(slot => slot.members[0]))
}

// Returns none if one of the patterns has no word in common with the other.
pub fn each_shared_with(patterns: [Pattern], other: Pattern) -> List<Pattern>? {
  claim (result is not none) == every pattern in patterns { pattern.can_fit_with(other) }
  claim if result is some(shared) {
    every word: List<Char> {
      any_fits(shared, word) == (any_fits(patterns, word) and other.fits(word))
    }
  }

  var shared = List<Pattern>()
  for pattern in patterns { shared.push(try pattern.shared_with(other)) }

  shared
}

fn Pattern.shared_with(self, other: Pattern) -> Pattern? {
  claim (result is not none) == @can_fit_with(other)
  claim if result is some(shared) {
    every word: List<Char> { shared.fits(word) == (@fits(word) and other.fits(word)) }
  }

  long = if @slots.size < other.slots.size { other } else { self }
  short = if @slots.size < other.slots.size { self } else { other }
  if not long.meets(short) { return none }
  var shared = copy long
  for at, slot in short.slots { shared.slots[at] = long.slots[at].shared_with(slot) }
  prove @fits(shared.first_spelling()) and other.fits(shared.first_spelling())
  shared
}

pub spec fn Pattern.can_fit_with(self, other: Pattern) -> Bool {
  opaque

  any word: List<Char> { @fits(word) and other.fits(word) }
}

// The answer is the same as if every set were spelled out, however the two sides divide them.
pub fn are_covered(narrow: [Pattern], wide: [Pattern]) -> Bool {
  claim never panics
  claim terminates
  claim result == allow_no_more(narrow, wide)

  var search = Search()
  for pattern in narrow {
    if search.finds(wide, other => pattern.is_within(other)) { continue }
    if not pattern.is_covered_jointly_by(wide) { return false }
  }

  true
}

// Whether a pattern that's within none of `wide` is within all of them together. Most patterns fail
// one of the two tests here, which copy nothing.
fn Pattern.is_covered_jointly_by(self, wide: [Pattern]) -> Bool {
  proved require not wide.any(other => @is_within(other))
  claim never panics
  claim terminates
  claim result == @has_no_word_outside(wide)

  // Every spelling has to fit one of them, and the first is quick to try.
  if not wide.any(other => @first_spelling_fits(other)) {
    prove @fits(@first_spelling()) and not any_fits(wide, @first_spelling())
    return false
  }

  // None covers it alone, and one that it doesn't meet can't help.
  if wide.count(other => @meets(other)) < 2 {
    proof joint_cover_takes_two(self, wide)
    return false
  }

  met = wide.filter(other => @meets(other))
  proof only_those_that_it_meets_count(self, wide, met)
  @settle_by_slots(met) else pieces_are_covered(self, met)
}

fn Pattern.first_spelling_fits(self, other: Pattern) -> Bool {
  other.slots.size <= @slots.size
    and every at, slot in other.slots { slot.has(@slots[at].members[0]) }
}

// Says whether the pattern is covered, if its slots show that one by one. That's much quicker than
// splitting it, which takes a pass over `met` for each piece.
fn Pattern.settle_by_slots(self, met: [Pattern]) -> Bool? {
  proved require every other in met { @meets(other) }
  claim never panics
  claim terminates
  claim if result is some(is_covered) { is_covered == @has_no_word_outside(met) }

  var divided = List<Size>()
  for at in 0..@slots.size {
    invariant every done in 0..at { divided.has(done) or @slot_is_within_each(done, met) }

    match @cover_of_slot(at, met) {
      :whole => {}
      :divided => divided.push(at)
      :letter_missing => {
        proof is_uncovered_if_a_letter_is(self, met, at)
        return false
      }
    }
  }

  // With one divided slot, a word fits whichever of `met` has its letter there, since they all
  // allow the rest of it. With two, its letters might be in different ones: "ax" and "by" have all
  // of "[ab][xy]" slot by slot, but miss "ay".
  if divided.size != 1 { return none }
  proof is_covered_if_its_one_divided_slot_is(self, met, divided[0])
  true
}

// How some patterns cover the letters of another's slot.
type SlotCover =
  | whole    // Each of them has all the letters.
  | divided  // They have them all only between them.
  | letter_missing

fn Pattern.cover_of_slot(self, at: Size, wide: [Pattern]) -> SlotCover {
  proved require at < @slots.size
  claim (result is :whole) == @slot_is_within_each(at, wide)
  claim result is :whole or (result is :divided) == @slot_is_within_union(at, wide)

  // A pattern allows any letter beyond its last slot.
  slot = @slots[at]
  if wide.all(other => other.slots.size <= at or slot.is_within(other.slots[at])) { return :whole }
  if wide.any(other => other.slots.size <= at) { return :divided }
  if slot.is_within_union(wide.map(other => other.slots[at])) { :divided } else { :letter_missing }
}

// Splits the pattern wherever one of `wide` has only part of a slot, until each piece is within one
// of them, or some piece meets none. So no set is spelled out further than `wide` divides it.
fn pieces_are_covered(whole: Pattern, wide: [Pattern]) -> Bool {
  claim never panics
  claim terminates
  claim result == whole.has_no_word_outside(wide)

  var piece = copy whole, pending = List<Pattern>()
  loop {
    decreases piece.effort() + pending.sum(later => later.effort())
    invariant whole.has_no_word_outside(wide)
      == (piece.has_no_word_outside(wide)
        and every later in pending { later.has_no_word_outside(wide) })

    // So `pending` is never longer than `wide`.
    invariant have_few_pending(piece, pending, wide)

    proof is_covered_if_within_one(piece, wide)
    proof is_uncovered_if_it_meets_none(piece, wide)
    if wide.any(other => piece.is_within(other)) {
      piece = pending.pop() else return true
    } else {
      divider = wide.find_where(other => piece.meets(other)) else return false
      (inside, outside) = piece.split_by(wide[divider])
      proof halves_are_covered_as_the_whole_is(piece, inside, outside, wide)
      proof splitting_keeps_few_pending(piece, inside, outside, pending, wide, divider)
      pending.push(inside)
      piece = outside
    }
  }
}

fn Pattern.is_within(self, other: Pattern) -> Bool {
  other.slots.size <= @slots.size and every at, slot in other.slots { @slots[at].is_within(slot) }
}

// Whether one of this pattern's spellings fits the other as it is, with no more letters.
fn Pattern.meets(self, other: Pattern) -> Bool {
  other.slots.size <= @slots.size and every at, slot in other.slots { @slots[at].overlaps(slot) }
}

// Splits one slot into the letters that the divider has there, and those that it lacks.
fn Pattern.split_by(self, divider: Pattern) -> (Pattern, Pattern) {
  proved require @meets(divider), not @is_within(divider)
  claim @has_halves(result.0, result.1)
  claim result.0.is_part_of(self) and result.1.is_part_of(self) and not result.1.meets(divider)
  claim result.0.effort() + result.1.effort() < @effort()

  for at, slot in divider.slots {
    if @slots[at].is_within(slot) { continue }
    var inside = copy self, outside = copy self
    inside.slots[at] = @slots[at].shared_with(slot)
    outside.slots[at] = @slots[at].without(slot)
    proof halves_take_less_effort(self, inside, outside)
    return (inside, outside)
  }

  never
}
