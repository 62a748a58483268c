// Proves that `are_covered` is exact: first why each shortcut gives the answer that splitting
// would, then what stays true while a pattern is split into pieces, and last why the splitting
// ends.
part of patterns

spec fn Pattern.has_no_word_outside(self, wide: [Pattern]) -> Bool {
  opaque

  every word: List<Char> {
    if @fits(word) { any_fits(wide, word) }
  }
}

proof fn is_covered_if_within_one(piece: Pattern, wide: [Pattern]) {
  claim if wide.any(other => piece.is_within(other)) { piece.has_no_word_outside(wide) }
}

proof fn is_uncovered_if_it_meets_none(piece: Pattern, wide: [Pattern]) {
  claim wide.any(other => piece.meets(other)) or not piece.has_no_word_outside(wide)

  word = piece.first_spelling()
  prove piece.fits(word)
  prove every other in wide { piece.meets(other) or not other.fits(word) }
}

spec fn Pattern.first_spelling(self) -> List<Char> {
  claim result.size == @slots.size and @fits(result)

  @slots.map(slot => slot.members[0])
}

spec fn Pattern.allows_at(self, at: Int, letter: Char) -> Bool {
  if 0 <= at < @slots.size { @slots[at].members.has(letter) } else { true }
}

// Each of `wide` has all of the slot's letters.
spec fn Pattern.slot_is_within_each(self, at: Int, wide: [Pattern]) -> Bool {
  0 <= at < @slots.size and every other in wide {
    every letter in @slots[at].members { other.allows_at(at, letter) }
  }
}

// Between them, `wide` have all of the slot's letters.
spec fn Pattern.slot_is_within_union(self, at: Int, wide: [Pattern]) -> Bool {
  0 <= at < @slots.size and every letter in @slots[at].members {
    any other in wide { other.allows_at(at, letter) }
  }
}

proof fn only_those_that_it_meets_count(whole: Pattern, wide: [Pattern], met: [Pattern]) {
  require identical(met, wide.filter(other => whole.meets(other)))
  claim whole.has_no_word_outside(wide) == whole.has_no_word_outside(met)

  if whole.has_no_word_outside(wide) {
    prove every word: List<Char> { not whole.fits(word) or any_fits(met, word) } by {
      if whole.fits(word) {
        spelling = word[..whole.slots.size].list()
        prove whole.fits(spelling) and any_fits(wide, spelling)
      }
    }
  }
}

proof fn is_uncovered_if_a_letter_is(whole: Pattern, wide: [Pattern], at: Int) {
  require 0 <= at < whole.slots.size, not whole.slot_is_within_union(at, wide)
  claim not whole.has_no_word_outside(wide)

  letters = whole.slots[at].members
  if letters.first_where(letter => not wide.any(other => other.allows_at(at, letter)))
      is some(lost) {
    first = whole.first_spelling()
    word = first[..at] + [lost] + first[at + 1..]
    prove whole.fits(word) and not any_fits(wide, word)
  }
}

proof fn joint_cover_takes_two(whole: Pattern, wide: [Pattern]) {
  require not wide.any(other => whole.is_within(other)), wide.count(other => whole.meets(other)) < 2
  claim not whole.has_no_word_outside(wide)

  is_uncovered_if_it_meets_none(whole, wide)
  met = wide.filter(other => whole.meets(other))
  only_those_that_it_meets_count(whole, wide, met)
  if met.size == 1 {
    prove every at in 0..met[0].slots.size {
      whole.slots[at].is_within(met[0].slots[at]) or not whole.has_no_word_outside(met)
    } by {
      if not whole.slot_is_within_union(at, met) { is_uncovered_if_a_letter_is(whole, met, at) }
    }
  }
}

proof fn is_covered_if_its_one_divided_slot_is(whole: Pattern, met: [Pattern], divided: Int) {
  require every other in met { whole.meets(other) }, whole.slot_is_within_union(divided, met)
  require every at in 0..whole.slots.size { at == divided or whole.slot_is_within_each(at, met) }
  claim whole.has_no_word_outside(met)
}

spec fn Pattern.has_halves(self, a: Pattern, b: Pattern) -> Bool {
  opaque

  every word: List<Char> { @fits(word) == (a.fits(word) or b.fits(word)) }
}

proof fn halves_are_covered_as_the_whole_is(
  whole: Pattern,
  a: Pattern,
  b: Pattern,
  wide: [Pattern],
) {
  require whole.has_halves(a, b)
  claim whole.has_no_word_outside(wide)
    == (a.has_no_word_outside(wide) and b.has_no_word_outside(wide))
}

spec fn Pattern.is_part_of(self, whole: Pattern) -> Bool {
  opaque

  @slots.size == whole.slots.size and @is_within(whole)
}

proof fn a_part_meets_no_more(part: Pattern, whole: Pattern, other: Pattern) {
  require part.is_part_of(whole)
  claim if part.meets(other) { whole.meets(other) }
}

// Each pending piece was split off by a later alternative than the one before it. So the list is
// never longer than `wide`, and a proof can take it that the search returns.
spec fn have_few_pending(piece: Pattern, pending: [Pattern], wide: [Pattern]) -> Bool {
  pending.size <= wide.size
    and (every at in 0..pending.size { not piece.meets(wide[at]) })
    and every count, later in pending {
      every at in 0..count { not later.meets(wide[at]) }
    }
}

proof fn splitting_keeps_few_pending(
  piece: Pattern,
  inside: Pattern,
  outside: Pattern,
  pending: [Pattern],
  wide: [Pattern],
  divider: Int,
) {
  require have_few_pending(piece, pending, wide), 0 <= divider < wide.size
  require piece.meets(wide[divider]), every at in 0..divider { not piece.meets(wide[at]) }
  require inside.is_part_of(piece), outside.is_part_of(piece), not outside.meets(wide[divider])
  claim have_few_pending(outside, pending + [inside], wide)

  prove every at in 0..divider { not inside.meets(wide[at]) and not outside.meets(wide[at]) } by {
    a_part_meets_no_more(inside, piece, wide[at])
  }
}

// At most this many passes are spent on the pattern and its pieces.
spec fn Pattern.effort(self) -> Int {
  opaque

  claim result >= 1

  tree_size(@letter_count())
}

spec fn Pattern.letter_count(self) -> Int { @slots.sum(slot => slot.members.size) }

spec fn tree_size(depth: Int) -> Int {
  claim result >= 1

  if depth <= 0 { 1 } else { 2 * tree_size(depth - 1) + 1 }
}

proof fn halves_take_less_effort(whole: Pattern, a: Pattern, b: Pattern) {
  require a.letter_count() < whole.letter_count(), b.letter_count() < whole.letter_count()
  claim a.effort() + b.effort() < whole.effort()

  deeper_trees_are_larger(a.letter_count(), whole.letter_count() - 1)
  deeper_trees_are_larger(b.letter_count(), whole.letter_count() - 1)
}

proof fn deeper_trees_are_larger(shallow: Int, deep: Int) {
  require shallow <= deep
  claim tree_size(shallow) <= tree_size(deep)
}
