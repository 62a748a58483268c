// Compares a plain change, which is about bytes, with its rewrite, which is about letters.
part of rewrites

spec fn Rewrite.is_plain(self, change: Change) -> Bool {
  (place, removed) = change.remove.parts()
  @place == place
    and @removed.is_just(place.turned(letters_of(removed)))
    and @prefix == letters_of(change.prefix).map(letter => Piece.letter(letter))
    and @suffix == letters_of(change.suffix).map(letter => Piece.letter(letter))
}

proof fn plain_removals_agree(rewrite: Rewrite, change: Change, form: Str) {
  require rewrite.is_plain(change)
  claim rewrite.applies_to(form) == change.remove.is_part_of(form)

  (place, removed) = change.remove.parts()
  prove rewrite.applies_to(form) == place.extends(form, removed)
}

proof fn plain_spellings_agree(rewrite: Rewrite, change: Change, form: Str, given: Str) {
  require rewrite.is_plain(change), rewrite.applies_to(form), change.apply(form) == given
  claim letters_of(given) == rewrite.respelled(form)

  (place, removed) = change.remove.parts()
  kept = if place is :beginning { form[removed.size..] } else { form[..form.size - removed.size] }
  if place is :beginning {
    places.letters_join(form, removed, kept)
  } else {
    places.letters_join(form, kept, removed)
  }

  // Both sides of what's kept are written just as they were given.
  prove written(rewrite.prefix, place.view(form)) == letters_of(change.prefix)
  prove written(rewrite.suffix, place.view(form)) == letters_of(change.suffix)
}
