// A rule's change, once its sets have been looked up.
part proofs/rewrites

import ./changes { Change }
import ./letters { Symbol }
import ./patterns { Pattern }
import ./places { Place, letters_of }

// The removal comes first, and the prefix and suffix go around what's left of the part that can be
// seen from the place. Any letters beyond the place come after those.
pub type Rewrite {
  pub readonly place: Place,
  pub readonly removed: Pattern,
  prefix: List<Piece>,
  suffix: List<Piece>,
}
  claim are_drawn_from(@prefix, @removed.slots.size)
    and are_drawn_from(@suffix, @removed.slots.size)

// `kept` is the letter that one of the removed slots had.
type Piece = letter(Char) | kept(Size)

// Returns none if a set in the prefix or suffix isn't among what's removed exactly once.
pub fn Rewrite.of(place: Place, removed: [Symbol], prefix: [Symbol], suffix: [Symbol]) -> Rewrite? {
  slots = place.inward(removed)
  Rewrite {
    place,
    removed: place.pattern(removed),
    prefix: try pieces(prefix, slots),
    suffix: try pieces(suffix, slots),
  }
}

fn pieces(spelling: [Symbol], slots: [Symbol]) -> List<Piece>? {
  claim if result is some(found) { are_drawn_from(found, slots.size) }

  var found = List<Piece>()
  for symbol in spelling {
    found.push(match symbol {
      :letter(letter) => :letter(letter)
      :set(_) if slots.count(slot => slot == symbol) > 1 => return none
      :set(_) => :kept(try slots.find(symbol))
    })
  }

  found
}

// Takes every sign in the change for a letter.
pub fn Rewrite.plain(change: Change) -> Rewrite {
  claim result.is_plain(change)

  (place, removed) = change.remove.parts()
  Rewrite {
    place,
    removed: place.plain(removed),
    prefix: change.prefix.char_list().map(letter => Piece.letter(letter)),
    suffix: change.suffix.char_list().map(letter => Piece.letter(letter)),
  }
}

// Returns none if the form lacks what's to be removed.
pub fn Rewrite.apply(self, form: Str) -> Text? {
  claim (result is not none) == @applies_to(form)
  claim if result is some(changed) { letters_of(changed) == @respelled(form) }

  rest = try @place.strip(form, @removed)
  var changed = ""
  @write(@prefix, form, edit changed)
  changed.add(rest)
  @write(@suffix, form, edit changed)
  changed.add(@place.cut(form).1)
  changed
}

fn Rewrite.write(self, spelling: [Piece], form: Str, edit changed: Text) {
  proved require @applies_to(form), are_drawn_from(spelling, @removed.slots.size)
  claim letters_of(changed) == letters_of(old changed) + written(spelling, @place.view(form))

  for piece in spelling {
    changed.push_char(match piece {
      :letter(letter) => letter
      :kept(slot) => @place.letter_at(form, slot)
    })
  }
}

// A change with no sets applies to the same forms as its bytes do, and gives the same spelling.
pub proof fn a_plain_change_is_made_as_given(change: Change, form: Str) {
  claim Rewrite.plain(change).applies_to(form) == change.remove.is_part_of(form)
  claim if Rewrite.plain(change).apply(form) is some(made) and change.apply(form) is some(given) {
    made == given
  }

  rewrite = Rewrite.plain(change)
  plain_removals_agree(rewrite, change, form)
  if rewrite.apply(form) is some(made) and change.apply(form) is some(given) {
    plain_spellings_agree(rewrite, change, form, given)
    places.same_letters_are_the_same_text(made, given)
  }
}

pub spec fn Rewrite.applies_to(self, form: Str) -> Bool { @removed.fits(@place.view(form)) }

// Every letter that isn't removed stays as it was, and in order.
spec fn Rewrite.respelled(self, form: Str) -> [Char] {
  require @applies_to(form)

  written(@prefix, @place.view(form))
    + @kept(form)
    + written(@suffix, @place.view(form))
    + letters_of(form)[@place.reach(form)..]
}

spec fn Rewrite.kept(self, form: Str) -> [Char] {
  require @applies_to(form)

  count = @removed.slots.size
  letters = letters_of(form)
  if @place is :beginning { letters[count..] } else { letters[..@place.reach(form) - count] }
}

spec fn written(spelling: [Piece], seen: [Char]) -> [Char] {
  spelling.map(piece => match piece {
    :letter(letter) => letter
    :kept(slot) => seen.get(slot) else ' '
  })
}

spec fn are_drawn_from(spelling: [Piece], slot_count: Int) -> Bool {
  every piece in spelling {
    if piece is :kept(slot) { slot < slot_count }
  }
}
