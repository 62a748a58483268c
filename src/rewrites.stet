// A rule's change, once its sets have been looked up.
import ./changes { Change }
import ./letters { Symbol }
import ./patterns { Pattern }
import ./places { Place, letters_of }

// The removal comes first, and the prefix and suffix go around what's left of the part that can be
// seen from the place. Any letters beyond the place come after those.
pub type Rewrite {
  pub readonly place: Place,
  pub readonly removed: Pattern,
  prefix: List<Piece>,
  suffix: List<Piece>,
}
  claim are_drawn_from(@prefix, @removed.slots.size)
    and are_drawn_from(@suffix, @removed.slots.size)

// `kept` is the letter that one of the removed slots had.
type Piece = letter(Char) | kept(Size)

// Returns none if a set in the prefix or suffix isn't among what's removed exactly once.
pub fn Rewrite.of(place: Place, removed: [Symbol], prefix: [Symbol], suffix: [Symbol]) -> Rewrite? {
  slots = place.inward(removed)
  Rewrite {
    place,
    removed: place.pattern(removed),
    prefix: try pieces(prefix, slots),
    suffix: try pieces(suffix, slots),
  }
}

fn pieces(spelling: [Symbol], slots: [Symbol]) -> List<Piece>? {
  claim if result is some(found) { are_drawn_from(found, slots.size) }

  var found = List<Piece>()
  for symbol in spelling {
    found.push(match symbol {
      :letter(letter) => :letter(letter)
      :set(_) if slots.count(slot => slot == symbol) > 1 => return none
      :set(_) => :kept(try slots.find(symbol))
    })
  }

  found
}

// Takes every sign in the change for a letter.
pub fn Rewrite.plain(change: Change) -> Rewrite {
  (place, removed) = change.remove.parts()
  Rewrite {
    place,
    removed: place.plain(removed),
    prefix: change.prefix.char_list().map(letter => Piece.letter(letter)),
    suffix: change.suffix.char_list().map(letter => Piece.letter(letter)),
  }
}

// Returns none if the form lacks what's to be removed.
pub fn Rewrite.apply(self, form: Str) -> Text? {
  claim (result is not none) == @applies_to(form)
  claim if result is some(changed) { letters_of(changed) == @respelled(form) }

  rest = try @place.strip(form, @removed)
  var changed = ""
  @write(@prefix, form, edit changed)
  changed.add(rest)
  @write(@suffix, form, edit changed)
  changed.add(@place.cut(form).1)
  changed
}

fn Rewrite.write(self, spelling: [Piece], form: Str, edit changed: Text) {
  for piece in spelling {
    changed.push_char(match piece {
      :letter(letter) => letter
      :kept(slot) => @place.letter_at(form, slot)
    })
  }
}

pub spec fn Rewrite.applies_to(self, form: Str) -> Bool { @removed.fits(@place.view(form)) }

spec fn Rewrite.respelled(self, form: Str) -> [Char] {
  require @applies_to(form)

  letters = letters_of(form)
  count = @removed.slots.size
  prefix = written(@prefix, @place.view(form))
  suffix = written(@suffix, @place.view(form))
  match @place {
    :beginning => prefix + letters[count..] + suffix
    :ending => prefix + letters[..letters.size - count] + suffix
    :last(_) => {
      end = @place.reach(form)
      prefix + letters[..end - count] + suffix + letters[end..]
    }
  }
}

spec fn written(spelling: [Piece], seen: [Char]) -> [Char] {
  spelling.map(piece => match piece {
    :letter(letter) => letter
    :kept(slot) => seen.get(slot) else ' '
  })
}

spec fn are_drawn_from(spelling: [Piece], slot_count: Int) -> Bool {
  every piece in spelling {
    if piece is :kept(slot) { slot < slot_count }
  }
}
