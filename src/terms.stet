// What a rule asks of the form so far.
import ./patterns { Pattern, allow_no_more, any_fits, are_covered }
import ./places { Place, letters_of }
import ./search { Search }

// The form has to have one of the spellings at the place. If none holds a set, `plain` has them as
// text, which is several times quicker to match and compare.
pub type Term {
  pub readonly place: Place,
  pub readonly spellings: List<Pattern>,
  plain: List<Text>?,
}
  claim if @plain is some(texts) { are_spelled(@spellings, texts, @place) }

// A shorter list is quick to search as it's written.
const long_list = 32

pub fn Term.new(take place: Place, take spellings: List<Pattern>) -> Term {
  claim result.place == old place and is_permutation(result.spellings, old spellings)

  if spellings.size >= long_list { spellings.sort_by(spelling => spelling.search_order()) }

  var texts = List<Text>()
  for spelling in spellings { texts.push(place.spelling_of(spelling) else break) }

  plain: List<Text>? = if texts.size == spellings.size { texts } else { none }
  Term { place, spellings, plain }
}

fn Term.holds_for(self, form: Str) -> Bool {
  claim result == any_fits(@spellings, @place.view(form))

  texts = @plain else return @place.has_one_of(form, @spellings)
  seen = @place.cut(form).0
  texts.any(text => @place.extends(seen, text))
}

// As in `*s|*`.
fn Term.asks_nothing(self) -> Bool { @spellings.any(spelling => spelling.slots.is_empty()) }

fn Term.entails(self, other: Term) -> Bool {
  claim result == (@place == other.place and allow_no_more(@spellings, other.spellings))

  if @place != other.place { return false }
  if @plain is some(longs) and other.plain is some(shorts) {
    var search = Search()
    for long in longs {
      if not search.finds(shorts, short => @place.extends(long, short)) { return false }
    }

    return true
  }

  are_covered(@spellings, other.spellings)
}

pub type Terms { pub readonly list: List<Term> }
  claim @list.all_distinct(term => term.place)

pub fn Terms.new() -> Terms { Terms { list: [] } }

// Returns false, and adds nothing, if there's a term about that place already.
pub fn Terms.add(edit self, take term: Term) -> Bool {
  if @list.any(other => other.place == term.place) { return false }
  @list.push(term)
  true
}

pub fn Terms.hold_for(self, form: Str) -> Bool {
  claim result == every term in @list { any_fits(term.spellings, term.place.view(form)) }

  @list.all(term => term.holds_for(form))
}

// Each place is compared apart from the others.
pub fn Terms.entail(self, other: Terms) -> Bool {
  claim result == @allow_no_more_than(other)

  proof entailment_is_exact(self, other)
  other.list.all(wide => @list.any(narrow => narrow.entails(wide)) or wide.asks_nothing())
}

// Asks for just those spellings that have what a rule removes. Returns none if one of the
// alternatives at that place can never have it.
pub fn Terms.narrowed_to(self, place: Place, removed: Pattern) -> Terms? {
  claim (result is not none) == @can_all_have(place, removed)
  claim if result is some(narrowed) {
    every at: Place {
      every word: List<Char> {
        narrowed.allow(at, word) == (@allow(at, word) and (at != place or removed.fits(word)))
      }
    }
  }

  var list = copy @list
  if list.find_where(term => term.place == place) is some(at) {
    list[at] = Term(place, try patterns.each_shared_with(list[at].spellings, removed))
  } else if not removed.slots.is_empty() {
    list.push(Term(place, [removed]))
  }

  Terms { list }
}

pub spec fn Terms.can_all_have(self, place: Place, removed: Pattern) -> Bool {
  every term in @list {
    term.place != place or every spelling in term.spellings { spelling.can_fit_with(removed) }
  }
}

// Whether a word may have these letters, as they're seen from the place.
pub spec fn Terms.allow(self, place: Place, word: [Char]) -> Bool {
  every term in @list { term.place != place or any_fits(term.spellings, word) }
}

pub spec fn Terms.allow_no_more_than(self, other: Terms) -> Bool {
  opaque

  every place: Place {
    every word: List<Char> {
      if @allow(place, word) { other.allow(place, word) }
    }
  }
}

pub spec fn Terms.spell_the_same_as(self, other: Terms) -> Bool {
  @list.size == other.list.size and every at, term in @list {
    term.place == other.list[at].place
      and patterns.spell_the_same(term.spellings, other.list[at].spellings)
  }
}

pub proof fn same_spellings_allow_the_same(a: Terms, b: Terms) {
  require a.spell_the_same_as(b)
  claim every place: Place {
    every word: List<Char> { a.allow(place, word) == b.allow(place, word) }
  }

  prove every at in 0..a.list.size {
    every word: List<Char> {
      any_fits(a.list[at].spellings, word) == any_fits(b.list[at].spellings, word)
    }
  } by {
    patterns.same_spellings_fit_the_same_words(a.list[at].spellings, b.list[at].spellings, word)
  }
}

spec fn are_spelled(spellings: [Pattern], texts: [Text], place: Place) -> Bool {
  spellings.size == texts.size
    and every at, text in texts { spellings[at].is_just(place.turned(letters_of(text))) }
}

proof fn entailment_is_exact(narrow: Terms, wide: Terms) {
  claim narrow.allow_no_more_than(wide) == every term in wide.list {
    term.asks_nothing() or any own in narrow.list {
      own.place == term.place and allow_no_more(own.spellings, term.spellings)
    }
  }
}
