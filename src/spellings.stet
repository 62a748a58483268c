// A grammar's sets of letters, and the spellings that may hold them, in terms and in changes.
import ./changes { Change, InnerChange }
import ./letters { Letters, NamedSet, Symbol }
import ./places { Place }
import ./problems { Problem }
import ./rewrites { Rewrite }
import ./terms { Term }

pub type Sets { by_name: Map<Text, Frozen<NamedSet>> }

pub fn Sets.new() -> Sets { Sets { by_name: Map() } }

pub fn Sets.add(edit self, name: Str, members: [Text]) fails Problem {
  if @by_name.has(name) { fail :already_defined(name) }
  letters = Letters.of(members.map(member => only_letter(member))) else fail :no_letters(name)
  @by_name[name] = Frozen.of(NamedSet { name, letters })
}

fn only_letter(member: Str) -> Char fails Problem {
  [letter] = member.char_list() else fail :bad_letter(member)
  letter
}

// Reads a term such as "*s|*x" or "a*|e*".
pub fn Sets.edge_term(self, term: Str) -> Term fails Problem {
  place: Place = if term.starts_with("*") { :ending } else { :beginning }
  spellings = term.split('|').map(starred => {
    bare = if place is :ending { starred.strip_prefix("*") } else { starred.strip_suffix("*") }
    spelling = bare else fail Problem.bad_alternatives(term)
    if spelling.has('*') { fail Problem.bad_alternatives(term) }
    place.pattern(@symbols(spelling))
  })

  Term(place, spellings)
}

// Returns the set's name and all that follows it, if the text begins like "last<V>=".
pub fn cut_last_term(text: Str) -> (Str, Str)? {
  (name, after) = (try text.strip_prefix("last<")).cut('>')
  (name, try (try after).strip_prefix("="))
}

// In "last<V>=e|last<V>=i", the second "last<V>=" would otherwise be taken for letters and a set.
pub fn check_last_is_written_once(set: Str, spellings: [Text]) fails Problem {
  if spellings.any(spelling => cut_last_term(spelling) is not none) {
    fail :expected("last<{set}>= just once, before all its spellings")
  }
}

// Reads the "e|i" of a term such as "last<V>=e|i".
pub fn Sets.last_term(self, set: Str, spellings: Str) -> Term fails Problem {
  if spellings.has('*') { fail :expected("spellings with no * after last<{set}>=") }
  check_last_is_written_once(set, spellings.split('|').map(spelling => spelling.text()))
  place = Place.last(@get(set))
  Term(place, spellings.split('|').map(text => place.pattern(@last_spelling(set, text))))
}

fn Sets.last_spelling(self, set: Str, spelling: Str) -> List<Symbol> fails Problem {
  symbols = @symbols(spelling)
  if not (symbols.last() is some(last) and last.letters().is_within(@get(set).letters)) {
    fail :bad_last_letter(set, spelling)
  }

  symbols
}

// Reads a change whose spellings may hold sets.
pub fn Sets.rewrite(self, change: Change) -> Rewrite fails Problem {
  (place, removed) = change.remove.parts()
  Rewrite.of(place, @symbols(removed), @symbols(change.prefix), @symbols(change.suffix))
    else fail :cannot_keep(change.text())
}

pub fn Sets.inner_rewrite(self, change: InnerChange) -> Rewrite fails Problem {
  removed = @last_spelling(change.set, change.remove)
  Rewrite.of(:last(@get(change.set)), removed, [], @symbols(change.insert))
    else fail :cannot_keep(change.text())
}

// Reads a spelling such as "<C>y", in which every < has to begin a set.
fn Sets.symbols(self, spelling: Str) -> List<Symbol> fails Problem {
  var symbols = List<Symbol>(), rest = spelling
  while rest.next_char() is some(letter) {
    if letter == '<' {
      (name, after) = rest.cut('>')
      rest = after else fail :expected("a > after the < in \"{spelling}\"")
      symbols.push(:set(@get(name)))
    } else {
      symbols.push(:letter(letter))
    }
  }

  symbols
}

fn Sets.get(self, name: Str) -> Frozen<NamedSet> fails Problem {
  @by_name.get(name) else fail :unknown(:set, name)
}
