// Compares rules that hold sets with a slow model, which spells every set out and shares no code
// with the package. In the model a capital letter is a set, and a place is "^", "$" or a set.
import random
import wordforms

// V and W have the same letters.
const sets: Map<Char, Text> =
  Map.of_pairs([('V', "aé"), ('W', "aé"), ('C', "t𐌰"), ('M', "at"), ('L', "aét𐌰")])

const places: List<Char> = ['^', '$', 'V', 'W', 'L']

// Each of `terms` lists its alternatives.
data Rule { terms: Map<Char, List<Text>>, place: Char, removed: Text, added: Text }

// What a rule asks for at each place, in plain letters.
type Wants = Map<Char, List<Text>>

fn spelled_out(spelling: Str) -> List<Text> {
  var spellings: List<Text> = [""]
  for sign in spelling.chars {
    letters = sets.get(sign) else "{sign}"
    spellings = spellings.flat_map(start => letters.char_list().map(letter => "{start}{letter}"))
  }

  spellings
}

fn extends(long: Str, short: Str, place: Char) -> Bool {
  if place == '^' { long.starts_with(short) } else { long.ends_with(short) }
}

fn cut_at(form: Str, place: Char) -> Text {
  var cut = form.text()
  letters = sets.get(place) else return cut
  while cut.pop() is some(letter) {
    if letters.contains("{letter}") { return "{cut}{letter}" }
  }

  ""
}

fn suits(spelling: Str, place: Char) -> Bool {
  letters = sets.get(place) else return true
  spelled_out(spelling).all(plain => letters.char_list().any(last => plain.ends_with("{last}")))
}

// Returns none if the rule is to be refused.
fn Rule.wants(self) -> Wants? {
  if not suits(@removed, @place) { return none }
  if @added.char_list().any(sign => sets.has(sign) and @removed.count("{sign}") != 1) {
    return none
  }

  // A term that starts with a star is about endings, so `*|a*` is malformed and `* *a` is repeated.
  if @terms.get('^') is some(beginnings) and beginnings[0].is_empty() {
    if @terms.has('$') or beginnings.any(beginning => not beginning.is_empty()) { return none }
  }

  var wants = Wants()
  for place in places {
    if @terms.get(place) is some(own) and not own.all(text => suits(text, place)) { return none }
    removed = spelled_out(if place == @place { @removed } else { "" })
    wants[place] = []
    for alternative in @terms.get(place) else [""] {
      possible = spelled_out(alternative)
        .flat_map(plain => removed.filter_map(other => longer_of(plain, other, place)))
      if possible.is_empty() { return none }
      wants[place].extend(possible)
    }
  }

  wants
}

fn longer_of(a: Str, b: Str, place: Char) -> Text? {
  if extends(a, b, place) { a.text() } else if extends(b, a, place) { b.text() } else { none }
}

fn holds(wants: Wants, form: Str) -> Bool {
  places.all(place => wants[place].any(plain => extends(cut_at(form, place), plain, place)))
}

fn asks_as_much(a: Wants, b: Wants) -> Bool {
  places.all(place => a[place].all(long => b[place].any(short => extends(long, short, place))))
}

fn Rule.applied_to(self, form: Str) -> Text {
  cut = cut_at(form, @place)
  gone = spelled_out(@removed).first_where(plain => extends(cut, plain, @place))
    else panic("the rule matched")
  added = @added.char_list()
    .map(sign => if sets.has(sign) and @removed.char_list().find(sign) is some(at) {
      "{gone.char_list()[at]}"
    } else {
      "{sign}"
    })
    .join("")
  start = if @place == '^' { 0 } else { cut.size - gone.size }
  "{form[..start]}{added}{form[start + gone.size..]}"
}

fn plural(rules: [(Rule, Wants)], form: Str) -> Text {
  rivals = rules.filter(rule => holds(rule.1, form))
  best = rivals.filter(
    rule => not rivals.any(
      rival => asks_as_much(rival.1, rule.1) and not asks_as_much(rule.1, rival.1)
    )
  )
  labels = Set.of(best.map(rule => rule.0.label())).keys().sorted()
  match labels.size {
    0 => form
    1 => best[0].0.applied_to(form)
    else => "unresolved: a tie in block b for (pl) between [{labels.join("] and [")}]"
  }
}

fn written(spelling: Str) -> Text {
  spelling.char_list().map(sign => if sets.has(sign) { "<{sign}>" } else { "{sign}" }).join("")
}

fn written_at(place: Char, spellings: [Text]) -> Text {
  match place {
    '^' => spellings.map(spelling => "{written(spelling)}*").join("|")
    '$' => spellings.map(spelling => "*{written(spelling)}").join("|")
    else => "last<{place}>={spellings.map(spelling => written(spelling)).join("|")}"
  }
}

fn Rule.label(self) -> Text {
  right = if sets.has(@place) { written(@added) } else { written_at(@place, [@added]) }
  has_arrow = sets.has(@place) or not @removed.is_empty()
  left: Text = if has_arrow { "{written_at(@place, [@removed])} -> " } else { "" }
  terms = @terms.map((place, spellings) => " {written_at(place, spellings)}").join("")
  "pl{terms}: {left}{right}".trim()
}

fn random_spelling(edit rng: random.Rng, signs: Str, size: Size) -> Text {
  choices = signs.char_list()
  List.filled_by(size, _ => "{choices[rng.below(choices.size)]}").join("")
}

fn random_rule(edit rng: random.Rng) -> Rule {
  var terms = Map<Char, List<Text>>()
  for place in places {
    if rng.below(if place == '$' { 2 } else { 5 }) > 0 { continue }
    terms[place] = List.filled_by(
      1 + rng.below(3),
      _ => random_spelling(edit rng, "aétVVCMLL", [0, 1, 1, 1, 1, 2, 2, 2, 3][rng.below(9)]),
    )
  }

  removed = random_spelling(edit rng, "aéVCML", rng.below(3))
  Rule {
    terms,
    place: places[rng.below(places.size)],
    removed,
    added: random_spelling(edit rng, "12é{removed}{removed}V", rng.below(4)),
  }
}

// Checks one random block, and returns its derivations.
fn checked_rows(edit rng: random.Rng) -> List<wordforms.Derivation> {
  var text = "feature number: pl\nclass noun: number\n", rules = List<(Rule, Wants)>()
  for name, letters in sets {
    text.add("letters {name}: {letters.char_list().map(letter => "{letter}").join(" ")}\n")
  }

  text.add("block b\n")
  for _ in 0..12 {
    rule = random_rule(edit rng)
    line = "rule {rule.label()}\n"
    if rule.wants() is some(wants) {
      text.add(line)
      rules.push((rule, wants))
    } else {
      expect wordforms.parse(text + line) fails wordforms.BadLine { .. }
    }
  }

  var grammar = wordforms.parse(text), rows = List<wordforms.Derivation>()
  for _ in 0..20 {
    word = random_spelling(edit rng, "aét𐌰z", rng.below(6))
    if not grammar.has_word(word) { grammar.add_word(word, ["noun"]) }
    row = grammar.derive(word, "pl")
    expect row.outcome.text() == plural(rules, word)
    rows.push(row)
  }

  rows
}

test "sets are refused, match, win, tie and change a word as their spellings do" (seed: u64) {
  var rng = random.new(seed)
  for _ in 0..5 { _ = checked_rows(edit rng) }
}

test "the random rules reach ties, and each kind of change with a set on its right" {
  var rng = random.new(1), rows = List<wordforms.Derivation>()
  for _ in 0..300 { rows.append(checked_rows(edit rng)) }
  expect rows.count(row => row.outcome is :unresolved(:tie(_))) >= 100
  actions = rows.flat_map(row => row.steps).filter_map(step => step.rule.cut_text(": ").1?.text())
  for start in ["<", "*<", "last<"] {
    expect actions.count(
      action => action.starts_with(start) and (action.cut_text("->").1 else "").has('<')
    ) >= 10
  }
}
