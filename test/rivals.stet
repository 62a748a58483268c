// Times large rules that compete for the words of a real word list, loading included.
import random
import wordforms { Change, Grammar }
import ./timing { timed }

fn main() {
  timed("51,000 nouns between two large sets", two_large_sets, limit: 5s)
  timed("5,000 exceptions in one rule", many_exceptions, limit: 5s)
  timed("100 nouns between a large set and a list", set_beside_a_list, limit: 1s)
  timed("50,000 nouns between a large set and a list", many_nouns_beside_a_list, limit: 5s)
  timed("a rule that's added after forms were asked for", late_rule, limit: 1s)
  timed("2,000 words between four sets and a list", sets_beside_random_words, limit: 10s)

  var rng = random.new(1)
  for first in Style.all {
    for second in Style.all {
      for _ in 0..(if first == second { 12 } else { 4 }) {
        rivals = random_rivals(edit rng, first, second)
        timed(rivals.name, () => rivals.are_judged_rightly(), limit: 10s)
      }
    }
  }
}

const syllable_count = 11_172

fn syllable(at: Int) -> Text { "{Char.of(u32(0xac00 + at)) else panic("a syllable")}" }

// Every 28th Korean syllable ends in a vowel, and the 8th after each of those ends in ㄹ.
fn syllables(is_wanted: fn(Int) -> Bool) -> List<Text> {
  List.filled_by(syllable_count, at => at).filter(is_wanted).map(at => syllable(at))
}

fn korean_sets() -> Text {
  "letters Any: {syllables(_ => true).join(" ")}\n"
    + "letters Closed: {syllables(at => at % 28 != 0).join(" ")}\n"
}

fn korean_nouns() -> List<Text> {
  List.filled_by(50_000, n => "{syllable(n / 10_000)}{syllable(n % 10_000)}")
}

fn with_nouns(text: Str, nouns: [Text]) -> Grammar {
  wordforms.parse("{text}\n{nouns.map(noun => "word {noun}: noun\n").join("")}")
}

fn two_large_sets() -> Bool {
  var text = "{korean_sets()}feature case: top nom acc com\nclass noun: case\nblock b\n"
  for (case, open, closed) in [
    ("top", "는", "은"),
    ("nom", "가", "이"),
    ("acc", "를", "을"),
    ("com", "와", "과"),
  ] {
    text.add("rule {case} *<Any>: *{open}\nrule {case} *<Closed>: *{closed}\n")
  }

  // Both sets have to beat a rule that has none, even in a noun that's just one of their letters.
  text.add("rule top: *s\n")
  grammar = with_nouns(text, korean_nouns() + syllables(at => at < 1000))
  grammar.unresolved().is_empty()
    and ["가가", "가각", "가", "각"].map(word => grammar.form(word, "top"))
      == ["가가는", "가각은", "가는", "각은"]
}

fn many_exceptions() -> Bool {
  exceptions = List.filled_by(5000, n => "w{n.zero_pad(4)}")
  text = """
    feature n: sg pl
    class noun: n
    block b
      rule pl: *s
      rule pl *{exceptions.join("|*")}: *en
      rule pl *w0007: *x
    word cat: noun
    """

  grammar = with_nouns(text, exceptions)
  grammar.unresolved().is_empty()
    and ["cat", "w0007", "w4999"].map(word => grammar.form(word, "pl"))
      == ["cats", "w0007x", "w4999en"]
}

fn rule_for_rieul() -> Text { "ins *{syllables(at => at % 28 == 8).join("|*")}: *로" }

fn instrumental(nouns: [Text]) -> Grammar {
  text = """
    feature case: nom ins
    class noun: case
    {korean_sets()}
    block b
      rule ins: *로
      rule ins *<Closed>: *으로
      rule {rule_for_rieul()}
    """

  with_nouns(text, nouns)
}

fn nouns_in_ul() -> List<Text> { List.filled_by(100, at => "{syllable(at)}울") }

fn set_beside_a_list() -> Bool {
  grammar = instrumental(nouns_in_ul() + ["집", "차"])
  grammar.unresolved().is_empty()
    and ["가울", "집", "차"].map(word => grammar.form(word, "ins")) == ["가울로", "집으로", "차로"]
}

fn many_nouns_beside_a_list() -> Bool {
  grammar = instrumental(korean_nouns())
  grammar.unresolved().is_empty()
    and ["가울", "가집", "가차"].map(word => grammar.form(word, "ins"))
      == ["가울로", "가집으로", "가차로"]
}

fn late_rule() -> Bool {
  nouns = nouns_in_ul() + ["집", "차"]
  var grammar = instrumental(nouns)
  for noun in nouns { _ = grammar.form(noun, "ins") }
  grammar.add_rule("b", "ins *울|*차", :change(Change { suffix: "요" }))

  rows = grammar.unresolved()
  tied = [rule_for_rieul(), "ins *울|*차: *요"]
  grammar.form("차", "ins") == "차요"
    and grammar.form("집", "ins") == "집으로"
    and rows.map(row => "{row.word} {row.cell}") == nouns_in_ul().map(noun => "{noun} ins")
    and rows.all(row => row.outcome is :unresolved(:tie(tie)) and tie.rules == tied)
}

// Each slot of the pattern has all its letters in the list, but the list is far from all of it.
fn sets_beside_random_words() -> Bool {
  var rng = random.new(1), words = Set<Text>()
  alphabet = "a b c d e f g h i j k l m n o p q r s t u v w x y z"
  letters = alphabet.words().list()
  while words.size < 2000 {
    words.add(List.filled_by(4, _ => letters[rng.below(26)].text()).join(""))
  }

  text = """
    letters L: {alphabet}
    feature n: pl
    class noun: n
    block b
      rule *<L><L><L><L>: *s
      rule *{words.keys().join("|*")}: *en
    """

  grammar = with_nouns(text, words.keys())
  words.all(word => grammar.form(word, "pl") == "{word}en")
}

// The syllables that a rule asks for. Each kind has 갈, so any two rules compete.
type Kind = syllable | all_but_the_last | closed | rieul | open_or_rieul | first_399 | scattered

fn Kind.has(self, at: Int) -> Bool {
  match self {
    :syllable => true
    :all_but_the_last => at < syllable_count - 1
    :closed => at % 28 != 0
    :rieul => at % 28 == 8
    :open_or_rieul => at % 28 is 0 | 8
    :first_399 => at < 399
    :scattered => at * at % 101 < 70
  }
}

fn Kind.is_within(self, other: Kind) -> Bool {
  syllables(at => @has(at) and not other.has(at)).is_empty()
}

// How a rule's syllables are written.
type Style = one_set | three_sets | list | list_and_set

table Place   | start: Str   | before: Str | after: Str {
  ending      | ""           | "*"         | ""
  near_ending | ""           | "*"         | "요"
  beginning   | ""           | "요"        | "*"
  last        | "last<Any>=" | "요"        | ""
}

data Rivals { name: Text, grammar: Text, nouns: List<Text>, winner: Text? }

fn random_rivals(edit rng: random.Rng, first: Style, second: Style) -> Rivals {
  place = Place.all[rng.below(Place.all.size)]
  a = Kind.all[rng.below(Kind.all.size)]
  b = Kind.all[rng.below(Kind.all.size)]
  grammar = "{korean_sets()}feature n: pl\nclass noun: n\nblock b\n"
    + written_rule(edit rng, "A", a, first, place)
    + written_rule(edit rng, "B", b, second, place)

  shared = syllables(at => a.has(at) and b.has(at))
  nouns = List.filled_by(noun_count(grammar), n => {
    spelling = "{place.before}{shared[rng.below(shared.size)]}{place.after}"
    if place is :last { "{spelling}{n}" } else { spelling.replace("*", "{n}") }
  })

  Rivals {
    name: "{a} as {first} against {b} as {second}, at {place}",
    grammar,
    nouns,
    winner: if a == b {
      none
    } else if a.is_within(b) {
      "A"
    } else if b.is_within(a) {
      "B"
    } else {
      none
    },
  }
}

// A form may take time for each alternative, but none for each pair of them, or for a set's
// letters. So two rules get as many nouns as make a fixed amount of work, and one time limit suits
// every pair. Code that does more than that for each form goes far past the limit.
fn noun_count(grammar: Str) -> Size {
  total_work = 1_000_000  // The unit is one listed alternative, in one form.
  work_for_a_set = 25  // This gives 20,000 nouns, a real word list, to two rules with one set each.

  set_count = grammar.count("<") - grammar.count("last<")
  total_work / (grammar.count("|") + work_for_a_set * set_count)
}

// The rule adds its name to a word.
fn written_rule(edit rng: random.Rng, name: Str, kind: Kind, style: Style, place: Place) -> Text {
  var letters = syllables(at => kind.has(at))
  rng.shuffle(edit letters)
  (set_size, listed) = match style {
    :one_set => (letters.size, 0)
    :three_sets => (letters.size.ceil_div(3), 0)
    :list => (1, letters.size)
    :list_and_set => (letters.size, letters.size / 2)
  }

  var lines = "", spellings = copy letters[..listed]
  for at, set in letters[listed..].chunks(set_size) {
    lines.add("letters {name}{at}: {set.join(" ")}\n")
    spellings.push("<{name}{at}>")
  }

  term = spellings.map(spelling => "{place.before}{spelling}{place.after}").join("|")
  "{lines}rule {place.start}{term}: *{name}\n"
}

fn Rivals.are_judged_rightly(self) -> Bool {
  grammar = with_nouns(@grammar, @nouns)
  @nouns.all(noun => match grammar.derive(noun, "pl").outcome {
    :form(form) => @winner is some(name) and form == "{noun}{name}"
    :unresolved(obstacle) => @winner is none and obstacle is :tie(_)
  })
}
