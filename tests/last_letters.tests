// Tries rules that look inside a word, at its last letter of some kind.
import random
import wordforms { Change, InnerChange }
import ./helpers { city_grammar, pick, refusal, with_lines }

const turkish = """
  letters V: a ı o u e i ö ü
  letters Front: e i ö ü
  letters Hard: ç f h k p s ş t
  feature number: sg pl
  feature case: nom loc
  class noun: number case
  block number
    rule pl: *lar
    rule pl last<V>=<Front>: *ler
  block case
    rule loc: *da
    rule loc last<V>=<Front>: *de
    rule loc *<Hard>: *ta
  """

const settling_rule = "rule loc *<Hard> last<V>=<Front>: *te"

fn noun(lines: Str, word: Str, cell: Str) -> Text {
  wordforms.parse("{turkish}\n{lines}\nword {word}: noun").derive(word, cell).outcome.text()
}

test "an ending agrees with the last vowel of the form so far" {
  (word, forms) =
    each(("göz", "gözde gözlerde"), ("kitap", "kitapta kitaplarda"), ("ateş", "ateşte ateşlerde"))

  expect "{noun(settling_rule, word, "sg loc")} {noun(settling_rule, word, "pl loc")}" == forms
}

test "a form with no letter from the set has no last one" {
  expect noun(settling_rule, "km", "pl nom") == "kmlar"
}

test "a stem's last vowel counts, and a listed form still wins" {
  var grammar = wordforms.parse("{turkish}\n{settling_rule}\nword saat: noun\nstem pl: saet")
  expect grammar.form("saat", "pl nom") == "saetler"
  grammar.add_form("saat", "pl nom", "saatler")
  expect grammar.form("saat", "pl nom") == "saatler"
}

test "a last letter is compared apart from an ending" {
  expect noun("", "ateş", "sg loc")
    == "unresolved: a tie in block case for (sg loc) between [loc *<Hard>: *ta]"
      + " and [loc last<V>=<Front>: *de]"
  expect noun("", "ateş", "pl loc") == "ateşlerde"
}

test "a longer spelling, fewer alternatives or a further set is narrower" {
  (narrow, wide) = each(
    ("last<V>=te", "last<V>=e"),
    ("last<V>=e|i", "last<V>=<Front>"),
    ("last<V>=<V>", ""),
    ("last<V>=e last<Hard>=ş", "last<V>=e"),
  )

  expect noun("rule nom {narrow}: *1\nrule nom {wide}: *2", "ateş", "sg nom") == "ateş1"
}

test "terms tie if they have the same spellings, or are about different sets" {
  other = each("last<V>=e|i|ö|ü", "last<Front>=e", "last<Twin>=e")
  rules = "letters Twin: a ı o u e i ö ü\nrule nom last<V>=<Front>: *1\nrule nom {other}: *2"
  expect noun(rules, "ateş", "sg nom").starts_with("unresolved: a tie")
}

test "a last letter can lead to another cell, and is seen there too" {
  action = each("like loc", "same as loc")
  expect noun("rule nom last<V>=ö: {action}", "göz", "sg nom") == "gözde"
  expect noun("rule nom last<V>=ö: {action}", "ev", "sg nom") == "ev"
}

test "a malformed term about a last letter is refused" {
  (term, problem) = each(
    ("last<V>=<Hard>", `"<Hard>" isn't sure to end in a letter of V`),
    ("last<Front>=e|<V>", `"<V>" isn't sure to end in a letter of Front`),
    ("last<V>=at", `"at" isn't sure to end in a letter of V`),
    ("last<V>=a|", `"" isn't sure to end in a letter of V`),
    ("last<V>=a last<V>=e", `"last<V>=e" is about the same thing as an earlier term`),
    ("last<W>=a", `unknown set "W"`),
    ("last<V>=<a", `expected a > after the < in "<a"`),
    ("last<V>=a*", "expected spellings with no * after last<V>="),
    ("last<V>", `unknown condition "last<V>"`),
  )

  expect refusal(turkish, "rule {term}: *")?.text() == problem
}

test "a beginning or a name that only resembles such a term keeps its meaning" {
  expect noun("rule nom last<V>*: *1", "lastik", "sg nom") == "lastik1"
  grammar = wordforms.parse("""
    feature order: last<V>=a first
    class noun: order
    block ending
      rule last<V>=a|first: *1
      rule last<V>=a: *2
    word w: noun
    """)

  expect grammar.form("w", "last<V>=a") == "w2" and grammar.form("w", "first") == "w1"
}

const german = """
  letters U: a o u
  feature number: sg pl
  class noun: number
  block stem
    rule pl: last<U>=a -> ä
    rule pl: last<U>=o -> ö
    rule pl: last<U>=u -> ü
    rule pl: last<U>=au -> äu
  block ending
    rule pl: *e
  """

fn german_by_calls() -> wordforms.Grammar {
  var grammar = wordforms.Grammar()
  grammar.add_letters("U", ["a", "o", "u"])
  grammar.add_feature("number", ["sg", "pl"])
  grammar.add_class("noun", cells: ["number"])
  grammar.add_block("stem")
  for (remove, insert) in [("a", "ä"), ("o", "ö"), ("u", "ü"), ("au", "äu")] {
    grammar.add_rule("stem", "pl", :change_inside(InnerChange { set: "U", remove, insert }))
  }

  grammar.add_block("ending")
  grammar.add_rule("ending", "pl", :change(Change { suffix: "e" }))
  grammar
}

test "the last vowel takes an umlaut, by lines or by calls" {
  expect wordforms.parse(german) == german_by_calls()
  var grammar = each(wordforms.parse(german), german_by_calls())
  words = ["Baum", "Ausflug", "Vorschlag", "Sohn", "Tisch"]
  for word in words { grammar.add_word(word, ["noun"]) }
  expect words.map(word => grammar.form(word, "pl")).join(" ")
    == "Bäume Ausflüge Vorschläge Söhne Tische"
  expect grammar.derive("Baum", "pl").text() == """
    Baum (pl): Bäume
      block stem [pl: last<U>=au -> äu] gives Bäum
      block ending [pl: *e] gives Bäume
    """
}

test "a change inside a word may hold sets, and needs all that it removes" {
  (change, form) = each(
    ("last<V>=<V> -> <V><V>", "çiçeek"),
    ("last<V>=<Hard><V> -> <V><Hard>", "çieçk"),
    ("last<V>=çiçe ->", "k"),
    ("last<V>=i -> a", "çiçek"),
    ("last<V>=açiçe -> a", "çiçek"),
  )

  expect noun("rule nom: {change}", "çiçek", "sg nom") == form
}

test "a vowel can be dropped from inside a word" {
  grammar = with_lines(city_grammar, "rule sg: last<V>=e ->\nword open: noun")
  expect grammar.derive("open", "sg nom").text() == """
    open (sg nom): opn
      block b [sg: last<V>=e ->] gives opn
    """
}

test "what a change inside a word removes narrows the term about its set" {
  rules = "rule nom last<V>=<Front>: last<V>=t<V> -> <V>\nrule nom last<V>=t<Front>: *2"
  expect noun(rules, "ateş", "sg nom").starts_with("unresolved: a tie")
  expect noun(rules, "ata", "sg nom") == "ata"
}

test "a rule whose terms about two places can't both hold loads, and never matches" {
  word = each("ata", "ede", "eda", "ade")
  expect noun("rule *a: last<V>=e -> i", word, "sg nom") == word
}

test "a malformed change inside a word is refused" {
  (rule, problem) = each(
    ("last<V>=a: last<V>=e -> i", "[last<V>=a: last<V>=e -> i] asks for words that lack what"),
    ("last<V>=a|e: last<V>=e -> i", "[last<V>=a|e: last<V>=e -> i] asks for words that lack"),
    (": last<V>=a|e -> i", "expected one spelling in a change"),
    (": last<V>=a -> i|e", "expected one spelling in a change"),
    (": last<V>=a -> e > i", "expected a change such as *y -> *ies"),
    (": last<V>=a -> e -> i", "expected at most one ->"),
    (": last<V>=a => e", "expected a change such as last<V>=a -> e"),
    (": last<V>=a* -> e*", "expected a change such as last<V>=a -> e"),
    (": last<V>=a -> *e", "expected a change such as last<V>=a -> e"),
    (": last<V>=t -> e", `"t" isn't sure to end in a letter of V`),
    (": last<V>= -> e", `"" isn't sure to end in a letter of V`),
    (": last<V>=a -> <V>", `each set that "last<V>=a -> <V>" adds`),
    (": last<W>=a -> e", `unknown set "W"`),
  )

  expect refusal(turkish, "rule {rule}") is some(found) and found.text().starts_with(problem)
}

test "a mistaken rule about a last letter is refused at its line" {
  line = each(
    "rule pl last<V>=<N>: *ed",
    "rule pl last<V>=a last<V>=e: *ed",
    "rule pl last<V>=a: last<V>=e -> i",
    "rule pl: last<V>=a|e -> i",
  )

  expect refusal(city_grammar, "letters N: a n\n{line}") is not none
}

test "last<V>= is refused where it's written twice" {
  line = each("rule pl last<V>=e|last<V>=i: *x", "rule pl: last<V>=<V> -> last<V>=i")
  expect refusal(city_grammar, line) is some(:expected(_))

  var grammar = wordforms.parse(city_grammar)
  expect grammar.add_rule("b", "pl last<V>=e|last<V>=i", :change(Change {
    suffix: "x",
  })) fails :expected(_)

  expect grammar == wordforms.parse(city_grammar)
}

test "last<V>= is written once for all its spellings" {
  expect with_lines(city_grammar, "rule pl last<V>=e|i: *x\nword bit: noun").form("bit", "pl nom")
    == "bitx"
  expect with_lines(city_grammar, "rule pl *t: last<V>=<V> -> i\nword bet: noun")
      .form("bet", "pl nom")
    == "bit"
}

// Both sets have the letter that each of these spellings ends in.
const other_vowels = "letters W: a e"
const last_starts: List<Text> = ["last<V>=", "last<W>="]

// Some of these begin as a term about a last letter does, and the rest only come close.
fn random_last_spelling(edit rng: random.Rng) -> Text {
  near_misses: List<Text> = ["", "last", "last=", "last<V>", "<V>=", "alast<V>="]
  "{pick(edit rng, if rng.below(3) == 0 { last_starts } else { near_misses })}e"
}

fn repeats_last(spellings: [Text]) -> Bool {
  spellings.any(spelling => last_starts.any(start => spelling.starts_with(start)))
}

test "a last term asks for each of its spellings, or is refused if one repeats its start" (
  seed: u64,
) {
  var rng = random.new(seed)
  for _ in 0..20 {
    spellings = List.filled_by(1 + rng.below(3), _ => random_last_spelling(edit rng))
    when = "pl {pick(edit rng, last_starts)}{spellings.join("|")}"
    lines = "{other_vowels}\nrule {when}: *x"
    var called = with_lines(city_grammar, other_vowels)
    if repeats_last(spellings) {
      expect refusal(city_grammar, lines) is not none
      expect called.add_rule("b", when, :change(Change { suffix: "x" })) fails :expected(_)
    } else {
      called.add_rule("b", when, :change(Change { suffix: "x" }))
      expect with_lines(city_grammar, lines) == called
      for word in Set<Text>.of(spellings.map(spelling => "{spelling.replace("<V>", "a")}t")) {
        called.add_word(word, ["noun"])
        expect called.form(word, "pl nom") == "{word}x"
      }
    }
  }
}

test "a change inside a word loads as its call does, or is refused if it repeats its start" (
  seed: u64,
) {
  var rng = random.new(seed)
  for _ in 0..20 {
    change = InnerChange {
      set: pick(edit rng, ["V", "W"]),
      remove: random_last_spelling(edit rng),
      insert: random_last_spelling(edit rng),
    }

    gap = pick(edit rng, ["", " "])
    lines =
      "{other_vowels}\nrule pl: last<{change.set}>={gap}{change.remove} ->{gap}{change.insert}"

    // A call takes either spelling, so long as it removes each set that it adds.
    var called = with_lines(city_grammar, other_vowels)
    if ["<V>", "<W>"].any(set => change.insert.contains(set) and not change.remove.contains(set)) {
      continue
    }

    called.add_rule("b", "pl", :change_inside(change))
    if repeats_last([change.remove, change.insert]) {
      expect refusal(city_grammar, lines) is not none
    } else {
      expect with_lines(city_grammar, lines) == called
    }
  }
}
