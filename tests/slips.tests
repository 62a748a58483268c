// Tries mistyped lines, which have to be refused and not read as something else.
import random
import wordforms { Action, Change, Grammar, InnerChange }
import ./helpers { pick, random_spelling, refusal }

const nouns = """
  feature n: sg pl
  class noun: n
  letters V: a e i o u
  word screen: noun
  word city: noun
  word co-: noun
  word bit: noun
  word bet: noun
  block b
    rule pl: *s
  """

fn with_line(line: Str) -> Grammar { wordforms.parse("{nouns}\n{line}") }

test "a compound's line that two colons could divide is refused" {
  line = each("compound 16:9 screen: 16:9 [screen]", "compound wide screen: 16:9 [screen]")
  expect refusal(nouns, line) is some(:expected(_))
}

test "a compound may have a colon after a spaced one, after its base, or by a call" {
  expect with_line("compound wide screen : 16:9 [screen]").form("wide screen", "pl")
    == "16:9 screens"
  expect with_line("compound test: [screen]: test").form("test", "pl") == "screens: test"

  var grammar = with_line("")
  grammar.add_compound("16:9 screen", "screen", before: "16:9 ")
  expect grammar.form("16:9 screen", "pl") == "16:9 screens"
}

test "a compound's line loads as it's meant, or is refused for a colon" (seed: u64) {
  var rng = random.new(seed)
  for _ in 0..50 {
    // A blank before a name's own colon would say that the name ends there.
    name = "x{random_spelling(edit rng, ["a", " a", ":", "[", "]"], 0)}"
    before = random_spelling(edit rng, ["a", "a ", ":", ": "], 0)
    after = random_spelling(edit rng, ["a", " a", ":", " :"], 0)
    gap = pick(edit rng, ["", " ", "\t"])
    line = "compound {name}{gap}: {before}[screen]{after}"
    if name.has(':') or (before.has(':') and gap.is_empty()) {
      expect refusal(nouns, line) is not none
    } else {
      var meant = with_line("")
      meant.add_compound(name, "screen", before, after)
      expect with_line(line) == meant
    }
  }
}

test "last<V>= is refused where it's written twice" {
  line = each("rule pl last<V>=e|last<V>=i: *x", "rule pl: last<V>=<V> -> last<V>=i")
  expect refusal(nouns, line) is some(:expected(_))

  var grammar = with_line("")
  expect grammar.add_rule("b", "pl last<V>=e|last<V>=i", :change(Change {
    suffix: "x",
  })) fails :expected(_)

  expect grammar == with_line("")
}

test "last<V>= is written once for all its spellings" {
  expect with_line("rule pl last<V>=e|i: *x").form("bit", "pl") == "bitx"
  expect with_line("rule pl *t: last<V>=<V> -> i").form("bet", "pl") == "bit"
}

// Both sets have the letter that each of these spellings ends in.
const other_vowels = "letters W: a e"
const last_starts: List<Text> = ["last<V>=", "last<W>="]

// Some of these begin as a term about a last letter does, and the rest only come close.
fn random_last_spelling(edit rng: random.Rng) -> Text {
  near_misses: List<Text> = ["", "last", "last=", "last<V>", "<V>=", "alast<V>="]
  "{pick(edit rng, if rng.below(3) == 0 { last_starts } else { near_misses })}e"
}

fn repeats_last(spellings: [Text]) -> Bool {
  spellings.any(spelling => last_starts.any(start => spelling.starts_with(start)))
}

test "a last term asks for each of its spellings, or is refused if one repeats its start" (
  seed: u64,
) {
  var rng = random.new(seed)
  for _ in 0..20 {
    spellings = List.filled_by(1 + rng.below(3), _ => random_last_spelling(edit rng))
    when = "pl {pick(edit rng, last_starts)}{spellings.join("|")}"
    lines = "{other_vowels}\nrule {when}: *x"
    var called = with_line(other_vowels)
    if repeats_last(spellings) {
      expect refusal(nouns, lines) is not none
      expect called.add_rule("b", when, :change(Change { suffix: "x" })) fails :expected(_)
    } else {
      called.add_rule("b", when, :change(Change { suffix: "x" }))
      expect with_line(lines) == called
      for word in Set<Text>.of(spellings.map(spelling => "{spelling.replace("<V>", "a")}t")) {
        called.add_word(word, ["noun"])
        expect called.form(word, "pl") == "{word}x"
      }
    }
  }
}

test "a change inside a word loads as its call does, or is refused if it repeats its start" (
  seed: u64,
) {
  var rng = random.new(seed)
  for _ in 0..20 {
    change = InnerChange {
      set: pick(edit rng, ["V", "W"]),
      remove: random_last_spelling(edit rng),
      insert: random_last_spelling(edit rng),
    }

    gap = pick(edit rng, ["", " "])
    lines =
      "{other_vowels}\nrule pl: last<{change.set}>={gap}{change.remove} ->{gap}{change.insert}"

    // A call takes either spelling, so long as it removes each set that it adds.
    var called = with_line(other_vowels)
    if ["<V>", "<W>"].any(set => change.insert.contains(set) and not change.remove.contains(set)) {
      continue
    }

    called.add_rule("b", "pl", :change_inside(change))
    if repeats_last([change.remove, change.insert]) {
      expect refusal(nouns, lines) is not none
    } else {
      expect with_line(lines) == called
    }
  }
}
