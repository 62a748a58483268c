// Tries rules that see kinds of letters.
import wordforms { Change }
import ./helpers { city_grammar, refusal, with_lines }

const english = """
  letters V: a e i o u
  letters C: b c d f g h j k l m n p q r s t v w x y z
  letters D: b d g l m n p r t
  letters N: a n
  feature tense: present past
  class verb: tense
  block ending
    rule past: *ed
    rule past *e: *d
    rule past: *<C>y -> *<C>ied
    rule past *<C><V><C>: *<D> -> *<D><D>ed
    rule past *<V><C>it: *ed
  """

fn english_with(lines: Str) -> wordforms.Grammar { with_lines(english, lines) }

test "a set needs a new name, and some single letters" {
  (line, problem) = each(
    ("letters X:", `the set "X" has no letters`),
    ("letters X: ch", `"ch" isn't a letter: use one Unicode code point`),
    ("letters X: e\u{301}", "\"e\u{301}\" isn't a letter: use one Unicode code point"),
    ("letters V: y", `"V" is already defined`),
    ("letters X", "expected letters NAME: LETTERS"),
  )

  expect refusal(english, line)?.text() == problem
}

test "a set that's refused changes nothing" {
  var grammar = english_with("")
  expect grammar.add_letters(each("", "a b", "-a", "a|", "a*", "a:"), ["a"]) fails :bad_name(_)
  expect grammar.add_letters(each("a<", "a>", "a="), ["a"]) fails :bad_set_name(_)
  expect grammar.add_letters("X", ["a", ""]) fails :bad_letter("")
  expect grammar == english_with("")
}

test "a repeated letter counts once, in a line or a call" {
  var grammar = english_with("")
  grammar.add_letters("X", ["ö", "𐌰", "ö"])
  expect grammar == english_with("letters X: 𐌰 𐌰 ö")
}

test "a set may share its name with a feature, a value or a class" {
  expect refusal(english, "letters {each("tense", "past", "verb")}: a") is none
  expect refusal(english, "feature V: C D\nclass N: V") is none
}

test "a set can be defined among a block's rules" {
  grammar = english_with("letters X: x\nrule present: *s\nword fix: verb")
  expect grammar.form("fix", "present") == "fixs"
}

test "a set can be defined between a word and its forms" {
  grammar = with_lines(city_grammar, "word ox: noun\nletters X: x\nform pl: oxen")
  expect grammar.form("ox", "pl nom") == "oxen"
}

fn verb(lines: Str, word: Str, tense: Str) -> Text {
  english_with("{lines}\nword {word}: verb").derive(word, tense).outcome.text()
}

test "a set stands for any one of its letters, afresh at each use" {
  rules = "letters W: é 𐌰\nrule present <V>*|h*|<W>b*: 1*\nrule present *<W><W>: *2"
  expect ["eat", "hit", "ébb", "sit", "sé𐌰", "séé", "sé", "é"].map(
    word => verb(rules, word, "present")
  ) == ["1eat", "1hit", "1ébb", "sit", "sé𐌰2", "séé2", "sé", "é"]
}

test "a set ties with its alternatives, and loses to fewer of them" {
  expect verb("rule past *<V>y: *1\nrule past *ay|*ey|*iy|*oy|*uy: *2", "play", "past")
    == "unresolved: a tie in block ending for (past) between [past *<V>y: *1]"
      + " and [past *ay|*ey|*iy|*oy|*uy: *2]"
  expect verb("rule past *<V>y: *1\nrule past *ay|*ey|*oy|*uy: *2", "play", "past") == "play2"
}

test "a set is narrower than two others that have its letters between them" {
  rules = "rule present *<N>: *1\nrule present *<V>|*<D>: *2"
  expect verb(rules, "rain", "present") == "rain1" and verb(rules, "stop", "present") == "stop2"
}

test "a longer run of sets is narrower" {
  rules = "rule present *<C><C><C><C><C><C>: *6\nrule present *<C><C><C><C><C>: *5"
  expect verb(rules, "tsktsk", "present") == "tsktsk6"
  expect verb(rules, "warmths", "present") == "warmths5"
}

test "a < in a condition has to begin a set" {
  (line, problem) = each(
    ("rule past *<W>: *ed", `unknown set "W"`),
    ("rule past <>*: *ed", `unknown set ""`),
    ("rule past *<<V>: *ed", `unknown set "<V"`),
    ("rule past *<V: *ed", `expected a > after the < in "<V"`),
  )

  expect refusal(english, line)?.text() == problem
}

test "a set can hold the notation's own signs" {
  expect verb("letters Sign: < * |\nrule present *<Sign>>: *s", "a<>", "present") == "a<>s"
}

test "a rule asks for just those spellings that have what it removes" {
  rules = "rule present *<D>: *t -> *1\nrule present *p|*t: *2"
  expect verb(rules, "sit", "present") == "si1" and verb(rules, "stop", "present") == "stop2"
  expect refusal(english, "rule past *<V>: *t -> *")?.text()
    == "[past *<V>: *t -> *] asks for words that lack what it removes"
}

test "a consonant is doubled, or a y replaced, by the letters around it" {
  words = ["stop", "admit", "visit", "rain", "fix", "try", "play", "bake"]
  expect words.map(word => verb("", word, "past")).join(" ")
    == "stopped admitted visited rained fixed tried played baked"
  expect english_with("word stop: verb").derive("stop", "past").text() == """
    stop (past): stopped
      block ending [past *<C><V><C>: *<D> -> *<D><D>ed] gives stopped
    """
}

test "a set on the right is the letter that it removed, wherever that goes" {
  (change, present) = each(
    ("*<V><C> -> *<C><V>", "stpo"),
    ("*<C> -> <C>*", "psto"),
    ("<C><C><V>* -> <V>*<V>", "opo"),
    ("<C><C>* -> *", "op"),
  )

  expect verb("rule present: {change}", "stop", "present") == present
}

test "a change is refused if its sets are unknown, unclear or can't be there" {
  (line, problem) = each(
    ("rule past: *<W>", `unknown set "W"`),
    ("rule past: *<C -> *", `expected a > after the < in "<C"`),
    ("rule past: *<C>ed", `each set that "*<C>ed" adds has to be left of an arrow exactly once`),
    (
      "rule past: *<C><C> -> *<C>",
      `each set that "*<C><C> -> *<C>" adds has to be left of an arrow exactly once`,
    ),
    (
      "rule past *<V>|*t: *<C> -> *",
      "[past *<V>|*t: *<C> -> *] asks for words that lack what it removes",
    ),
  )

  expect refusal(english, line)?.text() == problem
}

test "a call's change holds sets only if it says so" {
  var plain = english_with("word stop: verb"), doubling = english_with("word stop: verb")
  plain.add_rule("ending", "present", :change(Change { suffix: "<V>" }))
  expect plain.form("stop", "present") == "stop<V>"

  change = Change { remove: :ending("<D>"), suffix: "<D>|<D>" }
  doubling.add_rule("ending", "present", :change_with_sets(change))
  expect doubling.form("stop", "present") == "stop|p"
}

const tagalog = """
  letters V: a e i o u
  letters C: b d g h k l m n p r s t w y
  feature aspect: done doing planned
  class verb: aspect
  block copy
    rule planned: <C><V>* -> <C><V><C><V>*
    rule planned: <V>* -> <V><V>*
    rule doing: like planned
  block infix
    rule done|doing: um*
    rule done|doing: <C>* -> <C>um*
  word sulat: verb
  word alis: verb
  """

test "a syllable is copied and an infix put in, also after a `like`" {
  (word, forms) = each(("sulat", "sumulat sumusulat susulat"), ("alis", "umalis umaalis aalis"))
  expect wordforms.parse(tagalog).paradigm(word).rows.map(row => row.outcome.text()).join(" ")
    == forms
}
