// Tries rules that see kinds of letters.
import wordforms { BadLine }

const english = """
  letters V: a e i o u
  letters C: b c d f g h j k l m n p q r s t v w x y z
  letters D: b d g l m n p r t
  letters N: a n
  feature tense: present past
  class verb: tense
  block ending
    rule past: *ed
    rule past *e: *d
  """

fn english_with(lines: Str) -> wordforms.Grammar { wordforms.parse("{english}\n{lines}") }

fn refusal(line: Str) -> Text {
  _ = english_with(line) catch BadLine(bad) { return bad.text() }
  "none"
}

test "a set needs a new name, and some single letters" {
  (line, problem) = each(
    ("letters X:", `the set "X" has no letters`),
    ("letters X: ch", `"ch" isn't a letter: use one Unicode code point`),
    ("letters X: e\u{301}", "\"e\u{301}\" isn't a letter: use one Unicode code point"),
    ("letters V: y", `"V" is already defined`),
    ("letters X", "expected letters NAME: LETTERS"),
  )

  expect refusal(line) == "line 10: {problem}"
}

test "a set that's refused changes nothing" {
  var grammar = english_with("")
  expect grammar.add_letters(each("", "a b", "-a", "a|", "a*", "a:"), ["a"]) fails :bad_name(_)
  expect grammar.add_letters(each("a<", "a>", "a="), ["a"]) fails :bad_set_name(_)
  expect grammar.add_letters("X", ["a", ""]) fails :bad_letter("")
  expect grammar == english_with("")
}

test "a repeated letter counts once, in a line or a call" {
  var grammar = english_with("")
  grammar.add_letters("X", ["ö", "𐌰", "ö"])
  expect grammar == english_with("letters X: 𐌰 𐌰 ö")
}

test "a set may share its name with a feature, a value or a class" {
  expect refusal("letters {each("tense", "past", "verb")}: a") == "none"
  expect refusal("feature V: C D\nclass N: V") == "none"
}

test "a set can be defined among a block's rules" {
  grammar = english_with("letters X: x\nrule present: *s\nword fix: verb")
  expect grammar.form("fix", "present") == "fixs"
}
