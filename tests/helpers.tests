// What the tests of reading share.
import random
import wordforms { Action, Grammar, Problem }

// Both grammars end inside a block, so that a test can add a rule.
pub const empty_block = """
  feature number: sg pl
  class noun: number
  block ending
  """

pub const city_grammar = """
  feature n: sg pl
  feature case: nom gen
  class noun: n case
  letters V: a e i o u
  word city: noun
  block b
    rule pl: *s
  """

pub fn with_lines(grammar: Str, lines: Str) -> Grammar { wordforms.parse("{grammar}\n{lines}") }

pub fn with_rule(when: Str, action: Action) -> Grammar {
  var grammar = wordforms.parse(empty_block)
  grammar.add_rule("ending", when, action)
  grammar
}

// Adds lines to a grammar, and returns why the last of them is refused, or none if they all load.
// The test fails if any other line is blamed.
pub fn refusal(grammar: Str, lines: Str) -> Problem? {
  _ = with_lines(grammar, lines) catch bad {
    last_line = "{grammar}\n{lines}".lines().size
    expect bad.line_number == last_line and bad.text() == "line {last_line}: {bad.problem}"
    return bad.problem
  }

  none
}

pub fn pick(edit rng: random.Rng, choices: [Text]) -> Text { choices[rng.below(choices.size)] }

// Joins `least` of the pieces, or one or two more.
pub fn random_spelling(edit rng: random.Rng, pieces: [Text], least: Size = 1) -> Text {
  List.filled_by(least + rng.below(3), _ => pick(edit rng, pieces)).join("")
}
