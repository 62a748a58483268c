// What the tests of reading share.
import random
import wordforms { Grammar, Problem }

pub fn with_lines(grammar: Str, lines: Str) -> Grammar { wordforms.parse("{grammar}\n{lines}") }

// Adds lines to a grammar, and returns why the last of them is refused, or none if they all load.
// The test fails if any other line is blamed.
pub fn refusal(grammar: Str, lines: Str) -> Problem? {
  _ = with_lines(grammar, lines) catch bad {
    last_line = "{grammar}\n{lines}".lines().size
    expect bad.line_number == last_line and bad.text() == "line {last_line}: {bad.problem}"
    return bad.problem
  }

  none
}

pub fn pick(edit rng: random.Rng, choices: [Text]) -> Text { choices[rng.below(choices.size)] }

// Joins `least` of the pieces, or one or two more.
pub fn random_spelling(edit rng: random.Rng, pieces: [Text], least: Size = 1) -> Text {
  List.filled_by(least + rng.below(3), _ => pick(edit rng, pieces)).join("")
}
