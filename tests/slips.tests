// Tries mistyped lines, which have to be refused and not read as something else.
import wordforms { BadLine, Grammar }

const nouns = """
  feature n: sg pl
  class noun: n
  letters V: a e i o u
  word screen: noun
  word city: noun
  word co-: noun
  word bit: noun
  word bet: noun
  block b
    rule pl: *s
  """

fn with_line(line: Str) -> Grammar { wordforms.parse("{nouns}\n{line}") }

test "a long arrow is refused" {
  line = each("rule pl: *y --> *ies", "rule pl: *y-->*ies", "rule pl: *y ---> *ies")
  expect with_line(line) fails BadLine { line_number: 11, problem: :expected(_) }
}

test "a hyphen that isn't directly before the arrow is a letter" {
  expect with_line("rule pl: *- -> *x").form("co-", "pl") == "cox"
  expect with_line("rule pl *y: *y->*-ies").form("city", "pl") == "cit-ies"
}
