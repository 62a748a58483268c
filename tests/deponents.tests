// Tries a `like` that leads outside a word's cells, on a verb that's only active.
import wordforms

const latin = """
  feature voice: active passive
  feature person: p1 p2 p3
  class plain: voice person
  class deponent: active person
  word ama: plain
  word horta: deponent
  block ending
    rule plain active p1: *a -> *o
    rule plain active p2: *s
    rule plain active p3: *t
    rule passive p1: *a -> *or
    rule passive p2: *ris
    rule passive p3: *tur
    rule deponent active: like passive
  """

fn latin_with(lines: Str) -> wordforms.Grammar { wordforms.parse("{latin}\n{lines}") }

fn horta(grammar: wordforms.Grammar, cell: Str) -> Text {
  grammar.derive("horta", cell).outcome.text()
}

test "a deponent verb takes the passive endings" {
  grammar = wordforms.parse(latin)
  expect grammar.unresolved() == []
  expect grammar.paradigm("horta").text() == """
    active p1  hortor
    active p2  hortaris
    active p3  hortatur
    """

  expect grammar.derive("horta", "active p1").text() == """
    horta (active p1): hortor
      block ending [deponent active: like passive] defers to (passive p1)
      block ending [passive p1: *a -> *or] gives hortor
    """
}

test "the word gains no cell" {
  var grammar = wordforms.parse(latin)
  answer = grammar.form("horta", "passive p3") catch refusal { "{refusal}" }
  expect answer == `"horta" has no cell (passive p3)`
  expect grammar.add_stem("horta", "passive", "x") fails :no_such_cell("horta", "passive")
  expect grammar.add_form("horta", "passive", "x") fails :no_such_cell("horta", "passive")
}

test "later blocks go on with the word's own cell" {
  grammar = latin_with("block mark\nrule passive: *que")
  expect grammar.form("ama", "passive p3") == "amaturque"
  expect horta(grammar, "active p3") == "hortatur"
}

test "the rules there see the word's own stem and form so far" {
  var grammar = latin_with("block mark\nrule active: like passive\nrule passive c* *tur: *que")
  grammar.add_stem("horta", "active", "cona")
  expect horta(grammar, "active p3") == "conaturque"
}

test "outside the word's cells some rule has to match, even one that changes nothing" {
  text = latin.replace("rule passive p2: *ris", "")
  grammar = wordforms.parse(text)
  expect horta(grammar, "active p2")
    == "unresolved: a rule leads to (passive p2), which the word lacks"
  expect grammar.form("ama", "passive p2") == "ama"
  expect horta(wordforms.parse("{text}\nrule passive: *"), "active p2") == "horta"
}

test "after a second like, only the last combination needs a rule or a cell" {
  (target, outcome) = each(
    ("p3", "hortatur"),
    ("-person", "unresolved: a rule leads to (passive), which the word lacks"),
    ("-person -voice", "horta"),
  )

  text = latin.replace("class deponent:", "class bare:\nclass deponent is bare:")
  grammar = wordforms.parse("{text}\nrule deponent passive p2: like {target}")
  expect horta(grammar, "active p2") == outcome
}

test "same as needs a cell that the word has" {
  grammar = wordforms.parse(latin.replace("like passive", "same as passive"))
  expect grammar.paradigm("horta").unresolved().size == 3
  expect horta(grammar, "active p1")
    == "unresolved: a rule leads to (passive p1), which the word lacks"
}

test "a rule outside the word's cells may borrow, but only from inside them" {
  expect horta(latin_with("rule deponent passive p2: same as active p3"), "active p2") == "hortatur"
  expect horta(latin_with("rule deponent passive p2: same as p3"), "active p2")
    == "unresolved: a rule leads to (passive p3), which the word lacks"
}

test "a circle is reported wherever it runs" {
  (lines, cell) = each(
    ("rule deponent passive p2: like active", "active p2"),
    ("rule deponent passive p2: same as active", "active p2"),
    ("rule deponent passive p2: like passive", "passive p2"),
    ("rule deponent passive p2: like p3\nrule deponent passive p3: like p2", "passive p2"),
  )

  expect horta(latin_with(lines), "active p2")
    == "unresolved: rules lead in a circle, back to ({cell})"
}

test "a tie outside the word's cells is reported" {
  expect horta(latin_with("rule deponent passive: *x"), "active p3")
    == "unresolved: a tie in block ending for (passive p3) between [deponent passive: *x] and [passive p3: *tur]"
}
