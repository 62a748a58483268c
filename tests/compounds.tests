// Tries words that are built on other words.
import random
import wordforms { Change, Grammar }
import ./helpers { city_grammar, pick, random_spelling, refusal, with_lines }

const english = """
  feature vform: base past pp
  class verb: vform
  block share
    rule pp: same as past
  block ending
    rule past: *ed
  word take: verb
    form past: took
    form pp: taken
  word lead: verb
    form past: led
  word log: verb
    stem past: logg
  compound undertake: under[take]
  compound mislead: mis[lead]
  compound log in: [log] in
  """

fn verbs(lines: Str = "") -> Grammar { with_lines(english, lines) }

fn forms(grammar: Grammar, word: Str) -> Text {
  grammar.paradigm(word).rows.map(row => row.outcome.text()).join(", ")
}

test "a compound has its base's forms, with its two parts around them" {
  expect forms(verbs(), "undertake") == "undertake, undertook, undertaken"
  expect forms(verbs(), "mislead") == "mislead, misled, misled"
  expect forms(verbs(), "log in") == "log in, logged in, logged in"
  expect verbs().derive("log in", "past").text() == """
    log in (past): logged in
      stems [past: logg] gives logg
      block ending [past: *ed] gives logged
      compound [[log] in] gives logged in
    """
}

test "the parts go around a borrowed form just once" {
  expect verbs().derive("mislead", "pp").text() == """
    mislead (pp): misled
      block share [pp: same as past] borrows from (past)
      listed forms [past: led] gives led
      compound [mis[lead]] gives misled
    """
}

test "a compound follows a stem or a form that its base gets later" {
  var grammar = verbs()
  grammar.add_word("hang", ["verb"])
  grammar.add_compound("overhang", "hang", "over", "")
  expect grammar.form("overhang", "past") == "overhanged"
  grammar.add_form("hang", "past", "hung")
  expect grammar.form("overhang", "past") == "overhung"
  grammar.add_stem("hang", "base", "heng")
  expect forms(grammar, "overhang") == "overheng, overhung, overhung"
}

test "a call takes a name and parts in any spelling" {
  (before, after) = each(("[sic] ", ""), ("", ""), (" <V>*", "]: # ->\n"))
  var grammar = verbs()
  grammar.add_compound(" a: [b] ", "take", before, after)
  expect grammar.form(" a: [b] ", "past") == "{before}took{after}"
  expect grammar.derive(" a: [b] ", "past").steps.map(step => step.text()) == [
    "listed forms [past: took] gives took",
    "compound [{before}[take]{after}] gives {before}took{after}",
  ]
}

test "rules see only the base's letters, and an obstacle ends the derivation" {
  var grammar = verbs()
  grammar.add_rule("ending", "past *g", :change(Change { suffix: "1" }))
  grammar.add_rule("ending", "past l*", :change(Change { suffix: "2" }))
  expect grammar.derive("log in", "past").text() == """
    log in (past): unresolved: a tie in block ending for (past) between [past *g: *1] and [past l*: *2]
      stems [past: logg] gives logg
    """

  expect grammar.unresolved().map(row => "{row.word} ({row.cell})")
    == ["log (past)", "log (pp)", "log in (past)", "log in (pp)"]
}

test "a cell that borrows gets the compound's own form, with nothing around it" {
  var grammar = verbs()
  grammar.add_form("mislead", "past", "misleaded")
  expect grammar.derive("mislead", "pp").text() == """
    mislead (pp): misleaded
      block share [pp: same as past] borrows from (past)
      listed forms [past: misleaded] gives misleaded
    """

  expect forms(grammar, "lead") == "lead, led, led"
}

test "a form that the base lists still beats a rule that borrows" {
  var grammar = verbs()
  grammar.add_form("undertake", "past", "undertaked")
  expect forms(grammar, "undertake") == "undertake, undertaked, undertaken"
}

test "a compound's own forms tie among themselves, and get past a tie among its base's" {
  var grammar = verbs()
  grammar.add_form("take", "past", "taked")
  expect grammar.form("undertake", "past") fails :tie(_)
  grammar.add_form("undertake", "past|pp", "a")
  expect forms(grammar, "undertake") == "undertake, a, a"
  grammar.add_form("undertake", "base|pp", "b")
  expect grammar.derive("undertake", "pp").text()
    == "undertake (pp): unresolved: a tie in listed forms for (pp) between [base|pp: b] and [past|pp: a]"
}

test "a compound's own form breaks a circle for it alone" {
  var grammar = verbs()
  grammar.add_rule("share", "past", :same_as("pp"))
  expect grammar.form("log in", each("past", "pp")) fails :circle(_)
  grammar.add_form("log in", "pp", "logged on")
  expect forms(grammar, "log in") == "log in, logged on, logged on"
  expect grammar.form("log", each("past", "pp")) fails :circle(_)
}

test "a request names a compound as it would any word" {
  expect verbs().has_word("log in")
  expect verbs().paradigm("log in").word == "log in"
  expect verbs().form("log in", "") fails :no_such_cell("log in", "")
}

test "a mistaken compound, or a stem for one, is refused and changes nothing" {
  var grammar = verbs()
  expect grammar.add_compound("", "take", "re") fails :expected(_)
  expect grammar.add_compound("take", "take", "re") fails :already_defined("take")
  expect grammar.add_compound("mislead", "take", "re") fails :already_defined("mislead")
  expect grammar.add_word("mislead", ["verb"]) fails :already_defined("mislead")
  expect grammar.add_compound("redo", "do", "re") fails :unknown(:word, "do")
  expect grammar.add_compound("redo", "redo") fails :unknown(:word, "redo")
  expect grammar.add_compound("relog in", "log in", "re") fails :base_is_compound("log in")
  expect grammar.add_stem("log in", "past", "logg") fails :stem_for_compound("log in")
  expect grammar == verbs()
}

test "a compound's line does what its call does" {
  (line, name, before, after) = each(
    ("compound retake: re[take]", "retake", "re", ""),
    ("compound\ttake  on :\t[take]  on  # a comment", "take  on", "", "  on"),
    ("compound take2:[take]", "take2", "", ""),
    ("compound [x] : é: <V>* [take]#->|", "[x]", "é: <V>* ", "#->|"),
  )

  var called = verbs()
  called.add_compound(name, "take", before, after)
  expect verbs(line) == called
}

test "the brackets hold the base's name, and not its stem" {
  grammar = verbs("""
    word lie2: verb
      stem: lie
      form past: lay
      form pp: lain
    compound underlie: under[lie2]
    """)

  expect forms(grammar, "underlie") == "underlie, underlay, underlain"
  expect grammar.derive("underlie", "past").steps[1].text()
    == "compound [under[lie2]] gives underlay"
}

test "a compound from a line follows a form that a call lists later" {
  var grammar = verbs("word hang: verb\ncompound overhang: over[hang]")
  expect grammar.form("overhang", "past") == "overhanged"
  grammar.add_form("hang", "past", "hung")
  expect grammar.form("overhang", "past") == "overhung"
}

test "a mistaken line is refused" {
  (line, problem) = each(
    ("compound take: re[take]", `"take" is already defined`),
    ("compound : re[take]", "expected a name for the compound"),
    ("compound redo: re[do]", `unknown word "do"`),
    ("compound redo: re[]", `unknown word ""`),
    ("compound retake: re[ take ]", `unknown word " take "`),
    (
      "compound reundertake: re[undertake]",
      `"undertake" is a compound, so it can't be the base of another`,
    ),
    ("compound re[take]", "expected compound NAME: BEFORE[BASE]AFTER"),
    ("stem past: logg", `"log in" is a compound, so it has only its base's stems`),
    ("rule past: *t", "expected a block above this rule"),
  )

  expect refusal(english, line)?.text() == problem
}

test "a line needs just one pair of brackets, in order" {
  spelling = each(
    "retake",
    "[re][take]",
    "re]take[",
    "",
    "re[take",
    "take]",
    "[[take]",
    "[take]]",
    "][take]",
  )
  expect refusal(english, "compound retake: {spelling}")?.text()
    == "expected one [ and one later ] in \"{spelling}\""
}

const screens = "{city_grammar}\nword screen: noun"

test "a compound's line that two colons could divide is refused" {
  line = each("compound 16:9 screen: 16:9 [screen]", "compound wide screen: 16:9 [screen]")
  expect refusal(screens, line) is some(:expected(_))
}

test "a compound may have a colon after a spaced one, after its base, or by a call" {
  expect with_lines(screens, "compound wide screen : 16:9 [screen]").form("wide screen", "pl nom")
    == "16:9 screens"
  expect with_lines(screens, "compound test: [screen]: test").form("test", "pl nom")
    == "screens: test"

  var grammar = wordforms.parse(screens)
  grammar.add_compound("16:9 screen", "screen", before: "16:9 ")
  expect grammar.form("16:9 screen", "pl nom") == "16:9 screens"
}

test "a compound's line loads as it's meant, or is refused for a colon" (seed: u64) {
  var rng = random.new(seed)
  for _ in 0..50 {
    // A blank before a name's own colon would say that the name ends there.
    name = "x{random_spelling(edit rng, ["a", " a", ":", "[", "]"], 0)}"
    before = random_spelling(edit rng, ["a", "a ", ":", ": "], 0)
    after = random_spelling(edit rng, ["a", " a", ":", " :"], 0)
    gap = pick(edit rng, ["", " ", "\t"])
    line = "compound {name}{gap}: {before}[screen]{after}"
    if name.has(':') or (before.has(':') and gap.is_empty()) {
      expect refusal(screens, line) is not none
    } else {
      var meant = wordforms.parse(screens)
      meant.add_compound(name, "screen", before, after)
      expect with_lines(screens, line) == meant
    }
  }
}

test "a line's brackets are checked before its colons, and its colons before its base" {
  expect refusal(city_grammar, "compound a: b: city")?.text()
    == `expected one [ and one later ] in "b: city"`
  expect refusal(city_grammar, "compound a: b: [town]")?.text()
    == "expected one colon before the [, or a space before the first colon"
}

test "a beginning that a rule adds goes inside the compound's" {
  grammar = wordforms.parse("""
    feature vform: inf pp
    class verb: vform
    block ending
      rule pp: *en -> ge*t
    word machen: verb
    compound aufmachen: auf[machen]
    """)

  expect grammar.form("aufmachen", "pp") == "aufgemacht"
}

test "a compound's own forms come before its base's, even narrower ones" {
  grammar = wordforms.parse("""
    feature number: sg pl
    feature case: plain gen
    class noun: number case
    block case
      rule gen: *'s
    word life: noun
      form pl plain: lives
      form pl gen: lives'
    compound still life: still [life]
      form pl: still lifes
      form pl gen: still lifes'
    """)

  expect forms(grammar, "still life") == "still life, still life's, still lifes, still lifes'"
  expect forms(grammar, "life") == "life, life's, lives, lives'"
  expect grammar.derive("still life", "pl plain").steps.map(step => step.text())
    == ["listed forms [pl: still lifes] gives still lifes"]
}
