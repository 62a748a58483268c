import ./tests/helpers { city_grammar, with_lines }

fn english() -> Grammar {
  var grammar = Grammar()
  grammar.add_feature("number", ["sg", "pl"])
  grammar.add_feature("case", ["plain", "gen"])
  grammar.add_feature("tense", ["present", "past"])
  grammar.add_class("noun", cells: ["number case"])
  grammar.add_class("latin", parents: ["noun"])
  grammar.add_block("number")
  grammar.add_rule("number", "pl", :change(Change { suffix: "s" }))
  grammar.add_rule("number", "pl", :change(Change { remove: :ending("y"), suffix: "ies" }))
  grammar.add_rule("number", "pl *ay|*ey", :change(Change { suffix: "s" }))
  grammar.add_block("case")
  grammar.add_rule("case", "gen", :change(Change { suffix: "'s" }))
  grammar.add_rule("case", "pl gen *s", :change(Change { suffix: "'" }))
  for word in ["cat", "city", "day", "ox"] { grammar.add_word(word, ["noun"]) }
  grammar
}

test "what a rule removes counts as one of its conditions" {
  expect english().form("cat", "pl plain") == "cats"
  expect english().form("city", "pl plain") == "cities"
  expect english().form("day", "plain pl") == "days"
}

test "a rule's conditions see the form that the earlier blocks made" {
  expect english().derive("city", "gen pl").text() == """
    city (pl gen): cities'
      block number [pl: *y -> *ies] gives cities
      block case [pl gen *s: *'] gives cities'
    """
}

test "a listed form beats even a narrower rule, in its own cells only" {
  var grammar = english()
  grammar.add_form("ox", "pl", "oxen")
  expect grammar.form("ox", each("pl plain", "pl gen")) == "oxen"
  expect grammar.form("ox", "sg gen") == "ox's"
  expect grammar.form("cat", "pl plain") == "cats"
}

test "a stem with no conditions tells two words of one spelling apart" {
  var grammar = english()
  grammar.add_word("penny (value)", ["noun"])
  grammar.add_stem("penny (value)", "", "penny")
  grammar.add_form("penny (value)", "pl plain", "pence")
  expect grammar.form("penny (value)", "sg gen") == "penny's"
}

test "form fails on a tie, until a narrower rule settles it" {
  var grammar = english()
  grammar.add_word("larva", ["latin"])
  grammar.add_rule("number", "latin pl", :change(Change { suffix: "e" }))
  grammar.add_rule("number", "pl *a", :same_as("sg"))
  expect grammar.form("larva", "pl plain") fails :tie(Tie {
    rules: ["latin pl: *e", "pl *a: same as sg"],
    ..,
  })

  grammar.add_rule("number", "latin pl *a", :change(Change { suffix: "e" }))
  expect grammar.form("larva", "pl plain") == "larvae"
}

fn obstacle(grammar: Grammar, word: Str, cell: Str) -> Text? {
  _ = grammar.form(word, cell) catch Obstacle(found) { return found.text() }
  none
}

test "two listed forms tie, even if they're spelled alike" {
  grammar = with_lines(city_grammar, "word sheep: noun\nform pl: sheep\nform gen: sheep")
  expect grammar.form("sheep", "pl nom") == "sheep"
  expect obstacle(grammar, "sheep", "pl gen")
    == "a tie in listed forms for (pl gen) between [gen: sheep] and [pl: sheep]"
}

test "a tie stops a derivation, even if a later block would borrow the form" {
  grammar = with_lines(city_grammar, "rule gen: *'s\nblock c\nrule pl gen: same as pl nom")
  expect grammar.form("city", "pl nom") == "citys"
  expect obstacle(grammar, "city", "pl gen")
    == "a tie in block b for (pl gen) between [gen: *'s] and [pl: *s]"
}

test "a value ties with a class, even if no other class has that value" {
  grammar = with_lines(city_grammar, "rule noun: *x")
  expect grammar.form("city", "sg nom") == "cityx"
  expect obstacle(grammar, "city", "pl nom")
    == "a tie in block b for (pl nom) between [noun: *x] and [pl: *s]"
}

test "a request has to name a word and one of its cells" {
  expect english().has_word("cat") and not english().has_word("dog")
  expect english().form("dog", "pl gen") fails :unknown(:word, "dog")
  expect english().form("cat", "plural gen") fails :unknown(:value, "plural")
  expect english().form("cat", each("", "pl", "pl past", "pl gen past")) fails :no_such_cell(
    "cat",
    _,
  )
}

test "a mistaken addition is refused, and changes nothing" {
  var grammar = english()
  expect grammar.add_block("case") fails :already_defined("case")
  expect grammar.add_word("cat", ["latin"]) fails :already_defined("cat")
  expect grammar.add_word("dog", []) fails :no_cells("dog")
  expect grammar.add_word("dog", ["nuon"]) fails :unknown(:class, "nuon")
  expect grammar.add_rule("tense", "pl", :like("sg")) fails :unknown(:block, "tense")
  expect grammar.add_rule("case", "pl", :like("dual")) fails :unknown(:value, "dual")
  expect grammar.add_form("dog", "pl", "dogs") fails :unknown(:word, "dog")
  expect grammar.add_form("cat", "pl past", "catted") fails :no_such_cell("cat", "pl past")
  expect grammar.add_stem("cat", "latin", "fel") fails :unknown(:value, "latin")

  remove = each(Removal.ending("y"), Removal.beginning("a"))
  expect grammar.add_rule("case", "a*|b* *ay|*x", :change(Change { remove })) fails :cannot_remove(
    _
  )
  expect grammar == english()
}

test "a table has each cell once, even if two classes give it" {
  var grammar = english()
  grammar.add_class("tensed", cells: ["tense", "pl gen"])
  grammar.add_word("café", ["noun", "tensed"])
  expect grammar.paradigm("dog") fails :unknown(:word, "dog")
  expect grammar.paradigm("café").text() == """
    sg plain  café
    sg gen    café's
    pl plain  cafés
    pl gen    cafés'
    present   café
    past      café
    """
}

test "a printed table hides control characters and direction marks, and a form keeps them" {
  plural = "o\u{7}x\u{200f}en"
  grammar = with_lines(city_grammar, "word ox: noun\nform pl: {plural}")
  expect grammar.form("ox", "pl nom") == plural
  expect grammar.paradigm("ox").text() == """
    sg nom  ox
    sg gen  ox
    pl nom  o\u{fffd}xen
    pl gen  o\u{fffd}xen
    """
}

test "ties are listed for a table and for the grammar, beside the forms that are settled" {
  var grammar = english()
  expect grammar.unresolved() == []
  grammar.add_rule("number", "gen c*", :change(Change { prefix: "of " }))
  cat = grammar.paradigm("cat")
  expect cat.unresolved() == [grammar.derive("cat", "pl gen")]
  expect cat.text() == """
    sg plain  cat
    sg gen    of cat's
    pl plain  cats
    pl gen    unresolved: a tie in block number for (pl gen) between [gen c*: of *] and [pl: *s]
    """

  expect grammar.unresolved().map(row => "{row.word} {row.cell}") == ["cat pl gen", "city pl gen"]
}

test "a narrower rule, stem or listed form wins, whether it's added before or after a wider one" {
  var grammar = english()
  listings = each([("pl", "en"), ("pl gen", "ena")], [("pl gen", "ena"), ("pl", "en")])
  for (when, ending) in listings {
    grammar.add_form("ox", when, "ox{ending}")
    grammar.add_stem("cat", when, "kitt{ending}")
    grammar.add_rule("number", "{when} d* *ay", :change(Change { suffix: ending }))
  }

  expect ["ox", "cat", "day"].map(word => grammar.form(word, "pl plain"))
    == ["oxen", "kittens", "dayen"]
  expect ["ox", "cat", "day"].map(word => grammar.form(word, "pl gen"))
    == ["oxena", "kittenas'", "dayena's"]
}

test "a stem or a listed form can't name a feature in place of a value" {
  var grammar = parse("feature plural: no yes\nclass noun: plural\nword ox: noun")
  expect grammar.add_form("ox", "plural", "oxen") fails :unknown(:value, "plural")
  expect grammar.add_stem("ox", "plural", "oxen") fails :unknown(:value, "plural")
}

test "a listing is accepted, and applies, just where a rule with its values does" {
  terms = ["", "sg", "pl", "gen", "plain|gen", "past", "pl|gen", "number", "case", "tense", "dual"]
  when = "{each(terms)} {each(terms)}"
  var ruled = english(), listed = english()
  ruled.add_block("mark")
  ruled.add_rule("mark", when, :change(Change { prefix: "!" })) catch _ {}
  marked = marked_cells(ruled)

  is_stem = each(true, false)
  (if is_stem {
    listed.add_stem("ox", when, "!")
  } else {
    listed.add_form("ox", when, "!")
  }) catch _ {
    expect marked.is_empty()
    return
  }

  expect not marked.is_empty() and marked_cells(listed) == marked
}

fn marked_cells(grammar: Grammar) -> List<Cell> {
  grammar.paradigm("ox").rows
    .filter(row => row.outcome.text().starts_with("!"))
    .map(row => row.cell)
}
