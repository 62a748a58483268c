import ./samples { acc, edges, gen, nom, pl, sg }

fn latin() -> Vocabulary {
  var vocabulary = Vocabulary()
  vocabulary.add_feature("number", ["sg", "pl"])
  vocabulary.add_feature("case", ["nom", "acc", "gen"])
  vocabulary.add_class("noun", [], ["number nom|gen"])
  vocabulary.add_class("second", ["noun"], [])
  vocabulary.add_class("neuter", ["noun"], ["acc"])
  vocabulary
}

test "a class has its ancestors' names and cells, once each" {
  lineage = latin().lineage(["second", "neuter"])
  expect lineage.classes == ["noun", "second", "neuter"]
  expect lineage.grids.map(grid => grid.axes) == [[[sg, pl], [nom, gen]], [[acc]]]
}

test "a name has to be new, and usable in a phrase" {
  var vocabulary = latin()
  name = each("", "a b", "a|b", "a*", "-a", "a:", "a,", "#a")
  expect vocabulary.add_class(name, [], []) fails :bad_name(_)
  expect vocabulary.add_class("pl", [], []) fails :already_defined("pl")
  expect vocabulary.add_class("own", ["own"], []) fails :unknown(:class, "own")
  expect vocabulary.add_class("verb", [], ["number pl"]) fails :repeated("pl")
  expect vocabulary.add_feature("mood", ["real", "real"]) fails :already_defined("real")
  expect vocabulary.add_feature("mood", ["real", "mood"]) fails :already_defined("mood")
  expect vocabulary.add_feature("mood", []) fails :no_values("mood")
  expect vocabulary == latin()
}

test "a cell has at most one value of each feature" {
  expect latin().cell(" gen  pl ") == Cell([pl, gen])
  expect latin().cell("sg pl") fails :repeated("pl")
  expect latin().cell("noun") fails :unknown(:value, "noun")
}

test "a redirect sets values and drops features" {
  expect latin().redirect("acc -number") == Redirect { values: [acc], dropped_features: [0] }
  expect latin().redirect("acc -case") fails :repeated("-case")
  expect latin().redirect("-case acc") fails :repeated("acc")
  expect latin().redirect("-pl") fails :unknown(:feature, "pl")
}

test "conditions name classes, values, beginnings and endings" {
  expect latin().conditions("") == Conditions {}
  expect latin().conditions("neuter pl nom|acc é* *s|*x") == Conditions {
    classes: ["noun", "neuter"],
    values: [[pl], [nom, acc]],
    terms: edges(beginnings: ["é"], endings: ["s", "x"]),
  }
}

test "conditions that are misspelled or can't be met are refused" {
  expect latin().conditions("plural") fails :unknown(:condition, "plural")
  expect latin().conditions("case") fails :unknown(:condition, "case")
  expect latin().conditions("nom|") fails :unknown(:value, "")
  expect latin().conditions(each("nom acc", "*s *x", "a* b*")) fails :repeated(_)
  expect latin().conditions(each("nom|pl", "*s|x", "*s|x*", "a*b", "*a*")) fails :bad_alternatives(
    _
  )
}

test "a value that's repeated among alternatives gives its cells once" {
  expect latin().grid("sg|sg nom|gen|nom").cells() == [Cell([sg, nom]), Cell([sg, gen])]
}
