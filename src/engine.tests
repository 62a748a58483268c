import ./cells { Value }
import ./conditions { Conditions }
import ./contest { Entry }
import ./samples { acc, gen, nom, pl, sg }

fn contest_of<Effect: Owned + Equal + Copy>(entries: [(List<Value>, Effect)]) -> Contest<Effect> {
  var built = Contest<Effect>.new()
  for (values, effect) in entries {
    conditions = Conditions { values: values.map(value => [value]) }
    built.add(Entry { label: Cell(values).text(), conditions, effect })
  }

  built
}

fn noun(name: Str) -> Word {
  Word { name, classes: [], grids: [Frozen.of(Grid { axes: [[sg, pl], [nom, acc, gen]] })] }
}

fn suffix(text: Str) -> Action { :change(Change { suffix: text }) }

fn turkish() -> Blocks {
  Map.of_pairs([
    ("number", contest_of<Action>([([pl], suffix("ler"))])),
    ("case", contest_of<Action>([([acc], suffix("i")), ([gen], suffix("in"))])),
  ])
}

fn pronoun() -> Word {
  Word {
    ..noun("ben"),
    stems: contest_of<Text>([([pl], "biz")]),
    listed_forms: contest_of<Text>([([gen], "benim"), ([pl, gen], "bizim")]),
  }
}

test "the blocks apply in order, and one with no match changes nothing" {
  expect derive(turkish(), noun("ev"), Cell([sg, nom])).text() == "ev (sg nom): ev"
  expect derive(turkish(), noun("ev"), Cell([pl, gen])).text() == """
    ev (pl gen): evlerin
      block number [pl] gives evler
      block case [gen] gives evlerin
    """
}

test "an irregular stem goes through the blocks" {
  expect derive(turkish(), pronoun(), Cell([pl, acc])).text() == """
    ben (pl acc): bizleri
      stems [pl] gives biz
      block number [pl] gives bizler
      block case [acc] gives bizleri
    """
}

test "the narrowest listed form beats the stems and the blocks" {
  expect derive(turkish(), pronoun(), Cell([pl, gen])).text() == """
    ben (pl gen): bizim
      listed forms [pl gen] gives bizim
    """
}

test "listed forms, stems and rules can each tie" {
  rivals = contest_of<Text>([([pl], "a"), ([gen], "b")])
  var blocks = turkish()
  blocks["case"] = contest_of<Action>([([pl], suffix("a")), ([gen], suffix("b"))])
  (word, stage) = each(
    (Word { ..noun("ev"), listed_forms: rivals }, Stage.listed_forms),
    (Word { ..noun("ev"), stems: rivals }, Stage.stems),
    (noun("ev"), Stage.block("case")),
  )

  tie = Tie { stage, cell: Cell([pl, gen]), rules: ["gen", "pl"] }
  expect derive(blocks, word, Cell([pl, gen])).outcome == :unresolved(:tie(tie))
}
