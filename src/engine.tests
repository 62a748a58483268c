import ./cells { Value }
import ./changes { Change }
import ./conditions { Conditions }
import ./contest { Entry }
import ./samples { acc, gen, nom, pl, sg }

fn contest_of<Effect: Owned + Equal + Copy>(entries: [(List<Value>, Effect)]) -> Contest<Effect> {
  var built = Contest<Effect>.new()
  for (values, effect) in entries {
    conditions = Conditions { values: values.map(value => [value]) }
    built.add(Entry { label: Cell(values).text(), conditions, effect })
  }

  built
}

fn noun(name: Str) -> Word {
  Word { name, classes: [], grids: [Frozen.of(Grid([[sg, pl], [nom, acc, gen]]))] }
}

fn derive_simple(blocks: Blocks, word: Word, cell: Cell) -> Derivation {
  derive(blocks, word, word, cell)
}

fn suffix(text: Str) -> Action { :rewrite(Rewrite.plain(Change { suffix: text })) }

fn turkish() -> Blocks {
  Map.of_pairs([
    ("number", contest_of<Action>([([pl], suffix("ler"))])),
    ("case", contest_of<Action>([([acc], suffix("i")), ([gen], suffix("in"))])),
  ])
}

fn pronoun() -> Word {
  Word {
    ..noun("ben"),
    stems: contest_of<Text>([([pl], "biz")]),
    listed_forms: contest_of<Text>([([gen], "benim"), ([pl, gen], "bizim")]),
  }
}

test "the blocks apply in order, and one with no match changes nothing" {
  expect derive_simple(turkish(), noun("ev"), Cell([sg, nom])).text() == "ev (sg nom): ev"
  expect derive_simple(turkish(), noun("ev"), Cell([pl, gen])).text() == """
    ev (pl gen): evlerin
      block number [pl] gives evler
      block case [gen] gives evlerin
    """
}

test "an irregular stem goes through the blocks" {
  expect derive_simple(turkish(), pronoun(), Cell([pl, acc])).text() == """
    ben (pl acc): bizleri
      stems [pl] gives biz
      block number [pl] gives bizler
      block case [acc] gives bizleri
    """
}

test "the narrowest listed form beats the stems and the blocks" {
  expect derive_simple(turkish(), pronoun(), Cell([pl, gen])).text() == """
    ben (pl gen): bizim
      listed forms [pl gen] gives bizim
    """
}

test "listed forms, stems and rules can each tie" {
  rivals = contest_of<Text>([([pl], "a"), ([gen], "b")])
  var blocks = turkish()
  blocks["case"] = contest_of<Action>([([pl], suffix("a")), ([gen], suffix("b"))])
  (word, stage) = each(
    (Word { ..noun("ev"), listed_forms: rivals }, Stage.listed_forms),
    (Word { ..noun("ev"), stems: rivals }, Stage.stems),
    (noun("ev"), Stage.block("case")),
  )

  tie = Tie { stage, cell: Cell([pl, gen]), rules: ["gen", "pl"] }
  expect derive_simple(blocks, word, Cell([pl, gen])).outcome == :unresolved(:tie(tie))
}

fn with_case_rules(rules: [(List<Value>, Action)]) -> Blocks {
  var blocks = turkish()
  blocks["case"] = contest_of(rules)
  blocks
}

fn like(value: Value) -> Action { :like(Redirect { values: [value] }) }
fn same_as(value: Value) -> Action { :same_as(Redirect { values: [value] }) }

test "a rule that defers takes the other cell's rule in that block alone" {
  var blocks = with_case_rules([([acc], like(gen)), ([gen], suffix("in"))])
  blocks["clitic"] = contest_of<Action>([([acc], suffix("-a")), ([gen], suffix("-g"))])
  expect derive_simple(blocks, pronoun(), Cell([sg, acc])).text() == """
    ben (sg acc): benin-a
      block case [acc] defers to (sg gen)
      block case [gen] gives benin
      block clitic [acc] gives benin-a
    """
}

test "a rule that borrows takes the other cell's whole form, even a listed one" {
  blocks = with_case_rules([([acc], same_as(gen)), ([gen], suffix("in"))])
  expect derive_simple(blocks, noun("ev"), Cell([pl, acc])).outcome == :form("evlerin")
  expect derive_simple(blocks, pronoun(), Cell([pl, acc])).text() == """
    ben (pl acc): bizim
      block case [acc] borrows from (pl gen)
      listed forms [pl gen] gives bizim
    """
}

test "a listed form beats a rule that borrows" {
  blocks = with_case_rules([([gen], same_as(nom))])
  expect derive_simple(blocks, pronoun(), Cell([sg, gen])).outcome == :form("benim")
}

test "a circle is reported, even if the first cell isn't on it" {
  (to_acc, to_gen) =
    each((like(acc), like(gen)), (same_as(acc), same_as(gen)), (same_as(acc), like(gen)))
  blocks = with_case_rules([([], to_acc), ([acc], to_gen)])
  expect derive_simple(blocks, noun("ev"), Cell([sg, nom])).outcome
    == :unresolved(:circle(Cell([sg, acc])))
}

test "a rule that leads to a cell that the word lacks, and no rule matches, is reported" {
  plural_only = Word { ..noun("ev"), grids: [Frozen.of(Grid([[pl], [nom]]))] }
  blocks = with_case_rules([([pl], each(like(sg), same_as(sg)))])
  expect derive_simple(blocks, plural_only, Cell([pl, nom])).outcome
    == :unresolved(:missing_cell(Cell([sg, nom])))
}
