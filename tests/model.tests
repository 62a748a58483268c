// Compares the package with a slow model, on random grammars. The model shares no code with it, and
// calls a rule narrower if it matches a strict subset of a list of sample words.
import random
import wordforms

// An empty number or case means that the cell has none.
data Cell { number: Text, case: Text }
data Sample { classes: List<Text>, cell: Cell, form: Text }

// An empty list sets no condition.
data Rule {
  classes: List<Text> = [],
  numbers: List<Text>,
  cases: List<Text>,
  beginnings: List<Text> = [],
  endings: List<Text> = [],
  action: Action,
}

type Action =
  | spell(Text)
  | wrap(Text, Text)
  | swap_first(Text, Text)
  | swap_last(Text, Text)
  | like(Text)
  | same_as(Text)

data Language {
  classes: List<Text>,
  forms: List<Rule>,
  stems: List<Rule>,
  blocks: List<List<Rule>>,
}

data Stuck { reason: Text }

const header = """
  feature number: sg pl
  feature case: nom acc gen
  class noun: sg case, pl nom|acc, pl
  class strong is noun
  class neuter is noun
  """

const cells: List<Cell> = [
  ("sg", "nom"),
  ("sg", "acc"),
  ("sg", "gen"),
  ("pl", "nom"),
  ("pl", "acc"),
  ("pl", ""),
].map(((number, case)) => Cell { number, case })

fn Rule.fits_classes(self, classes: [Text]) -> Bool {
  @classes.all(class => classes.has(class) or (class == "noun" and not classes.is_empty()))
}

fn Rule.fits_cell(self, cell: Cell) -> Bool {
  (@numbers.is_empty() or @numbers.has(cell.number))
    and (@cases.is_empty() or @cases.has(cell.case))
}

fn Rule.fits_form(self, form: Str) -> Bool {
  if @action is :swap_first(first, _) and not form.starts_with(first) { return false }
  if @action is :swap_last(last, _) and not form.ends_with(last) { return false }
  (@beginnings.is_empty() or @beginnings.any(edge => form.starts_with(edge)))
    and (@endings.is_empty() or @endings.any(edge => form.ends_with(edge)))
}

// A word's classes, cell and form vary independently, so each can be sampled by itself.
fn Rule.extent(self) -> List<Bool> {
  var fits = List<Bool>()
  class_sets: List<List<Text>> = [[], ["noun"], ["strong"], ["neuter"], ["strong", "neuter"]]
  for classes in class_sets { fits.push(@fits_classes(classes)) }
  for number in ["", "sg", "pl"] {
    for case in ["", "nom", "acc", "gen"] { fits.push(@fits_cell(Cell { number, case })) }
  }

  for beginning in ["a", "é", "z"] {
    for ending in ["aa", "éa", "za", "é", "z"] { fits.push(@fits_form("{beginning}{ending}")) }
  }

  fits
}

fn is_strict_subset(a: [Bool], b: [Bool]) -> Bool {
  a != b and every i in 0..a.size { b[i] or not a[i] }
}

fn Cell.name(self) -> Text { "{@number} {@case}".trim() }

fn winner(stage: Str, rules: [Rule], sample: Sample) -> Rule? fails Stuck {
  matching = rules.filter(
    rule => rule.fits_classes(sample.classes)
      and rule.fits_cell(sample.cell)
      and rule.fits_form(sample.form)
  )
  extents = matching.map(rule => rule.extent())
  var best = List<Rule>()
  for at, rule in matching {
    if not extents.any(other => is_strict_subset(other, extents[at])) { best.push(rule) }
  }

  labels = Set.of(best.map(rule => rule.label())).keys().sorted().map(label => "[{label}]")
  if labels.size > 1 {
    fail Stuck {
      reason: "a tie in {stage} for ({sample.cell.name()}) between {labels.join(" and ")}",
    }
  }

  best.pop()
}

fn moved(cell: Cell, term: Str) -> Cell {
  match term {
    "sg" | "pl" => Cell { ..cell, number: term }
    "-case" => Cell { ..cell, case: "" }
    else => Cell { ..cell, case: term }
  }
}

fn check_target(target: Cell, path: [Cell]) fails Stuck {
  if not cells.has(target) {
    fail Stuck { reason: "a rule leads to ({target.name()}), which the word lacks" }
  }

  if path.has(target) {
    fail Stuck { reason: "rules lead in a circle, back to ({target.name()})" }
  }
}

// `borrowers` are the cells that are waiting for this one's form.
fn Language.form(self, cell: Cell, borrowers: [Cell], edit steps: List<Text>) -> Text fails Stuck {
  var form = "a"
  bare = Sample { classes: @classes, cell, form }
  if winner("listed forms", @forms, bare) is some(rule) and rule.action is :spell(listed) {
    steps.push("listed forms [{rule.label()}] gives {listed}")
    return listed
  }

  borrowers_steps = copy steps
  if winner("stems", @stems, bare) is some(rule) and rule.action is :spell(stem) {
    steps.push("stems [{rule.label()}] gives {stem}")
    form = stem
  }

  for number, rules in @blocks {
    var model = cell, path = List<Cell>(), deferrals = List<Text>()
    while winner("block {number}", rules, Sample { ..bare, cell: model, form }) is some(rule) {
      step = "block {number} [{rule.label()}]"
      match rule.action {
        :like(phrase) => {
          path.push(model)
          model = moved(model, phrase)
          deferral = "{step} defers to ({model.name()})"
          deferrals.push(deferral)
          steps.push(deferral)
          check_target(model, path)
          continue
        }
        :same_as(phrase) => {
          source = moved(model, phrase)
          steps = borrowers_steps + deferrals
          steps.push("{step} borrows from ({source.name()})")
          check_target(source, borrowers + [cell])
          return @form(source, borrowers + [cell], edit steps)
        }
        :wrap(prefix, suffix) => form = "{prefix}{form}{suffix}"
        :swap_first(first, prefix) => form = "{prefix}{form[first.size..]}"
        :swap_last(last, suffix) => form = "{form[..form.size - last.size]}{suffix}"
        :spell(_) => panic("no block lists a spelling")
      }

      steps.push("{step} gives {form}")
      break
    }
  }

  form
}

// Returns all that the package should say of the cell's derivation.
fn Language.derivation(self, cell: Cell) -> Text {
  var steps = List<Text>()
  outcome = @form(cell, [], edit steps) catch stuck { "unresolved: {stuck.reason}" }
  "a ({cell.name()}): {outcome}{steps.map(step => "\n  {step}").join("")}"
}

fn Rule.label(self) -> Text {
  terms: List<Text> = [
    @classes.join(" "),
    @numbers.join("|"),
    @cases.join("|"),
    @beginnings.map(edge => "{edge}*").join("|"),
    @endings.map(edge => "*{edge}").join("|"),
  ]

  action: Text = match @action {
    :spell(text) => text
    :wrap(prefix, suffix) => "{prefix}*{suffix}"
    :swap_first(first, prefix) => "{first}* -> {prefix}*"
    :swap_last(last, suffix) => "*{last} -> *{suffix}"
    :like(term) => "like {term}"
    :same_as(term) => "same as {term}"
  }

  "{terms.filter(term => not term.is_empty()).join(" ")}: {action}"
}

fn Language.paradigm(self) -> wordforms.Paradigm {
  var text = "{header}\nword a: {@classes.join(" ")}"
  for rule in @forms { text.add("\nform {rule.label()}") }
  for rule in @stems { text.add("\nstem {rule.label()}") }
  for number, rules in @blocks {
    text.add("\nblock {number}")
    for rule in rules { text.add("\nrule {rule.label()}") }
  }

  wordforms.parse(text).paradigm("a")
}

fn one_of(edit rng: random.Rng, choices: Str) -> Text {
  words = choices.words().list()
  words[rng.below(words.size)]
}

fn some_of(edit rng: random.Rng, choices: Str) -> List<Text> {
  choices.words().filter(_ => rng.below(4) == 0).map(word => word.text())
}

fn random_listing(edit rng: random.Rng) -> Rule {
  Rule {
    numbers: some_of(edit rng, "sg pl"),
    cases: [one_of(edit rng, "nom acc")],
    action: :spell(one_of(edit rng, "é aa éa z")),
  }
}

fn random_rule(edit rng: random.Rng) -> Rule {
  affix = one_of(edit rng, "a é éa z")
  target = one_of(edit rng, "sg pl nom acc gen -case")
  action: Action = match rng.below(10) {
    0 | 6 => :like(target)
    1 => :same_as(target)
    2 => :swap_first("a", affix)
    3 | 4 => :swap_last("a", affix)
    5 => :wrap(affix, affix)
    else => :wrap("", affix)
  }

  // A rule that defers usually gets one case, or it would nearly always lead back to itself.
  has_one_case = action is :like(_) | :same_as(_) and rng.below(4) > 0

  // A rule is refused if it names an edge that lacks what it removes.
  Rule {
    classes: some_of(edit rng, "noun strong neuter"),
    numbers: some_of(edit rng, "sg pl"),
    cases: if has_one_case {
      [one_of(edit rng, "nom acc gen")]
    } else {
      some_of(edit rng, "nom acc gen")
    },
    beginnings: some_of(edit rng, if action is :swap_first(_, _) { "a" } else { "a é" }),
    endings: some_of(edit rng, if action is :swap_last(_, _) { "aa éa" } else { "a aa é" }),
    action,
  }
}

fn random_language(edit rng: random.Rng) -> Language {
  Language {
    classes: [one_of(edit rng, "noun strong"), one_of(edit rng, "strong neuter")],
    forms: List.filled_by(rng.below(3), _ => random_listing(edit rng)),
    stems: List.filled_by(rng.below(3), _ => random_listing(edit rng)),
    blocks: List.filled_by(
      rng.below(4),
      _ => List.filled_by(rng.below(7), _ => random_rule(edit rng)),
    ),
  }
}

test "every form, step and obstacle agrees with the model" (seed: u64) {
  var rng = random.new(seed)
  for _ in 0..20 {
    language = random_language(edit rng)
    expect language.paradigm().rows.map(row => row.text())
      == cells.map(cell => language.derivation(cell))
  }
}

test "shuffling the rules, stems and listed forms changes no derivation" (seed: u64) {
  var rng = random.new(seed)
  for _ in 0..20 {
    var language = random_language(edit rng)
    before = language.paradigm()
    rng.shuffle(edit language.forms)
    rng.shuffle(edit language.stems)
    for edit rules in language.blocks { rng.shuffle(edit rules) }
    expect language.paradigm() == before
  }
}

test "the random grammars reach each kind of step and obstacle" {
  var rng = random.new(1), rows = List<wordforms.Derivation>()
  for _ in 0..300 { rows.append(random_language(edit rng).paradigm().rows) }
  settled_steps = rows.filter(row => row.outcome is :form(_)).flat_map(row => row.steps)
  expect settled_steps.count(step => step.effect is :deferred(_)) >= 10
  expect settled_steps.count(step => step.effect is :borrowed(_)) >= 10
  expect rows.count(row => row.outcome is :unresolved(:tie(_))) >= 10
  expect rows.count(row => row.outcome is :unresolved(:circle(_))) >= 10
  expect rows.count(row => row.outcome is :unresolved(:missing_cell(_))) >= 10
}
