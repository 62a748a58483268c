// Compares the package with a slow model, on random grammars. The model shares no code with it, and
// calls a rule narrower if it matches a strict subset of a list of sample words.
import random
import wordforms

// An empty number or case means that the cell has none.
data Cell { number: Text, case: Text }
data Sample { classes: List<Text>, cell: Cell, form: Text }

// An empty list sets no condition.
data Rule {
  classes: List<Text> = [],
  numbers: List<Text>,
  cases: List<Text>,
  beginnings: List<Text> = [],
  endings: List<Text> = [],
  last_vowels: List<Text> = [],
  action: Action,
}

type Action =
  | spell(Text)
  | wrap(Text, Text)
  | swap_first(Text, Text)
  | swap_last(Text, Text)
  | swap_vowel(Text)
  | like(Text)
  | same_as(Text)

// A compound has a frame, such as "a[aéa]z", which holds its base's name.
data Word {
  name: Text,
  classes: List<Text>,
  forms: List<Rule>,
  stems: List<Rule>,
  frame: Text? = none,
}

data Language { words: List<Word>, blocks: List<List<Rule>> }
data Stuck { reason: Text }

const header = """
  letters V: a é
  feature number: sg pl
  feature case: nom acc gen
  class noun: sg case, pl nom|acc, pl
  class strong is noun
  class neuter is noun
  class mixed is strong neuter: pl acc|gen
  """

const noun_cells: List<Cell> = [
  ("sg", "nom"),
  ("sg", "acc"),
  ("sg", "gen"),
  ("pl", "nom"),
  ("pl", "acc"),
  ("pl", ""),
].map(((number, case)) => Cell { number, case })

fn Word.cells(self) -> List<Cell> {
  if @classes.has("mixed") { noun_cells + [Cell { number: "pl", case: "gen" }] } else { noun_cells }
}

fn Rule.fits_classes(self, classes: [Text]) -> Bool {
  classes.has("mixed")
    or @classes.all(class => classes.has(class) or (class == "noun" and not classes.is_empty()))
}

fn Rule.fits_cell(self, cell: Cell) -> Bool {
  (@numbers.is_empty() or @numbers.has(cell.number))
    and (@cases.is_empty() or @cases.has(cell.case))
}

fn Rule.fits_form(self, form: Str) -> Bool {
  if @action is :swap_first(first, _) and not form.starts_with(first) { return false }
  if @action is :swap_last(last, _) and not form.ends_with(last) { return false }
  (@beginnings.is_empty() or @beginnings.any(edge => form.starts_with(edge)))
    and (@endings.is_empty() or ends_in_one_of(form, @endings))
}

fn ends_in_one_of(form: Str, endings: [Text]) -> Bool {
  endings.any(ending => ["a", "é"].any(vowel => form.ends_with(ending.replace("<V>", vowel))))
}

// The only other letter is z.
fn through_last_vowel(form: Str) -> Str { form.trim_end_chars("z") }

fn Rule.fits_last_vowel(self, form: Str) -> Bool {
  cut = through_last_vowel(form)
  (@action is not :swap_vowel(_) or cut.ends_with("a"))
    and (@last_vowels.is_empty() or ends_in_one_of(cut, @last_vowels))
}

// A word's classes, cell and form vary independently, so each can be sampled by itself. Its last
// vowel is compared apart from its ending.
fn Rule.extent(self) -> List<Bool> {
  var fits = List<Bool>()
  class_sets: List<List<Text>> = [
    [],
    ["noun"],
    ["strong"],
    ["neuter"],
    ["strong", "neuter"],
    ["mixed"],
  ]
  for classes in class_sets { fits.push(@fits_classes(classes)) }
  for number in ["", "sg", "pl"] {
    for case in ["", "nom", "acc", "gen"] { fits.push(@fits_cell(Cell { number, case })) }
  }

  for beginning in ["aa", "aé", "az", "é", "z"] {
    for ending in ["aa", "éa", "za", "é", "z"] { fits.push(@fits_form("{beginning}{ending}")) }
  }

  for form in ["aa", "éa", "za", "é", "z"] { fits.push(@fits_last_vowel(form)) }
  fits
}

fn is_strict_subset(a: [Bool], b: [Bool]) -> Bool {
  a != b and every i in 0..a.size { b[i] or not a[i] }
}

fn Cell.name(self) -> Text { "{@number} {@case}".trim() }

fn winner(stage: Str, rules: [Rule], sample: Sample) -> Rule? fails Stuck {
  matching = rules.filter(
    rule => rule.fits_classes(sample.classes)
      and rule.fits_cell(sample.cell)
      and rule.fits_form(sample.form)
      and rule.fits_last_vowel(sample.form)
  )
  extents = matching.map(rule => rule.extent())
  var best = List<Rule>()
  for at, rule in matching {
    if not extents.any(other => is_strict_subset(other, extents[at])) { best.push(rule) }
  }

  labels = Set.of(best.map(rule => rule.label())).keys().sorted().map(label => "[{label}]")
  if labels.size > 1 {
    fail Stuck {
      reason: "a tie in {stage} for ({sample.cell.name()}) between {labels.join(" and ")}",
    }
  }

  best.pop()
}

fn moved(take cell: Cell, phrase: Str) -> Cell {
  for term in phrase.words() {
    match term {
      "sg" | "pl" => cell.number = term
      "-case" => cell.case = ""
      else => cell.case = term
    }
  }

  cell
}

fn Word.check_has(self, target: Cell) fails Stuck {
  if not @cells().has(target) {
    fail Stuck { reason: "a rule leads to ({target.name()}), which the word lacks" }
  }
}

fn check_is_new(target: Cell, path: [Cell]) fails Stuck {
  if path.has(target) {
    fail Stuck { reason: "rules lead in a circle, back to ({target.name()})" }
  }
}

fn Word.is_built_on(self, base: Word) -> Bool {
  @frame is some(frame) and frame.contains("[{base.name}]")
}

fn Word.framed(self, base: Word, form: Str, edit steps: List<Text>) -> Text {
  frame = @frame else return form
  whole = frame.replace("[{base.name}]", form)
  steps.push("compound [{frame}] gives {whole}")
  whole
}

// `borrowers` are the cells that are waiting for this one's form.
fn Language.form(self, word: Word, cell: Cell, borrowers: [Cell], edit steps: List<Text>) -> Text
    fails Stuck {
  base = @words.first_where(other => word.is_built_on(other)) else word
  var form = base.name
  bare = Sample { classes: base.classes, cell, form }
  if winner("listed forms", word.forms, bare) is some(rule) and rule.action is :spell(listed) {
    steps.push("listed forms [{rule.label()}] gives {listed}")
    return listed
  }

  if winner("listed forms", base.forms, bare) is some(rule) and rule.action is :spell(listed) {
    steps.push("listed forms [{rule.label()}] gives {listed}")
    return word.framed(base, listed, edit steps)
  }

  borrowers_steps = copy steps
  if winner("stems", base.stems, bare) is some(rule) and rule.action is :spell(stem) {
    steps.push("stems [{rule.label()}] gives {stem}")
    form = stem
  }

  for number, rules in @blocks {
    var model = cell, path = List<Cell>(), deferrals = List<Text>()
    loop {
      rule = winner("block {number}", rules, Sample { ..bare, cell: model, form }) else {
        word.check_has(model)
        break
      }

      step = "block {number} [{rule.label()}]"
      match rule.action {
        :like(phrase) => {
          path.push(model)
          model = moved(model, phrase)
          deferral = "{step} defers to ({model.name()})"
          deferrals.push(deferral)
          steps.push(deferral)
          check_is_new(model, path)
          continue
        }
        :same_as(phrase) => {
          source = moved(model, phrase)
          steps = borrowers_steps + deferrals
          steps.push("{step} borrows from ({source.name()})")
          word.check_has(source)
          check_is_new(source, borrowers + [cell])
          return @form(word, source, borrowers + [cell], edit steps)
        }
        :wrap(prefix, suffix) => form = "{prefix}{form}{suffix}"
        :swap_first(first, prefix) => form = "{prefix}{form[first.size..]}"
        :swap_last(last, suffix) => form = "{form[..form.size - last.size]}{suffix}"
        :swap_vowel(insert) => {
          end = through_last_vowel(form).size
          form = "{form[..end - 1]}{insert}{form[end..]}"
        }
        :spell(_) => panic("no block lists a spelling")
      }

      steps.push("{step} gives {form}")
      break
    }
  }

  word.framed(base, form, edit steps)
}

// Returns all that the package should say of the cell's derivation.
fn Language.derivation(self, word: Word, cell: Cell) -> Text {
  var steps = List<Text>()
  outcome = @form(word, cell, [], edit steps) catch stuck { "unresolved: {stuck.reason}" }
  "{word.name} ({cell.name()}): {outcome}{steps.map(step => "\n  {step}").join("")}"
}

fn Rule.label(self) -> Text {
  terms: List<Text> = [
    @classes.join(" "),
    @numbers.join("|"),
    @cases.join("|"),
    @beginnings.map(edge => "{edge}*").join("|"),
    @endings.map(edge => "*{edge}").join("|"),
    if @last_vowels.is_empty() { "" } else { "last<V>={@last_vowels.join("|")}" },
  ]

  action: Text = match @action {
    :spell(text) => text
    :wrap(prefix, suffix) => "{prefix}*{suffix}"
    :swap_first(first, prefix) => "{first}* -> {prefix}*"
    :swap_last(last, suffix) => "*{last} -> *{suffix}"
    :swap_vowel(insert) => "last<V>=a -> {insert}"
    :like(term) => "like {term}"
    :same_as(term) => "same as {term}"
  }

  "{terms.filter(term => not term.is_empty()).join(" ")}: {action}"
}

fn Language.grammar(self) -> wordforms.Grammar {
  var text = "{header}"
  for word in @words {
    if word.frame is some(frame) {
      text.add("\ncompound {word.name}: {frame}")
    } else {
      text.add("\nword {word.name}: {word.classes.join(" ")}")
    }

    for rule in word.forms { text.add("\nform {rule.label()}") }
    for rule in word.stems { text.add("\nstem {rule.label()}") }
  }

  for number, rules in @blocks {
    text.add("\nblock {number}")
    for rule in rules { text.add("\nrule {rule.label()}") }
  }

  wordforms.parse(text)
}

fn Language.rows(self) -> List<wordforms.Derivation> {
  grammar = @grammar()
  @words.flat_map(word => grammar.paradigm(word.name).rows)
}

fn one_of(edit rng: random.Rng, choices: Str) -> Text {
  words = choices.words().list()
  words[rng.below(words.size)]
}

fn some_of(edit rng: random.Rng, choices: Str) -> List<Text> {
  choices.words().filter(_ => rng.below(4) == 0).map(word => word.text())
}

fn random_listing(edit rng: random.Rng) -> Rule {
  Rule {
    numbers: some_of(edit rng, "sg pl"),
    cases: if rng.below(4) == 0 {
      some_of(edit rng, "nom acc")
    } else {
      [one_of(edit rng, "nom acc")]
    },
    action: :spell(one_of(edit rng, "é aa éa z")),
  }
}

fn random_target(edit rng: random.Rng) -> Text {
  number = one_of(edit rng, "sg pl")
  case = one_of(edit rng, "nom acc gen -case")
  match rng.below(5) {
    0 => number
    1 => "{number} {case}"
    2 => "{case} {number}"
    else => case
  }
}

fn random_rule(edit rng: random.Rng) -> Rule {
  affix = one_of(edit rng, "a é éa z")
  target = random_target(edit rng)
  is_long = rng.below(3) == 0
  action: Action = match rng.below(11) {
    0 | 6 => :like(target)
    1 => :same_as(target)
    2 => :swap_first(if is_long { "aé" } else { "a" }, affix)
    3 | 4 => :swap_last(if is_long { "éa" } else { "a" }, affix)
    5 => :wrap(affix, affix)
    7 => :swap_vowel(affix)
    else => :wrap("", affix)
  }

  // A rule that defers usually gets one case, or it would nearly always lead back to itself.
  has_one_case = action is :like(_) | :same_as(_) and rng.below(4) > 0

  // A rule is refused if it names an edge that lacks what it removes.
  beginnings = match action {
    :swap_first(_, _) => "a aé"
    _ if is_long => "a aa aé"
    else => "a é"
  }

  endings = match action {
    :swap_last(_, _) if is_long => "a éa <V>"
    :swap_last(_, _) => "aa éa"
    else => "a aa é <V>"
  }

  last_vowels = if action is :swap_vowel(_) { "éa <V>" } else { "a é éa <V>" }

  Rule {
    classes: some_of(edit rng, "noun strong neuter mixed"),
    numbers: some_of(edit rng, "sg pl"),
    cases: if has_one_case {
      [one_of(edit rng, "nom acc gen")]
    } else {
      some_of(edit rng, "nom acc gen")
    },
    beginnings: some_of(edit rng, beginnings),
    endings: some_of(edit rng, endings),
    last_vowels: if rng.below(3) == 0 { some_of(edit rng, last_vowels) } else { [] },
    action,
  }
}

fn random_word(edit rng: random.Rng, name: Str) -> Word {
  Word {
    name,
    classes: [one_of(edit rng, "noun strong"), one_of(edit rng, "strong neuter mixed")],
    forms: List.filled_by(rng.below(3), _ => random_listing(edit rng)),
    stems: List.filled_by(rng.below(3), _ => random_listing(edit rng)),
  }
}

// Its name and its parts have letters that the rules would notice, if they saw them.
fn random_compound(edit rng: random.Rng, name: Str, base: Word) -> Word {
  Word {
    name,
    classes: base.classes,
    forms: List.filled_by(rng.below(3), _ => random_listing(edit rng)),
    stems: [],
    frame: "{some_of(edit rng, "a é z").join("")}[{base.name}]{some_of(edit rng, "z é a").join("")}",
  }
}

fn random_language(edit rng: random.Rng) -> Language {
  bases = ["a", "aéa", "aaé"].map(name => random_word(edit rng, name))
  compounds = ["éa", "z"].map(name => random_compound(edit rng, name, bases[rng.below(bases.size)]))
  Language {
    words: bases + compounds,
    blocks: List.filled_by(
      rng.below(4),
      _ => List.filled_by(rng.below(7), _ => random_rule(edit rng)),
    ),
  }
}

test "every form, step and obstacle agrees with the model" (seed: u64) {
  var rng = random.new(seed)
  for _ in 0..20 {
    language = random_language(edit rng)
    expect language.rows().map(row => row.text())
      == language.words.flat_map(word => word.cells().map(cell => language.derivation(word, cell)))
  }
}

test "form, derive and unresolved agree with the tables" (seed: u64) {
  var rng = random.new(seed)
  language = random_language(edit rng)
  grammar = language.grammar()
  rows = language.rows()
  expect grammar.unresolved() == rows.filter(row => row.outcome is not :form(_))
  for row in rows {
    features = row.cell.values.reversed().map(value => value.name).join(" ")
    expect grammar.derive(row.word, features) == row
    answer = grammar.form(row.word, features) catch refusal { "unresolved: {refusal}" }
    expect answer == row.outcome.text()
  }
}

test "shuffling the rules, stems and listed forms changes no derivation" (seed: u64) {
  var rng = random.new(seed)
  for _ in 0..20 {
    var language = random_language(edit rng)
    before = language.rows()
    for edit word in language.words {
      rng.shuffle(edit word.forms)
      rng.shuffle(edit word.stems)
    }

    for edit rules in language.blocks { rng.shuffle(edit rules) }
    expect language.rows() == before
  }
}

test "taking the compounds away changes no other word's derivations" (seed: u64) {
  var rng = random.new(seed)
  language = random_language(edit rng)
  plain = Language { ..language, words: language.words.filter(word => word.frame is none) }
  expect plain.rows()
    == language.rows().filter(row => plain.words.any(word => word.name == row.word))
}

test "the random compounds borrow their own forms, and their bases' too" {
  var rng = random.new(1), last_stages = List<wordforms.Stage>()
  for _ in 0..1000 {
    for row in random_language(edit rng).rows() {
      if row.word is "éa" | "z"
          and row.outcome is :form(_)
          and row.steps.any(step => step.effect is :borrowed(_)) {
        last_stages.push(row.steps[row.steps.size - 1].stage)
      }
    }
  }

  expect last_stages.count(stage => stage is :listed_forms) >= 10
  expect last_stages.count(stage => stage is :compound) >= 10
}

test "the random grammars reach each kind of step and obstacle" {
  var rng = random.new(1), rows = List<wordforms.Derivation>()
  for _ in 0..3000 { rows.append(random_language(edit rng).rows()) }
  settled_steps = rows.filter(row => row.outcome is :form(_)).flat_map(row => row.steps)
  expect settled_steps.count(step => step.effect is :deferred(_)) >= 30
  expect settled_steps.count(step => step.effect is :borrowed(_)) >= 30
  for sign in [
    "mixed", "aé*", "aé* ->", "*éa ->", "like sg ", "same as sg ", "*<V>", "=<V>", "=a ->",
  ] {
    expect settled_steps.count(step => step.rule.contains(sign)) >= 9
  }

  expect rows.count(row => row.outcome is :unresolved(:tie(_))) >= 30
  expect rows.count(row => row.outcome is :unresolved(:circle(_))) >= 30
  expect rows.count(row => row.outcome is :unresolved(:missing_cell(_))) >= 30
}

test "the random grammars go on from outside a word's cells, to each kind of end" {
  var rng = random.new(1), ends = List<Text>()
  for _ in 0..2000 {
    language = random_language(edit rng)
    grammar = language.grammar()
    for word in language.words {
      cells = word.cells().map(cell => cell.name())
      for row in grammar.paradigm(word.name).rows {
        if not row.steps.any(
          step => step.effect is :deferred(cell) and not cells.has(cell.text())
        ) {
          continue
        }

        ends.push(if row.outcome is :form(_) { "a form" } else { row.outcome.text() })
      }
    }
  }

  for sign in ["a form", "a tie", "a circle", "lacks"] {
    expect ends.count(end => end.contains(sign)) >= 10
  }
}
