// Builds inflected word forms from ordered blocks of competing rules, in which the narrowest match
// wins. README.md explains the phrases that name cells and conditions.

pub module

part proofs/additions

import ./src/cells
import ./src/changes
import ./src/compounds { Compound }
import ./src/conditions { Conditions }
import ./src/contest { Contest, Entry }
import ./src/derivation
import ./src/engine { Blocks, Word }
import ./src/meaning
import ./src/notation
import ./src/paradigm
import ./src/problems
import ./src/rewrites { Rewrite }
import ./src/vocabulary { Vocabulary }

pub type Cell = cells.Cell
pub type Value = cells.Value
pub type Change = changes.Change
pub type InnerChange = changes.InnerChange
pub type Removal = changes.Removal
pub type Derivation = derivation.Derivation
pub type Outcome = derivation.Outcome
pub type Step = derivation.Step
pub type Stage = derivation.Stage
pub type StepEffect = derivation.StepEffect
pub type Obstacle = derivation.Obstacle
pub type Tie = derivation.Tie
pub type Paradigm = paradigm.Paradigm
pub type BadLine = notation.BadLine
pub type Problem = problems.Problem
pub type Kind = problems.Kind

// What a rule does. `change` takes any spelling as it is, and the next two read <NAME> as a set.
// `like` does what the rule's block would do for another cell, and `same_as` takes that cell's
// whole form. Both say how the other cell differs, as in "participle -person".
pub type Action =
  | change(Change)
  | change_with_sets(Change)
  | change_inside(InnerChange)
  | like(Text)
  | same_as(Text)

pub Action is Shown {
  fn text(self) -> Text {
    match self {
      :change(change) | :change_with_sets(change) => change.text()
      :change_inside(change) => change.text()
      :like(phrase) => "like {phrase}"
      :same_as(phrase) => "same as {phrase}"
    }
  }
}

// A language's features, classes, rules and words. Each name has to be added before it's used, and
// an addition that fails changes nothing.
pub type Grammar { vocabulary: Vocabulary, blocks: Blocks, lexicon: Map<Text, Word> }
  claim every _, rules in @blocks { engine.ask_for_what_they_remove(rules) }
  claim every _, word in @lexicon {
    if word.compound is some(compound) {
      @lexicon.get(compound.base) is some(base) and word.has_base(base)
    }
  }

pub fn Grammar.new() -> Grammar {
  Grammar { vocabulary: Vocabulary(), blocks: Map(), lexicon: Map() }
}

// Reads a grammar in the notation that README.md describes. More can be added to it afterward.
pub fn parse(text: Str) -> Grammar fails BadLine { notation.read_grammar(text) }

pub fn Grammar.add_feature(edit self, name: Str, values: [Text]) fails Problem {
  claim identical(
    self,
    if fails { old self } else { Grammar { ..old self, vocabulary: @vocabulary } },
  )

  @vocabulary.add_feature(name, values)
}

// Defines a set, which a rule writes as <NAME>. Each letter is one Unicode code point.
pub fn Grammar.add_letters(edit self, name: Str, letters: [Text]) fails Problem {
  claim identical(
    self,
    if fails { old self } else { Grammar { ..old self, vocabulary: @vocabulary } },
  )

  @vocabulary.add_letters(name, letters)
}

// Each of `cells` is a phrase such as "number case", which gives the class every combination of
// those. It also has its parents' cells.
pub fn Grammar.add_class(edit self, name: Str, parents: [Text] = [], cells: [Text] = [])
    fails Problem {
  claim if succeeds {
    @vocabulary.adds_only_class(name, parents, cells, old @vocabulary)
  }

  claim identical(
    self,
    if fails { old self } else { Grammar { ..old self, vocabulary: @vocabulary } },
  )

  @vocabulary.add_class(name, parents, cells)
}

// Blocks apply in the order that they're added.
pub fn Grammar.add_block(edit self, name: Str) fails Problem {
  claim fails == (old @blocks).has(name)
  claim (old @blocks).entry_list().is_prefix_of(@blocks.entry_list())
  claim if succeeds {
    @blocks.keys() == (old @blocks).keys() + [name] and @blocks[name].is_empty()
  }

  claim identical(self, if fails { old self } else { Grammar { ..old self, blocks: @blocks } })

  if @blocks.has(name) { fail :already_defined(name) }
  @blocks[name] = Contest.new()
}

// A rule that removes a beginning or an ending gets that as a further condition.
pub fn Grammar.add_rule(edit self, block: Str, when: Str, action: Action) fails Problem {
  spec before = (old @blocks).entry_list()

  claim succeeds
    == ((old @blocks).has(block) and rule_entry(old @vocabulary, when, action) succeeds)
  claim if succeeds {
    @blocks.size == before.size and every at, now in @blocks.entry_list() {
      now.key == before[at].key
        and if now.key == block {
          now.value.adds_only(rule_entry(old @vocabulary, when, action), before[at].value)
        } else {
          identical(now.value, before[at].value)
        }
    }
  }

  claim identical(self, if fails { old self } else { Grammar { ..old self, blocks: @blocks } })

  entry = rule_entry(@vocabulary, when, action)
  edit rules = @blocks.get(block) else fail :unknown(:block, block)
  rules.add(entry)
}

fn rule_entry(vocabulary: Vocabulary, when: Str, action: Action) -> Entry<engine.Action>
    fails Problem {
  claim if succeeds { engine.asks_for_what_it_removes(result) }
  claim if succeeds { result.effect == rule_effect(vocabulary, action) }
  claim if succeeds {
    if result.effect is :rewrite(rewrite) {
      vocabulary.conditions(when).narrowed_to_fit(rewrite) == result.conditions
    } else {
      vocabulary.conditions(when) == result.conditions
    }
  }

  label = "{when}: {action}"
  var conditions = vocabulary.conditions(when)
  effect = rule_effect(vocabulary, action)
  if effect is :rewrite(rewrite) {
    conditions = conditions.narrowed_to_fit(rewrite) else fail :cannot_remove(label)
  }

  Entry { label, conditions, effect }
}

fn rule_effect(vocabulary: Vocabulary, action: Action) -> engine.Action fails Problem {
  claim if succeeds {
    result == match action {
      :change(change) => :rewrite(Rewrite.plain(change))
      :change_with_sets(change) => :rewrite(vocabulary.sets.rewrite(change))
      :change_inside(change) => :rewrite(vocabulary.sets.inner_rewrite(change))
      :like(phrase) => :like(vocabulary.redirect(phrase))
      :same_as(phrase) => :same_as(vocabulary.redirect(phrase))
    }
  }

  match action {
    :change(change) => :rewrite(Rewrite.plain(change))
    :change_with_sets(change) => :rewrite(vocabulary.sets.rewrite(change))
    :change_inside(change) => :rewrite(vocabulary.sets.inner_rewrite(change))
    :like(phrase) => :like(vocabulary.redirect(phrase))
    :same_as(phrase) => :same_as(vocabulary.redirect(phrase))
  }
}

// The name is also the word's stem, in each cell that it's given no other stem for.
pub fn Grammar.add_word(edit self, name: Str, classes: [Text]) fails Problem {
  claim succeeds
    == (not (old self).has_word(name)
      and (old @vocabulary).lineage(classes) returns inherited
      and not inherited.grids.is_empty())
  claim if succeeds {
    @lexicon.get(name) is some(word)
      and word.name == name
      and word.classes == @vocabulary.lineage(classes).classes
      and word.grids == @vocabulary.lineage(classes).grids
      and word.stems.is_empty()
      and word.listed_forms.is_empty()
      and word.compound is none
  }

  claim if fails { identical(self, old self) } else { @differs_only_in(name, old self) }

  if @lexicon.has(name) { fail :already_defined(name) }
  lineage = @vocabulary.lineage(classes)
  if lineage.grids.is_empty() { fail :no_cells(name) }
  @lexicon[name] = Word { name, classes: lineage.classes, grids: lineage.grids }
}

// Adds a word that inflects as `base` does, with `before` and `after` around each finished form.
// It follows the stems and forms that the base gets later, too.
pub fn Grammar.add_compound(edit self, name: Str, base: Str, before: Str = "", after: Str = "")
    fails Problem {
  claim succeeds
    == (not name.is_empty()
      and not (old self).has_word(name)
      and (old self).has_word(base)
      and not (old self).has_compound(base))
  claim if succeeds {
    @lexicon.get(name) is some(word)
      and word.name == name
      and word.listed_forms.is_empty()
      and word.compound is some(compound)
      and compound.before == before
      and compound.base == base
      and compound.after == after
  }

  claim if fails { identical(self, old self) } else { @differs_only_in(name, old self) }

  if name.is_empty() { fail :expected("a name for the compound") }
  if @lexicon.has(name) { fail :already_defined(name) }
  inner = @word(base)
  if inner.compound is not none { fail :base_is_compound(base) }
  compound = Frozen.of(Compound { before, base, after })
  @lexicon[name] = Word { name, classes: inner.classes, grids: inner.grids, compound }
}

// Gives the blocks another stem to start from, in the cells that match `when`.
pub fn Grammar.add_stem(edit self, word: Str, when: Str, stem: Str) fails Problem {
  spec before = (old @lexicon)[word]

  claim succeeds
    == ((old self).listing(word, when, stem) succeeds and not (old self).has_compound(word))
  claim if succeeds {
    @lexicon[word].stems.adds_only((old self).listing(word, when, stem), before.stems)
      and identical(@lexicon[word], Word { ..before, stems: @lexicon[word].stems })
  }

  claim if fails { identical(self, old self) } else { @differs_only_in(word, old self) }

  if @word(word).compound is not none { fail :stem_for_compound(word) }
  entry = @listing(word, when, stem)
  @lexicon[word].stems.add(entry)
}

// Lists a finished, irregular form for the cells that match `when`. No rule applies to it. A
// compound's is its whole form, and comes before any of its base's.
pub fn Grammar.add_form(edit self, word: Str, when: Str, form: Str) fails Problem {
  spec before = (old @lexicon)[word]

  claim succeeds == ((old self).listing(word, when, form) succeeds)
  claim if succeeds {
    @lexicon[word].listed_forms.adds_only((old self).listing(word, when, form), before.listed_forms)
      and identical(@lexicon[word], Word { ..before, listed_forms: @lexicon[word].listed_forms })
  }

  claim if fails { identical(self, old self) } else { @differs_only_in(word, old self) }

  entry = @listing(word, when, form)
  @lexicon[word].listed_forms.add(entry)
}

// A listing that fits none of the word's cells is refused, or the word would silently be regular.
fn Grammar.listing(self, word: Str, when: Str, spelling: Str) -> Entry<Text> fails Problem {
  claim if succeeds {
    @has_word(word)
      and result.effect == spelling
      and result.conditions == Conditions { values: @vocabulary.values(when) }
  }

  grids = @word(word).grids
  values = @vocabulary.values(when)
  if not grids.any(grid => grid.has_cell_with(values)) { fail :no_such_cell(word, when) }
  Entry { label: "{when}: {spelling}", conditions: Conditions { values }, effect: spelling }
}

// Returns a word's form for features such as "pl gen", which have to name one of its cells in
// full. It fails with an Obstacle, such as a tie, rather than guess.
pub fn Grammar.form(self, word: Str, features: Str) -> Text fails Problem | Obstacle {
  claim never panics
  claim terminates

  // A request is refused only if it's mistaken, or for the obstacle that its cell really has.
  claim (fails Problem) == not @is_request(word, features)
  claim if @is_request(word, features) {
    match meaning.outcome(
      @blocks,
      @lexicon[word],
      @base_of(@lexicon[word]),
      @vocabulary.cell(features),
    ) {
      :form(form) => succeeds and result == form
      :unresolved(obstacle) => fails Obstacle(given) and given == obstacle
    }
  }

  // A listed form beats every stem and rule.
  claim if @is_request(word, features) {
    every listed: Frozen<Entry<Text>> {
      if @lexicon[word].lists(listed, @vocabulary.cell(features)) {
        succeeds and result == listed.effect
      }
    }
  }

  claim if succeeds {
    engine.respects_listed_forms(@lexicon[word], @vocabulary.cell(features), :form(result))
  }

  match @derive(word, features).outcome {
    :form(form) => form
    :unresolved(obstacle) => fail obstacle
  }
}

// Returns the steps that lead to a form, or to the obstacle in its way.
pub fn Grammar.derive(self, word: Str, features: Str) -> Derivation fails Problem {
  claim never panics
  claim terminates
  claim succeeds == @is_request(word, features)
  claim if succeeds {
    result.cell == @vocabulary.cell(features)
      and engine.is_right(result, @blocks, @lexicon[word], @base_of(@lexicon[word]))
  }

  entry = @word(word)
  cell = @vocabulary.cell(features)
  if not entry.has_cell(cell) { fail :no_such_cell(word, features) }
  engine.derive(@blocks, entry, @base_of(entry), cell)
}

// Returns the derivation of every cell of a word. An obstacle in one doesn't hide the others.
pub fn Grammar.paradigm(self, word: Str) -> Paradigm fails Problem {
  claim never panics
  claim terminates
  claim succeeds == @has_word(word)
  claim if succeeds { paradigm.has_each_cell_once(result.rows, @lexicon[word]) }
  claim if succeeds {
    every row in result.rows {
      engine.is_right(row, @blocks, @lexicon[word], @base_of(@lexicon[word]))
    }
  }

  entry = @word(word)
  paradigm.derive_table(@blocks, entry, @base_of(entry))
}

// Checks the whole grammar, and returns each cell of each word that has an obstacle.
pub fn Grammar.unresolved(self) -> List<Derivation> {
  claim never panics
  claim terminates
  claim every row in result {
    row.outcome is :unresolved(_) and any _, word in @lexicon {
      word.has_cell(row.cell) and engine.is_right(row, @blocks, word, @base_of(word))
    }
  }

  claim every _, word in @lexicon { has_each_obstacle(result, @blocks, word, @base_of(word)) }

  var rows = List<Derivation>()
  for _, word in @lexicon {
    rows.append(paradigm.derive_table(@blocks, word, @base_of(word)).unresolved())
  }

  rows
}

pub fn Grammar.has_word(self, name: Str) -> Bool { @lexicon.has(name) }

internal fn Grammar.can_read_conditions(self, when: Str) -> Bool {
  _ = @vocabulary.conditions(when) catch _ { return false }
  true
}

// Whether any of the classes has a cell with features.
internal fn Grammar.inflects(self, classes: [Text]) -> Bool fails Problem {
  @vocabulary.lineage(classes).grids.any(grid => not grid.axes.is_empty())
}

fn Grammar.word(self, name: Str) -> read Word fails Problem {
  @lexicon.get(name) else fail :unknown(:word, name)
}

// A word that's no compound is its own base.
fn Grammar.base_of(self, word: Word) -> read Word {
  claim if word.compound is some(compound) {
    identical(result, @lexicon[compound.base])
  } else {
    identical(result, word)
  }

  compound = word.compound else return word
  @lexicon.get(compound.base) else panic("a compound's base is never removed")
}

spec fn Grammar.has_compound(self, name: Str) -> Bool {
  @lexicon.get(name) is some(word) and word.compound is not none
}

spec fn Grammar.differs_only_in(self, word: Str, earlier: Grammar) -> Bool {
  identical(@vocabulary, earlier.vocabulary)
    and identical(@blocks, earlier.blocks)
    and every other: Text {
      other == word or identical(@lexicon.get(other), earlier.lexicon.get(other))
    }
}

// The grammar has the word, and the features name one of its cells.
spec fn Grammar.is_request(self, word: Str, features: Str) -> Bool {
  entry = @lexicon.get(word) else return false
  cell = @vocabulary.cell(features) catch _ { return false }
  entry.has_cell(cell)
}

spec fn has_each_obstacle(rows: [Derivation], blocks: Blocks, word: Word, base: Word) -> Bool {
  every cell: Cell {
    if word.has_cell(cell) and meaning.outcome(blocks, word, base, cell) is :unresolved(_) {
      any row in rows {
        row.cell == cell and engine.is_right(row, blocks, word, base)
      }
    }
  }
}
