// Says, for proofs, what a grammar means. The engine is proved to agree with it.
import ./cells { Cell, Redirect, Value }
import ./chains
import ./compounds { Compound }
import ./conditions { Situation }
import ./contest { Contest }
import ./derivation { Outcome, Tie }
import ./engine { Action, Blocks, Progress, Word }
import ./regions { Region }

pub type Block = MapEntry<Text, Contest<Action>>

// A cell has the form of the one where its borrowings end. `base` is the word that a compound is
// built on, and any other word is its own.
pub spec fn outcome(blocks: Blocks, word: Word, base: Word, cell: Cell) -> Outcome {
  opaque

  last = match end_of_borrowings(blocks, word, base, cell, []) {
    :at(source) => source
    :stuck(obstacle) => return :unresolved(obstacle)
  }

  match own_form(blocks, word, base, last) {
    :spelled(form) => :form(form)
    :stuck(obstacle) => :unresolved(obstacle)
    :borrow_from(_) => never
  }
}

pub spec fn end_of_borrowings(
  blocks: Blocks,
  word: Word,
  base: Word,
  cell: Cell,
  earlier: [Cell],
) -> chains.End {
  chains.end_of(:cells_of(word), cell, earlier, at => lender(blocks, word, base, at))
}

// The cell that this one borrows from, if it comes to a `same as`.
pub spec fn lender(blocks: Blocks, word: Word, base: Word, cell: Cell) -> Cell? {
  :borrow_from(source) = own_form(blocks, word, base, cell) else return none
  source
}

// A compound's own listed form comes first. Without one, it does what its base does in the cell,
// and its two parts go around a finished form.
pub spec fn own_form(blocks: Blocks, word: Word, base: Word, cell: Cell) -> Progress {
  opaque

  compound = word.compound else return inflected(blocks, word, cell)
  match word.listed_forms.decide(Situation { classes: word.classes, cell, form: word.name }) {
    :winner(listed) => return :spelled(listed.effect)
    :tie(labels) => return :stuck(:tie(Tie { stage: :listed_forms, cell, rules: labels }))
    :no_match => {}
  }

  progress = inflected(blocks, base, cell)
  :spelled(form) = progress else return progress
  :spelled(around_if_it_fits(compound, form) else form)
}

// To a proof, this is none if the form would outgrow memory. The engine gives no answer then.
pub fn around_if_it_fits(compound: Compound, form: Str) -> Text? { compound.around(form) }

// A listed form comes first. Without one, the stem or else the word's name goes through the blocks.
pub spec fn inflected(blocks: Blocks, word: Word, cell: Cell) -> Progress {
  opaque

  bare = Situation { classes: word.classes, cell, form: word.name }
  match word.listed_forms.decide(bare) {
    :winner(listed) => return :spelled(listed.effect)
    :tie(labels) => return :stuck(:tie(Tie { stage: :listed_forms, cell, rules: labels }))
    :no_match => {}
  }

  match word.stems.decide(bare) {
    :winner(stem) =>
      after_blocks(blocks.entry_list(), word, Situation { ..bare, form: stem.effect })
    :tie(labels) => :stuck(:tie(Tie { stage: :stems, cell, rules: labels }))
    :no_match => after_blocks(blocks.entry_list(), word, bare)
  }
}

// Each block gets the form that the one before it left, until one borrows or is stuck.
pub spec fn after_blocks(blocks: [Block], word: Word, start: Situation) -> Progress {
  first = blocks.first() else return :spelled(start.form)
  progress = after_block(first.key, first.value, word, start)
  :spelled(form) = progress else return progress
  after_blocks(blocks[1..], word, Situation { ..start, form })
}

// A block does what its winner says, in the cell where the deferrals end, and stops at a tie. If
// no rule matches there, it does nothing in one of the word's cells, and any other is missing.
pub spec fn after_block(
  name: Text,
  rules: Contest<Action>,
  word: Word,
  start: Situation,
) -> Progress {
  opaque

  match end_of_deferrals(rules, start, start.cell, []) {
    :at(cell) => after_verdict(name, rules, word, Situation { ..start, cell })
    :stuck(obstacle) => :stuck(obstacle)
  }
}

pub spec fn after_verdict(
  name: Text,
  rules: Contest<Action>,
  word: Word,
  start: Situation,
) -> Progress {
  require deferral(rules, start.classes, start.form, start.cell) is none

  cell = start.cell
  match rules.decide(start) {
    :no_match if word.has_cell(cell) => :spelled(start.form)
    :no_match => :stuck(:missing_cell(cell))
    :tie(labels) => :stuck(:tie(Tie { stage: :block(name), cell, rules: labels }))
    :winner(rule) => match rule.effect {
      :rewrite(rewrite) => :spelled(rewrite.apply(start.form) else start.form)
      :same_as(redirect) => :borrow_from(cell.redirected(redirect))
      :like(_) => never
    }
  }
}

// The deferrals began at `start`, and have come as far as `cell`.
pub spec fn end_of_deferrals(
  rules: Contest<Action>,
  start: Situation,
  cell: Cell,
  earlier: [Cell],
) -> chains.End {
  chains.end_of(
    reach(rules, start.cell),
    cell,
    earlier,
    at => deferral(rules, start.classes, start.form, at),
  )
}

// The cell that this one defers to, if its winner is a `like`.
pub spec fn deferral(rules: Contest<Action>, classes: List<Text>, form: Text, cell: Cell) -> Cell? {
  :winner(rule) = rules.decide(Situation { classes, cell, form }) else return none
  :like(redirect) = rule.effect else return none
  redirected_if_it_fits(cell, redirect) else cell
}

// To a proof, this is none if the cell would outgrow memory. The engine gives no answer then.
fn redirected_if_it_fits(cell: Cell, redirect: Redirect) -> Cell? { cell.redirected(redirect) }

// Deferrals can only combine the first cell's values with those that the block's `like`s set.
pub spec fn reach(rules: Contest<Action>, first: Cell) -> Region {
  opaque

  claim result.has(first)

  :made_of(first.values + values_set_by(rules))
}

spec fn values_set_by(rules: Contest<Action>) -> [Value] {
  rules.all_entries().flat_map(rule => values_set(rule.effect))
}

spec fn values_set(action: Action) -> [Value] {
  :like(redirect) = action else return []
  redirect.values
}

// So `reach` shows that a chain of deferrals ends, and never cuts one short.
pub proof fn deferrals_stay_in_reach(rules: Contest<Action>, start: Situation) {
  region = reach(rules, start.cell)

  claim every cell: Cell {
    if region.has(cell) and deferral(rules, start.classes, start.form, cell) is some(model) {
      region.has(model)
    }
  } by {
    if rules.decide(Situation { ..start, cell }) is :winner(rule)
        and rule.effect is :like(redirect) {
      regions.a_part_is_drawn_from_the_whole(
        rules.all_entries(),
        rule,
        entry => values_set(entry.effect),
      )
    }
  }
}
