// The package's promises about deferring, borrowing and compounds, as they follow from
// meaning.stet.
import ./cells { Cell }
import ./chains
import ./conditions { Situation }
import ./contest { Contest }
import ./derivation { Outcome }
import ./engine { Action, Blocks, Word }
import ./meaning { after_block, deferral, lender, outcome, reach }

// After a `like`, the block does just what it would for the other cell, even one that the word
// lacks.
pub proof fn deferring_takes_the_other_cells_rule(
  name: Text,
  rules: Contest<Action>,
  word: Word,
  start: Situation,
  model: Cell,
) {
  here = after_block(name, rules, word, start)
  there = after_block(name, rules, word, Situation { ..start, cell: model })

  require deferral(rules, start.classes, start.form, start.cell) == model

  claim here == there or (here is :stuck(:circle(_)) and there is :stuck(:circle(_)))

  meaning.deferrals_stay_in_reach(rules, start)
  meaning.deferrals_stay_in_reach(rules, Situation { ..start, cell: model })
  chains.a_cell_ends_as_its_target_does(
    reach(rules, start.cell),
    start.cell,
    model,
    at => deferral(rules, start.classes, start.form, at),
  )
  chains.same_links_have_the_same_end(
    reach(rules, start.cell),
    reach(rules, model),
    model,
    [],
    at => deferral(rules, start.classes, start.form, at),
    at => deferral(rules, start.classes, start.form, at),
  )
}

// A word never passes a block unchanged because its `like`s led to nothing, however many there are.
pub proof fn deferring_to_no_cell_and_no_rule_is_reported(
  name: Text,
  rules: Contest<Action>,
  word: Word,
  start: Situation,
  way: [Cell],
  last: Cell,
) {
  path = [start.cell] + way + [last]

  require every at in 1..path.size {
    deferral(rules, start.classes, start.form, path[at - 1]) == path[at]
  }

  require not word.has_cell(last), not rules.has_match(Situation { ..start, cell: last })

  claim after_block(name, rules, word, start) == :stuck(:missing_cell(last))

  deferring_takes_the_other_cells_rule(name, rules, word, start, path[1])
  if way.first() is some(cell) {
    next = Situation { ..start, cell }
    deferring_to_no_cell_and_no_rule_is_reported(name, rules, word, next, way[1..], last)
  }
}

pub proof fn deferring_in_a_circle_is_reported(
  name: Text,
  rules: Contest<Action>,
  word: Word,
  start: Situation,
  circle: [Cell],
) {
  require circle.has(start.cell)
  require every cell in circle {
    deferral(rules, start.classes, start.form, cell) is some(model) and circle.has(model)
  }

  claim after_block(name, rules, word, start) is :stuck(:circle(_))

  meaning.deferrals_stay_in_reach(rules, start)
  chains.a_circle_is_reported(
    reach(rules, start.cell),
    circle,
    start.cell,
    [],
    at => deferral(rules, start.classes, start.form, at),
  )
}

// A cell that borrows has its source's form. It lacks one only if the source does.
pub proof fn a_borrowed_form_is_its_sources(
  blocks: Blocks,
  word: Word,
  base: Word,
  cell: Cell,
  source: Cell,
) {
  here = outcome(blocks, word, base, cell)
  there = outcome(blocks, word, base, source)

  require word.has_cell(cell), lender(blocks, word, base, cell) == source

  claim if word.has_cell(source) {
    here == there or (here is :unresolved(:circle(_)) and there is :unresolved(:circle(_)))
  } else {
    here == :unresolved(:missing_cell(source))
  }

  if word.has_cell(source) {
    chains.a_cell_ends_as_its_target_does(
      :cells_of(word),
      cell,
      source,
      at => lender(blocks, word, base, at),
    )
  }
}

pub proof fn borrowing_in_a_circle_is_reported(
  blocks: Blocks,
  word: Word,
  base: Word,
  start: Cell,
  circle: [Cell],
) {
  require circle.has(start)
  require every cell in circle {
    word.has_cell(cell) and lender(blocks, word, base, cell) is some(source) and circle.has(source)
  }

  claim outcome(blocks, word, base, start) is :unresolved(:circle(_))

  chains.a_circle_is_reported(
    :cells_of(word),
    circle,
    start,
    [],
    at => lender(blocks, word, base, at),
  )
}

// The compound has the base's form with its two parts around it, or the base's very obstacle.
spec fn follows(word: Word, own: Outcome, inner: Outcome) -> Bool {
  compound = word.compound else return false
  :form(form) = inner else return own == inner
  own is :form(whole)
    and if meaning.around_if_it_fits(compound, form) is some(expected) { whole == expected }
}

pub proof fn a_compound_with_no_forms_follows_its_base(
  blocks: Blocks,
  word: Word,
  base: Word,
  cell: Cell,
) {
  require word.compound is not none, word.has_base(base), word.listed_forms.is_empty()
  claim follows(word, outcome(blocks, word, base, cell), outcome(blocks, base, base, cell))

  same_lenders_have_the_same_end(blocks, word, base, base, base, cell)
}

// In a cell that it lists no form for, a compound borrows just where its base does, and otherwise
// follows it. So a form that the base lists beats the rules for the compound too.
pub proof fn a_compound_follows_its_base_where_it_lists_nothing(
  blocks: Blocks,
  word: Word,
  base: Word,
  cell: Cell,
) {
  require word.compound is not none, word.has_base(base)
  require not word.listed_forms.has_match(word.situation(cell))
  claim lender(blocks, word, base, cell) == lender(blocks, base, base, cell)
  claim if base.listed_forms.has_match(base.situation(cell)) {
    lender(blocks, base, base, cell) is none
  }

  claim if lender(blocks, base, base, cell) is none {
    follows(word, outcome(blocks, word, base, cell), outcome(blocks, base, base, cell))
  }
}

proof fn same_lenders_have_the_same_end(
  blocks: Blocks,
  word: Word,
  base: Word,
  other: Word,
  others_base: Word,
  cell: Cell,
) {
  require identical(word.grids, other.grids)
  require every at: Cell {
    lender(blocks, word, base, at) == lender(blocks, other, others_base, at)
  }

  claim meaning.end_of_borrowings(blocks, word, base, cell, [])
    == meaning.end_of_borrowings(blocks, other, others_base, cell, [])

  chains.same_links_have_the_same_end(
    :cells_of(word),
    :cells_of(other),
    cell,
    [],
    at => lender(blocks, word, base, at),
    at => lender(blocks, other, others_base, at),
  )
}
