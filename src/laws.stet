// The package's promises about deferring and borrowing, as they follow from meaning.stet.
import ./cells { Cell }
import ./chains
import ./conditions { Situation }
import ./contest { Contest }
import ./engine { Action, Blocks, Word }
import ./meaning { after_block, deferral, lender, outcome }

// After a `like`, the block does just what it would for the other cell.
pub proof fn deferring_takes_the_other_cells_rule(
  name: Text,
  rules: Contest<Action>,
  word: Word,
  start: Situation,
  model: Cell,
) {
  here = after_block(name, rules, word, start)
  there = after_block(name, rules, word, Situation { ..start, cell: model })

  require word.has_cell(start.cell), deferral(rules, start.classes, start.form, start.cell) == model

  claim if word.has_cell(model) {
    here == there or (here is :stuck(:circle(_)) and there is :stuck(:circle(_)))
  } else {
    here == :stuck(:missing_cell(model))
  }

  if word.has_cell(model) {
    chains.a_cell_ends_as_its_target_does(
      word,
      start.cell,
      model,
      at => deferral(rules, start.classes, start.form, at),
    )
  }
}

pub proof fn deferring_in_a_circle_is_reported(
  name: Text,
  rules: Contest<Action>,
  word: Word,
  start: Situation,
  circle: [Cell],
) {
  require circle.has(start.cell)
  require every cell in circle {
    word.has_cell(cell)
      and deferral(rules, start.classes, start.form, cell) is some(model)
      and circle.has(model)
  }

  claim after_block(name, rules, word, start) is :stuck(:circle(_))

  chains.a_circle_is_reported(
    word,
    circle,
    start.cell,
    [],
    at => deferral(rules, start.classes, start.form, at),
  )
}

// A cell that borrows has its source's form. It lacks one only if the source does.
pub proof fn a_borrowed_form_is_its_sources(blocks: Blocks, word: Word, cell: Cell, source: Cell) {
  here = outcome(blocks, word, cell)
  there = outcome(blocks, word, source)

  require word.has_cell(cell), lender(blocks, word, cell) == source

  claim if word.has_cell(source) {
    here == there or (here is :unresolved(:circle(_)) and there is :unresolved(:circle(_)))
  } else {
    here == :unresolved(:missing_cell(source))
  }

  if word.has_cell(source) {
    chains.a_cell_ends_as_its_target_does(word, cell, source, at => lender(blocks, word, at))
  }
}

pub proof fn borrowing_in_a_circle_is_reported(
  blocks: Blocks,
  word: Word,
  start: Cell,
  circle: [Cell],
) {
  require circle.has(start)
  require every cell in circle {
    word.has_cell(cell) and lender(blocks, word, cell) is some(source) and circle.has(source)
  }

  claim outcome(blocks, word, start) is :unresolved(:circle(_))

  chains.a_circle_is_reported(word, circle, start, [], at => lender(blocks, word, at))
}
