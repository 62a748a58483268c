// The package's promises about deferring, as they follow from meaning.stet.
import ./cells { Cell }
import ./chains
import ./conditions { Situation }
import ./contest { Contest }
import ./engine { Action, Word }
import ./meaning { after_block, deferral }

// After a `like`, the block does just what it would for the other cell.
pub proof fn deferring_takes_the_other_cells_rule(
  name: Text,
  rules: Contest<Action>,
  word: Word,
  start: Situation,
  model: Cell,
) {
  here = after_block(name, rules, word, start)
  there = after_block(name, rules, word, Situation { ..start, cell: model })

  require word.has_cell(start.cell), deferral(rules, start.classes, start.form, start.cell) == model

  claim if word.has_cell(model) {
    here == there or (here is :stuck(:circle(_)) and there is :stuck(:circle(_)))
  } else {
    here == :stuck(:missing_cell(model))
  }

  if word.has_cell(model) {
    chains.a_cell_ends_as_its_target_does(
      word,
      start.cell,
      model,
      at => deferral(rules, start.classes, start.form, at),
    )
  }
}

pub proof fn deferring_in_a_circle_is_reported(
  name: Text,
  rules: Contest<Action>,
  word: Word,
  start: Situation,
  circle: [Cell],
) {
  require circle.has(start.cell)
  require every cell in circle {
    word.has_cell(cell)
      and deferral(rules, start.classes, start.form, cell) is some(model)
      and circle.has(model)
  }

  claim after_block(name, rules, word, start) is :stuck(:circle(_))

  chains.a_circle_is_reported(
    word,
    circle,
    start.cell,
    [],
    at => deferral(rules, start.classes, start.form, at),
  )
}
