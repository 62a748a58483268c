// Builds up a replay from the steps of one block, and then of one cell.
part of replay

// The steps are deferrals in one block, which lead from `start` to `now`.
pub spec fn defer_to(steps: [Step], name: Text, start: Situation, now: Situation) -> Bool {
  are_deferrals(steps, name) and as_deferred(start, steps, :block(name)) == now
}

spec fn are_deferrals(steps: [Step], name: Text) -> Bool {
  every step in steps { step.stage == :block(name) and step.effect is :deferred(_) }
}

pub spec fn record_block(
  steps: [Step],
  name: Text,
  rules: Contest<Action>,
  start: Situation,
  progress: Progress,
) -> Bool {
  opaque

  if are_deferrals(steps, name) {
    return progress == :spelled(start.form) or progress is :stuck(_)
  }

  step = steps[steps.size - 1]
  earlier = steps[..steps.size - 1]
  are_deferrals(earlier, name) and step.stage == :block(name) and match progress {
    :spelled(form) => step.effect == :spelled(form)
      and is_by_rule(step, rules, as_deferred(start, earlier, step.stage))
    :borrow_from(source) => step.effect == :borrowed(source)
    :stuck(_) => false
  }
}

pub spec fn record_cell(
  steps: [Step],
  blocks: Blocks,
  word: Word,
  cell: Cell,
  progress: Progress,
) -> Bool {
  end = replayed(steps, blocks, word, cell) else return false
  match progress {
    :spelled(form) => end == Situation { classes: word.classes, cell, form }
    :borrow_from(source) => ends_by_borrowing(steps, source)
    :stuck(_) => true
  }
}

pub spec fn ends_by_borrowing(steps: [Step], source: Cell) -> Bool {
  steps.last() is some(step) and step.effect == :borrowed(source)
}

pub proof fn add_block(
  done: [Step],
  added: [Step],
  blocks: Blocks,
  name: Text,
  word: Word,
  start: Situation,
  progress: Progress,
) {
  require start.classes == word.classes,
    record_cell(done, blocks, word, start.cell, :spelled(start.form))
  require every step in done { step.stage != :block(name) }
  require blocks.get(name) is some(rules) and record_block(added, name, rules, start, progress)
  claim record_cell(done + added, blocks, word, start.cell, progress)
  claim every step in added { step.stage == :block(name) }

  if are_deferrals(added, name) {
    // Deferrals alone leave the word as it was.
    add_deferrals(done, added, blocks, word, start.cell)
  } else {
    earlier = added[..added.size - 1]
    add_deferrals(done, earlier, blocks, word, start.cell)
  }
}

pub proof fn borrowing_stands_alone(
  steps: [Step],
  blocks: Blocks,
  name: Text,
  rules: Contest<Action>,
  word: Word,
  start: Situation,
  source: Cell,
) {
  require record_block(steps, name, rules, start, :borrow_from(source))
  claim record_cell(steps, blocks, word, start.cell, :borrow_from(source))
}

proof fn add_deferrals(done: [Step], added: [Step], blocks: Blocks, word: Word, cell: Cell) {
  require every step in added { step.effect is :deferred(_) }
  claim replayed(done + added, blocks, word, cell) == replayed(done, blocks, word, cell)

  if added.size > 0 {
    add_deferrals(done, added[..added.size - 1], blocks, word, cell)
  }
}

// After a borrowing, a replay goes on as if it had begun in the source.
pub proof fn add_cell(
  done: [Step],
  added: [Step],
  blocks: Blocks,
  word: Word,
  cell: Cell,
  source: Cell,
) {
  require lead_to(done, blocks, word, cell, source)
  claim replayed(done + added, blocks, word, cell) == replayed(added, blocks, word, source)

  if added.size > 0 {
    add_cell(done, added[..added.size - 1], blocks, word, cell, source)
  }
}

pub spec fn lead_to(steps: [Step], blocks: Blocks, word: Word, cell: Cell, source: Cell) -> Bool {
  replayed(steps, blocks, word, cell) is not none
    and if steps.is_empty() { cell == source } else { ends_by_borrowing(steps, source) }
}
