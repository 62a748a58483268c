// Says, for proofs, where a chain of cells ends. Deferrals make such a chain, and so do borrowings.
import ./cells { Cell }
import ./derivation { Obstacle }
import ./engine { Word }

pub spec type End = at(Cell) | stuck(Obstacle)

// `next` gives the cell that each one leads to, if any, and `earlier` is the way here.
pub spec fn end_of(word: Word, cell: Cell, earlier: [Cell], next: fn(Cell) -> Cell?) -> End {
  decreases word.untried_count(earlier + [cell])
  claim if result is :at(last) { next(last) is none }

  target = next(cell) else return :at(cell)
  if (earlier + [cell]).has(target) { return :stuck(:circle(target)) }
  if not word.has_cell(target) { return :stuck(:missing_cell(target)) }
  engine.a_new_cell_leaves_fewer(word, earlier + [cell], target)
  end_of(word, target, earlier + [cell], next)
}

// A circle is named by the first cell that comes up twice, which depends on where the chain began.
pub spec fn End.agrees_with(self, other: End) -> Bool {
  self == other or (self is :stuck(:circle(_)) and other is :stuck(:circle(_)))
}

// Remembering the cells that were tried never stops a chain that would have ended.
pub proof fn a_cell_ends_as_its_target_does(
  word: Word,
  cell: Cell,
  target: Cell,
  next: fn(Cell) -> Cell?,
) {
  require next(cell) == target, word.has_cell(cell), word.has_cell(target)
  claim end_of(word, cell, [], next).agrees_with(end_of(word, target, [], next))

  the_first_cell_is_ignored(word, cell, target, [], next)
}

proof fn the_first_cell_is_ignored(
  word: Word,
  first: Cell,
  cell: Cell,
  earlier: [Cell],
  next: fn(Cell) -> Cell?,
) {
  require word.has_cell(first), next(first) == (earlier + [cell])[0]
  decreases word.untried_count(earlier + [cell])
  claim end_of(word, cell, [first] + earlier, next).agrees_with(end_of(word, cell, earlier, next))

  if next(cell) is some(target) and word.has_cell(target) and not (earlier + [cell]).has(target) {
    engine.a_new_cell_leaves_fewer(word, earlier + [cell], target)
    the_first_cell_is_ignored(word, first, target, earlier + [cell], next)
  }
}

// If each of some cells leads to another of them, a chain that gets there is reported as a circle.
pub proof fn a_circle_is_reported(
  word: Word,
  trap: [Cell],
  cell: Cell,
  earlier: [Cell],
  next: fn(Cell) -> Cell?,
) {
  require trap.has(cell)
  require every member in trap {
    word.has_cell(member) and next(member) is some(target) and trap.has(target)
  }

  decreases word.untried_count(earlier + [cell])
  claim end_of(word, cell, earlier, next) is :stuck(:circle(named)) and trap.has(named)

  if next(cell) is some(target) and not (earlier + [cell]).has(target) {
    engine.a_new_cell_leaves_fewer(word, earlier + [cell], target)
    a_circle_is_reported(word, trap, target, earlier + [cell], next)
  }
}

pub proof fn same_links_have_the_same_end(
  a: Word,
  b: Word,
  cell: Cell,
  earlier: [Cell],
  next_in_a: fn(Cell) -> Cell?,
  next_in_b: fn(Cell) -> Cell?,
) {
  require identical(a.grids, b.grids), every at: Cell { next_in_a(at) == next_in_b(at) }
  decreases a.untried_count(earlier + [cell])
  claim end_of(a, cell, earlier, next_in_a) == end_of(b, cell, earlier, next_in_b)

  if next_in_a(cell) is some(target) and a.has_cell(target) and not (earlier + [cell]).has(target) {
    engine.a_new_cell_leaves_fewer(a, earlier + [cell], target)
    same_links_have_the_same_end(a, b, target, earlier + [cell], next_in_a, next_in_b)
  }
}
