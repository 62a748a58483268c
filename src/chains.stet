// Says, for proofs, where a chain of cells ends. Deferrals make such a chain, and so do borrowings.
import ./cells { Cell }
import ./derivation { Obstacle }
import ./regions { Region }

pub spec type End = at(Cell) | stuck(Obstacle)

// `next` gives the cell that each one leads to, if any, and `earlier` is the way here.
pub spec fn end_of(region: Region, cell: Cell, earlier: [Cell], next: fn(Cell) -> Cell?) -> End {
  decreases region.untried_count(earlier + [cell])
  claim if result is :at(last) { next(last) is none }

  target = next(cell) else return :at(cell)
  if (earlier + [cell]).has(target) { return :stuck(:circle(target)) }
  if not region.has(target) { return :stuck(:missing_cell(target)) }
  regions.a_new_cell_leaves_fewer(region, earlier + [cell], target)
  end_of(region, target, earlier + [cell], next)
}

// A circle is named by the first cell that comes up twice, which depends on where the chain began.
pub spec fn End.agrees_with(self, other: End) -> Bool {
  self == other or (self is :stuck(:circle(_)) and other is :stuck(:circle(_)))
}

// Remembering the cells that were tried never stops a chain that would have ended.
pub proof fn a_cell_ends_as_its_target_does(
  region: Region,
  cell: Cell,
  target: Cell,
  next: fn(Cell) -> Cell?,
) {
  require next(cell) == target, region.has(cell), region.has(target)
  claim end_of(region, cell, [], next).agrees_with(end_of(region, target, [], next))

  the_first_cell_is_ignored(region, cell, target, [], next)
}

proof fn the_first_cell_is_ignored(
  region: Region,
  first: Cell,
  cell: Cell,
  earlier: [Cell],
  next: fn(Cell) -> Cell?,
) {
  require region.has(first), next(first) == (earlier + [cell])[0]
  decreases region.untried_count(earlier + [cell])
  claim end_of(region, cell, [first] + earlier, next)
    .agrees_with(end_of(region, cell, earlier, next))

  if next(cell) is some(target) and region.has(target) and not (earlier + [cell]).has(target) {
    regions.a_new_cell_leaves_fewer(region, earlier + [cell], target)
    the_first_cell_is_ignored(region, first, target, earlier + [cell], next)
  }
}

// If each of some cells leads to another of them, a chain that gets there is reported as a circle.
pub proof fn a_circle_is_reported(
  region: Region,
  trap: [Cell],
  cell: Cell,
  earlier: [Cell],
  next: fn(Cell) -> Cell?,
) {
  require trap.has(cell), region.has(cell)
  require every member in trap {
    next(member) is some(target)
      and trap.has(target)
      and if region.has(member) { region.has(target) }
  }

  decreases region.untried_count(earlier + [cell])
  claim end_of(region, cell, earlier, next) is :stuck(:circle(named)) and trap.has(named)

  if next(cell) is some(target) and not (earlier + [cell]).has(target) {
    regions.a_new_cell_leaves_fewer(region, earlier + [cell], target)
    a_circle_is_reported(region, trap, target, earlier + [cell], next)
  }
}

pub proof fn same_links_have_the_same_end(
  a: Region,
  b: Region,
  cell: Cell,
  earlier: [Cell],
  next_in_a: fn(Cell) -> Cell?,
  next_in_b: fn(Cell) -> Cell?,
) {
  require every at: Cell { next_in_a(at) == next_in_b(at) }

  // The regions may differ where the chain can't go.
  require every at: Cell {
    if (at == cell or (a.has(at) and b.has(at))) and next_in_a(at) is some(target) {
      a.has(target) == b.has(target)
    }
  }

  decreases a.untried_count(earlier + [cell])
  claim end_of(a, cell, earlier, next_in_a) == end_of(b, cell, earlier, next_in_b)

  if next_in_a(cell) is some(target) and a.has(target) and not (earlier + [cell]).has(target) {
    regions.a_new_cell_leaves_fewer(a, earlier + [cell], target)
    same_links_have_the_same_end(a, b, target, earlier + [cell], next_in_a, next_in_b)
  }
}
