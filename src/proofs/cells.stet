// Shows that a grid's cells are the combinations of its axes.
part of cells

spec fn takes_one_from_each(row: [Value], axes: [Alternatives]) -> Bool {
  row.size == axes.size and every at in 0..axes.size { axes[at].has(row[at]) }
}

spec fn combinations(axes: [Alternatives]) -> [List<Value>] {
  last = axes.last() else return [[]]
  combinations(axes[..axes.size - 1]).flat_map(row => last.map(value => row + [value]))
}

proof fn combinations_fit(axes: [Alternatives]) {
  claim every row in combinations(axes) { takes_one_from_each(row, axes) }

  if axes.size > 0 { combinations_fit(axes[..axes.size - 1]) }
}

proof fn combinations_have(axes: [Alternatives], row: [Value]) {
  require takes_one_from_each(row, axes)
  claim combinations(axes).has(row)

  if axes.size > 0 {
    last = axes.size - 1
    combinations_have(axes[..last], row[..last])
    prove row == row[..last] + [row[last]]
    prove axes[last].map(value => row[..last] + [value]).has(row)
  }
}

// Lists a cell's values in the order of the axes.
spec fn row_of(values: [Value], axes: [Alternatives]) -> [Value] {
  require every axis in axes {
    any value in axis { values.has(value) }
  }

  claim takes_one_from_each(result, axes)
  claim every value in result { values.has(value) }

  last = axes.last() else return []
  row_of(values, axes[..axes.size - 1]) + [last.first_where(value => values.has(value)) else never]
}

// The axes share no value, so they use up all of the cell's.
proof fn row_has_every_value(grid: Grid, cell: Cell) {
  require grid.has(cell)
  claim cell.values.all_distinct(value => value.feature)
  claim every value in cell.values { row_of(cell.values, grid.axes).has(value) }

  pigeonhole(row_of(cell.values, grid.axes), value => value, cell.values)
}

proof fn row_makes_its_cell(grid: Grid, cell: Cell, made: Cell) {
  require grid.has(cell), is_permutation(made.values, row_of(cell.values, grid.axes))
  claim made == cell

  row_has_every_value(grid, cell)
  same_members_sorted(made.values, cell.values, (a, b) => a.feature < b.feature)
}

proof fn combinations_are_the_cells(grid: Grid, cells: [Cell]) {
  rows = combinations(grid.axes)

  require cells.size == rows.size,
    every at in 0..rows.size { is_permutation(cells[at].values, rows[at]) }

  claim every cell in cells { grid.has(cell) }
  claim every cell: Cell {
    if grid.has(cell) { cells.has(cell) }
  }

  combinations_fit(grid.axes)
  prove every at in 0..cells.size { grid.has(cells[at]) } by {
    permutation_has_same_items(cells[at].values, rows[at])
  }

  prove every cell: Cell {
    if grid.has(cell) { cells.has(cell) }
  } by {
    row = row_of(cell.values, grid.axes)
    combinations_have(grid.axes, row)
    if rows.find(row) is some(at) { row_makes_its_cell(grid, cell, cells[at]) }
  }
}

spec fn is_row_of(row: [Value], grid: Grid, cell: Cell) -> Bool {
  grid.has(cell) and row_of(cell.values, grid.axes) == row
}

spec fn is_row_of_any(row: [Value], grid: Grid, cells: [Cell]) -> Bool {
  any cell in cells { is_row_of(row, grid, cell) }
}

proof fn rows_differ(grid: Grid, a: Cell, b: Cell) {
  require grid.has(a)
  claim if is_row_of(row_of(a.values, grid.axes), grid, b) { a == b }

  if is_row_of(row_of(a.values, grid.axes), grid, b) {
    row_has_every_value(grid, a)
    row_has_every_value(grid, b)
    same_members_sorted(a.values, b.values, (x, y) => x.feature < y.feature)
  }
}
