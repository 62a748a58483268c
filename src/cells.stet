// Cells, which are the feature combinations that a word has forms for.
part proofs/cells

// One value of a feature, such as "pl". Features are numbered in the order they were declared.
pub data Value { feature: Size, name: Text }

// Some values of one feature, any of which will do.
pub type Alternatives = List<Value>

// The values are kept in their features' order, so that "pl gen" and "gen pl" are the same cell.
pub type Cell { pub readonly values: List<Value> }
  claim @values.sorted((a, b) => a.feature < b.feature)

internal fn Cell.new(values: [Value]) -> Cell {
  claim is_permutation(result.values, values)

  Cell { values: values.sorted_by(value => value.feature) }
}

pub Cell is Shown {
  fn text(self) -> Text { @values.map(value => value.name).join(" ") }
}

internal fn Cell.has_one_of(self, alternatives: [Value]) -> Bool {
  alternatives.any(value => @values.has(value))
}

// The way from one cell to another. It sets some values, drops some features, and keeps the rest.
pub data Redirect { values: List<Value>, dropped_features: List<Size> = [] }

internal fn Cell.redirected(self, redirect: Redirect) -> Cell {
  claim every value: Value {
    result.values.has(value)
      == (redirect.values.has(value)
        or (@values.has(value)
          and not redirect.dropped_features.has(value.feature)
          and every other in redirect.values { other.feature != value.feature }))
  }

  // Each value comes from the cell or from the redirect, and never from both.
  claim every value: Value {
    result.values.count_of(value) <= max(@values.count_of(value), redirect.values.count_of(value))
  }

  kept = @values.filter(value => not redirect.touches(value.feature))
  Cell(kept + redirect.values)
}

pub fn Redirect.touches(self, feature: Size) -> Bool {
  @dropped_features.has(feature) or @values.any(value => value.feature == feature)
}

// The cells that take one value from each axis. Each axis is about a different feature. A word may
// have several grids, since an infinitive, for example, has no person or number.
pub type Grid { pub readonly axes: List<Alternatives> }
  claim share_no_feature(@axes)

  // So listing a grid's cells builds each of them just once.
  claim every axis in @axes { axis.all_distinct(value => value) }

// A value that's repeated on an axis counts once.
pub fn Grid.new(axes: [Alternatives]) -> Grid {
  proved require share_no_feature(axes)
  claim result.axes.size == axes.size and every at, axis in axes {
    every value: Value { result.axes[at].has(value) == axis.has(value) }
  }

  Grid { axes: axes.map(axis => Set.of(axis).into_list()) }
}

pub fn Grid.has(self, cell: Cell) -> Bool {
  cell.values.size == @axes.size and @axes.all(axis => cell.has_one_of(axis))
}

// Whether some cell has a value from each of `wanted`, which are about different features.
pub fn Grid.has_cell_with(self, wanted: [Alternatives]) -> Bool {
  wanted.all(alternatives => @axes.any(axis => alternatives.any(value => axis.has(value))))
}

// Lists the cells, with the last axis changing fastest.
pub fn Grid.cells(self) -> List<Cell> {
  claim every cell in result { @has(cell) }
  claim every cell: Cell {
    if @has(cell) { result.has(cell) }
  }

  var rows: List<List<Value>> = [[]]
  for at, axis in @axes {
    invariant rows == combinations(@axes[..at])

    rows = rows.flat_map(row => axis.map(value => row + [value]))
  }

  cells = rows.map(row => Cell(row))
  proof combinations_are_the_cells(self, cells)
  cells
}

pub spec fn share_no_feature(axes: [Alternatives]) -> Bool {
  every j in 0..axes.size {
    every i in 0..j {
      every a in axes[i] {
        every b in axes[j] { a.feature != b.feature }
      }
    }
  }
}

// How many of the grid's combinations make a cell that isn't among those tried.
pub spec fn Grid.untried_count(self, tried: [Cell]) -> Int {
  opaque

  claim result >= 0

  combinations(@axes).count(row => not is_row_of_any(row, self, tried))
}

pub proof fn trying_a_cell_uses_it_up(grid: Grid, tried: [Cell], cell: Cell) {
  claim grid.untried_count(tried + [cell]) <= grid.untried_count(tried)
  claim if grid.has(cell) and not tried.has(cell) {
    grid.untried_count(tried + [cell]) < grid.untried_count(tried)
  }

  if grid.has(cell) and not tried.has(cell) {
    row = row_of(cell.values, grid.axes)
    combinations_have(grid.axes, row)
    prove every other in tried { not is_row_of(row, grid, other) } by {
      rows_differ(grid, cell, other)
    }
  }
}
