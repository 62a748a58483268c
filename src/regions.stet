// Says, for proofs, which cells a chain may run through. There are only so many, so it has to end.
import ./cells { Cell, Redirect, Value }
import ./engine { Word }

// `made_of` has every cell that can be put together from some of those values.
pub spec type Region = cells_of(Word) | made_of([Value])

pub spec fn Region.has(self, cell: Cell) -> Bool {
  match self {
    :cells_of(word) => word.has_cell(cell)
    :made_of(pool) => is_drawn_from(cell.values, pool)
  }
}

// Repeats are counted, which limits a cell's size as well as its values.
pub spec fn is_drawn_from(values: [Value], pool: [Value]) -> Bool {
  every value: Value { values.count_of(value) <= pool.count_of(value) }
}

// At most this many of the region's cells aren't among those tried.
pub spec fn Region.untried_count(self, tried: [Cell]) -> Int {
  opaque

  claim result >= 0

  match self {
    :cells_of(word) => word.untried_count(tried)
    :made_of(pool) => rows_up_to(pool.size, pool).count(row => not is_tried(row, tried))
  }
}

spec fn is_tried(row: [Value], tried: [Cell]) -> Bool {
  any cell in tried { cell.values == row }
}

// Every list of at most `size` of the pool's values.
spec fn rows_up_to(size: Int, pool: [Value]) -> [List<Value>] {
  if size <= 0 { return [[]] }
  shorter = rows_up_to(size - 1, pool)
  shorter + shorter.flat_map(row => pool.map(value => row + [value]))
}

pub proof fn a_new_cell_leaves_fewer(region: Region, tried: [Cell], cell: Cell) {
  require region.has(cell), not tried.has(cell)
  claim region.untried_count(tried + [cell]) < region.untried_count(tried)

  match region {
    :cells_of(word) => engine.a_new_cell_leaves_fewer(word, tried, cell)
    :made_of(pool) => {
      a_draw_is_no_larger(cell.values, pool)
      rows_have(pool.size, pool, cell.values)
    }
  }
}

pub proof fn a_part_is_drawn_from_the_whole<T: Exact>(
  items: [T],
  item: T,
  values_of: fn(T) -> [Value],
) {
  require any other in items { identical(other, item) }
  claim is_drawn_from(values_of(item), items.flat_map(values_of))

  last = items.size - 1
  if not identical(items[last], item) {
    a_part_is_drawn_from_the_whole(items[..last], item, values_of)
  }
}

proof fn a_draw_is_no_larger(values: [Value], pool: [Value]) {
  require is_drawn_from(values, pool)
  claim values.size <= pool.size

  if values.last() is some(last) and pool.find(last) is some(at) {
    a_draw_is_no_larger(values[..values.size - 1], pool.without(at))
  }
}

proof fn rows_have(size: Int, pool: [Value], row: [Value]) {
  require row.size <= size, every value in row { pool.has(value) }
  claim rows_up_to(size, pool).has(row)

  if row.size < size {
    rows_have(size - 1, pool, row)
  } else if size > 0 {
    last = size - 1
    rows_have(last, pool, row[..last])
    prove row == row[..last] + [row[last]]
    prove pool.map(value => row[..last] + [value]).has(row)
  }
}
