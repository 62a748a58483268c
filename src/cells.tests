import ./samples { acc, gen, nom, pl, sg }

test "a cell is the same whatever order its values come in" {
  expect Cell([gen, pl]) == Cell([pl, gen])
  expect Cell([gen, pl]).text() == "pl gen"
}

test "a grid lists each combination, with its last axis changing fastest" {
  grid = Grid { axes: [[nom, acc], [sg, pl]] }
  expect grid.cells().map(cell => cell.text()) == ["sg nom", "pl nom", "sg acc", "pl acc"]
  expect grid.cells().all(cell => grid.has(cell))
}

test "a grid lacks a cell with another value, or with too few or too many" {
  expect not Grid { axes: [[nom, acc], [sg, pl]] }.has(Cell([sg, gen]))
  expect not Grid { axes: [[nom, acc], [sg, pl]] }.has(Cell([sg]))
  expect not Grid { axes: [[sg, pl]] }.has(Cell([sg, nom]))
}

test "a grid with no axes has one cell, for a word that doesn't inflect" {
  expect Grid { axes: [] }.cells() == [Cell([])]
}

test "a redirect replaces, adds or drops a value, and keeps the others" {
  expect Cell([pl, gen]).redirected(Redirect { values: [sg] }) == Cell([sg, gen])
  expect Cell([gen]).redirected(Redirect { values: [sg] }) == Cell([sg, gen])
  expect Cell([pl, gen]).redirected(Redirect { values: [], dropped_features: [0] }) == Cell([gen])
}
