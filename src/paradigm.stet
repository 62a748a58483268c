// A word's whole table of forms.
import unicode
import ./cells { Cell }
import ./derivation { Derivation }
import ./engine { Blocks, Word }

// There's one row for each of the word's cells, in the order that its classes give them.
pub data Paradigm { word: Text, rows: List<Derivation> }

pub fn derive_table(blocks: Blocks, word: Word, base: Word) -> Paradigm {
  proved require word.has_base(base)
  proved require every _, rules in blocks { engine.ask_for_what_they_remove(rules) }
  claim never panics
  claim result.word == word.name and has_each_cell_once(result.rows, word)
  claim every row in result.rows { engine.is_right(row, blocks, word, base) }

  var cells = Set<Cell>()
  for grid in word.grids { cells.extend(grid.cells()) }
  Paradigm { word: word.name, rows: cells.map(cell => engine.derive(blocks, word, base, cell)) }
}

// Returns the rows that have a tie or another obstacle in place of a form.
pub fn Paradigm.unresolved(self) -> List<Derivation> {
  @rows.filter(row => row.outcome is :unresolved(_))
}

pub Paradigm is Shown {
  fn text(self) -> Text {
    lines: List<List<Text>> = @rows.map(row => [row.cell.text(), row.outcome.text()])
    unicode.format_table(lines, [:left, :left]).trim_suffix("\n")
  }
}

pub spec fn has_each_cell_once(rows: [Derivation], word: Word) -> Bool {
  rows.all_distinct(row => row.cell)
    and (every row in rows { word.has_cell(row.cell) })
    and every cell: Cell {
      if word.has_cell(cell) {
        any row in rows { row.cell == cell }
      }
    }
}
