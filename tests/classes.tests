// Checks inheritance on random families of classes, against a walk up through their parents.
import random
import wordforms

// A class is named by its position. It has a colon if it has any phrases, which may be blank.
data Class { parents: List<Size>, phrases: List<Phrase> }

table Phrase | text: Str     | cells: Str {
  blank      | ""            | ""
  one        | "pl"          | "pl"
  feature    | "number"      | "sg,pl"
  reversed   | "pl|sg gen"   | "pl gen,sg gen"
  square     | "case number" | "sg nom,pl nom,sg gen,pl gen"
}

const header = "feature number: sg pl\nfeature case: nom gen"

fn random_family(edit rng: random.Rng) -> List<Class> {
  List.filled_by(5, at => Class {
    parents: List.filled_by(rng.below(min(at, 2) + 1), _ => rng.below(at)),
    phrases: List.filled_by(rng.below(3), _ => Phrase.all[rng.below(Phrase.all.size)]),
  })
}

fn names(classes: [Size]) -> Text { classes.map(at => "c{at}").join(" ") }

fn Class.line(self, at: Size) -> Text {
  var line = "class c{at}"
  if not @parents.is_empty() { line.add(" is {names(@parents)}") }
  if not @phrases.is_empty() {
    line.add(": {@phrases.map(phrase => phrase.text).join(", ")}")
  }

  line
}

// Each class comes after its parents.
fn with_ancestors(family: [Class], classes: [Size]) -> List<Size> {
  classes.flat_map(at => with_ancestors(family, family[at].parents) + [at])
}

fn cells_of(family: [Class], classes: [Size]) -> List<Text> {
  var cells = List<Text>()
  for phrase in with_ancestors(family, classes).flat_map(at => family[at].phrases) {
    for cell in phrase.cells.split(',') { cells.push_unique(cell) }
  }

  cells
}

test "a word gets its classes' rules and cells, and no cell from a stray sign" (seed: u64) {
  var rng = random.new(seed), text = "{header}"
  family = random_family(edit rng)
  for at, class in family {
    text.add("\n{class.line(at)}\nblock c{at}\nrule c{at}: *")
    own_cells = cells_of(family, [at])
    if class.phrases.has(:blank) and (own_cells != [""] or class.phrases.size > 1) {
      expect wordforms.parse(text) fails wordforms.BadLine { problem: :expected(_), .. }
      return
    }

    classes: List<Size> = [rng.below(at + 1), at]
    cells = cells_of(family, classes)
    if cells.is_empty() { continue }
    rows = wordforms.parse("{text}\nword w: {names(classes)}").paradigm("w").rows
    expect rows.map(row => row.cell.text()) == cells

    ancestors = Set.of(with_ancestors(family, classes)).keys().sorted()
    expect rows[0].steps.map(step => step.rule) == ancestors.map(ancestor => "c{ancestor}: *")
  }
}
