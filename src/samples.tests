// Feature values and terms that the tests of the core share.
import ./cells { Value }
import ./places { Place }
import ./terms { Term, Terms }

pub const sg = Value { feature: 0, name: "sg" }
pub const pl = Value { feature: 0, name: "pl" }
pub const nom = Value { feature: 1, name: "nom" }
pub const acc = Value { feature: 1, name: "acc" }
pub const gen = Value { feature: 1, name: "gen" }

pub fn edges(beginnings: [Text] = [], endings: [Text] = []) -> Terms {
  var built = Terms()
  for (place, spellings) in [(Place.beginning, beginnings), (Place.ending, endings)] {
    if spellings.is_empty() { continue }
    _ = built.add(Term(place, spellings.map(spelling => place.plain(spelling))))
  }

  built
}
