import ./samples { acc, edges, gen, nom, pl, sg }

fn city() -> Situation {
  Situation { classes: ["noun"], cell: Cell([pl, nom]), form: "city" }
}

test "conditions match only if every one of them holds" {
  expect Conditions {}.matches(city())
  full = Conditions {
    classes: ["noun"],
    values: [[pl], [acc, nom]],
    terms: edges(beginnings: ["b", "c"], endings: ["x", "ty"]),
  }

  expect full.matches(city())
  expect not Conditions { ..full, classes: ["noun", "neuter"] }.matches(city())
  expect not Conditions { ..full, values: [[sg], [nom]] }.matches(city())
  expect not Conditions { ..full, terms: edges(beginnings: ["y"], endings: ["x", "ty"]) }.matches(
    city()
  )
  expect not Conditions {
    ..full,
    terms: edges(beginnings: ["b", "c"], endings: ["c", "velocity"]),
  }.matches(city())
}

test "more conditions, fewer alternatives and longer edges are each narrower" {
  (narrow, wide) = each(
    (Conditions { values: [[pl]] }, Conditions {}),
    (Conditions { values: [[pl], [gen]] }, Conditions { values: [[gen]] }),
    (Conditions { values: [[nom]] }, Conditions { values: [[nom, acc]] }),
    (Conditions { classes: ["noun", "neuter"] }, Conditions { classes: ["noun"] }),
    (
      Conditions { terms: edges(endings: ["ay", "ey"]) },
      Conditions { terms: edges(endings: ["y"]) },
    ),
    (
      Conditions { terms: edges(beginnings: ["be"]) },
      Conditions { terms: edges(beginnings: ["b", "v"]) },
    ),
  )

  expect narrow.is_narrower_than(wide) and not wide.is_narrower_than(narrow)
}

test "neither is narrower if each asks for something of its own, or both ask the same" {
  (a, b) = each(
    (Conditions { values: [[pl], [gen]] }, Conditions { classes: ["noun"] }),
    (Conditions { values: [[nom, acc]] }, Conditions { values: [[acc, gen]] }),
    (
      Conditions { terms: edges(endings: ["ay", "o"]) },
      Conditions { terms: edges(endings: ["y"]) },
    ),
    (Conditions { values: [[pl], [gen]] }, Conditions { values: [[gen], [pl]] }),
    (Conditions { terms: edges(endings: ["s", ""]) }, Conditions {}),
    (
      Conditions { terms: edges(endings: ["y", "ay"]) },
      Conditions { terms: edges(endings: ["y"]) },
    ),
  )

  expect not a.is_narrower_than(b) and not b.is_narrower_than(a)
}
