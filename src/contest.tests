import ./cells { Cell, Value }
import ./samples { acc, gen, nom, pl, sg }

// Each entry asks for all the values in one of the lists.
fn verdict(entries: [List<Value>], cell: [Value]) -> Text {
  var contest = Contest<Int>.new()
  for values in entries {
    conditions = Conditions { values: values.map(value => [value]) }
    contest.add(Entry { label: values.map(value => value.name).join(" "), conditions, effect: 0 })
  }

  match contest.decide(Situation { classes: [], cell: Cell(cell), form: "" }) {
    :no_match => "nothing"
    :winner(entry) => entry.label
    :tie(labels) => labels.join(" ties with ")
  }
}

test "the narrowest match wins, wherever it stands" {
  expect verdict([[], [pl], [pl, gen], [sg, gen]], [pl, gen]) == "pl gen"
  expect verdict([[pl, gen], [pl], []], [pl, gen]) == "pl gen"
  expect verdict([[pl, gen], [pl], []], [pl, nom]) == "pl"
}

test "nothing wins if nothing matches" {
  expect verdict([], [pl, gen]) == "nothing"
  expect verdict([[sg], [pl, acc]], [pl, gen]) == "nothing"
}

test "a tie names the incomparable winners, and not what they beat" {
  expect verdict([[pl], [], [gen]], [pl, gen]) == "gen ties with pl"
}

test "an entry that's narrower than both settles a tie" {
  expect verdict([[pl], [gen], [pl, gen]], [pl, gen]) == "pl gen"
}

test "two entries with the same conditions tie, but one that's added twice doesn't" {
  expect verdict([[pl, gen], [gen, pl]], [pl, gen]) == "gen pl ties with pl gen"
  expect verdict([[pl, gen], [pl, gen]], [pl, gen]) == "pl gen"
}
