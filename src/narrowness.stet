// Proves that `is_narrower_than`, which compares how two rules are written, agrees with what they
// allow. So a tie is never due to a narrower rule that went unnoticed.
import ./cells { Alternatives, Cell, Value }
import ./conditions { Conditions, Situation }
import ./places { Place }
import ./terms

spec fn allows_classes(conditions: Conditions, classes: [Text]) -> Bool {
  every class in conditions.classes { classes.has(class) }
}

spec fn allows_values(conditions: Conditions, values: [Value]) -> Bool {
  every alternatives in conditions.values {
    any value in alternatives { values.has(value) }
  }
}

// Whatever classes, values or letters at some place `narrow` allows, `wide` allows too.
spec fn allows_no_more(narrow: Conditions, wide: Conditions) -> Bool {
  (every classes: List<Text> {
    if allows_classes(narrow, classes) { allows_classes(wide, classes) }
  })
    and (every values: List<Value> {
      if allows_values(narrow, values) { allows_values(wide, values) }
    })
    and narrow.terms.allow_no_more_than(wide.terms)
}

pub spec fn allows_less(a: Conditions, b: Conditions) -> Bool {
  opaque

  allows_no_more(a, b) and not allows_no_more(b, a)
}

pub proof fn matching_means_allowing_each_part(conditions: Conditions, situation: Situation) {
  claim conditions.matches(situation)
    == (allows_classes(conditions, situation.classes)
      and allows_values(conditions, situation.cell.values)
      and every place: Place { conditions.terms.allow(place, place.view(situation.form)) })
}

pub proof fn narrower_means_allowing_less(a: Conditions, b: Conditions) {
  claim a.is_narrower_than(b) == allows_less(a, b)

  entailment_is_complete(a, b)

  // Otherwise one of two equal rules could be called narrower.
  entailment_is_complete(b, a)
}

// Spelling a rule's sets out, wholly or in part, changes neither what it matches nor how it
// compares with any rival. So it wins and ties just as it did.
pub proof fn spelling_out_changes_nothing(
  a: Conditions,
  b: Conditions,
  rival: Conditions,
  situation: Situation,
) {
  require a.classes == b.classes, a.values == b.values, a.terms.spell_the_same_as(b.terms)
  claim a.matches(situation) == b.matches(situation)
  claim a.is_narrower_than(rival) == b.is_narrower_than(rival)
  claim rival.is_narrower_than(a) == rival.is_narrower_than(b)

  terms.same_spellings_allow_the_same(a.terms, b.terms)
  prove a.terms.entail(rival.terms) == b.terms.entail(rival.terms)
}

// Each part is tried on the least that `narrow` allows.
proof fn entailment_is_complete(narrow: Conditions, wide: Conditions) {
  claim if allows_no_more(narrow, wide) { narrow.entails(wide) }

  if allows_no_more(narrow, wide) {
    prove every wanted in wide.values {
      any alternatives in narrow.values {
        every value in alternatives { wanted.has(value) }
      }
    } by {
      others = values_avoiding(narrow.values, wanted)
      prove not allows_values(wide, others)
    }
  }
}

// Takes a value that isn't in `avoided` from each of the choices that has one.
spec fn values_avoiding(choices: [Alternatives], avoided: [Value]) -> [Value] {
  claim result.size <= choices.size
  claim every value in result { not avoided.has(value) }
  claim every alternatives in choices {
    (every value in alternatives { avoided.has(value) })
      or any value in alternatives { result.has(value) }
  }

  last = choices.last() else return []
  earlier = values_avoiding(choices[..choices.size - 1], avoided)
  if last.first_where(value => not avoided.has(value)) is some(value) {
    earlier + [value]
  } else {
    earlier
  }
}
