// What a rule asks for, and what makes one rule narrower than another.
import ./cells { Alternatives, Cell }
import ./rewrites { Rewrite }
import ./terms { Terms }

// A word on its way through the blocks. `form` is its spelling so far.
pub data Situation { classes: List<Text>, cell: Cell, form: Text }

// A situation has to have all of the classes, a value from each set of alternatives, and a form
// that all the terms hold for. A class is always listed along with its ancestors, which is what
// makes a subclass narrower than its parent.
pub data Conditions {
  classes: List<Text> = [],
  values: List<Alternatives> = [],
  terms: Terms = Terms(),
}

pub fn Conditions.matches(self, situation: Situation) -> Bool {
  @values.all(alternatives => situation.cell.has_one_of(alternatives))
    and @classes.all(class => situation.classes.has(class))
    and @terms.hold_for(situation.form)
}

// Whether these conditions ask for all that the others do.
pub fn Conditions.entails(self, other: Conditions) -> Bool {
  other.values.all(wide => @values.any(narrow => narrow.all(value => wide.has(value))))
    and other.classes.all(class => @classes.has(class))
    and @terms.entail(other.terms)
}

pub fn Conditions.is_narrower_than(self, other: Conditions) -> Bool {
  @entails(other) and not other.entails(self)
}

// Narrows a rule's conditions to the forms that have what it removes. Returns none if that would
// rule out one of the alternatives that they name.
pub fn Conditions.narrowed_to_fit(take self, rewrite: Rewrite) -> Conditions? {
  claim (result is not none) == (old @terms).can_all_have(rewrite.place, rewrite.removed)
  claim if result is some(narrowed) {
    every situation: Situation {
      narrowed.matches(situation)
        == ((old self).matches(situation) and rewrite.applies_to(situation.form))
    }
  }

  @terms = try @terms.narrowed_to(rewrite.place, rewrite.removed)
  self
}

// A rule is never called narrower than another if it matches something that the other doesn't.
pub proof fn narrower_matches_less(narrow: Conditions, wide: Conditions, situation: Situation) {
  require narrow.is_narrower_than(wide), narrow.matches(situation)
  claim wide.matches(situation)
}

proof fn entailment_is_transitive(a: Conditions, b: Conditions, c: Conditions) {
  claim if a.entails(b) and b.entails(c) { a.entails(c) }
}

// Each item of a list is entailed by a leader, which is an item that nothing there is narrower
// than.
pub proof fn has_a_leader(items: [Conditions], start: Int) {
  require 0 <= start < items.size
  claim any leader in items {
    leader.entails(items[start]) and every rival in items { not rival.is_narrower_than(leader) }
  }

  leader_is_unbeaten(items, start, items.size)
}

// Goes through the first `count` items, and moves to each that's narrower than the one it's at.
spec fn leader_of(items: [Conditions], start: Int, count: Int) -> Int {
  require 0 <= start < items.size, 0 <= count <= items.size
  claim 0 <= result < items.size

  if count == 0 { return start }
  best = leader_of(items, start, count - 1)
  if items[count - 1].is_narrower_than(items[best]) { count - 1 } else { best }
}

proof fn leader_is_unbeaten(items: [Conditions], start: Int, count: Int) {
  require 0 <= start < items.size, 0 <= count <= items.size
  claim items[leader_of(items, start, count)].entails(items[start])
  claim every i in 0..count {
    not items[i].is_narrower_than(items[leader_of(items, start, count)])
  }

  if count > 0 {
    leader_is_unbeaten(items, start, count - 1)
    best = items[leader_of(items, start, count - 1)]
    next = items[count - 1]
    entailment_is_transitive(next, best, items[start])
  }
}
