// Says, for proofs, when a derivation's steps account for its form. They're checked as a reader
// would check them, by starting from the word's name, or a compound's base's, and redoing each one.
part proofs/replay

import ./cells { Cell }
import ./conditions { Situation }
import ./contest { Contest }
import ./derivation { Outcome, Stage, Step }
import ./engine { Action, Blocks, Progress, Word }

pub spec fn accounts_for(
  steps: [Step],
  blocks: Blocks,
  word: Word,
  base: Word,
  cell: Cell,
  outcome: Outcome,
) -> Bool {
  :form(form) = outcome else return replayed(steps, blocks, base, cell) is not none
  if word.compound is none {
    return replayed(steps, blocks, base, cell) is some(end) and end.form == form
  }

  steps.last() is some(last)
    and replayed(steps[..steps.size - 1], blocks, base, cell) is some(end)
    and finishes_compound(last, word, end, form)
}

// A compound's last step gives its own listed form if it has one, and otherwise puts its two parts
// around the base's form.
pub spec fn finishes_compound(step: Step, word: Word, end: Situation, form: Text) -> Bool {
  compound = word.compound else return false
  bare = word.situation(end.cell)
  step.effect == :spelled(form)
    and if word.listed_forms.has_match(bare) {
      step.stage is :listed_forms and is_by_listing(step, word.listed_forms, bare)
    } else {
      step.stage is :compound
        and form.bytes == compound.before.bytes + end.form.bytes + compound.after.bytes
    }
}

// Where the steps leave the word. It's none if a step gives a spelling that its rule doesn't.
pub spec fn replayed(steps: [Step], blocks: Blocks, word: Word, cell: Cell) -> Situation? {
  step = steps.last() else return word.situation(cell)
  earlier = steps[..steps.size - 1]
  before = try replayed(earlier, blocks, word, cell)
  match step.effect {
    :deferred(_) => before
    :borrowed(source) => word.situation(source)
    :spelled(form) => {
      if not is_earned(step, blocks, word, as_deferred(before, earlier, step.stage)) { return none }
      Situation { ..before, form }
    }
  }
}

// Right after a deferral, the same block is tried for the other cell.
spec fn as_deferred(situation: Situation, earlier: [Step], stage: Stage) -> Situation {
  if earlier.last() is some(step) and step.stage == stage and step.effect is :deferred(cell) {
    Situation { ..situation, cell }
  } else {
    situation
  }
}

// The step names the winner of its stage, and has the spelling which that gives.
spec fn is_earned(step: Step, blocks: Blocks, word: Word, situation: Situation) -> Bool {
  match step.stage {
    :listed_forms => is_by_listing(step, word.listed_forms, situation)
    :stems => is_by_listing(step, word.stems, situation)
    :block(name) => blocks.get(name) is some(rules) and is_by_rule(step, rules, situation)
    :compound => false  // Only a last step may be one, and `finishes_compound` checks that.
  }
}

spec fn is_by_listing(step: Step, listings: Contest<Text>, situation: Situation) -> Bool {
  listings.decide(situation) is :winner(listing)
    and step.rule == listing.label
    and step.effect == :spelled(listing.effect)
}

spec fn is_by_rule(step: Step, rules: Contest<Action>, situation: Situation) -> Bool {
  opaque

  rules.decide(situation) is :winner(rule)
    and step.rule == rule.label
    and rule.effect is :rewrite(rewrite)
    and step.effect is :spelled(form)
    and rewrite.apply(situation.form) == form
}
