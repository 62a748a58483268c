// Says, for proofs, what a grammar means. The engine is proved to agree with it.
import ./cells { Cell }
import ./chains
import ./conditions { Situation }
import ./contest { Contest }
import ./derivation { Tie }
import ./engine { Action, Progress, Word }

// A block does what its winner says, in the cell where the deferrals end. It does nothing if no
// rule matches there, and stops at a tie.
pub spec fn after_block(
  name: Text,
  rules: Contest<Action>,
  word: Word,
  start: Situation,
) -> Progress {
  cell = match end_of_deferrals(rules, word, start, []) {
    :at(last) => last
    :stuck(obstacle) => return :stuck(obstacle)
  }

  match rules.decide(Situation { ..start, cell }) {
    :no_match => :spelled(start.form)
    :tie(labels) => :stuck(:tie(Tie { stage: :block(name), cell, rules: labels }))
    :winner(rule) => match rule.effect {
      :change(change) => :spelled(change.apply(start.form) else start.form)
      :same_as(redirect) => :borrow_from(cell.redirected(redirect))
      :like(_) => never
    }
  }
}

pub spec fn end_of_deferrals(
  rules: Contest<Action>,
  word: Word,
  start: Situation,
  earlier: [Cell],
) -> chains.End {
  chains.end_of(word, start.cell, earlier, at => deferral(rules, start.classes, start.form, at))
}

// The cell that this one defers to, if its winner is a `like`.
pub spec fn deferral(rules: Contest<Action>, classes: List<Text>, form: Text, cell: Cell) -> Cell? {
  :winner(rule) = rules.decide(Situation { classes, cell, form }) else return none
  :like(redirect) = rule.effect else return none
  cell.redirected(redirect)
}
