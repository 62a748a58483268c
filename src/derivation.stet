// The record of how a form was built, or of why it couldn't be.
import ./cells { Cell }

pub data Derivation { word: Text, cell: Cell, steps: List<Step>, outcome: Outcome }
pub type Outcome = form(Text) | unresolved(Obstacle)

// A listed form, a stem or a rule that won, or a compound's two parts, and what it did.
pub data Step { stage: Stage, rule: Text, effect: StepEffect }
pub type Stage = listed_forms | stems | block(Text) | compound

// After `deferred`, the same block is tried for the other cell. After `borrowed`, the derivation
// starts over in the other cell.
pub type StepEffect = spelled(Text) | deferred(Cell) | borrowed(Cell)

// The last two mean that a rule led to a cell that had been tried already, or that the word lacks.
// After a `like`, such a cell is only missing if no rule of the block matches there.
pub type Obstacle = tie(Tie) | circle(Cell) | missing_cell(Cell)

// The rules are sorted, so a tie reads the same whatever order they were written in.
pub data Tie { stage: Stage, cell: Cell, rules: List<Text> }

pub Derivation is Shown {
  fn text(self) -> Text {
    var text = "{@word} ({@cell}): {@outcome}"
    for step in @steps { text.add("\n  {step}") }
    text
  }
}

pub Outcome is Shown {
  fn text(self) -> Text {
    match self {
      :form(form) => form
      :unresolved(obstacle) => "unresolved: {obstacle}"
    }
  }
}

pub Step is Shown {
  fn text(self) -> Text {
    match @effect {
      :spelled(form) => "{@stage} [{@rule}] gives {form}"
      :deferred(cell) => "{@stage} [{@rule}] defers to ({cell})"
      :borrowed(cell) => "{@stage} [{@rule}] borrows from ({cell})"
    }
  }
}

pub Stage is Shown {
  fn text(self) -> Text {
    match self {
      :listed_forms => "listed forms"
      :stems => "stems"
      :block(name) => "block {name}"
      :compound => "compound"
    }
  }
}

pub Obstacle is Shown {
  fn text(self) -> Text {
    match self {
      :tie(tie) => "a tie in {tie.stage} for ({tie.cell}) between [{tie.rules.join("] and [")}]"
      :circle(cell) => "rules lead in a circle, back to ({cell})"
      :missing_cell(cell) => "a rule leads to ({cell}), which the word lacks"
    }
  }
}
