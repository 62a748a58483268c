// The record of how a form was built, or of why it couldn't be.
import ./cells { Cell }

pub data Derivation { word: Text, cell: Cell, steps: List<Step>, outcome: Outcome }
pub type Outcome = form(Text) | unresolved(Obstacle)

// A listed form, a stem or a rule that won, and what it did.
pub data Step { stage: Stage, rule: Text, effect: StepEffect }
pub type Stage = listed_forms | stems | block(Text)
pub type StepEffect = spelled(Text)

pub type Obstacle = tie(Tie)

// The rules are sorted, so a tie reads the same whatever order they were written in.
pub data Tie { stage: Stage, cell: Cell, rules: List<Text> }

pub Derivation is Shown {
  fn text(self) -> Text {
    var text = "{@word} ({@cell}): {@outcome}"
    for step in @steps { text.add("\n  {step}") }
    text
  }
}

pub Outcome is Shown {
  fn text(self) -> Text {
    match self {
      :form(form) => form
      :unresolved(obstacle) => "unresolved: {obstacle}"
    }
  }
}

pub Step is Shown {
  fn text(self) -> Text {
    match @effect {
      :spelled(form) => "{@stage} [{@rule}] gives {form}"
    }
  }
}

pub Stage is Shown {
  fn text(self) -> Text {
    match self {
      :listed_forms => "listed forms"
      :stems => "stems"
      :block(name) => "block {name}"
    }
  }
}

pub Obstacle is Shown {
  fn text(self) -> Text {
    match self {
      :tie(tie) => "a tie in {tie.stage} for ({tie.cell}) between [{tie.rules.join("] and [")}]"
    }
  }
}
