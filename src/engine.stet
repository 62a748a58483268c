// Builds one form of one word: from its listed form if it has one, and otherwise from a stem that
// passes through each block in turn.
import ./cells { Cell, Grid }
import ./changes { Change }
import ./conditions { Situation }
import ./contest { Contest }
import ./derivation { Derivation, Outcome, Stage, Step, Tie }

// The name is also the stem, wherever none of `stems` matches.
pub data Word {
  name: Text,
  classes: List<Text>,
  grids: List<Frozen<Grid>>,
  stems: Contest<Text> = Contest.new(),
  listed_forms: Contest<Text> = Contest.new(),
}

pub fn Word.has_cell(self, cell: Cell) -> Bool { @grids.any(grid => grid.has(cell)) }

pub fn Word.situation(self, cell: Cell) -> Situation {
  Situation { classes: @classes, cell, form: @name }
}

pub type Action = change(Change)

// Each block's rules, by its name, in the order that the blocks apply.
pub type Blocks = Map<Text, Contest<Action>>

pub fn derive(blocks: Blocks, word: Word, cell: Cell) -> Derivation {
  var steps = List<Step>()
  outcome = build(blocks, word, cell, edit steps)
  Derivation { word: word.name, cell, steps, outcome }
}

fn build(blocks: Blocks, word: Word, cell: Cell, edit steps: List<Step>) -> Outcome {
  var situation = word.situation(cell)
  match word.listed_forms.decide(situation) {
    :no_match => {}
    :tie(rules) => return tied(:listed_forms, cell, rules)
    :winner(listed) => {
      steps.push(Step { stage: :listed_forms, rule: listed.label, effect: :spelled(listed.effect) })
      return :form(listed.effect)
    }
  }

  match word.stems.decide(situation) {
    :no_match => {}
    :tie(rules) => return tied(:stems, cell, rules)
    :winner(stem) => {
      steps.push(Step { stage: :stems, rule: stem.label, effect: :spelled(stem.effect) })
      situation.form = stem.effect
    }
  }

  for name, rules in blocks {
    match rules.decide(situation) {
      :no_match => {}
      :tie(labels) => return tied(:block(name), cell, labels)
      :winner(rule) => {
        :change(change) = rule.effect
        situation.form = change.apply(situation.form) else panic("a rule asks for what it removes")
        steps.push(Step { stage: :block(name), rule: rule.label, effect: :spelled(situation.form) })
      }
    }
  }

  :form(situation.form)
}

fn tied(stage: Stage, cell: Cell, rules: [Text]) -> Outcome {
  :unresolved(:tie(Tie { stage, cell, rules }))
}
