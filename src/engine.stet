// Builds one form of one word: from its listed form if it has one, and otherwise from a stem that
// passes through each block in turn.
import ./cells { Cell, Grid, Redirect }
import ./changes { Change }
import ./conditions { Situation }
import ./contest { Contest }
import ./derivation { Derivation, Obstacle, Outcome, Stage, Step, Tie }

// The name is also the stem, wherever none of `stems` matches.
pub data Word {
  name: Text,
  classes: List<Text>,
  grids: List<Frozen<Grid>>,
  stems: Contest<Text> = Contest.new(),
  listed_forms: Contest<Text> = Contest.new(),
}

pub fn Word.has_cell(self, cell: Cell) -> Bool { @grids.any(grid => grid.has(cell)) }

pub fn Word.situation(self, cell: Cell) -> Situation {
  Situation { classes: @classes, cell, form: @name }
}

// `like` does what this block would do for another cell, and `same_as` takes that cell's whole
// form.
pub type Action = change(Change) | like(Redirect) | same_as(Redirect)

// Each block's rules, by its name, in the order that the blocks apply.
pub type Blocks = Map<Text, Contest<Action>>

// Where a block, or a pass through all of them, leaves the word.
type Progress = spelled(Text) | borrow_from(Cell) | stuck(Obstacle)

pub fn derive(blocks: Blocks, word: Word, cell: Cell) -> Derivation {
  var steps = List<Step>()
  outcome = follow_borrowings(blocks, word, cell, edit steps)
  Derivation { word: word.name, cell, steps, outcome }
}

// The loop ends because it never tries a cell twice, and a word has only so many.
fn follow_borrowings(blocks: Blocks, word: Word, start: Cell, edit steps: List<Step>) -> Outcome {
  var cell = start, tried = Set<Cell>()
  loop {
    match build(blocks, word, cell, edit steps) {
      :spelled(form) => return :form(form)
      :stuck(obstacle) => return :unresolved(obstacle)
      :borrow_from(source) => {
        tried.add(cell)
        if dead_end(word, source, tried) is some(obstacle) { return :unresolved(obstacle) }
        cell = source
      }
    }
  }
}

fn build(blocks: Blocks, word: Word, cell: Cell, edit steps: List<Step>) -> Progress {
  var situation = word.situation(cell)
  match word.listed_forms.decide(situation) {
    :no_match => {}
    :tie(labels) => return tied(:listed_forms, cell, labels)
    :winner(listed) => {
      steps.push(Step { stage: :listed_forms, rule: listed.label, effect: :spelled(listed.effect) })
      return :spelled(listed.effect)
    }
  }

  first_step = steps.size
  match word.stems.decide(situation) {
    :no_match => {}
    :tie(labels) => return tied(:stems, cell, labels)
    :winner(stem) => {
      steps.push(Step { stage: :stems, rule: stem.label, effect: :spelled(stem.effect) })
      situation.form = stem.effect
    }
  }

  for name, rules in blocks {
    block_start = steps.size
    match apply_block(name, rules, word, situation, edit steps) {
      :spelled(form) => situation.form = form
      :stuck(obstacle) => return :stuck(obstacle)
      :borrow_from(source) => {
        // The stem and the earlier blocks have no part in a borrowed form.
        steps.remove_range(first_step, block_start)
        return :borrow_from(source)
      }
    }
  }

  :spelled(situation.form)
}

fn apply_block(
  name: Str,
  rules: Contest<Action>,
  word: Word,
  start: Situation,
  edit steps: List<Step>,
) -> Progress {
  stage = Stage.block(name)
  var situation = copy start, tried = Set<Cell>()
  loop {
    rule = match rules.decide(situation) {
      :no_match => return :spelled(start.form)
      :tie(labels) => return tied(stage, situation.cell, labels)
      :winner(winner) => winner
    }

    match rule.effect {
      :change(change) => {
        form = change.apply(start.form) else panic("a rule's conditions ask for what it removes")
        steps.push(Step { stage, rule: rule.label, effect: :spelled(form) })
        return :spelled(form)
      }
      :same_as(redirect) => {
        source = situation.cell.redirected(redirect)
        steps.push(Step { stage, rule: rule.label, effect: :borrowed(source) })
        return :borrow_from(source)
      }
      :like(redirect) => {
        model = situation.cell.redirected(redirect)
        steps.push(Step { stage, rule: rule.label, effect: :deferred(model) })
        tried.add(situation.cell)
        if dead_end(word, model, tried) is some(obstacle) { return :stuck(obstacle) }
        situation.cell = model
      }
    }
  }
}

fn dead_end(word: Word, cell: Cell, tried: Set<Cell>) -> Obstacle? {
  if tried.has(cell) { return :circle(cell) }
  if not word.has_cell(cell) { return :missing_cell(cell) }
  none
}

fn tied(stage: Stage, cell: Cell, labels: [Text]) -> Progress {
  :stuck(:tie(Tie { stage, cell, rules: labels }))
}
