// Builds one form of one word: from its listed form if it has one, and otherwise from a stem that
// passes through each block in turn. A compound that lists none takes its base's.
import ./cells { Cell, Grid, Redirect }
import ./compounds { Compound }
import ./conditions { Situation }
import ./contest { Contest, Entry }
import ./derivation { Derivation, Obstacle, Outcome, Stage, Step, Tie }
import ./meaning
import ./regions
import ./replay
import ./rewrites { Rewrite }

// The name is also the stem, wherever none of `stems` matches. A compound has its base's classes
// and grids, which never change. Its base's stems and listed forms may, so it has no copy of those.
pub data Word {
  name: Text,
  classes: List<Text>,
  grids: List<Frozen<Grid>>,
  stems: Contest<Text> = Contest.new(),
  listed_forms: Contest<Text> = Contest.new(),
  compound: Frozen<Compound>? = none,
}

pub fn Word.has_cell(self, cell: Cell) -> Bool { @grids.any(grid => grid.has(cell)) }

pub fn Word.situation(self, cell: Cell) -> Situation {
  Situation { classes: @classes, cell, form: @name }
}

// `rewrite` is any of a caller's three kinds of change, with its sets looked up. `like` does what
// this block would do for another cell, which the word needn't have. `same_as` takes the whole form
// of one that it has.
pub type Action = rewrite(Rewrite) | like(Redirect) | same_as(Redirect)

// Each block's rules, by its name, in the order that the blocks apply.
pub type Blocks = Map<Text, Contest<Action>>

// Where a block, or a pass through all of them, leaves the word.
pub type Progress = spelled(Text) | borrow_from(Cell) | stuck(Obstacle)

// `base` is the word that a compound is built on. Any other word is its own base.
pub fn derive(blocks: Blocks, word: Word, base: Word, cell: Cell) -> Derivation {
  proved require word.has_cell(cell), word.has_base(base)
  proved require every _, rules in blocks { ask_for_what_they_remove(rules) }
  claim never panics
  claim terminates
  claim result.cell == cell and is_right(result, blocks, word, base)

  var steps = List<Step>()
  outcome = follow_borrowings(blocks, word, base, cell, edit steps)
  Derivation { word: word.name, cell, steps, outcome }
}

// The loop ends because it never tries a cell twice, and a word has only so many.
fn follow_borrowings(
  blocks: Blocks,
  word: Word,
  base: Word,
  start: Cell,
  edit steps: List<Step>,
) -> Outcome {
  proved require word.has_cell(start), word.has_base(base), steps.is_empty()
  proved require every _, rules in blocks { ask_for_what_they_remove(rules) }
  claim never panics
  claim result == meaning.outcome(blocks, word, base, start)
  claim replay.accounts_for(steps, blocks, word, base, start, result)
  claim respects_listed_forms(word, start, result)
  claim every name: Text { changes_by(steps, name) <= 1 }

  var cell = start, tried = Set<Cell>()
  loop {
    decreases word.untried_count(tried.keys() + [cell])
    invariant word.has_cell(cell) and not tried.has(cell)
    invariant replay.lead_to(steps, blocks, base, start, cell)
    invariant meaning.end_of_borrowings(blocks, word, base, cell, tried.keys())
      == meaning.end_of_borrowings(blocks, word, base, start, [])
    invariant identical(cell, start) or not word.listed_forms.has_match(word.situation(start))
    invariant every name: Text { changes_by(steps, name) == 0 }

    spec done = steps
    progress = inflect_word(blocks, word, base, cell, edit steps)
    prove identical(steps, done + steps[done.size..])
    proof replay.add_cell(done, steps[done.size..], blocks, base, start, cell)
    proof if steps.size > done.size {
      replay.add_cell(done, steps[done.size..steps.size - 1], blocks, base, start, cell)
    }

    match progress {
      :spelled(form) => return :form(form)
      :stuck(obstacle) => return :unresolved(obstacle)
      :borrow_from(source) => {
        prove meaning.lender(blocks, word, base, cell) == source
        spec earlier = tried.keys()
        tried.add(cell)
        prove identical(tried.keys(), earlier + [cell])
        if tried.has(source) { return :unresolved(:circle(source)) }
        if not word.has_cell(source) { return :unresolved(:missing_cell(source)) }
        proof a_new_cell_leaves_fewer(word, tried.keys(), source)
        cell = source
      }
    }
  }
}

// Inflects the whole word in one cell, without following a borrowing. A compound takes its own
// listed form, or else puts its two parts around what `inflect_base` gives. Where its base borrows,
// so does the compound, which may list a form for the source.
fn inflect_word(
  blocks: Blocks,
  word: Word,
  base: Word,
  cell: Cell,
  edit steps: List<Step>,
) -> Progress {
  proved require word.has_cell(cell), word.has_base(base)
  proved require every _, rules in blocks { ask_for_what_they_remove(rules) }
  claim never panics
  claim result == meaning.own_form(blocks, word, base, cell)
  claim (old steps).is_prefix_of(steps)
  claim if result is :spelled(form) {
    replay.accounts_for(steps[(old steps).size..], blocks, word, base, cell, :form(form))
  } else {
    replay.record_cell(steps[(old steps).size..], blocks, base, cell, result)
  }

  claim every block: Text { changes_by(steps, block) <= changes_by(old steps, block) + 1 }
  claim if result is :borrow_from(_) {
    every block: Text { changes_by(steps, block) == changes_by(old steps, block) }
  }

  compound = word.compound else return inflect_base(blocks, base, cell, edit steps)
  if look_up(word, word.situation(cell), edit steps) is some(listed) { return listed }

  progress = inflect_base(blocks, base, cell, edit steps)
  :spelled(inner) = progress else return progress
  form = compound.around(inner)
  steps.push(Step { stage: :compound, rule: compound.text(), effect: :spelled(form) })
  :spelled(form)
}

// Returns none if the word lists no form for the cell.
fn look_up(word: Word, situation: Situation, edit steps: List<Step>) -> Progress? {
  match word.listed_forms.decide(situation) {
    :no_match => none
    :tie(labels) => tied(:listed_forms, situation.cell, labels)
    :winner(listed) => {
      steps.push(Step { stage: :listed_forms, rule: listed.label, effect: :spelled(listed.effect) })
      :spelled(listed.effect)
    }
  }
}

// Inflects a word that's no compound in one cell: by its listed form, or else by its stem and the
// blocks.
fn inflect_base(blocks: Blocks, word: Word, cell: Cell, edit steps: List<Step>) -> Progress {
  proved require word.has_cell(cell)
  proved require every _, rules in blocks { ask_for_what_they_remove(rules) }
  claim never panics
  claim result == meaning.inflected(blocks, word, cell)
  claim (old steps).is_prefix_of(steps)
  claim replay.record_cell(steps[(old steps).size..], blocks, word, cell, result)
  claim every block: Text { changes_by(steps, block) <= changes_by(old steps, block) + 1 }
  claim if result is :borrow_from(_) {
    every block: Text { changes_by(steps, block) == changes_by(old steps, block) }
  }

  var situation = word.situation(cell)
  if look_up(word, situation, edit steps) is some(listed) { return listed }

  first_step = steps.size
  match word.stems.decide(situation) {
    :no_match => {}
    :tie(labels) => return tied(:stems, cell, labels)
    :winner(stem) => {
      steps.push(Step { stage: :stems, rule: stem.label, effect: :spelled(stem.effect) })
      situation.form = stem.effect
    }
  }

  for name, rules in blocks {
    invariant meaning.after_blocks(_rest.entry_list(), word, situation)
      == meaning.inflected(blocks, word, cell)

    // The steps so far give the form so far, and none is from a block that's still to come.
    invariant replay.record_cell(steps[first_step..], blocks, word, cell, :spelled(situation.form))
    invariant every step in steps[first_step..] {
      not (step.stage is :block(block) and _rest.has(block))
    }

    invariant every block: Text {
      changes_by(steps, block)
        <= changes_by(old steps, block) + (if _rest.has(block) { 0 } else { 1 })
    }

    block_start = steps.size
    spec done = steps[first_step..]
    progress = apply_block(name, rules, word, situation, edit steps)
    spec added = steps[block_start..]
    proof replay.add_block(done, added, blocks, name, word, situation, progress)
    match progress {
      :spelled(form) => situation.form = form
      :stuck(obstacle) => return :stuck(obstacle)
      :borrow_from(source) => {
        // The stem and the earlier blocks have no part in a borrowed form.
        steps.remove_range(first_step, block_start)
        proof replay.borrowing_stands_alone(added, blocks, name, rules, word, situation, source)
        return :borrow_from(source)
      }
    }
  }

  :spelled(situation.form)
}

// The loop ends because it never tries a cell twice, and the block's rules can reach only so many.
fn apply_block(
  name: Str,
  rules: Contest<Action>,
  word: Word,
  start: Situation,
  edit steps: List<Step>,
) -> Progress {
  proved require word.has_cell(start.cell), ask_for_what_they_remove(rules)
  claim never panics
  claim result == meaning.after_block(name, rules, word, start)
  claim obeys_verdict(rules, start, result)
  claim (old steps).is_prefix_of(steps)
  claim replay.record_block(steps[(old steps).size..], name, rules, start, result)
  claim every block: Text {
    changes_by(steps, block)
      <= changes_by(old steps, block)
        + (if block == name and result is :spelled(_) { 1 } else { 0 })
  }

  // A `like` is never refused where the word has the cell, or where some rule matches.
  claim if result is :stuck(:missing_cell(cell)) {
    not word.has_cell(cell) and not rules.has_match(Situation { ..start, cell })
  }

  stage = Stage.block(name)
  var situation = copy start, tried = Set<Cell>()
  spec reach = meaning.reach(rules, start.cell)
  loop {
    decreases reach.untried_count(tried.keys() + [situation.cell])
    invariant reach.has(situation.cell) and not tried.has(situation.cell)
    invariant (old steps).is_prefix_of(steps)
    invariant replay.defer_to(steps[(old steps).size..], name, start, situation)
    invariant situation == Situation { ..start, cell: situation.cell }
    invariant meaning.end_of_deferrals(rules, start, situation.cell, tried.keys())
      == meaning.end_of_deferrals(rules, start, start.cell, [])
    invariant if tried.is_empty() { identical(situation, start) }
    invariant identical(situation, start)
      or (rules.decide(start) is :winner(first) and first.effect is :like(_))
    invariant every block: Text { changes_by(steps, block) == changes_by(old steps, block) }

    // The chain of deferrals ends here, unless this cell's winner is a `like`.
    prove meaning.deferral(rules, start.classes, start.form, situation.cell) is not none
      or meaning.after_block(name, rules, word, start)
        == meaning.after_verdict(name, rules, word, situation)

    rule = match rules.decide(situation) {
      // The first cell is always the word's own, so its grids are only searched after a `like`.
      :no_match if tried.is_empty() or word.has_cell(situation.cell) => return :spelled(start.form)
      :no_match => return :stuck(:missing_cell(situation.cell))
      :tie(labels) => return tied(stage, situation.cell, labels)
      :winner(winner) => winner
    }

    match rule.effect {
      :rewrite(rewrite) => {
        form = rewrite.apply(start.form) else panic("a rule's conditions ask for what it removes")
        steps.push(Step { stage, rule: rule.label, effect: :spelled(form) })
        return :spelled(form)
      }
      :same_as(redirect) => {
        source = situation.cell.redirected(redirect)
        steps.push(Step { stage, rule: rule.label, effect: :borrowed(source) })
        return :borrow_from(source)
      }
      :like(redirect) => {
        model = situation.cell.redirected(redirect)
        steps.push(Step { stage, rule: rule.label, effect: :deferred(model) })
        prove meaning.deferral(rules, start.classes, start.form, situation.cell) == model
        spec earlier = tried.keys()
        tried.add(situation.cell)
        prove identical(tried.keys(), earlier + [situation.cell])
        if tried.has(model) {
          // The chain from the first cell stops for the same reason.
          prove meaning.end_of_deferrals(rules, start, start.cell, []) == :stuck(:circle(model))
          return :stuck(:circle(model))
        }

        proof meaning.deferrals_stay_in_reach(rules, start)
        proof regions.a_new_cell_leaves_fewer(reach, tried.keys(), model)
        situation.cell = model
      }
    }
  }
}

fn tied(stage: Stage, cell: Cell, labels: [Text]) -> Progress {
  :stuck(:tie(Tie { stage, cell, rules: labels }))
}

// All that's claimed of a derivation, whichever call returns it.
pub spec fn is_right(row: Derivation, blocks: Blocks, word: Word, base: Word) -> Bool {
  opaque

  row.word == word.name
    and row.outcome == meaning.outcome(blocks, word, base, row.cell)
    and replay.accounts_for(row.steps, blocks, word, base, row.cell, row.outcome)
    and respects_listed_forms(word, row.cell, row.outcome)
    and every name: Text { changes_by(row.steps, name) <= 1 }
}

// A compound has the classes and cells of a base that's no compound, and no stems of its own.
pub spec fn Word.has_base(self, base: Word) -> Bool {
  if @compound is none { return identical(self, base) }
  base.compound is none
    and identical(@classes, base.classes)
    and identical(@grids, base.grids)
    and @stems.is_empty()
}

// No rule matches a form that lacks what the rule removes.
pub spec fn ask_for_what_they_remove(rules: Contest<Action>) -> Bool {
  every rule: Entry<Action> {
    if rules.has(rule) { asks_for_what_it_removes(rule) }
  }
}

pub spec fn asks_for_what_it_removes(rule: Entry<Action>) -> Bool {
  :rewrite(rewrite) = rule.effect else return true
  every situation: Situation {
    if rule.conditions.matches(situation) { rewrite.applies_to(situation.form) }
  }
}

pub spec fn Word.untried_count(self, tried: [Cell]) -> Int {
  opaque

  claim result >= 0

  @grids.sum(grid => grid.untried_count(tried))
}

pub proof fn a_new_cell_leaves_fewer(word: Word, tried: [Cell], cell: Cell) {
  require word.has_cell(cell), not tried.has(cell)
  claim word.untried_count(tried + [cell]) < word.untried_count(tried)

  prove every grid in word.grids {
    grid.untried_count(tried + [cell]) + Int(grid.has(cell)) <= grid.untried_count(tried)
  } by {
    cells.trying_a_cell_uses_it_up(grid, tried, cell)
  }
}

// This is the narrowest of the forms that are listed for the cell.
pub spec fn Word.lists(self, listed: Frozen<Entry<Text>>, cell: Cell) -> Bool {
  @listed_forms.is_narrowest(listed, Situation { classes: @classes, cell, form: @name })
}

// If a form is listed for the cell, the outcome is the narrowest such form, or a tie among them.
pub spec fn respects_listed_forms(word: Word, cell: Cell, outcome: Outcome) -> Bool {
  situation = word.situation(cell)
  if not word.listed_forms.has_match(situation) { return true }
  match word.listed_forms.decide(situation) {
    :winner(listed) => outcome is :form(form) and form == listed.effect
    else => outcome is :unresolved(:tie(tie)) and tie.stage is :listed_forms
  }
}

// How many of the block's rules respelled the word.
pub spec fn changes_by(steps: [Step], block: Text) -> Int {
  steps.count(step => step.effect is :spelled(_) and step.stage is :block(name) and name == block)
}

// A block does just what its winner says, does nothing if no rule matches, and stops at a tie. What
// follows a deferral is in meaning.stet.
spec fn obeys_verdict(rules: Contest<Action>, start: Situation, progress: Progress) -> Bool {
  match rules.decide(start) {
    :no_match => progress is :spelled(form) and form == start.form
    :tie(labels) => progress is :stuck(:tie(tie)) and tie.rules == labels
    :winner(rule) => match rule.effect {
      :rewrite(rewrite) => progress is :spelled(form) and rewrite.apply(start.form) == form
      :same_as(redirect) =>
        progress is :borrow_from(cell) and cell == start.cell.redirected(redirect)
      :like(_) => true
    }
  }
}
