// Reads the phrases that name cells and conditions, such as "pl gen".
part of vocabulary

import ./cells { Alternatives, Cell, Redirect }
import ./conditions { Conditions }
import ./spellings { cut_last_term }
import ./terms { Terms }

// Reads a phrase such as "pl gen".
pub fn Vocabulary.cell(self, phrase: Str) -> Cell fails Problem {
  var values = List<Value>()
  for term in phrase.words() {
    value = @value(term)
    if values.any(other => other.feature == value.feature) { fail :repeated(term) }
    values.push(value)
  }

  Cell(values)
}

// Reads a phrase such as "participle -person", which sets a value and drops a feature.
pub fn Vocabulary.redirect(self, phrase: Str) -> Redirect fails Problem {
  var redirect = Redirect { values: [] }
  for term in phrase.words() {
    if term.strip_prefix("-") is some(name) {
      some(:feature(feature)) = @meanings.get(name) else fail :unknown(:feature, name)
      if redirect.touches(feature.number) { fail :repeated(term) }
      redirect.dropped_features.push(feature.number)
    } else {
      value = @value(term)
      if redirect.touches(value.feature) { fail :repeated(term) }
      redirect.values.push(value)
    }
  }

  redirect
}

// Reads a phrase such as "noun pl nom|acc *s|*<C>y last<V>=e|i".
pub fn Vocabulary.conditions(self, phrase: Str) -> Conditions fails Problem {
  var classes = List<Text>(), values = List<Alternatives>(), form_terms = Terms()
  for term in phrase.words() {
    if cut_last_term(term) is some((set, spellings)) and not @begins_with_a_name(term) {
      if not form_terms.add(@sets.last_term(set, spellings)) { fail :repeated(term) }
    } else if term.has('*') {
      if not form_terms.add(@sets.edge_term(term)) { fail :repeated(term) }
    } else if term.has('|') or @meanings.get(term) is some(:value(_)) {
      add_axis(edit values, @alternatives(term), term)
    } else if @meanings.get(term) is some(:class(_)) {
      classes.push(term)
    } else {
      fail :unknown(:condition, term)
    }
  }

  Conditions { classes: @lineage(classes).classes, values, terms: form_terms }
}

// A value or a class may be named like "last<V>=a", and then a term that's that name, or has it as
// its first alternative, isn't about a last letter.
fn Vocabulary.begins_with_a_name(self, term: Str) -> Bool {
  (first_alternative, _) = term.cut('|')
  @meanings.has(first_alternative)
}

// Reads a phrase such as "pl nom|acc".
pub fn Vocabulary.values(self, phrase: Str) -> List<Alternatives> fails Problem {
  var values = List<Alternatives>()
  for term in phrase.words() { add_axis(edit values, @alternatives(term), term) }
  values
}

// Reads a phrase such as "present|past person", where a feature stands for all its values.
pub fn Vocabulary.grid(self, phrase: Str) -> Grid fails Problem {
  var axes = List<Alternatives>()
  for term in phrase.words() {
    invariant cells.share_no_feature(axes) and every axis in axes { is_one_feature(axis) }

    axis = if @meanings.get(term) is some(:feature(feature)) {
      feature.values
    } else {
      @alternatives(term)
    }

    add_axis(edit axes, axis, term)
  }

  Grid(axes)
}

fn Vocabulary.alternatives(self, term: Str) -> Alternatives fails Problem {
  values = term.split('|').map(name => @value(name))
  if values.any(value => value.feature != values[0].feature) { fail :bad_alternatives(term) }
  values
}

fn Vocabulary.value(self, name: Str) -> Value fails Problem {
  some(:value(value)) = @meanings.get(name) else fail :unknown(:value, name)
  value
}

// Two terms about one feature are refused, since "nom acc" would silently match nothing.
fn add_axis(edit axes: List<Alternatives>, take axis: Alternatives, term: Str) fails Problem {
  if axes.any(other => other.first()?.feature == axis.first()?.feature) { fail :repeated(term) }
  axes.push(axis)
}
