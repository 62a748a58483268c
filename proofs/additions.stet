// Proves that the order in which a caller adds rules, stems and listed forms never changes a word,
// and that a compound changes no other. Nothing runs these functions. They make the real calls,
// since a claim can't edit a grammar.
part of wordforms

import ../src/order

type Addition = rule(Text, Text, Action) | stem(Text, Text, Text) | form(Text, Text, Text)

internal proof fn adding_in_any_order_gives_the_same_words(
  base: Grammar,
  additions: [Addition],
  shuffled: [Addition],
  word: Text,
  features: Text,
) {
  require is_permutation(additions, shuffled)
  claim (base.extended(additions) succeeds) == (base.extended(shuffled) succeeds)
  claim if base.extended(additions) returns a and base.extended(shuffled) returns b {
    if a.derive(word, features) returns row { b.derive(word, features).outcome == row.outcome }
  }

  permutation_has_same_items(additions, shuffled)
  if base.extended(additions) returns a
      and base.extended(shuffled) returns b
      and a.is_request(word, features) {
    blocks_are_reordered(base, a, b, additions, shuffled)
    listings_are_reordered(base, a, b, additions, shuffled, word)
    if a.lexicon[word].compound is some(compound) {
      listings_are_reordered(base, a, b, additions, shuffled, compound.base)
    }

    order.reordering_keeps_the_outcome(
      a.blocks,
      b.blocks,
      a.lexicon[word],
      b.lexicon[word],
      a.base_of(a.lexicon[word]),
      b.base_of(b.lexicon[word]),
      base.vocabulary.cell(features),
    )
  }
}

internal proof fn adding_a_compound_changes_no_other_word(
  grammar: Grammar,
  name: Text,
  base: Text,
  before: Text,
  after: Text,
  other: Text,
  features: Text,
) {
  require other != name
  claim if grammar.with_compound(name, base, before, after) returns later {
    later.is_request(other, features) == grammar.is_request(other, features)
      and if grammar.derive(other, features) returns row { later.derive(other, features) == row }
  }
}

internal proof fn adding_a_form_to_a_compound_changes_no_other_word(
  grammar: Grammar,
  name: Text,
  when: Text,
  form: Text,
  other: Text,
  features: Text,
) {
  require grammar.has_compound(name), other != name
  claim if grammar.with_form(name, when, form) returns later {
    later.is_request(other, features) == grammar.is_request(other, features)
      and if grammar.derive(other, features) returns row { later.derive(other, features) == row }
  }
}

fn Grammar.with_compound(take self, name: Str, base: Str, before: Str, after: Str) -> Grammar
    fails Problem {
  @add_compound(name, base, before, after)
  self
}

fn Grammar.with_form(take self, word: Str, when: Str, form: Str) -> Grammar fails Problem {
  @add_form(word, when, form)
  self
}

fn Grammar.extended(self, additions: [Addition]) -> Grammar fails Problem {
  claim succeeds == every addition in additions { @accepts(addition) }
  claim if succeeds { result.extends(self, additions) }

  var grammar = copy self
  for at, addition in additions {
    invariant every earlier in additions[..at] { @accepts(earlier) }
    invariant grammar.extends(self, additions[..at])

    match addition {
      :rule(block, when, action) => grammar.add_rule(block, when, action)
      :stem(word, when, stem) => grammar.add_stem(word, when, stem)
      :form(word, when, form) => grammar.add_form(word, when, form)
    }
  }

  grammar
}

spec fn Grammar.accepts(self, addition: Addition) -> Bool {
  match addition {
    :rule(block, when, action) =>
      @blocks.has(block) and rule_entry(@vocabulary, when, action) succeeds
    :stem(word, when, stem) => @listing(word, when, stem) succeeds and not @has_compound(word)
    :form(word, when, form) => @listing(word, when, form) succeeds
  }
}

// This grammar has what the base does and what the additions give, and nothing else.
spec fn Grammar.extends(self, base: Grammar, additions: [Addition]) -> Bool {
  identical(@vocabulary, base.vocabulary)
    and @extends_blocks(base, additions)
    and every name: Text { @extends_word(base, additions, name) }
}

spec fn Grammar.extends_blocks(self, base: Grammar, additions: [Addition]) -> Bool {
  before = base.blocks.entry_list()
  @blocks.size == before.size and every at, now in @blocks.entry_list() {
    now.key == before[at].key and every rule: Entry<engine.Action> {
      now.value.has(rule)
        == (before[at].value.has(rule)
          or any addition in additions { base.gives_rule(addition, now.key, rule) })
    }
  }
}

spec fn Grammar.extends_word(self, base: Grammar, additions: [Addition], name: Text) -> Bool {
  before = base.lexicon.get(name) else return not @lexicon.has(name)
  now = @lexicon.get(name) else return false
  identical(now, Word { ..before, stems: now.stems, listed_forms: now.listed_forms })
    and (every stem: Entry<Text> {
      now.stems.has(stem)
        == (before.stems.has(stem)
          or any addition in additions { base.gives_stem(addition, name, stem) })
    })
    and every form: Entry<Text> {
      now.listed_forms.has(form)
        == (before.listed_forms.has(form)
          or any addition in additions { base.gives_form(addition, name, form) })
    }
}

spec fn Grammar.gives_rule(
  self,
  addition: Addition,
  name: Text,
  rule: Entry<engine.Action>,
) -> Bool {
  :rule(block, when, action) = addition else return false
  block == name and rule_entry(@vocabulary, when, action) returns entry and identical(entry, rule)
}

spec fn Grammar.gives_stem(self, addition: Addition, name: Text, stem: Entry<Text>) -> Bool {
  :stem(word, when, spelling) = addition else return false
  word == name and @listing(word, when, spelling) returns entry and identical(entry, stem)
}

spec fn Grammar.gives_form(self, addition: Addition, name: Text, form: Entry<Text>) -> Bool {
  :form(word, when, spelling) = addition else return false
  word == name and @listing(word, when, spelling) returns entry and identical(entry, form)
}

proof fn blocks_are_reordered(
  base: Grammar,
  a: Grammar,
  b: Grammar,
  additions: [Addition],
  shuffled: [Addition],
) {
  require is_permutation(additions, shuffled),
    a.extends_blocks(base, additions),
    b.extends_blocks(base, shuffled)
  claim order.have_reordered_rules(a.blocks.entry_list(), b.blocks.entry_list())

  x = a.blocks.entry_list()
  y = b.blocks.entry_list()
  prove every at in 0..x.size { x[at].value.is_reordering_of(y[at].value) } by {
    contest.same_entries_are_a_reordering(x[at].value, y[at].value)
  }
}

proof fn listings_are_reordered(
  base: Grammar,
  a: Grammar,
  b: Grammar,
  additions: [Addition],
  shuffled: [Addition],
  word: Text,
) {
  require is_permutation(additions, shuffled), a.has_word(word)
  require a.extends_word(base, additions, word), b.extends_word(base, shuffled, word)
  claim b.has_word(word) and order.have_reordered_listings(a.lexicon[word], b.lexicon[word])

  contest.same_entries_are_a_reordering(a.lexicon[word].stems, b.lexicon[word].stems)

  // Listed forms are stored in the same way.
  contest.same_entries_are_a_reordering(a.lexicon[word].listed_forms, b.lexicon[word].listed_forms)
}
