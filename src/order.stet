// Proves that the order of rules, stems and listed forms makes no difference to a finished word.
import ./cells { Cell }
import ./chains
import ./conditions { Situation }
import ./contest { Contest, order_is_ignored }
import ./engine { Action, Blocks, Word }
import ./meaning {
  Block, after_block, after_blocks, deferral, inflected, lender, outcome, own_form,
}

pub proof fn reordering_keeps_the_outcome(
  a: Blocks,
  b: Blocks,
  word: Word,
  twin: Word,
  base: Word,
  twins_base: Word,
  cell: Cell,
) {
  require have_reordered_rules(a.entry_list(), b.entry_list()), have_reordered_listings(word, twin)
  require have_reordered_listings(base, twins_base)
  claim outcome(a, word, base, cell) == outcome(b, twin, twins_base, cell)

  prove every at: Cell {
    own_form(a, word, base, at) == own_form(b, twin, twins_base, at)
  } by {
    order_is_ignored(word.listed_forms, twin.listed_forms, word.situation(at))
    inflections_agree(a, b, word, twin, at)

    // A compound that lists no form here takes its base's.
    inflections_agree(a, b, base, twins_base, at)
  }

  chains.same_links_have_the_same_end(
    :cells_of(word),
    :cells_of(twin),
    cell,
    [],
    at => lender(a, word, base, at),
    at => lender(b, twin, twins_base, at),
  )
}

// The same blocks come in the same order, and only the rules inside them have moved.
pub spec fn have_reordered_rules(a: [Block], b: [Block]) -> Bool {
  a.size == b.size and every at in 0..a.size {
    a[at].key == b[at].key and a[at].value.is_reordering_of(b[at].value)
  }
}

pub spec fn have_reordered_listings(word: Word, twin: Word) -> Bool {
  identical(twin, Word { ..word, stems: twin.stems, listed_forms: twin.listed_forms })
    and word.stems.is_reordering_of(twin.stems)
    and word.listed_forms.is_reordering_of(twin.listed_forms)
}

proof fn inflections_agree(a: Blocks, b: Blocks, word: Word, twin: Word, cell: Cell) {
  require have_reordered_rules(a.entry_list(), b.entry_list()), have_reordered_listings(word, twin)
  claim inflected(a, word, cell) == inflected(b, twin, cell)

  bare = word.situation(cell)
  order_is_ignored(word.listed_forms, twin.listed_forms, bare)

  // The same stem wins, so the blocks start from the same form.
  order_is_ignored(word.stems, twin.stems, bare)
  form = if word.stems.decide(bare) is :winner(stem) { stem.effect } else { word.name }
  passes_agree(a.entry_list(), b.entry_list(), word, twin, Situation { ..bare, form })
}

proof fn passes_agree(a: [Block], b: [Block], word: Word, twin: Word, start: Situation) {
  require have_reordered_rules(a, b), identical(word.grids, twin.grids)
  claim after_blocks(a, word, start) == after_blocks(b, twin, start)

  if a.size > 0 {
    blocks_agree(a[0].key, a[0].value, b[0].value, word, twin, start)
    if after_block(a[0].key, a[0].value, word, start) is :spelled(form) {
      passes_agree(a[1..], b[1..], word, twin, Situation { ..start, form })
    }
  }
}

proof fn blocks_agree(
  name: Text,
  a: Contest<Action>,
  b: Contest<Action>,
  word: Word,
  twin: Word,
  start: Situation,
) {
  require a.is_reordering_of(b), identical(word.grids, twin.grids)
  claim after_block(name, a, word, start) == after_block(name, b, twin, start)

  prove every cell: Cell {
    identical(a.decide(Situation { ..start, cell }), b.decide(Situation { ..start, cell }))
  } by {
    order_is_ignored(a, b, Situation { ..start, cell })
  }

  meaning.deferrals_stay_in_reach(a, start)
  meaning.deferrals_stay_in_reach(b, start)
  chains.same_links_have_the_same_end(
    meaning.reach(a, start.cell),
    meaning.reach(b, start.cell),
    start.cell,
    [],
    at => deferral(a, start.classes, start.form, at),
    at => deferral(b, start.classes, start.form, at),
  )
}
