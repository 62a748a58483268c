// The competition that the narrowest match wins. The rules of a block compete in this way, and so
// do a word's stems and its listed forms.
import ./conditions { Conditions, Situation, has_a_leader }
import ./narrowness

// The label names the entry in derivations and ties.
pub data Entry<Effect: Owned> { label: Text, conditions: Conditions, effect: Effect }

// The entries are private, so no other module can come to depend on their order.
pub type Contest<Effect: Owned> { entries: List<Frozen<Entry<Effect>>> }
  claim @entries.all_distinct(entry => entry)

// A tie holds its entries' labels, sorted.
pub type Verdict<Effect: Owned> = no_match | winner(Frozen<Entry<Effect>>) | tie(List<Text>)

pub fn Contest.new() -> Contest<Effect> {
  claim result.is_empty()

  Contest { entries: [] }
}

// An entry that's added twice counts once, so that it doesn't tie with itself.
pub fn Contest.add<Effect: Owned + Equal>(edit self, take entry: Entry<Effect>) {
  claim @adds_only(old entry, old self)
  claim every situation: Situation {
    @has_match(situation)
      == ((old self).has_match(situation) or (old entry).conditions.matches(situation))
  }

  @entries.push_unique(Frozen.of(entry))
}

pub fn Contest.decide(self, situation: Situation) -> Verdict<Effect> {
  claim (result is :no_match) == not @has_match(situation)
  claim if result is :winner(winner) { @is_narrowest(winner, situation) }
  claim if result is :tie(labels) { labels.size >= 2 and lacks_a_narrowest(@rivals(situation)) }
  claim if result is :tie(labels) { @names_the_unbeaten(labels, situation) }
  claim every entry: Frozen<Entry<Effect>> {
    if @is_narrowest(entry, situation) { result is :winner(winner) and identical(winner, entry) }
  } by {
    narrowest_is_a_rival(self, entry, situation)
  }

  judge(@rivals(situation))
}

fn Contest.rivals(self, situation: Situation) -> List<Frozen<Entry<Effect>>> {
  @entries.filter(entry => entry.conditions.matches(situation))
}

fn judge<Effect: Owned>(rivals: [Frozen<Entry<Effect>>]) -> Verdict<Effect> {
  claim (result is :no_match) == rivals.is_empty()
  claim if result is :winner(winner) {
    any rival in rivals { identical(rival, winner) }
  }

  claim if result is :winner(winner) {
    every rival in rivals { identical(rival, winner) or winner.beats(rival) }
  }

  claim if result is :tie(labels) { labels.size >= 2 and lacks_a_narrowest(rivals) }
  claim if result is :tie(labels) {
    every entry in rivals {
      labels.has(entry.label) or any rival in rivals { rival.beats(entry) }
    }
  }

  claim if result is :tie(labels) {
    every label in labels {
      any entry in rivals {
        entry.label == label and every rival in rivals { not rival.beats(entry) }
      }
    }
  }

  leaders = unbeaten(rivals)

  // So an entry that's the only one unbeaten is narrower than all the rest.
  prove every at in 0..rivals.size {
    any leader in leaders { leader.conditions.entails(rivals[at].conditions) }
  } by {
    has_a_leader(rivals.map(entry => entry.conditions), at)
  }

  prove every at in 0..rivals.size {
    if beats_the_rest(rivals, at) { leaders.size <= 1 }
  } by {
    narrowest_leads_alone(rivals, at)
  }

  match leaders {
    [] => :no_match
    [only] => :winner(only)
    else => :tie(leaders.map(entry => entry.label).sorted())
  }
}

fn unbeaten<Effect: Owned>(rivals: [Frozen<Entry<Effect>>]) -> List<Frozen<Entry<Effect>>> {
  claim identical(result, rivals.filter(entry => not rivals.any(rival => rival.beats(entry))))

  var leaders = List<Frozen<Entry<Effect>>>()
  for at, entry in rivals {
    // An entry never beats itself, and a large one would take long to find that out.
    is_beaten = any other, rival in rivals { other != at and rival.beats(entry) }
    if not is_beaten { leaders.push(entry) }
  }

  leaders
}

fn Entry.beats(self, other: Entry<Effect>) -> Bool {
  claim result == narrowness.allows_less(@conditions, other.conditions)

  proof narrowness.narrower_means_allowing_less(@conditions, other.conditions)
  @conditions.is_narrower_than(other.conditions)
}

pub spec fn Contest.is_empty(self) -> Bool { @entries.is_empty() }

pub spec fn Contest.has(self, entry: Entry<Effect>) -> Bool {
  any stored in @entries { identical(stored.value, entry) }
}

// Only proofs can see the entries, and order.stet shows that no outcome depends on their order.
pub spec fn Contest.all_entries(self) -> [Frozen<Entry<Effect>>] { @entries }

// This contest has the entry and all of the earlier contest's, and nothing else.
pub spec fn Contest.adds_only(self, entry: Entry<Effect>, earlier: Contest<Effect>) -> Bool {
  every other: Entry<Effect> {
    @has(other) == (earlier.has(other) or identical(other, entry))
  }
}

pub spec fn Contest.has_match(self, situation: Situation) -> Bool {
  any entry in @entries { entry.conditions.matches(situation) }
}

// The winner is an entry that matches, and is narrower than every other entry that does.
pub spec fn Contest.is_narrowest(
  self,
  winner: Frozen<Entry<Effect>>,
  situation: Situation,
) -> Bool {
  winner.conditions.matches(situation)
    and (any entry in @entries { identical(entry, winner) })
    and every entry in @entries {
      if entry.conditions.matches(situation) { identical(entry, winner) or winner.beats(entry) }
    }
}

// A tie names each match that no other match is narrower than, and only those.
spec fn Contest.names_the_unbeaten(self, labels: [Text], situation: Situation) -> Bool {
  (every entry in @entries {
    if @is_unbeaten(entry, situation) { labels.has(entry.label) }
  })
    and every label in labels {
      any entry in @entries { entry.label == label and @is_unbeaten(entry, situation) }
    }
}

spec fn Contest.is_unbeaten(self, entry: Entry<Effect>, situation: Situation) -> Bool {
  entry.conditions.matches(situation) and every rival in @entries {
    not (rival.conditions.matches(situation) and rival.beats(entry))
  }
}

spec fn lacks_a_narrowest<Effect: Owned>(rivals: [Frozen<Entry<Effect>>]) -> Bool {
  every at in 0..rivals.size { not beats_the_rest(rivals, at) }
}

spec fn beats_the_rest<Effect: Owned>(rivals: [Frozen<Entry<Effect>>], at: Int) -> Bool {
  0 <= at < rivals.size
    and every other in 0..rivals.size { other == at or rivals[at].beats(rivals[other]) }
}

proof fn narrowest_leads_alone<Effect: Owned>(rivals: [Frozen<Entry<Effect>>], at: Int) {
  require beats_the_rest(rivals, at)
  claim rivals.filter(entry => not rivals.any(rival => rival.beats(entry))).size <= 1

  filter_none(rivals[..at], entry => not rivals.any(rival => rival.beats(entry)))
  filter_none(rivals[at + 1..], entry => not rivals.any(rival => rival.beats(entry)))
}

proof fn narrowest_is_a_rival<Effect: Owned>(
  contest: Contest<Effect>,
  narrowest: Frozen<Entry<Effect>>,
  situation: Situation,
) {
  require contest.is_narrowest(narrowest, situation)
  claim not lacks_a_narrowest(contest.rivals(situation))
}

pub spec fn Contest.is_reordering_of(self, other: Contest<Effect>) -> Bool {
  is_permutation(@entries, other.entries)
}

// Two contests that were given the same entries, in any order and however often, differ only in
// their order.
pub proof fn same_entries_are_a_reordering<Effect: Owned>(a: Contest<Effect>, b: Contest<Effect>) {
  require every entry: Entry<Effect> { a.has(entry) == b.has(entry) }
  claim a.is_reordering_of(b)

  prove every entry in a.entries + b.entries {
    a.entries.count_of(entry) == b.entries.count_of(entry)
  }
}

// Reordering the entries changes neither the winner nor the report of a tie.
pub proof fn order_is_ignored<Effect: Owned>(
  a: Contest<Effect>,
  b: Contest<Effect>,
  situation: Situation,
) {
  require a.is_reordering_of(b)
  claim identical(a.decide(situation), b.decide(situation))

  permutation_filter(a.entries, b.entries, entry => entry.conditions.matches(situation))
  x = a.rivals(situation)
  y = b.rivals(situation)
  permutation_has_same_items(x, y)
  permutation_filter(x, y, entry => not x.any(rival => rival.beats(entry)))
  filter_same(
    y,
    entry => not x.any(rival => rival.beats(entry)),
    entry => not y.any(rival => rival.beats(entry)),
  )
  prove is_permutation(unbeaten(x), unbeaten(y))
  permutation_has_same_items(unbeaten(x), unbeaten(y))
  permutation_map(unbeaten(x), unbeaten(y), entry => entry.label)
  sorting_forgets_order(
    unbeaten(x).map(entry => entry.label),
    unbeaten(y).map(entry => entry.label),
  )
}

proof fn sorting_forgets_order(a: [Text], b: [Text]) {
  require is_permutation(a, b)
  claim a.sorted() == b.sorted()
}
