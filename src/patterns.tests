import random

// Reads "ab c" as a slot with a and b, and then one with c.
fn pattern(slots: Str) -> Pattern {
  Pattern { slots: slots.words().filter_map(slot => Letters.of(slot.char_list())) }
}

fn covers(wide: Str, narrow: Str) -> Bool {
  are_covered(narrow.split('|').map(pattern), wide.split('|').map(pattern))
}

test "a longer pattern, or one with fewer letters, is covered" {
  (narrow, wide) = each(("a b", "a"), ("a", "ab"), ("a", ""), ("ab c", "a|b"))
  expect covers(wide, narrow) and not covers(narrow, wide)
}

test "it doesn't matter how the two sides divide their sets" {
  (a, b) = each(("ab", "a|b"), ("ab cd", "a cd|b c|ab d"), ("ab c|a d", "a cd|b c"))
  expect covers(a, b) and covers(b, a)
}

test "a pattern isn't covered by longer ones, since a word may stop short" {
  expect not covers("a ab|b ab", "ab")
}

test "long patterns aren't spelled out" {
  middle = "abcd ".repeat(60)
  expect covers("ab {middle} ab|cd {middle} ab|abcd {middle} cd", "abcd {middle} abcd")
  expect not covers("ab {middle} ab|c {middle} ab|abcd {middle} cd", "abcd {middle} abcd")
}

fn random_patterns(edit rng: random.Rng, most: Size) -> Text {
  slots = ["a", "b", "c", "ab", "bc", "ac", "abc", "abc"]
  List
    .filled_by(
      1 + rng.below(most),
      _ => List.filled_by(1 + rng.below(3), _ => slots[rng.below(slots.size)]).join(" "),
    )
    .join("|")
}

fn spelled_out(patterns: Str) -> List<Text> {
  patterns.split('|').list().flat_map(slots => {
    var spellings: List<Text> = [""]
    for slot in slots.words() {
      spellings = spellings.flat_map(start => slot.char_list().map(letter => "{start}{letter}"))
    }

    spellings
  })
}

test "patterns compare as their spellings do" (seed: u64) {
  var rng = random.new(seed)
  for _ in 0..50 {
    narrow = random_patterns(edit rng, 2)
    wide = random_patterns(edit rng, 8)
    shorts = spelled_out(wide)
    expect covers(wide, narrow)
      == spelled_out(narrow).all(long => shorts.any(short => long.starts_with(short)))
  }
}
