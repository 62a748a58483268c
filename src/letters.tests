import random

test "large and small sets compare as their letters do" (seed: u64) {
  var rng = random.new(seed)
  lists = List.filled_by(2, _ => {
    (start, step) = (0xac00 + rng.below(130), 1 + rng.below(2))
    List.filled_by(1 + rng.below(4 * large_size), at => u32(start + at * step)).filter_map(Char.of)
  })

  [a, b] = lists.filter_map(letters => Letters.of(letters)) else panic("neither list is empty")
  expect lists[0].all(letter => b.has(letter) == lists[1].has(letter))
  expect a.is_within(b) == lists[0].all(letter => lists[1].has(letter))
  expect a.overlaps(b) == lists[0].any(letter => lists[1].has(letter))
}
