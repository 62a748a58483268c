// Looks for each of one list's items in another list, without going through that list each time.

// A search looks onward from the furthest match so far, and from the start, by turns. So it's quick
// if the two lists are in the same order, and items that match many others come first. In any other
// order it only takes longer.
pub type Search { furthest: Size }

pub fn Search.new() -> Search { Search { furthest: 0 } }

pub fn Search.finds<T>(edit self, items: [T], is_match: pure fn(T) -> Bool) -> Bool {
  claim never panics
  claim terminates
  claim result == items.any(is_match)

  start = @furthest
  for step, item in items {
    if is_match(item) {
      @furthest = max(start, step)
      return true
    }

    if start > 0 and items.get(start + step) is some(later) and is_match(later) {
      @furthest = start + step
      return true
    }
  }

  false
}

test "a search finds just the items that are there, in any order" (
  items: List<u8>,
  wanted: List<u8>,
) {
  var search = Search()
  for item in wanted + items {
    expect search.finds(items, other => other == item) == items.has(item)
  }
}

test "a search keeps its place in a list that has the same order" {
  items = List.filled_by(1000, n => n)
  var search = Search()
  for item in items.filter(n => n % 2 == 0) {
    expect search.finds(items, other => other == item) and search.furthest == item
  }
}
