// Reads an action, which is what follows a rule's colon.
//
// It's refused in two rounds, and the first mistake that's found is reported. `read_shape` refuses
// what can't be read at all, and `check_for_slips` what can be read but is likely mistyped. The
// names and sets in it are looked up later, by `add_rule`, just as for a call.
import ../wordforms { Action }
import ./changes { Change, InnerChange, Removal }
import ./problems { Problem }
import ./spellings { check_last_is_written_once, cut_last_term }
import ./vocabulary

pub fn read_action(text: Str) -> Action fails Problem {
  action = read_shape(text)
  check_for_slips(action, text)
  action
}

// Whether the text can be read as an action, even as a mistyped one.
pub fn looks_like_action(text: Str) -> Bool {
  _ = read_shape(text) catch _ { return false }
  true
}

fn read_shape(text: Str) -> Action fails Problem {
  (set, change): (Str?, Str) = match cut_last_term(text) {
    some((name, rest)) => (name, rest)
    none if text.has('*') => (none, text)
    none => return read_referral(text)
  }

  // A second arrow would otherwise end up in the word.
  (left, right) = around_arrow(change) else fail :expected("at most one -> in a change")

  if set is some(name) {
    if left is some(remove) and not change.has('*') {
      return :change_inside(InnerChange { set: name, remove: remove.trim(), insert: right.trim() })
    }

    fail :expected("a change such as last<{name}>=a -> e, with no *")
  }

  (prefix, suffix) = around_star(right)
  removed = left else return :change_with_sets(Change { prefix, suffix })

  // "*f|fe" would otherwise be read as one ending, which no word has.
  if removed.has('|') {
    fail :expected("one beginning or ending to remove, with no |")
  }

  remove: Removal = match around_star(removed) {
    ("", "") => :nothing
    ("", ending) => :ending(ending)
    (beginning, "") => :beginning(beginning)
    else => fail :expected("a beginning or an ending to remove, and not both")
  }

  :change_with_sets(Change { remove, prefix, suffix })
}

// Refuses a change that would take the notation's own signs or keywords for letters.
fn check_for_slips(action: Action, text: Str) fails Problem {
  if action is :like(_) | :same_as(_) { return }

  change = with_sets_hidden(text)
  if change.has('|') { fail :expected("one spelling in a change, with no |") }
  if change.contains("→") or change.count(">") > change.count("->") {
    fail :expected("a change such as *y -> *ies, with no → and no other >")
  }

  if change.contains("-->") {
    fail :expected("a change such as *y -> *ies, with no - directly before the ->")
  }

  if change.words().list() is ["like", ..] | ["same", "as", ..] {
    fail :expected("like VALUES or same as VALUES, with no *")
  }

  if action is :change_inside(inner) {
    check_last_is_written_once(inner.set, [inner.remove, inner.insert])
  }
}

// Reads an action that leads to another cell.
fn read_referral(text: Str) -> Action fails Problem {
  words = text.words().list()
  match words {
    ["like", _, ..] => :like(words[1..].join(" "))
    ["same", "as", _, ..] => :same_as(words[2..].join(" "))
    else => fail :expected("a change such as *s, or like VALUES, or same as VALUES")
  }
}

// A change with no arrow has only a right side. Returns none if there are several arrows.
fn around_arrow(change: Str) -> (Str?, Str)? {
  match with_sets_hidden(change).split_text("->") {
    [left, right] => (change[..left.size], change[change.size - right.size..])
    [_] => (none, change)
    else => none
  }
}

fn around_star(side: Str) -> (Str, Str) fails Problem {
  [before, after] = side.trim().split('*').list() else fail :expected("one * in \"{side.trim()}\"")
  (before, after)
}

// Writes an underscore over each byte of a <NAME>, so that none is taken for an arrow or a slip.
fn with_sets_hidden(change: Str) -> Text {
  var hidden = "", rest = change
  while rest.cut('<') is (before, some(opened)) {
    hidden.add(before)
    if opened.cut('>') is (name, some(after)) and vocabulary.is_set_name(name) {
      hidden.add("_".repeat(name.size + 2))
      rest = after
    } else {
      hidden.push('<')
      rest = opened
    }
  }

  hidden + rest
}
