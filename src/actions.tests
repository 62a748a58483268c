import random
import wordforms
import ../tests/helpers {
  city_grammar, empty_block, pick, random_spelling, refusal, with_lines, with_rule,
}

test "an action is shown as it was written" {
  text = each(
    "*",
    "*s",
    "more *",
    "like*",
    "*:n",
    "ki* -> vi*",
    "*y -> *",
    "*<C> -> *<C><C>",
    "last<V>=au -> äu",
    "last<V>=e ->",
    "like pl",
    "same as pl -case",
  )
  expect read_action(text).text() == text
}

test "a change can't remove one of several endings" {
  expect refusal(empty_block, "rule pl: *f|fe -> *ves") is some(:expected(_))
}

test "a pattern that's removed picks the same words as it does in a condition" (seed: u64) {
  var rng = random.new(seed)
  for _ in 0..50 {
    pattern = List.filled_by(2, _ => random_spelling(edit rng, ["a", "a", "é", "|", "*"])).join("")
    var removing = with_lines(empty_block, "rule: {pattern} -> *") catch _ {
      expect pattern.has('|') or pattern.count("*") != 1 or pattern.trim_chars("*") == pattern
      continue
    }

    var asking = with_lines(empty_block, "rule {pattern}: *")
    for word in Set<Text>.of(["a", "aé", "éa", pattern.replace("*", "")]) {
      removing.add_word(word, ["noun"])
      asking.add_word(word, ["noun"])
      expect removing.derive(word, "pl").steps.size == asking.derive(word, "pl").steps.size
    }
  }
}

test "a mistyped change is refused" {
  action = each(
    "*y => ies",
    "*y > ies",
    "*y → ies",
    "*y -> *i > es",
    "*s|es",
    "*y -> *ies|ys",
    "same as sg *s",
    "like sg *s",
    "like *",
  )

  expect refusal(empty_block, "  rule pl: {action}") is some(:expected(_))
}

test "a mistyped change is refused beside a set too" {
  change = each("*<C> => x", "*<C>> -> *", "*<C> → x", "*<C> -> *a|b", "like <C>* -> *")
  expect refusal(city_grammar, "letters C: b c d\nrule pl: {change}") is some(:expected(_))
}

test "a line with several mistakes is refused for the first that's looked for" {
  long_arrow = "a change such as *y -> *ies, with no - directly before the ->"
  (line, wanted) = each(
    ("rule pl: *f|fe -> *ves", "one beginning or ending to remove, with no |"),
    ("rule pl: *y --> *ies|ys", "one spelling in a change, with no |"),
    ("rule plural: *y --> *ies", long_arrow),
    ("rule pl: last<V>=e --> last<V>=i", long_arrow),
  )

  expect refusal(city_grammar, line)?.text() == "expected {wanted}"
}

test "a change that only resembles a slip is read" {
  (action, plural) = each(
    ("*y -> *ies", "cities"),
    ("more *", "more city"),
    ("like*", "likecity"),
    ("same as*", "same ascity"),
    ("*-like", "city-like"),
    ("*=que", "city=que"),
  )

  expect with_lines(empty_block, "rule pl: {action}\nword city: noun").form("city", "pl") == plural
}

test "outside a change, those signs and keywords are still letters" {
  grammar = wordforms.parse("""
    feature person: 1>2 2→1 3>3
    class verb: person
    block ending
      rule 1>2: like 2→1
      rule 2→1 *>|*→: *s  # *y => *ies|ys
    word see: verb
      stem: like a|b→>
      form 3>3: same as *a|b→>
    """)

  expect grammar.form("see", "1>2") == "like a|b→>s"
  expect grammar.form("see", "3>3") == "same as *a|b→>"
}

test "a call takes a spelling that a line can't" {
  var grammar = with_rule("pl", :change(Change { suffix: "s|es" }))
  grammar.add_word("city", ["noun"])
  expect grammar.form("city", "pl") == "citys|es"
}

test "a line is refused just if its change would take the notation for letters" (seed: u64) {
  var rng = random.new(seed)
  for sign in ["|", "→", "<", ">", "=>", "->"] {
    pieces: List<Text> = ["a", "é", "-", "=", "←", "like", "a like a", "same a", sign]
    for keyword in ["", "", "", "like ", "like\t", "same as ", "same \tas\t"] {
      for _ in 0..4 {
        removed = random_spelling(edit rng, pieces)
        change = Change {
          remove: [Removal.nothing, :beginning(removed), :ending(removed)][rng.below(3)],
          prefix: if rng.below(2) == 0 { "" } else { random_spelling(edit rng, pieces) },
          suffix: random_spelling(edit rng, pieces),
        }

        called = with_rule("pl", :change(change))
        line = "rule pl: {keyword}{change}"
        has_sign = change.prefix.contains(sign)
          or change.suffix.contains(sign)
          or (change.remove is not :nothing and removed.contains(sign))
        if keyword.is_empty() and not has_sign {
          expect with_lines(empty_block, line) == called
        } else {
          expect refusal(empty_block, line) is some(:expected(_))
        }
      }
    }
  }
}

test "a long arrow is refused" {
  line = each("rule pl: *y --> *ies", "rule pl: *y-->*ies", "rule pl: *y ---> *ies")
  expect refusal(city_grammar, line) is some(:expected(_))
}

test "a hyphen that isn't directly before the arrow is a letter" {
  expect with_lines(city_grammar, "rule pl: *- -> *x\nword co-: noun").form("co-", "pl nom")
    == "cox"
  expect with_lines(city_grammar, "rule pl *y: *y->*-ies").form("city", "pl nom") == "cit-ies"
}

test "a set's name is no part of an arrow or a slip" {
  name = each("P-", "p→b")
  lines = "letters {name}: p\nrule sg: *<{name}>->*<{name}><{name}>\nword stop: noun"
  expect with_lines(city_grammar, lines).form("stop", "sg nom") == "stopp"
}

// This set has a hyphen as a letter, and another at the end of its name.
const hyphens = "letters H-: a -"

test "a change loads as it's meant, or is refused for its arrow" (seed: u64) {
  var rng = random.new(seed)
  for _ in 0..50 {
    removed = random_spelling(edit rng, ["a", "-", "<H->"])
    added = random_spelling(edit rng, ["a", "-"], 0)
    (left, right, action) = match rng.below(3) {
      0 => (
        "*{removed}",
        "*{added}",
        Action.change_with_sets(Change { remove: :ending(removed), suffix: added }),
      )
      1 => (
        "{removed}*",
        "{added}*",
        Action.change_with_sets(Change { remove: :beginning(removed), prefix: added }),
      )
      else => (
        "last<H->={removed}",
        added,
        Action.change_inside(InnerChange { set: "H-", remove: removed, insert: added }),
      )
    }

    arrow = pick(edit rng, ["->", "->", "->", "-->", "--->", "=>", "=->>", "->>", "-→"])
    gaps = List.filled_by(2, _ => pick(edit rng, ["", " ", "\t"]))
    lines = "{hyphens}\nrule pl: {left}{gaps[0]}{arrow}{gaps[1]}{right}"

    // A hyphen that touches the arrow can't be told from a part of it.
    if arrow == "->" and not "{left}{gaps[0]}".ends_with("-") {
      var meant = with_lines(city_grammar, hyphens)
      meant.add_rule("b", "pl", action)
      expect with_lines(city_grammar, lines) == meant
    } else {
      expect refusal(city_grammar, lines) is not none
    }
  }
}
