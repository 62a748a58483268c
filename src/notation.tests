import random
import ../tests/helpers { city_grammar, random_spelling, refusal, with_lines }
import ../wordforms { Action }
import ./changes { Change, Removal }

const verbs = """
  # German, in part
  feature tense: present past participle
  feature person: 1 2 3
  class verb: present|past person, participle
  class strong is verb

  block ending
    rule present 1: *en -> *e   # ich mache
    rule participle: *en -> ge*t
    rule strong participle *en: ge*
    rule past 3: like 1
    rule past 1: *en -> *te
    rule past 2: same as participle -person

  word machen: verb
  word singen: strong
    stem participle: sungen
    form past 1|3: sang
  """

test "each kind of line is read, whatever its line ending or indentation" {
  text = each(
    verbs,
    "\u{feff}{verbs}",
    verbs.replace("\n", "\r\n"),
    verbs.replace(" ", "\t"),
    verbs.replace("  ", ""),
  )
  grammar = read_grammar(text)
  expect grammar.form("machen", "present 1") == "mache"
  expect grammar.form("machen", "participle") == "gemacht"
  expect grammar.form("machen", "past 3") == "machte"
  expect grammar.form("singen", "past 2") == "gesungen"
  expect grammar.form("singen", "past 3") == "sang"
  expect grammar.paradigm("singen").rows.size == 7
}

test "an action is shown as it was written" {
  text = each(
    "*",
    "*s",
    "more *",
    "like*",
    "*:n",
    "ki* -> vi*",
    "*y -> *",
    "*<C> -> *<C><C>",
    "last<V>=au -> äu",
    "last<V>=e ->",
    "like pl",
    "same as pl -case",
  )
  expect read_action(text).text() == text
}

test "a spelling may be empty, or hold spaces and signs" {
  spelling = each("", "ist gewesen", "C#", "EU:n", "*")
  grammar = read_grammar("{verbs}\nword sein: verb\nform present: {spelling} # a comment")
  expect grammar.form("sein", "present 1") == spelling
}

test "a class with nothing after its colon doesn't inflect" {
  expect read_grammar("class adverb:\nword soon: adverb").form("soon", "") == "soon"
}

test "a set can be defined between a word and its forms" {
  grammar = with_lines(city_grammar, "word ox: noun\nletters X: x\nform pl: oxen")
  expect grammar.form("ox", "pl nom") == "oxen"
}

test "a malformed line is reported with its number" {
  line = each(
    "feature mood",
    "class a b",
    "class a is",
    "class a: tense,",
    "block",
    "block a: b",
    "word a",
    "word: verb",
    "rule past",
    "rule past:",
    "rule past: t",
    "rule past: like",
    "rule past: same 1",
    "rule past: **",
    "rule past: *en -> t",
    "rule past: a*b -> *",
    "rule past: *en -> *t -> te",
    "stem past: a",
    "form past: a",
    "past: *t",
  )

  expect refusal("feature tense: past\n\nblock ending", line) is some(:expected(_))
}

test "a rule can't follow a word, and a name can't be used before it's defined" {
  expect refusal(verbs, "rule past: *t") is some(:expected(_))
  _ = read_grammar("word go: verb\nclass verb:") catch error {
    expect error.text() == "line 1: unknown class \"verb\""
    return
  }

  expect false
}

test "damaged text is read or refused, and never causes a panic" (
  cut: u16,
  length: u8,
  inserted: Text,
) {
  start = Int(cut) % verbs.size
  text = "{verbs[..start]}{inserted}{verbs[min(start + length, verbs.size)..]}"
  grammar = read_grammar(text) catch error {
    expect 1 <= error.line_number <= text.lines().size
    return
  }

  _ = grammar.unresolved()
}

const nouns = """
  feature number: sg pl
  class noun: number
  block ending
  """

test "a colon in a condition isn't taken for the start of the action" {
  rule = each("pl *a:: *t", "pl *:n: *kin", "*a: pl: *t", "pl *a:|*e:: like sg", "pl *a::*t")
  expect refusal(nouns, "rule {rule}") is some(:expected(_))
}

test "an action may hold colons, if its line has just one reading" {
  (rule, plural) = each(
    ("pl *a: *:n", "aha:n"),
    ("pl:*:n", "aha:n"),
    ("pl *a: o:*", "o:aha"),
    ("pl a*: a* -> a:*", "a:ha"),
    ("pl: many: *", "many: aha"),
    ("*a : pl: *", "pl: aha"),
  )

  expect read_grammar("{nouns}\nrule {rule}\nword aha: noun").form("aha", "pl") == plural
}

fn random_conditions(edit rng: random.Rng, pieces: [Text]) -> Text {
  var terms: List<Text> = [
    "pl",
    List.filled_by(1 + rng.below(2), _ => "*{random_spelling(edit rng, pieces)}").join("|"),
    List.filled_by(1 + rng.below(2), _ => "{random_spelling(edit rng, pieces)}*").join("|"),
  ]

  rng.shuffle(edit terms)
  terms[..rng.below(4)].join(" ")
}

fn random_action(edit rng: random.Rng, pieces: [Text]) -> Action {
  first = random_spelling(edit rng, pieces)
  second = random_spelling(edit rng, pieces)
  match rng.below(6) {
    0 => :like("sg")
    1 => :same_as("sg")
    2 => :change(Change { suffix: first })
    3 => :change(Change { prefix: first, suffix: second })
    4 => :change(Change { remove: :beginning(first), prefix: second })
    else => :change(Change { remove: :ending(first), suffix: second })
  }
}

fn with_rule(when: Str, action: Action) -> Grammar {
  var grammar = read_grammar(nouns)
  grammar.add_rule("ending", when, action)
  grammar
}

test "a rule's line does just what its call does, or is refused for a sign in it" (seed: u64) {
  var rng = random.new(seed)
  for sign in ["", ":", "->", "|", "#"] {
    for _ in 0..20 {
      pieces: List<Text> = ["a", "é", "sg", "-", if sign.is_empty() { "'" } else { sign }]
      when = random_conditions(edit rng, pieces)
      action = random_action(edit rng, pieces)
      called: Grammar? = with_rule(when, action) catch _ { none }
      written: Grammar? = read_grammar("{nouns}\nrule {when}: {action}") catch _ { none }
      expect written == called or (written is none and not sign.is_empty())
    }
  }
}

test "a change can't remove one of several endings" {
  expect refusal(nouns, "rule pl: *f|fe -> *ves") is some(:expected(_))
}

test "a pattern that's removed picks the same words as it does in a condition" (seed: u64) {
  var rng = random.new(seed)
  for _ in 0..50 {
    pattern = List.filled_by(2, _ => random_spelling(edit rng, ["a", "a", "é", "|", "*"])).join("")
    var removing = read_grammar("{nouns}\nrule: {pattern} -> *") catch _ {
      expect pattern.has('|') or pattern.count("*") != 1 or pattern.trim_chars("*") == pattern
      continue
    }

    var asking = read_grammar("{nouns}\nrule {pattern}: *")
    for word in Set<Text>.of(["a", "aé", "éa", pattern.replace("*", "")]) {
      removing.add_word(word, ["noun"])
      asking.add_word(word, ["noun"])
      expect removing.derive(word, "pl").steps.size == asking.derive(word, "pl").steps.size
    }
  }
}

test "a stray colon after a subclass doesn't give it another cell" {
  expect refusal(nouns, "class strong is noun:") is some(:expected(_))
}

test "a mistyped change is refused" {
  action = each(
    "*y => ies",
    "*y > ies",
    "*y → ies",
    "*y -> *i > es",
    "*s|es",
    "*y -> *ies|ys",
    "same as sg *s",
    "like sg *s",
    "like *",
  )

  expect refusal(nouns, "  rule pl: {action}") is some(:expected(_))
}

test "a line with several mistakes is refused for the first that's looked for" {
  long_arrow = "a change such as *y -> *ies, with no - directly before the ->"
  (line, wanted) = each(
    ("rule pl: *f|fe -> *ves", "one beginning or ending to remove, with no |"),
    ("rule pl: *y --> *ies|ys", "one spelling in a change, with no |"),
    ("rule plural: *y --> *ies", long_arrow),
    ("rule pl: last<V>=e --> last<V>=i", long_arrow),
  )

  expect refusal(city_grammar, line)?.text() == "expected {wanted}"
}

test "a change that only resembles a slip is read" {
  (action, plural) = each(
    ("*y -> *ies", "cities"),
    ("more *", "more city"),
    ("like*", "likecity"),
    ("same as*", "same ascity"),
    ("*-like", "city-like"),
    ("*=que", "city=que"),
  )

  expect read_grammar("{nouns}\n  rule pl: {action}\nword city: noun").form("city", "pl") == plural
}

test "a line with two readings is refused even if the second has a slip" {
  rule = each("pl *a:: like sg *s", "pl *a:: same as sg *s")
  expect refusal(nouns, "rule {rule}") is some(:expected(_))
}

test "outside a change, those signs and keywords are still letters" {
  grammar = read_grammar("""
    feature person: 1>2 2→1 3>3
    class verb: person
    block ending
      rule 1>2: like 2→1
      rule 2→1 *>|*→: *s  # *y => *ies|ys
    word see: verb
      stem: like a|b→>
      form 3>3: same as *a|b→>
    """)

  expect grammar.form("see", "1>2") == "like a|b→>s"
  expect grammar.form("see", "3>3") == "same as *a|b→>"
}

test "a call takes a spelling that a line can't" {
  var grammar = with_rule("pl", :change(Change { suffix: "s|es" }))
  grammar.add_word("city", ["noun"])
  expect grammar.form("city", "pl") == "citys|es"
}

test "a line is refused just if its change would take the notation for letters" (seed: u64) {
  var rng = random.new(seed)
  for sign in ["|", "→", "<", ">", "=>", "->"] {
    pieces: List<Text> = ["a", "é", "-", "=", "←", "like", "a like a", "same a", sign]
    for keyword in ["", "", "", "like ", "like\t", "same as ", "same \tas\t"] {
      for _ in 0..4 {
        removed = random_spelling(edit rng, pieces)
        change = Change {
          remove: [Removal.nothing, :beginning(removed), :ending(removed)][rng.below(3)],
          prefix: if rng.below(2) == 0 { "" } else { random_spelling(edit rng, pieces) },
          suffix: random_spelling(edit rng, pieces),
        }

        called = with_rule("pl", :change(change))
        line = "rule pl: {keyword}{change}"
        has_sign = change.prefix.contains(sign)
          or change.suffix.contains(sign)
          or (change.remove is not :nothing and removed.contains(sign))
        if keyword.is_empty() and not has_sign {
          expect read_grammar("{nouns}\n{line}") == called
        } else {
          expect refusal(nouns, line) is some(:expected(_))
        }
      }
    }
  }
}
