import random
import ../tests/helpers { empty_block, random_spelling, refusal, with_lines, with_rule }
import ../wordforms { Action }
import ./changes { Change }

const verbs = """
  # German, in part
  feature tense: present past participle
  feature person: 1 2 3
  class verb: present|past person, participle
  class strong is verb

  block ending
    rule present 1: *en -> *e   # ich mache
    rule participle: *en -> ge*t
    rule strong participle *en: ge*
    rule past 3: like 1
    rule past 1: *en -> *te
    rule past 2: same as participle -person

  word machen: verb
  word singen: strong
    stem participle: sungen
    form past 1|3: sang
  """

test "each kind of line is read, whatever its line ending or indentation" {
  text = each(
    verbs,
    "\u{feff}{verbs}",
    verbs.replace("\n", "\r\n"),
    verbs.replace(" ", "\t"),
    verbs.replace("  ", ""),
  )
  grammar = read_grammar(text)
  expect grammar.form("machen", "present 1") == "mache"
  expect grammar.form("machen", "participle") == "gemacht"
  expect grammar.form("machen", "past 3") == "machte"
  expect grammar.form("singen", "past 2") == "gesungen"
  expect grammar.form("singen", "past 3") == "sang"
  expect grammar.paradigm("singen").rows.size == 7
}

test "a spelling may be empty, or hold spaces and signs" {
  spelling = each("", "ist gewesen", "C#", "EU:n", "*")
  grammar = read_grammar("{verbs}\nword sein: verb\nform present: {spelling} # a comment")
  expect grammar.form("sein", "present 1") == spelling
}

test "a class with nothing after its colon doesn't inflect" {
  expect read_grammar("class adverb:\nword soon: adverb").form("soon", "") == "soon"
}

test "a stray colon after a subclass doesn't give it another cell" {
  expect refusal(empty_block, "class strong is noun:") is some(:expected(_))
}

test "a malformed line is reported with its number" {
  line = each(
    "feature mood",
    "class a b",
    "class a is",
    "class a: tense,",
    "block",
    "block a: b",
    "word a",
    "word: verb",
    "rule past",
    "rule past:",
    "rule past: t",
    "rule past: like",
    "rule past: same 1",
    "rule past: **",
    "rule past: *en -> t",
    "rule past: a*b -> *",
    "rule past: *en -> *t -> te",
    "stem past: a",
    "form past: a",
    "past: *t",
  )

  expect refusal("feature tense: past\n\nblock ending", line) is some(:expected(_))
}

test "a rule can't follow a word, and a name can't be used before it's defined" {
  expect refusal(verbs, "rule past: *t") is some(:expected(_))
  _ = read_grammar("word go: verb\nclass verb:") catch error {
    expect error.text() == "line 1: unknown class \"verb\""
    return
  }

  expect false
}

test "damaged text is read or refused, and never causes a panic" (
  cut: u16,
  length: u8,
  inserted: Text,
) {
  start = Int(cut) % verbs.size
  text = "{verbs[..start]}{inserted}{verbs[min(start + length, verbs.size)..]}"
  grammar = read_grammar(text) catch error {
    expect 1 <= error.line_number <= text.lines().size
    return
  }

  _ = grammar.unresolved()
}

test "a colon in a condition isn't taken for the start of the action" {
  rule = each("pl *a:: *t", "pl *:n: *kin", "*a: pl: *t", "pl *a:|*e:: like sg", "pl *a::*t")
  expect refusal(empty_block, "rule {rule}") is some(:expected(_))
}

test "a line with two readings is refused even if the second has a slip" {
  rule = each("pl *a:: like sg *s", "pl *a:: same as sg *s")
  expect refusal(empty_block, "rule {rule}") is some(:expected(_))
}

test "an action may hold colons, if its line has just one reading" {
  (rule, plural) = each(
    ("pl *a: *:n", "aha:n"),
    ("pl:*:n", "aha:n"),
    ("pl *a: o:*", "o:aha"),
    ("pl a*: a* -> a:*", "a:ha"),
    ("pl: many: *", "many: aha"),
    ("*a : pl: *", "pl: aha"),
  )

  expect with_lines(empty_block, "rule {rule}\nword aha: noun").form("aha", "pl") == plural
}

fn random_conditions(edit rng: random.Rng, pieces: [Text]) -> Text {
  var terms: List<Text> = [
    "pl",
    List.filled_by(1 + rng.below(2), _ => "*{random_spelling(edit rng, pieces)}").join("|"),
    List.filled_by(1 + rng.below(2), _ => "{random_spelling(edit rng, pieces)}*").join("|"),
  ]

  rng.shuffle(edit terms)
  terms[..rng.below(4)].join(" ")
}

fn random_action(edit rng: random.Rng, pieces: [Text]) -> Action {
  first = random_spelling(edit rng, pieces)
  second = random_spelling(edit rng, pieces)
  match rng.below(6) {
    0 => :like("sg")
    1 => :same_as("sg")
    2 => :change(Change { suffix: first })
    3 => :change(Change { prefix: first, suffix: second })
    4 => :change(Change { remove: :beginning(first), prefix: second })
    else => :change(Change { remove: :ending(first), suffix: second })
  }
}

test "a rule's line does just what its call does, or is refused for a sign in it" (seed: u64) {
  var rng = random.new(seed)
  for sign in ["", ":", "->", "|", "#"] {
    for _ in 0..20 {
      pieces: List<Text> = ["a", "é", "sg", "-", if sign.is_empty() { "'" } else { sign }]
      when = random_conditions(edit rng, pieces)
      action = random_action(edit rng, pieces)
      called: Grammar? = with_rule(when, action) catch _ { none }
      written: Grammar? = with_lines(empty_block, "rule {when}: {action}") catch _ { none }
      expect written == called or (written is none and not sign.is_empty())
    }
  }
}
