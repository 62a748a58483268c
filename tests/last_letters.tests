// Tries rules that look inside a word, at its last letter of some kind.
import wordforms { BadLine }

const turkish = """
  letters V: a ı o u e i ö ü
  letters Front: e i ö ü
  letters Hard: ç f h k p s ş t
  feature number: sg pl
  feature case: nom loc
  class noun: number case
  block number
    rule pl: *lar
    rule pl last<V>=<Front>: *ler
  block case
    rule loc: *da
    rule loc last<V>=<Front>: *de
    rule loc *<Hard>: *ta
  """

const settling_rule = "rule loc *<Hard> last<V>=<Front>: *te"

fn noun(lines: Str, word: Str, cell: Str) -> Text {
  wordforms.parse("{turkish}\n{lines}\nword {word}: noun").derive(word, cell).outcome.text()
}

test "an ending agrees with the last vowel of the form so far" {
  (word, forms) =
    each(("göz", "gözde gözlerde"), ("kitap", "kitapta kitaplarda"), ("ateş", "ateşte ateşlerde"))

  expect "{noun(settling_rule, word, "sg loc")} {noun(settling_rule, word, "pl loc")}" == forms
}

test "a form with no letter from the set has no last one" {
  expect noun(settling_rule, "km", "pl nom") == "kmlar"
}

test "a stem's last vowel counts, and a listed form still wins" {
  var grammar = wordforms.parse("{turkish}\n{settling_rule}\nword saat: noun\nstem pl: saet")
  expect grammar.form("saat", "pl nom") == "saetler"
  grammar.add_form("saat", "pl nom", "saatler")
  expect grammar.form("saat", "pl nom") == "saatler"
}

test "a last letter is compared apart from an ending" {
  expect noun("", "ateş", "sg loc")
    == "unresolved: a tie in block case for (sg loc) between [loc *<Hard>: *ta]"
      + " and [loc last<V>=<Front>: *de]"
  expect noun("", "ateş", "pl loc") == "ateşlerde"
}

test "a longer spelling, fewer alternatives or a further set is narrower" {
  (narrow, wide) = each(
    ("last<V>=te", "last<V>=e"),
    ("last<V>=e|i", "last<V>=<Front>"),
    ("last<V>=<V>", ""),
    ("last<V>=e last<Hard>=ş", "last<V>=e"),
  )

  expect noun("rule nom {narrow}: *1\nrule nom {wide}: *2", "ateş", "sg nom") == "ateş1"
}

test "terms tie if they have the same spellings, or are about different sets" {
  other = each("last<V>=e|i|ö|ü", "last<Front>=e", "last<Twin>=e")
  rules = "letters Twin: a ı o u e i ö ü\nrule nom last<V>=<Front>: *1\nrule nom {other}: *2"
  expect noun(rules, "ateş", "sg nom").starts_with("unresolved: a tie")
}

test "a last letter can lead to another cell, and is seen there too" {
  action = each("like loc", "same as loc")
  expect noun("rule nom last<V>=ö: {action}", "göz", "sg nom") == "gözde"
  expect noun("rule nom last<V>=ö: {action}", "ev", "sg nom") == "ev"
}

fn refusal(line: Str) -> Text {
  _ = wordforms.parse("{turkish}\n{line}") catch BadLine(bad) { return bad.problem.text() }
  "none"
}

test "a malformed term about a last letter is refused" {
  (term, problem) = each(
    ("last<V>=<Hard>", `"<Hard>" isn't sure to end in a letter of V`),
    ("last<Front>=e|<V>", `"<V>" isn't sure to end in a letter of Front`),
    ("last<V>=at", `"at" isn't sure to end in a letter of V`),
    ("last<V>=a|", `"" isn't sure to end in a letter of V`),
    ("last<V>=a last<V>=e", `"last<V>=e" is about the same thing as an earlier term`),
    ("last<W>=a", `unknown set "W"`),
    ("last<V>=<a", `expected a > after the < in "<a"`),
    ("last<V>=a*", "expected spellings with no * after last<V>="),
    ("last<V>", `unknown condition "last<V>"`),
  )

  expect refusal("rule {term}: *") == problem
}

test "a beginning or a name that only resembles such a term keeps its meaning" {
  expect noun("rule nom last<V>*: *1", "lastik", "sg nom") == "lastik1"
  grammar = wordforms.parse("""
    feature order: last<V>=a first
    class noun: order
    block ending
      rule last<V>=a|first: *1
      rule last<V>=a: *2
    word w: noun
    """)

  expect grammar.form("w", "last<V>=a") == "w2" and grammar.form("w", "first") == "w1"
}
