// Uses grammars that are larger than a real language's, in each way that one can be large.
import wordforms
import ./timing { timed }

fn main() {
  timed("100,000 words", many_words)
  timed("100,000 compounds of one word", many_compounds)
  timed("10,000 rules in a block", many_rules)
  timed("a tie among 2,000 rules", wide_tie)
  timed("a table of 65,536 cells", large_table)
  timed("65,535 deferrals in a row", () => long_chain("like"))
  timed("65,535 borrowings in a row", () => long_chain("same as"))
  timed("65,535 borrowings in a compound", long_chain_in_a_compound)
  timed("a circle of 65,536 deferrals", () => long_circle("like"))
  timed("a circle of 65,536 borrowings", () => long_circle("same as"))
  timed("65,535 deferrals outside a word's cells", () => long_chain("like", "zero"))
  timed("a circle of 65,536 through a word's only cell", () => long_circle("like", "zero"))
  timed("runs of five and six consonants", consonant_runs, limit: 1s)
  timed("patterns of 200 sets, divided 201 ways", divided_patterns)
  timed("a change inside a word of a million letters", long_word)
}

const nouns = "feature number: sg pl\nclass noun: number\nblock ending\nrule pl: *s\n"

fn many_words() -> Bool {
  var text = "{nouns}"
  for n in 0..100_000 { text.add("word w{n}: noun\nstem pl: v{n}\n") }
  grammar = wordforms.parse(text)
  grammar.unresolved().is_empty() and grammar.form("w99999", "pl") == "v99999s"
}

fn many_compounds() -> Bool {
  var text = "{nouns}word man: noun\n"
  for n in 0..100_000 { text.add("compound w{n}: w{n} [man]\nform sg: v{n}\n") }
  var grammar = wordforms.parse(text)
  grammar.add_form("man", "pl", "men")
  grammar.unresolved().is_empty() and grammar.form("w99999", "pl") == "w99999 men"
}

fn many_rules() -> Bool {
  var text = "{nouns}"
  for n in 0..10_000 { text.add("rule pl: *{n} -> *[{n}]\n") }
  for n in 0..1000 { text.add("word w{n}: noun\n") }
  grammar = wordforms.parse(text)
  grammar.unresolved().is_empty() and grammar.form("w987", "pl") == "w[987]"
}

fn wide_tie() -> Bool {
  var text = "{nouns}"
  for n in 0..2000 { text.add("rule sg: *{n}\n") }
  outcome = wordforms.parse("{text}word w: noun").derive("w", "sg").outcome
  outcome is :unresolved(:tie(tie)) and tie.rules.size == 2000
}

const bit_count = 16

// A counter's cells are the numbers of that many bits, and a zero has just the first of them.
fn counter(class: Str = "counter") -> Text {
  features = List.filled_by(bit_count, bit => "feature bit{bit}: off{bit} on{bit}\n").join("")
  classes = "class counter: {numbered("bit", bit_count)}\nclass zero: {numbered("off", bit_count)}"
  "{features}{classes}\nword w: {class}\nblock count\n"
}

fn numbered(name: Str, count: Size) -> Text { List.filled_by(count, n => "{name}{n}").join(" ") }

fn large_table() -> Bool {
  rows = wordforms.parse("{counter()}rule on0: *s").paradigm("w").rows
  rows.size == 65_536 and rows.count(row => row.outcome == :form("ws")) == 32_768
}

// Each cell leads to the next number, and the last has an action of its own.
fn counting(referral: Str, last_action: Str, class: Str) -> wordforms.Grammar {
  var text = "{counter(class)}rule {numbered("on", bit_count)}: {last_action}\n"
  for bit in 0..bit_count {
    text.add("rule {numbered("on", bit)} off{bit}: {referral} {numbered("off", bit)} on{bit}\n")
  }

  wordforms.parse(text)
}

fn count_up(referral: Str, last_action: Str, class: Str) -> wordforms.Derivation {
  counting(referral, last_action, class).derive("w", numbered("off", bit_count))
}

fn long_chain(referral: Str, class: Str = "counter") -> Bool {
  derivation = count_up(referral, "*s", class)
  derivation.steps.size == 65_536 and derivation.outcome == :form("ws")
}

fn long_chain_in_a_compound() -> Bool {
  part = "t".repeat(1_000_000)
  var grammar = counting("same as", "*s", "counter")
  grammar.add_compound("c", "w", part, part)
  derivation = grammar.derive("c", numbered("off", bit_count))
  derivation.steps.size == 65_537 and derivation.outcome == :form("{part}ws{part}")
}

fn long_circle(referral: Str, class: Str = "counter") -> Bool {
  derivation = count_up(referral, "{referral} {numbered("off", bit_count)}", class)
  derivation.steps.size == 65_536 and derivation.outcome == :unresolved(:circle(derivation.cell))
}

const alphabet = """
  letters V: a e i o u
  letters C: b c d f g h j k l m n p q r s t v w x y z
  letters L: a b c d e f g h i j k l m n o p q r s t u v w x y z
  """

fn with_rules(rules: Str, words: [Text]) -> wordforms.Grammar {
  var grammar = wordforms.parse("{alphabet}\n{nouns}{rules}")
  for word in words { grammar.add_word(word, ["noun"]) }
  grammar
}

fn consonant_runs() -> Bool {
  rules = "rule pl *{"<C>".repeat(6)}: *6\nrule pl *{"<C>".repeat(5)}: *5"
  grammar = with_rules(rules, ["tsktsk", "warmths"])
  grammar.form("tsktsk", "pl") == "tsktsk6" and grammar.form("warmths", "pl") == "warmths5"
}

// Any 200 letters either have a vowel somewhere or are all consonants, so the two rules tie.
fn divided_patterns() -> Bool {
  vowels = List.filled_by(200, at => "*{"<L>".repeat(at)}<V>{"<L>".repeat(199 - at)}").join("|")
  rules = "rule pl *{"<L>".repeat(200)}: *1\nrule pl {vowels}|*{"<C>".repeat(200)}: *2"
  word = "b".repeat(200)
  with_rules(rules, [word]).derive(word, "pl").outcome is :unresolved(:tie(_))
}

fn long_word() -> Bool {
  tail = "t".repeat(1_000_000)
  grammar = with_rules("rule pl: last<V>=<V> -> <V><V>", ["{tail}a{tail}"])
  grammar.form("{tail}a{tail}", "pl") == "{tail}aa{tail}"
}
