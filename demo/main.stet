// Declines some Latin nouns, and then adds a kind of noun whose rules lead to a tie.
import wordforms { Change }

const latin: Str = embed "latin.grammar"

fn main() {
  var grammar = wordforms.parse(latin)
  Console.print("One form\n{grammar.form("fīlius", "sg voc")}")
  Console.print("\nA table\n{grammar.paradigm("rēx")}")

  Console.print("\nDerivations")
  Console.print("{grammar.derive("rosa", "pl abl")}")
  Console.print("{grammar.derive("dea", "pl abl")}")
  Console.print("{grammar.derive("bellum", "pl nom")}")

  grammar.add_word("nōmen", ["third", "neuter"])
  grammar.add_stem("nōmen", "", "nōmin")
  grammar.add_form("nōmen", "sg acc", "nōmen")
  grammar.add_rule("ending", "neuter pl acc", :change(Change { suffix: "a" }))
  Console.print("\nA tie, which leaves {grammar.unresolved().size} cells without a form")
  Console.print("{grammar.derive("nōmen", "pl acc")}")

  grammar.add_rule("ending", "third neuter pl acc", :change(Change { suffix: "a" }))
  Console.print("\nA rule that's narrower than both settles it")
  Console.print("{grammar.derive("nōmen", "pl acc")}")
}
