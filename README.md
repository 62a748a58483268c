# wordforms
This Stet package gives a word its right form for features such as number, case and tense, so that a program which generates text can write "cities'" or "mice". It knows no language by itself. You describe one in a *grammar*, which has features, classes of words, the words themselves, and ordered blocks of rules.

A word passes through the blocks in order, and in each block the narrowest rule that matches applies. An irregular form that you list beats all the rules. If no matching rule is the narrowest, you're told of the tie, and never given a guess.

Start with the example below, and then see [how to write a grammar](#writing-a-grammar), [what's refused](#whats-refused) and [the traps](#traps). The last sections say [what's proved](#whats-proved), [what's only tested](#whats-only-tested) and [how long things take](#time-and-memory).

## Getting a form and a table
Add the package to your project with `stet add PATH/TO/THIS/FOLDER local/wordforms`. This program then reads a small grammar of English nouns, and prints one form, the steps that led to another, and a whole table. Put it in src/main.stet, and run it with `stet run src/main.stet`.

```stet
import local/wordforms

const english = """
  feature number: sg pl
  feature case: plain gen
  class noun: number case
  class mutating is noun

  block number
    rule pl: *s
    rule pl: *y -> *ies
    rule pl *ay|*ey|*oy: *s
    rule mutating pl: *

  block case
    rule gen: *'s
    rule pl gen *s: *'

  word city: noun
  word mouse: mutating
    stem pl: mice
  word ox: noun
    form pl plain: oxen
    form pl gen: oxen's
  """

fn main() {
  var grammar = wordforms.parse(english)
  grammar.add_word("day", ["noun"])

  Console.print(grammar.form("day", "pl plain"))
  Console.print("{grammar.derive("city", "pl gen")}")
  Console.print("{grammar.paradigm("mouse")}")
}
```
```text
days
city (pl gen): cities'
  block number [pl: *y -> *ies] gives cities
  block case [pl gen *s: *'] gives cities'
sg plain  mouse
sg gen    mouse's
pl plain  mice
pl gen    mice's
```

A *cell* is one combination of feature values, such as `"pl gen"`, in any order. A request has to name one of the word's cells in full, so one with a feature too few or too many is refused.

| Call | Returns |
|-|-|
| `form(word, cell)` | The form. It fails with an `Obstacle` rather than guess. |
| `derive(word, cell)` | A `Derivation`, with its `steps` and an `outcome` that's a form or an `Obstacle`. |
| `paradigm(word)` | The whole table, whose `rows` are the derivations of all the word's cells. |
| `unresolved()` | Every derivation, of any word, that has an obstacle. A paradigm has this call too. |
| `has_word(word)` | Whether the word has been added. |

An `Obstacle` says why a cell has no form. A derivation stops at its first one, even if a later block would have borrowed the form. There are three kinds:
- A `:tie` names rules that match, of which none is the narrowest.
- A `:circle` means that rules lead to each other.
- A `:missing_cell` is a combination that the word lacks, where a `same as` leads, or where a `like` leads and finds no rule.

For a larger example, demo/ declines Latin nouns, with borrowed forms and a tie. Build it with `stet build demo/main.stet -o tmp/demo`, and run tmp/demo.

## Writing a grammar
Write a grammar as text for `parse`, or start from `Grammar()` and make the calls, or mix the two. Define each name before you use it. Indentation doesn't matter, and a `#` at the start of a line or after a space begins a comment.

| Line | Call | Meaning |
|-|-|-|
| `feature number: sg pl` | `add_feature` | A feature and its values. No two features, values or classes share a name. |
| `letters V: a e i o u` | `add_letters` | A set of letters, which a rule writes as `<V>`. Its name has no `<`, `>` or `=`, and may also be that of a feature, value or class. |
| `class verb: present\|past person, participle` | `add_class` | A class and its cells: here each person of two tenses, and one participle. |
| `class strong is verb` | `add_class` | A subclass of one or more parents. It has their cells, and may add more after a colon. |
| `block ending` | `add_block` | A block. Blocks apply in order, each to the form that the last one left. |
| `rule CONDITIONS: ACTION` | `add_rule` | A rule of the block above. |
| `word sing: strong` | `add_word` | A word and its classes. Its name is its default stem. |
| `stem past: sang` | `add_stem` | Another stem of the word above, for the cells with those values. The blocks still apply. |
| `form participle: sung` | `add_form` | A finished irregular form, for the cells with those values. No rule applies to it. |
| `compound outsing: out[sing]` | `add_compound` | A word that's built on the one in brackets, and inflects as that does. |

All of a rule's conditions have to hold. A rule with none matches everything.

| Condition | Holds if |
|-|-|
| `strong` | the word is in that class, or in a subclass of it |
| `pl`, `nom\|acc` | the cell has that value, or one of those |
| `*y`, `*s\|*x` | the form so far ends that way |
| `a*`, `a*\|e*` | the form so far begins that way |
| `*<C>y`, `<V>*\|h*` | the same, where each set stands for any one of its letters |
| `last<V>=e\|i`, `last<V>=<Front>` | the form so far, cut off after its last letter from V, ends that way. It doesn't hold if there's no such letter |

| Action | In a call | Meaning |
|-|-|-|
| `*s`, `more *`, `ge*t` | `:change(Change { prefix: "ge", suffix: "t" })` | Adds an ending, a beginning or both. |
| `*y -> *ies`, `ki* -> vi*` | `:change(Change { remove: :ending("y"), suffix: "ies" })` | Alters one end. What it removes counts as a condition. |
| `*<C> -> *<C><C>ed` | `:change_with_sets(Change { remove: :ending("<C>"), suffix: "<C><C>ed" })` | A set on the left removes whichever of its letters is there. On the right it's that same letter, so it has to be on the left exactly once. |
| `last<V>=au -> äu`, `last<V>=e ->` | `:change_inside(InnerChange { set: "V", remove: "au", insert: "äu" })` | Replaces the spelling that ends at the last letter from V. Both sides may hold sets, and the left counts as a condition. |
| `*` | `:change(Change {})` | Changes nothing, and so keeps wider rules from applying. |
| `like dat` | `:like("dat")` | Does what this block would do with those values instead, even if the word has no such cell. |
| `same as participle -person` | `:same_as("participle -person")` | Takes that cell's whole form, even a listed one. The word has to have the cell. Here or after `like`, `-person` drops a feature. |

## Which rule wins
One rule is *narrower* than another if it asks for all that the other does, and more: a further condition, a subclass, fewer alternatives, or a longer ending or beginning. The winner has to be narrower than every other rule that matches. Conditions aren't counted, so `neuter pl` ties with `third pl acc`. To settle that, add a rule for `third neuter pl acc`. If no rule matches in one of the word's cells, the block does nothing. A word's stems compete in the same way, and so do its listed forms.

A set counts as all its alternatives spelled out, so `*<V>y` ties with `*ay|*ey|*iy|*oy|*uy`. `last` terms about the same set are compared as endings are. They're compared apart from endings and from terms about other sets, so `*<Hard>` ties with `last<V>=<Front>`.

Spellings are compared exactly, so use one letter case and one Unicode normal form throughout.

## Compounds
A compound follows its *base*, the word that it's built on:

```stet
import local/wordforms

const verbs = """
  feature vform: base past pp
  class verb: vform

  block share
    rule pp: same as past
  block ending
    rule past: *ed

  word take: verb
    form past: took
    form pp: taken
  word log: verb
    stem past: logg
  word fly: verb
    form past: flew

  compound undertake: under[take]
  compound fly out: [fly] out
    form past: flied out
  """

fn main() {
  var grammar = wordforms.parse(verbs)
  grammar.add_compound("log in", "log", before: "", after: " in")

  Console.print("{grammar.paradigm("undertake")}")
  Console.print("{grammar.derive("log in", "past")}")
  Console.print("{grammar.derive("fly out", "pp")}")
}
```
```text
base  undertake
past  undertook
pp    undertaken
log in (past): logged in
  stems [past: logg] gives logg
  block ending [past: *ed] gives logged
  compound [[log] in] gives logged in
fly out (pp): flied out
  block share [pp: same as past] borrows from (past)
  listed forms [past: flied out] gives flied out
```

The brackets hold the exact name of a word that's already added, and isn't a compound. The letters before and after them are literal, with their inner blanks, and either part may be empty. A call takes any name and parts.

A compound has its base's classes and cells. Stems and rules see only the base's letters, and the two parts go around the finished form, so `auf[machen]` can give aufgemacht. It follows the stems and forms that its base gets later too, and can't have a stem of its own.

Where it parts from its base, list the whole form. A compound's own forms compete among themselves, and come before its base's, even narrower ones. They get nothing around them, and a cell that borrows from one gets it as it is.

## Kinds of letters
English doubles a consonant, Turkish picks an ending by the last vowel, and German changes that vowel:

```stet
import local/wordforms

const doubling = """
  letters V: a e i o u
  letters C: b c d f g h j k l m n p q r s t v w x y z
  letters D: b d g l m n p r t
  feature tense: present past
  class verb: tense

  block ending
    rule past: *ed
    rule past *<C><V><C>: *<D> -> *<D><D>ed

  word stop: verb
  word fix: verb
  """

const harmony = """
  letters V: a ı o u e i ö ü
  letters Front: e i ö ü
  feature number: sg pl
  class noun: number

  block number
    rule pl: *lar
    rule pl last<V>=<Front>: *ler

  word ev: noun
  word kitap: noun
  """

const umlaut = """
  letters U: a o u
  feature number: sg pl
  class noun: number

  block stem
    rule pl: last<U>=a -> ä
    rule pl: last<U>=o -> ö
    rule pl: last<U>=u -> ü
    rule pl: last<U>=au -> äu

  block ending
    rule pl: *e

  word Baum: noun
  """

fn main() {
  english = wordforms.parse(doubling)
  Console.print("{english.form("stop", "past")} {english.form("fix", "past")}")

  turkish = wordforms.parse(harmony)
  Console.print("{turkish.form("ev", "pl")} {turkish.form("kitap", "pl")}")

  Console.print("{wordforms.parse(umlaut).derive("Baum", "pl")}")
}
```
```text
stopped fixed
evler kitaplar
Baum (pl): Bäume
  block stem [pl: last<U>=au -> äu] gives Bäum
  block ending [pl: *e] gives Bäume
```

**A letter is one Unicode code point.** So `ch` is two letters, and can't be in a set. `ä` is one letter if it's precomposed, as in NFC, and two if it's `a` and a combining mark. Stems and listed forms are always literal.

What a rule removes counts as one of its conditions, so the doubling rule above asks for `*<C><V><D>`. Terms about different places aren't checked against each other, so `rule *a: last<V>=e -> i` loads, and never matches. A change inside a word is its block's one change, so the ending above takes another block.

## Taking the rules of a cell that a word lacks
A Latin deponent verb has only active cells, and takes the passive endings:

```stet
import local/wordforms

const latin = """
  feature voice: active passive
  feature person: p1 p2 p3
  class deponent: active person

  block ending
    rule passive p1: *a -> *or
    rule passive p2: *ris
    rule passive p3: *tur
    rule deponent active: like passive

  word horta: deponent
  """

fn main() { Console.print("{wordforms.parse(latin).paradigm("horta")}") }
```
```text
active p1  hortor
active p2  hortaris
active p3  hortatur
```

The block's rules compete in `passive p1` as they would in any cell, with the word's own classes and its form so far. The winner may change the form, defer again or borrow. If no rule matches there, it's a missing cell, so write `rule passive: *` if you mean no change. Later blocks go on with `active p1`, and the word gains no cell.

## What's refused
A mistake in a call, such as an unknown word or cell, fails with a `Problem`. `parse` fails with a `BadLine`, which adds the line's number. The refusals below catch slips that would otherwise give you a wrong word.

### In a change that's written as text
- A change can't hold a `|`, as `*f|fe -> *ves` does. Write a rule for each spelling.
- It can't hold a `→`, or a `>` that neither closes a set nor is part of its one `->`. So `*y => ies` is refused.
- It can't have a `-` directly before its `->`, as `*y --> *ies` does. To remove a hyphen, leave a blank there, as in `*- -> *x`.
- It can't begin with `like` or `same as` and then a blank, as `same as sg *s` does.
- In a change inside a word, neither spelling can begin like `last<V>=` again, for any set, as in `last<V>=<V> -> last<V>=i`.

If those signs are letters of your words, use `add_rule` with `:change`, which takes any spelling.

### In a line's colons and brackets
- A condition can't hold a colon, and a rule that two colons could divide, such as `rule pl *a:: *t`, is refused. If you mean the first colon, put a space before it.
- A compound's line can't have a second colon before its `[`, as `compound 16:9 screen: 16:9 [screen]` does. If you mean the first, put a space before it, as in `compound wide screen : 16:9 [screen]`.
- A compound's line needs exactly one `[` and one later `]` after its colon.

### In a rule, whether it's a line or a call
- A `<` has to begin a set, in the conditions and in every change but a call's `:change`.
- Each of a rule's alternatives has to be able to have what the rule removes from that place, so `rule *x: *y -> *ies` is refused. If only some of a set's letters can, the rule asks for just those.
- A rule may have one `last<V>=` term for each set, and each spelling in it has to be sure to end in a letter of V.
- Write `last<V>=` once for all its spellings, as in `last<V>=e|i`. An alternative that itself begins that way, for any set, is refused, as in `last<V>=e|last<V>=i`.

## Traps
These all load without a warning, and may not do what you expect.

- **A comma after an ending is a letter, and so is a no-break space.** `rule pl *x, noun: *es` asks for words that end in "x,", and so misses box. A `#` after a no-break space begins no comment.
- **A stray colon or `#` changes a listed form.** `form: pl: oxen` lists "pl: oxen" for every cell. `form pl: #1` lists an empty form, since the rest is a comment.
- **A capital is another letter.** The umlaut example above misses Arzt, and gives "Arzte", because its set has no A.
- **`like` ignores the other cell's stem and listed form.** Under `rule past: *ed` and `rule pp: like past`, go has the `pp` "goed", even with `form past: went`. Use `same as` to take the whole form.
- **A compound's own past doesn't reach a `pp` that its base lists.** The base's listed form beats a rule that borrows. If fly listed flown in the example above, fly out would have the `pp` "flown out", so you would list its `pp` too.
- **A class with many phrases of cells is slow to load.** With 800 phrases, 20,000 words take most of a minute. Use features and `|` to give the same cells in a few phrases.
- **A short grammar can take gigabytes,** so don't load one from a stranger. One of 44 lines took 2.2 GB to give its only form.

## What's proved
These hold for every grammar. Reading your lines and phrases is only tested, so they hold for the grammar as it was read. Nothing is proved about how long a call takes.

- **Listed forms.** If you ask for a cell that has a listed form, you get the narrowest such form, whatever the rules say. The only thing that can stop it is a tie among the listed forms. A compound that lists none there gets its base's, with its two parts around it.
- **One rule from each block.** A derivation has at most one respelling step from each block. Each such step is what that block's winner makes of the form so far. Redoing the steps gives the form that's returned, if you start from the word's name, or for a compound from its base's name.
- **Winners and ties.** A winner matches, and is narrower than every other match. If some rules match and none is the narrowest, there's a tie, and only then. It names just the matches that no other is narrower than, and you get no form.
- **Narrowness.** A rule is narrower than another exactly when the other allows all that it does, and more. Classes, values, beginnings, endings and each set's `last` terms are compared separately.
- **Sets.** Two conditions that differ only in how far their sets are spelled out match the same forms, and compare alike with every other rule.
- **Changes.** A change leaves every letter outside what it removes as it was, and in order. A rule matches only those forms that its conditions allow and that have what it removes.
- **Order.** Adding the same rules, stems and listed forms to a grammar in any order gives every cell of every word the same form, or the same obstacle.
- **Deferring.** After a `like`, a block does just what it would for the other combination, whether or not the word has it. A chain of `like`s gives a missing cell exactly when it ends outside the word's cells and no rule matches there. A circle is reported wherever it runs.
- **Borrowing.** A cell that gets as far as a `same as` has exactly its source's form, and lacks one only if the source does. An obstacle among its stems or in an earlier block stops it first. A circle is reported, and so is a cell that the word lacks.
- **Compounds.** A compound has its base's classes and cells. If it lists no forms, each cell has the base's form with the two parts around it, or the base's obstacle. If it lists some, its other cells still do that, except that one which borrows gets the compound's own form of the source. Adding a compound, or a form to one, changes no derivation of any other word.
- **A compound's last step.** A derivation that gives a form ends with the compound's own listed form, or else with its only `compound` step.
- **Requests.** `form`, `derive`, `paradigm` and `unresolved` always end, never panic while memory lasts, and agree on each cell's form or obstacle. If you ask for one of a word's cells, `derive` never fails, and `form` fails only with that cell's obstacle. A table has each of the word's cells once, and `unresolved` misses no obstacle.
- **Inheritance.** A class has just its parents' ancestry and cells, besides its own, and a word has just those of its classes. Adding a class changes the meaning of no other name.
- **Additions.** Adding a rule, a stem, a listed form or a compound stores it, and changes nothing else. An addition that's refused changes nothing.

src/meaning.stet says what a grammar means, and each form and obstacle is proved to be the one that it gives.

## What's only tested
- Reading a grammar is only tested. That covers `parse`, `add_feature`, `add_letters`, what a phrase or a spelling with sets names, which removed letter a set on the right stands for, and which definitions are accepted.
- So are a derivation's `deferred` and `borrowed` steps, and that its steps stay the same when rules are reordered.
- So are the order of the rows that are returned, the label of a rule or a `compound` step, and how everything is printed.

Besides examples, random grammars with compounds are compared with a slow, separate model, step by step, and are shuffled to see that whole derivations stay the same. Random rules with sets are compared with a model that spells them out. Random rules and compounds, some of them mistyped, are read as text and compared with their calls, and random families of classes are checked for their cells and rules.

## Time and memory
These times are measured, and not proved. They're for a program that's made by `stet build`.

Each of these takes about a second or less, and test/large.stet or test/rivals.stet tries it:
- A grammar may have 100,000 words, as many compounds, or 10,000 rules in a block.
- A table may have 65,536 cells, and a circle may be as long, inside a word's cells or outside them.
- Large rules may compete, as two sets of some 11,000 letters do for 50,000 nouns, or as a rule with 5,000 exceptions does for those 5,000 words. test/rivals.stet puts a time limit on such rules, whether they're written as sets, as lists or as both.

Every rule is tested for each form, so time grows with the number of rules. The rules that match are compared afresh each time, and a set of thousands of letters adds about a microsecond to that.

These are slow:
- **Loading a very large block** takes time that grows with the square of its rules, and is about 5 s for 40,000. The same goes for one word's listed forms, and for one class's phrases of cells, which are compared again for each word.
- **A chain of `like`s** takes time and memory for each combination that it visits. Rules that are written to count can visit them all, however few cells the word has. Four million took 20 s and 10 GB.
- **A long list** takes time for each of its alternatives, in each form. Where a list of 5,000 competes with another large rule, that's up to half a millisecond a form. A set in its place is quicker.
- **A spelling with several sets** is split into pieces if the other rule's alternatives divide two or more of its sets, and have all their letters between them. With sets of 11,172 letters, a few pieces take half a millisecond a form. If a list spells it out in full, the time grows with the square of the list: `*<L><L>` against its 676 spellings takes 20 ms a form, and `*<L><L><L>` against its 17,576 takes 17 s. test/large.stet tries a pattern of 200 sets against 201 alternatives, at about 2 s.
- **Many alternatives with sets** each take a pass through the other rule, unless one alternative there covers them. 1,000 of them against their 5,000 spellings take half a second a form.
- **Alternatives that overlap** in many independent ways can double the time with each one that's added.
