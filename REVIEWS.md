# Reviews

## 2027-01-08, of 19eb94c
I installed the package in a separate caller, and timed that as `stet build` makes it. I tried:
- 6,000 random grammars against a new model, written for this review. They mixed sets, changes inside a word, subclasses, `like`, `same as`, stems, listed forms and compounds. All 215,856 cells had the model's form, or its kind of obstacle.
- About 40 grammars by hand, with colons, `#`, mistyped arrows, odd blanks and line ends, empty spellings, non-Latin text, and circles through a compound.
- Large grammars: 300,000 compounds, 5,000 classes, 40,000 rules, long lists of alternatives, and large sets.

I found three bugs. Two are about time, and one is a misread line.

### Bug 1: a rule with many alternatives takes minutes
The input lists 5,000 exceptions in one rule, and has those 5,000 words, w0000 to w4999:
```text
feature n: sg pl
class noun: n
block b
rule pl: *s
rule pl *w0000|*w0001|…|*w4999: *en
word w0000: noun
…
```
`unresolved()` should take seconds. With a rule of its own for each exception, the same words take 1.8 s. README.md warns only of alternatives that overlap, and these don't.

It took **463 s**, or about 90 ms for each plural. With 1,000 exceptions and words it took 3.9 s, and with 2,000 it took 31 s. The answer was right.

### Bug 2: a Korean word list takes minutes if two rules have large sets
`Any` is the 11,172 syllables from U+AC00, and `Closed` is all but every 28th, as in test/large.stet. There are 50,000 nouns of two syllables: each of the first 5 syllables before each of the first 10,000.
```text
letters Any: 가 각 …
letters Closed: 각 갂 …
feature case: top nom acc com
class noun: case
block b
rule top *<Any>: *는
rule top *<Closed>: *은
```
The other cases have the same pair of rules, with 가 and 이, 를 and 을, and 와 and 과.

`unresolved()` should take seconds. With `*<Any>` left out of the four rules, which changes no form of these words, it takes 0.3 s.

It took **379 s**, or about 2 ms for each form. The answer was right. README.md does give that rate, as 2 s for 1,000 words, but an ordinary dictionary is this large.

### Bug 3: a compound with a colon in its name loads as another word
```text
feature n: sg pl
class noun: n
block b
rule pl: *s
word screen: noun
compound 16:9 screen: 16:9 [screen]
```
Line 6 should be refused, or else add "16:9 screen". README.md says, where it speaks of rules, that a line that two colons could divide is refused. `word 16:9 screen: noun` is refused too.

It loads without a warning, and `unresolved()` is empty. "16:9 screen" is an unknown word, and there's a new word "16", whose plural is "9 screen: 16:9 screens". The Finnish `compound EU:n jäsen: EU:n [jäsen]` likewise adds a word "EU". Note that tests/compounds.tests expects a colon to load in the part before the brackets, so the owner may prefer to have this documented.

### For the owner to decide
Each of these follows README.md or NOTES.md, but could give a user a wrong word without a warning.
- **A long arrow.** `rule pl: *y --> *ies` loads as a rule that removes the ending "y -". Beside `rule pl: *s`, city gives "citys". `=>`, `→` and `->>` are refused.
- **A spelling that begins with `#`.** `form pl: #1 hits` and `form pl: # todo` both list an empty form, which beats the rules.
- **A no-break space,** as pasted from a web page, is a letter. With one before the `#`, `rule pl: *s # plural` gives "cats # plural".
- **Mixed normal forms.** Under `rule pl: last<U>=u -> ü`, a Tür that's spelled with a combining mark gets a second umlaut. The precomposed Tür, which looks the same, is left alone.
- **A compound's own past doesn't reach its `pp` if the base lists one.** With flew and flown listed for fly, `form past: flied out` leaves the `pp` as "flown out", even under `rule pp: same as past`. README.md's example lists no `pp` for fly, and so shows only the other outcome.

The two other limits on time that I tried are as README.md says. 40,000 rules load in 7.5 s. Alternatives that are written to overlap took 4 s for one form with 18 of them, and over 100 s with 22.

## 2027-01-08, of 404dc10
The code hasn't changed since the review above, so I looked where that one didn't, again from a separate caller. I tried:
- About 80 small grammars, with stray commas and colons, rule notation in stems and forms, keywords as names, and joiners and empty forms in printed tables.
- The same rule added by a line and by each kind of call, a copy of a grammar that then changes, eight tasks that use one grammar at once, and the demo.
- One condition written as a set, as alternatives and as separate rules, to compare answers and times.
- A million words, 10,000 blocks, 10,000 values of one feature, 800,000 listed forms, two million ties, and long lists of cells.

I found one new bug, which is about time.

### Bug 4: one form takes seconds if a large set competes with a list of endings
The Korean instrumental is 으로 after a closed syllable, but 로 after one that ends in ㄹ. `Closed` is as in bug 2. The last rule lists the 399 syllables that end in ㄹ, which are every 28th from U+AC08. There are 100 nouns: each of the first 100 syllables from U+AC00, before 울.
```text
feature case: nom ins
class noun: case
letters Closed: 각 갂 …
block b
rule ins: *로
rule ins *<Closed>: *으로
rule ins *갈|*갤|…|*힐: *로
word 가울: noun
…
```
`unresolved()` should take well under a second. It takes 0.05 s with the 399 syllables in a set, and 0.02 s with a rule for each. README.md warns only of alternatives that overlap each other, and these don't.

It took **273 s** for the 100 words. One call of `derive` for 서울 took **2.3 s**, and gave the right form, 서울로.

This input is much smaller than those of bugs 1 and 2, and neither rule is slow alone: without the `*<Closed>` rule it takes 0.05 s. So a fix for those bugs should be tried on this one too.

### For the owner to decide
README.md or NOTES.md allows each of these, but they could hurt a user. The first four give a wrong word without a warning.
- **A comma after an ending** is one of its letters. Beside `rule pl: *s`, `rule pl *x, noun: *es` loads and box gives "boxs". A comma after a value, as in `rule pl, *x: *es`, is refused.
- **A colon after `form` or `stem`.** `form: pl: oxen` makes every cell of ox "pl: oxen", even the singular. The same slip in a rule, `rule: pl: *s`, is refused.
- **A capital vowel.** README.md's umlaut grammar capitalizes Baum, though it says further on to use one letter case. Add `word Arzt: noun` to it, and the plural is "Arzte", not Ärzte.
- **`like` ignores the other cell's stem and listed form.** Under `rule past: *ed` and `rule pp: like past`, log with `stem past: logg` has the `pp` "loged", and go with `form past: went` has "goed".
- **A class that lists its cells one by one** is slow to load. With 800 phrases, 20,000 words took 36 s. The same words load in 6 ms if one phrase gives their cells. README.md names this cost, but gives no time for it.

A chain of `like`s that counts is as README.md says: a grammar of 44 lines took 4 s and 2.2 GB for its one cell. So a program shouldn't load grammars from strangers.
