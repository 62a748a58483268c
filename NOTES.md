# Notes

## Open questions about the spec
None.

## Rules that must always hold
1. An irregular form that I list always beats the general rules.
2. At most one rule from each block changes my word. A rule that defers changes no spelling, so the rule that it leads to is the one.
3. The rule that applies matches, and is narrower than every other rule of its block that matches.
4. If rules match and none is the narrowest, I'm told of the tie, and never given a guess. That holds even if they spell alike or have the same conditions, so `form pl: sheep` and `form gen: sheep` leave `pl gen` without a form.
5. Reordering the rules inside a block never changes a word.
6. A borrowed form is exactly the form of the cell that it's borrowed from.
7. A circle of rules that defer or borrow is reported, wherever it runs, and never hangs my program. It's named by the first combination that comes up twice, which needn't be a cell of my word. A rule that defers and also wins where it leads is a circle too, so a deponent needs `rule deponent active: like passive`, and not `rule deponent: like passive`.
8. A `like` that leads outside my word's cells and finds no rule is reported. So is a `same as` that leads outside them.
9. A condition with sets matches, wins and ties exactly as its alternatives would if I spelled them out.
10. A change leaves every letter outside what it removes as it was, and in order.
11. Adding a compound, or a form to one, changes no other word.
12. A rule that I add after asking for forms competes just as if it had been there from the start.

## Other rules
### Winners and derivations
- Narrowness goes by the conditions as written, and not by which words exist, so adding a word never changes another. Neither a class nor a feature outranks the other: `neuter` ties with `noun pl`, and `past` ties with `verb`, even if only verbs have a past.
- A rule, stem or listed form that's written twice, letter for letter, counts once.
- After a `like`, a further `like` or `same as` starts from the combination that it led to.
- A borrowed form's derivation leaves out the stem and blocks that came before the borrowing.
- A printed table shows a control character as U+FFFD, and leaves out direction marks. Its `rows` have the exact forms.

### Words and compounds
- Two words or two blocks can't share a name, and a compound counts as a word. Give homonyms different names, and each a `stem:` with no values.
- A word needs at least one cell. `class adverb:` gives one cell with no features, which is asked for by `""`. Such a bare colon is refused on a class whose parents inflect, as in `class strong is verb:`.
- A stem or a listed form may name only feature values, and is refused if it fits none of the word's cells. Its spelling may be empty.
- A tie among a compound's own forms is its obstacle, even if its base has a form there. A tie among the base's is none where the compound lists a form.
- A compound's name can't be empty, even in a call. Both its parts can, and it still gets its `compound` step.

### Reading
- A `letters` line doesn't end the block or the word above it, so a set can stand beside the rules that use it.
- A rule is refused if it has two terms about one feature or one end of the word.
- A set may hold the notation's own signs, so to ask for a `<`, put it in one.
- A set's name is no part of an arrow or a slip, so `*<V-> -> *` removes a letter of the set `V-`.
- A tab counts as the space that marks a line's first colon. Any run of blanks may part `same` from `as`, so `same  as sg *s` is refused as `same as sg *s` is.
- In a `compound` line, a colon with a blank before it ends the name, so a name with a colon needs a call. Blanks inside the brackets are part of the base's name.
- `last<V>=` names a place, and is no part of a spelling:
  - A term or an action that begins that way is about a last letter, and is refused if it has a `*`. But a value or a class that's named so keeps its meaning, and in a call's `InnerChange` a spelling that begins that way is read as letters and a set.
  - Its `<V>` doesn't count as a set on the left of the arrow, so `last<V>=<V> -> <V><V>` loads, and `last<V>=a -> <V>` is refused. Blanks around either spelling are left out, so `last<V>= a -> e` is `last<V>=a -> e`.
  - A form may have no such place, so `last<V>=<V>` is narrower than no term. Two sets with the same letters and different names give different places.
