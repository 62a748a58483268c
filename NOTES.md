# Notes

## Open questions about the spec
- **Does a rule that defers take the other cell's whole form, or only its rule in that block?** The spec can be read both ways, so there are both: `same as` borrows the finished form, and `like` takes just this block's rule.
- **Does a condition on the class outrank one on the features?** We say no. One rule is narrower than another only if it asks for all that the other does, and more. So `neuter` against `noun pl` is a tie.
- **Is it a tie if the two winners would spell the same word, or have the same conditions?** We say yes to both, since neither is narrower.

## Rules that must always hold
1. An irregular form that I list always beats the general rules.
2. At most one rule from each block changes my word.
3. The rule that applies matches, and is narrower than every other rule of its block that matches.
4. If rules match and none is the narrowest, I'm told of the tie, and never given a guess.
5. Reordering the rules inside a block never changes a word.
6. A borrowed form is exactly the form of the cell that it's borrowed from.
7. Rules that defer in a circle, or to a cell that the word lacks, are reported, and never hang my program.
