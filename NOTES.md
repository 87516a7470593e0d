# Notes

## Open questions
- SPEC.md gives no notation, so this program has its own, in plain text. README.md describes it.
- Is dividing a word differently a disagreement in itself? For now it's listed, but not counted.
- If one annotator divides a word and attaches both parts elsewhere (`do` and `n't`, each to the
  verb), the other couldn't have drawn both arcs. For now the extra arc is a disagreement, since
  hiding it seemed worse than showing it.
- Should a division that changes the letters (`du` against `de le`) be compared? For now it's
  refused as a different sentence, since matching those words would be a guess.

## Rules that must always hold
1. In an accepted sentence, every word but the root has exactly one parent, and there are no cycles.
2. Every arc that I drew is in the table, between the words that I drew it between. Arcs that cross,
   or continue onto a later line, never exchange their ends.
3. The same relationships, drawn at other heights or line widths, are never a disagreement.
4. A real disagreement is never hidden, even where we divided the words differently.
5. The redrawing shows every disputed arc and no other, in as few rows as possible.
6. A drawing that can't be traced is refused with its line and column, and is never guessed at.
