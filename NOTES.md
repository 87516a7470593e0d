# Notes

## Open questions
- SPEC.md gives no notation, so this program has its own, in plain text. README.md describes it.
- Is dividing a word differently a disagreement in itself? For now it's listed, but not counted.
- If one annotator divides a word and attaches both parts elsewhere (`do` and `n't`, each to the
  verb), the other couldn't have drawn both arcs. For now the extra arc is a disagreement, since
  hiding it seemed worse than showing it. But if both arcs have the label of the other's one, as
  with `? !` against `?!`, both are agreed.
- Should a division that changes the letters (`du` against `de le`) be compared? For now it's
  refused as a different sentence, since matching those words would be a guess. So is a division
  inside a Hangul syllable (`간다` against `가 ㄴ다`).
- Do two labels differ if only one has a joiner? For now they do where it follows a letter that
  isn't ASCII, since it changes how a script such as Persian looks. Elsewhere it's dropped.
- Should a `#` line right below a row of stems be refused? For now it's a comment, even if it was
  meant as words. Nearly always the drawing is then refused, but if its last two rows are just stems,
  the lower is read as the words. A gloss below a real word `v` or `|` looks the same.
- Should a label be refused for one symbol at the end of its bar? For now `+=obj=+` has the label
  `=obj=`, since `=DAT` and `adj.` are real labels.

## Rules that must always hold
1. In an accepted sentence, every word but the root has exactly one parent, and there are no cycles.
2. Every arc that I drew is in the table, between the words that I drew it between. Arcs that cross,
   or continue onto a later line, never exchange their ends.
3. The same relationships, drawn at other heights or line widths, are never a disagreement.
4. A real disagreement is never hidden, even where we divided the words differently.
5. The redrawing shows every disputed arc and no other, in as few rows as possible.
6. A drawing that can't be traced is refused with its line and column, and is never guessed at.

## Other rules
- A run stops at the first refusal, and then prints nothing on standard output.
- A refusal's column counts columns on the screen, from 1. A file that isn't UTF-8 is refused whole,
  with no line or column.
- Every arc needs a label. It may have single spaces and hyphens inside it, but no `+ | [ ]`.
- A label can't start or end with what looks like more of its bar: any other dash or box character,
  or a symbol that's repeated up to the bar's end. So `+==obj==+` is refused, but not `+-obj??-+`.
- A label that's repeated on several parts of one arc has to be the same on each.
- A tag can be used again once its arc has been picked up, even on the same line.
- Rounded corners, en and em dashes, and `V ▾ ↓` are read too. Branches such as `┬` are refused.
- A stem over a space belongs to a word only if the stems that it touches stand on just that word.
- Case matters in words and labels. How an accent was typed doesn't.
- Invisible characters take no column, don't divide words and aren't letters in a comparison.
  They don't change a bar, a stem, an arrowhead, a comment or a divider. A soft hyphen does take a
  column, as in a terminal. Control characters are refused.
- Columns follow the order of the file, so a right-to-left script is read in its logical order.
- A lone `===` has to be indented to be read as a word.
- Where either of us has a word of only underscores, both need the same number of underscores
  between the letters on each side of it.
- Where a root mark's stem first shows, it can be a `+` only between two dashes. Elsewhere that `+`
  could be a corner, so the drawing is refused.
- The table gives the root the head 0 and the label `root`.
- A disputed root is listed but not drawn, as it isn't an arc and would cost a row.
- Two arcs that differ only in their labels are redrawn as one, with both labels.
- A redrawing has the whole sentence. It's wider than `--width` only where one word, with its stems,
  label and tags, needs more. Tables aren't wrapped.
- Fewer rows win over looks, so where arcs cross, a shorter one may be redrawn above a longer one,
  and a stem may pass behind a label.
- In a redrawing, stems are centered on their word, and a label is on the line with its arrowhead.
  Words are spread out only to make room for stems, labels and tags.
