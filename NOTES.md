# Notes

## Rules that must always hold
These hold apart from the [known limits](README.md#known-limits).

1. In an accepted sentence, every word but the root has exactly one parent, and there are no cycles.
2. Every arc that I drew is in the table, between the words that I drew it between. Arcs that cross,
   or continue onto a later line, never exchange their ends.
3. The same relationships, drawn at other heights or line widths, are never a disagreement.
4. A real disagreement is never hidden, even where we divided the words differently.
5. The redrawing shows every disputed arc and no other, in as few rows as possible.
6. A drawing that can't be traced is refused with its line and column, and is never guessed at.
7. Whatever `draw` or `conllu` prints reads back as the same sentences, with the same words, heads,
   labels and comments, at any width and in either style.
8. A list is accepted only if each sentence is one tree. A tree gives the same table, disagreements
   and drawing whether it came from a list or a drawing.
9. A sheet that's known for a list gives just the words, heads and labels that were in its cells,
   whether it quotes every cell or only those that need it. A comment whose first cell is quoted
   gives just its cells too.
10. Quotes mean nothing special in a drawing, and never cause one to be read as a list.
11. No sentence or word of my file vanishes without a refusal, except on a line that README.md calls
    a comment or skipped.

## Other rules
These are the ones that neither SPEC.md nor README.md gives.

### Refusals
- A run stops at the first refusal, and then prints nothing on standard output. A sentence's
  comments are checked before the rest of it.
- A refusal's column counts columns on the screen, from 1, and a tab is one. A file that isn't UTF-8
  is refused whole, with no line or column.
- A list is refused at column 1 for a wrong count of fields. It's refused at the field for a number
  out of order, a head that's neither 0 nor a word of the sentence, and a word or label that no
  drawing could hold. A second root is refused at its head, and a cycle at its earliest word's head.
  A field starts right after its tab, even if spaces come first.
- `draw` and `conllu` refuse a sentence, by its number, if it wouldn't read back. Both refuse a
  joiner after a sign that's stored as ASCII (the Kelvin sign, as `K`). `conllu` also refuses a
  drawn word in which a prefix has taken in the space after it, and a drawing's comment that a list
  would take for a word. No other case is known.

### Reading a drawing
- Rounded corners, en and em dashes, and `V ▾ ↓` are read too. Branches such as `┬` are refused, and
  so are control characters.
- Columns follow the order of the file, so a right-to-left script is read in its logical order.
- A stem over a space belongs to a word only if the stems that it touches stand on just that word.
- Where a root mark's stem first shows, it can be a `+` only between two dashes. Elsewhere that `+`
  could be a corner, so the drawing is refused.
- A tag can be used again once its arc has been picked up, even on the same line. A label that's
  repeated on several parts of one arc has to be the same on each.
- A lone `===` has to be indented to be read as a word.
- A `#` line is a comment even right below a row of stems. If the last two rows above it are just
  stems, the lower is then read as the words.
- A prefix, such as Malayalam's `ൎ`, takes the space after it into its word.

### Labels
- A label may have single spaces and hyphens inside it, but no `+ | [ ]`. In a list it has to be
  whole, so `-obj` is refused.
- A label can't start or end with what looks like more of its bar: any other dash or box character,
  or a symbol that's repeated up to the bar's end. So `+==obj==+` is refused, but not `+-obj??-+` or
  `+=obj=+`.
- Only `-` counts as a hyphen that cuts loose symbols off a label, and the letter `ー` isn't a symbol
  there. In a drawing, such a label is refused at its first character.

### Lists and comments
- In telling a list from a drawing, the digit is one from 0 to 9, and tabs at the line's end don't
  count. Spaces may come before the digit only if its field is quoted, on either side of the quote.
  A line that starts with `#REF!`, `#VALUE!` or `#N/A` counts as a comment there, and in a drawing
  it is one. But a file with only such words, comments and blank lines is a list.
- A list may mix lines of four and ten fields. A skipped line may have any number, and a line whose
  fields are all empty or quoted spaces is blank.
- Invisible characters around a quoted field are dropped, as spaces are. Quotes come off only once.
- A quoted comment's cells keep the spaces inside their quotes, and lose those around them. `" # a"`
  isn't a comment, just as it isn't without the quotes.
- A sentence's comments are those between the same dividers, or in a list the same blank lines.
- A comment is printed without the CRs at its very end. A CR isn't at the very end if a closing
  quote or a byte-order mark follows it.

### Invisible characters
- They don't divide words, and don't change a bar, a stem, an arrowhead, a comment or a divider.
- A label keeps a joiner that follows a letter that isn't ASCII, as in Persian, and keeps U+180E
  where a word would. Those make two labels differ. Any other joiner is dropped, even at its start.
- Beside U+180E or a word's first joiner, a letter counts with its accents and variation selectors,
  and as it's stored: `é` isn't ASCII however it was typed, and the Kelvin sign is.

### Comparing
- Case matters in words and labels. How an accent was typed doesn't.
- If one of us divides a word and attaches both parts elsewhere (`do` and `n't`, each to the verb),
  the extra arc is a disagreement, unless both have the label of the other's one arc.
- A division that changes the letters (`du` against `de le`), or falls inside a Hangul syllable
  (`간다` against `가 ㄴ다`), is refused as a different sentence.
- Where either of us has a word of only underscores, both need the same number of underscores
  between the letters on each side of it.

### What's drawn
- A redrawing has the whole sentence. A disputed root is listed but not drawn, as it isn't an arc,
  and two arcs that differ only in their labels are drawn as one, with both labels.
- A piece of a redrawing that's neither person's whole word has only its letters, and the first
  joiner and any U+180E of the word that starts there.
- Stems are centered on their word, and a label is on the line with its arrowhead.
- Only a line with just one word may be wider than `--width`. Tables aren't wrapped.
- Fewer rows win over looks, so where arcs cross, a shorter one may be drawn above a longer one, and
  a stem may pass behind a label.
- `draw` lays a tree out as a redrawing is, with plain labels and no root mark, except where that
  wouldn't read back. It indents words that would be taken for a comment or a divider by one space,
  with their arcs, and that space counts toward the width. It moves a label such as `obj??` off the
  end of its bar, puts a space beside a label that would join its bar (`ाक`), and puts a zero-width
  space after a word that would join the next (`കൎ`). A redrawing does none of these.
