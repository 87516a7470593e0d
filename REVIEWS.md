# Reviews

## 2027-01-09, at commit 9064d54
Two small bugs. No panic, no slow run, and no arc traced to the wrong word.

### What I tried
- About 60,000 random quoted sheets with odd words and labels (quotes, `#`, `===`, joiners, emoji,
  Indic and Hangul text), taken through `draw` and `conllu` and back, compared, and then damaged.
  The only ones that wouldn't read back were the exceptions in NOTES.md.
- 8,000 random pairs of trees, most with the words divided differently, against a model of
  README.md's rule. A separate tracer read each redrawing back. All matched.
- By hand: the edges of the rules for quotes, comments and labels, CR and CR LF, byte-order marks,
  UTF-16, links, pipes, a folder and a full disk.
- A treebank of a million words (each command under 6 s, and at most 1.2 GB), and a random sentence
  of 5,000 words (under 1 s).

### Bugs
1. **A Mongolian word loses its vowel separator, and is printed as another word.**
   - Input: `qar-a` ("black"), which is U+182C U+1820 U+1837 U+180E U+1820. Quoting its cell, or
     giving it as a drawing, makes no difference.

         python3 -c 'print("1\t\u182c\u1820\u1837\u180e\u1820\t0\troot")' | arcs conllu -

   - Right answer: the same five characters. U+180E is part of the spelling, and changes the shapes
     of the letters beside it, as the Persian joiner does, which is kept. Rule 9 promises just the
     words that were in the cells. NOTES.md says that invisible characters take no column, but not
     that a word loses them.
   - What it did: `conllu`, `draw` and `table` print it without U+180E, which spells `qara`
     ("look"), and exit with 0. A joiner that starts a word is lost too, as in the Arabic suffix
     U+200D U+0647 U+0627.
2. **With ten or more arcs, a line can be a column wider than `--width` when it would fit.** This
   only affects looks, and only at narrow widths.
   - Input: `arcs compare a b --width 31`. Both files have 11 words. In `a`, `Translators` depends
     on the root `check` as `nsubj:pass`, and then nine words `w` each depend on the word before as
     `x`. `b` is the same, with the labels `nsubj` and `y`.
   - Right answer: a first row of 31 columns, `     ┌─A:nsubj:pass B:nsubj─[1]`, as it prints with
     one `w` fewer. NOTES.md allows a wider line only where one word, with its stems, label and
     tags, needs more.
   - What it did: 32 columns, with a spare dash before `[1]`. `draw a --width 21` prints 22.

### For the owner to decide
Each follows a rule in a ticket, README.md or NOTES.md, but gives an answer that could hurt, with
no warning. In the inputs, `→` is a tab and `/` ends a line.
- **An empty cell that's saved as `""` becomes a word or label.** `"1"→"Go"→"0"→""` /
  `"2"→"home"→"1"→""` is accepted with the label `""`, though the same sheet without quotes is
  refused for its missing label. Such a sheet is also refused at its blank rows.
- **Quotes that belong to a word are lost or added.** A treebank's word `"a"` comes out of `conllu`
  as `a`, and a drawn `"a"` as `"""a"""`. This is the open question in NOTES.md.
- **A comment's later cells keep the spreadsheet's quotes,** as in `"# text"→"Yes, sir"`.
- **A line of drawn words that starts with `#` is dropped as a comment.** The sentence `#blessed`
  vanishes from between two dividers. And this is accepted, with `We` depending on the word `|`:

      +-nsubj-[1]
      v
      We

      [1]-+
          |
          |
      #winning

- **A list's last word is dropped if its number is `#REF!` or `2.0`,** and nothing depends on it.
  `1→Go→0→root` / `#REF!→home→1→obj` is accepted as the sentence `Go`.
- **An arrow that's drawn on the bar joins the label.** `+--obj->+` has the label `obj->`, and so
  disagrees with `+--obj--+`. Likewise `+-==obj==-+` disagrees with the longer `+-===obj===-+`.
