# Reviews

## 2027-01-09, at commit 9064d54
Two small bugs. No panic, no slow run, and no arc traced to the wrong word.

### What I tried
- About 60,000 random quoted sheets with odd words and labels (quotes, `#`, `===`, joiners, emoji,
  Indic and Hangul text), taken through `draw` and `conllu` and back, compared, and then damaged.
  The only ones that wouldn't read back were the exceptions in NOTES.md.
- 8,000 random pairs of trees, most with the words divided differently, against a model of
  README.md's rule. A separate tracer read each redrawing back. All matched.
- By hand: the edges of the rules for quotes, comments and labels, CR and CR LF, byte-order marks,
  UTF-16, links, pipes, a folder and a full disk.
- A treebank of a million words (each command under 6 s, and at most 1.2 GB), and a random sentence
  of 5,000 words (under 1 s).

### Bugs
1. **A Mongolian word loses its vowel separator, and is printed as another word.**
   - Input: `qar-a` ("black"), which is U+182C U+1820 U+1837 U+180E U+1820. Quoting its cell, or
     giving it as a drawing, makes no difference.

         python3 -c 'print("1\t\u182c\u1820\u1837\u180e\u1820\t0\troot")' | arcs conllu -

   - Right answer: the same five characters. U+180E is part of the spelling, and changes the shapes
     of the letters beside it, as the Persian joiner does, which is kept. Rule 9 promises just the
     words that were in the cells. NOTES.md says that invisible characters take no column, but not
     that a word loses them.
   - What it did: `conllu`, `draw` and `table` print it without U+180E, which spells `qara`
     ("look"), and exit with 0. A joiner that starts a word is lost too, as in the Arabic suffix
     U+200D U+0647 U+0627.
2. **With ten or more arcs, a line can be a column wider than `--width` when it would fit.** This
   only affects looks, and only at narrow widths.
   - Input: `arcs compare a b --width 31`. Both files have 11 words. In `a`, `Translators` depends
     on the root `check` as `nsubj:pass`, and then nine words `w` each depend on the word before as
     `x`. `b` is the same, with the labels `nsubj` and `y`.
   - Right answer: a first row of 31 columns, `     ┌─A:nsubj:pass B:nsubj─[1]`, as it prints with
     one `w` fewer. NOTES.md allows a wider line only where one word, with its stems, label and
     tags, needs more.
   - What it did: 32 columns, with a spare dash before `[1]`. `draw a --width 21` prints 22.

### For the owner to decide
Each follows a rule in a ticket, README.md or NOTES.md, but gives an answer that could hurt, with
no warning. In the inputs, `→` is a tab and `/` ends a line.
- **An empty cell that's saved as `""` becomes a word or label.** `"1"→"Go"→"0"→""` /
  `"2"→"home"→"1"→""` is accepted with the label `""`, though the same sheet without quotes is
  refused for its missing label. Such a sheet is also refused at its blank rows.
- **Quotes that belong to a word are lost or added.** A treebank's word `"a"` comes out of `conllu`
  as `a`, and a drawn `"a"` as `"""a"""`. This is the open question in NOTES.md.
- **A comment's later cells keep the spreadsheet's quotes,** as in `"# text"→"Yes, sir"`.
- **A line of drawn words that starts with `#` is dropped as a comment.** The sentence `#blessed`
  vanishes from between two dividers. And this is accepted, with `We` depending on the word `|`:

      +-nsubj-[1]
      v
      We

      [1]-+
          |
          |
      #winning

- **A list's last word is dropped if its number is `#REF!` or `2.0`,** and nothing depends on it.
  `1→Go→0→root` / `#REF!→home→1→obj` is accepted as the sentence `Go`.
- **An arrow that's drawn on the bar joins the label.** `+--obj->+` has the label `obj->`, and so
  disagrees with `+--obj--+`. Likewise `+-==obj==-+` disagrees with the longer `+-===obj===-+`.

## 2027-01-09, at commit d423e9b
Four bugs, none of them in the review above. The first loses sentences, though only from an unusual
file. No panic, no slow run, and no arc traced to the wrong word.

### What I tried
- 20,000 drawings by an artist of my own, with arcs at any height, every kind of crossing, root
  marks, tags, and words and labels such as `v`, `root` and `[1]`, in many scripts. All gave their
  trees. Then 80,000 copies that were cut short, or had a line or a character changed.
- Every printable character of Unicode 14 in a word, with its width checked against the C library's.
  Each accent, space and format character was also tried alone, first and last, through `conllu`,
  `draw` and `compare`.
- 3,000 small trees from `draw`, looking for columns and rows that could be saved.
- By hand: mixed line endings, joined files, dotted bars, divisions that cut across each other, bad
  options, odd file names, closed input and output, and each command piped into the others.
- Odd large shapes, such as 20,000 words whose divisions never line up, 2,000 arcs that each cross
  hundreds, and a sheet with a million empty rows. The slowest took 3.5 s.

### Bugs
1. **A comment that ends in a lone CR swallows the sentences after it, and `compare` then misses
   their disagreements.**
   - Input: a list with CR line endings, as older Mac spreadsheets save it, joined to one with LF.

         printf '# id = 1\r1\tStop\t0\troot\r2\there\t1\tadvmod\r\r' > old
         printf '# id = 2\n1\tGo\t0\troot\n' > new
         cat old new > a; sed s/advmod/obl/ a > b; arcs compare a b

   - Right answer: a refusal, as `old` gets by itself, since NOTES.md says that control characters
     are refused. Or else two sentences, with a disagreement about `here` (rule 4).
   - What it did: "No disagreements in 1 sentence.", with exit code 0. `table a` has only `Go`. A
     drawing loses sentences in the same way, and a comment that ends in U+2028 can swallow a list's
     last word.
2. **A dotted bar becomes part of its label, so its length counts as a disagreement.**
   - Input: `compare`, with one of these drawings in each file.

         +. . obj . .+        +. . . obj . . .+
         |           v        |               v
         Go        home       Go            home

   - Right answer: a refusal, as `+....obj....+` and `+- - obj - -+` get. NOTES.md refuses a symbol
     that's repeated up to the bar's end, and by SPEC.md a width is never a disagreement.
   - What it did: it disputed `. . obj . .` against `. . . obj . . .`, with exit code 1. Likewise
     `+-.-.-obj-.-.-+` has the label `.-.-obj-.-.`.
3. **Words are spread out where their labels already fit, which can double the rows.**
   - Input:

         printf '1\tLetters\t3\tnsubj:pass\n2\twere\t3\taux\n3\twritten\t0\troot\n' > a
         arcs draw a --ascii --width 20

   - Right answer: these four rows, with centered stems and a dash on each side of each label.
     README.md admits that a tighter drawing by hand may save rows, but it also says that "words
     aren't spread out where their labels already fit", and NOTES.md agrees.

            +-nsubj:pass-+
            |     +-aux-+|
            v     v     ||
         Letters were written

   - What it did: eight rows, broken after `Letters`. Given more width, it puts two spaces before
     `written`. Of the 3,000 trees, 1,151 had from one to four columns to spare.
4. **A sentence that's too wide can be broken into something both wider and taller.** This only
   affects looks, and only at narrow widths.
   - Input: `arcs compare a b --width 24`, where `It` depends on the root `is`, as `nsubj:pass` in
     `a` and as `nsubj` in `b`.
   - Right answer: the unbroken redrawing, of 25 columns and three rows, as at `--width 25`. Nothing
     that the program draws fits in 24, and rule 5 asks for the fewest rows.
   - What it did: 26 columns and seven rows.

### For the owner to decide
As above, `→` is a tab and `/` ends a line.
- **A real word does end in a prefix: the Arabic end-of-verse sign `۝` (U+06DD).** The last ticket
  settled that rule on the ground that none does. In a drawing, `ab ۝ cd` is two words, and the
  second is `۝ cd`. In a list, or at the end of a line, `۝` is refused. It also takes no column,
  where the C library gives it one, so `draw` may put the later stems a column off. The Urdu number
  and year signs (U+0600 and U+0601) are prefixes of no width too.
- **A file that's cut short can give a word or an arc that nobody wrote.** A CoNLL-U line that's cut
  in its fourth field, as `2→1→1→NUM`, is read as a line of four, so its lemma becomes its head and
  its part of speech its label. A drawing that has lost its last line of words can be accepted with
  a stem as the word `|`, as in the `#winning` case above.
- **A hyphen at the edge of a drawn label is lost.** `+---ing--+` agrees with `+--ing--+`, and
  someone who means `-1` gets `1`. A list refuses such labels, but a drawing can't tell.
- **An arc with no label is accepted if it has an arrow on its bar.** `+---->+` has the label `>`.
- **A title that's underlined with `===` becomes a sentence,** if it's one word, such as `Example1`.
  Every later sentence's number is then one too high.
- **Some kanji are printed as others.** Words are stored in NFC, so the name form U+FA19 comes out
  of `conllu` as U+795E. About 1,000 such characters are changed. NOTES.md mentions only accents and
  the Kelvin sign.
- **`draw` prints a comment's control characters as they are.** So a file from someone else can
  clear the terminal, with `ESC [2J` in a comment.
