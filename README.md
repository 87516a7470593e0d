# Arcs Above a Sentence

`arcs` is a command for people who prepare grammar examples by drawing labeled arcs above a sentence
in a text file. Each arc runs from a word, called the head, to a word that depends on it. The
program traces the arcs to their words, checks that they form one tree, and writes a word-by-word
table. It also compares two people's drawings, even if they divided the words differently, and
redraws only what they disagree about.

## Getting started
Build the program with `stet release -o out/arcs`. Then give `table` a drawing, and it lists each
word with its head. The root, which depends on no word, gets the head 0 and the label `root`.

    $ cat examples/ana.txt
    # Ana draws in ASCII, on one line.
    +--nsubj--+ +----obj----+
    |  +-aux-+| |    +-det-+|+----nmod----+
    |  |     || |    |     |||   +--case-+|
    v  v     || |    v     |v|   v       |v
    I didn't  see    the   man   with   binoculars

    $ out/arcs table examples/ana.txt
    #  word        head  head word   label
    1  I              3  see         nsubj
    2  didn't         3  see         aux
    3  see            0  -           root
    4  the            5  man         det
    5  man            3  see         obj
    6  with           7  binoculars  case
    7  binoculars     5  man         nmod

Ben drew the same sentence in [examples/ben.txt](examples/ben.txt). `compare` lists the words that
he and Ana disagree about, and redraws just those arcs.

    $ out/arcs compare examples/ana.txt examples/ben.txt
    A: examples/ana.txt
    B: examples/ben.txt

    Sentence 1
    A has "didn't" where B has "did n't".

    by  #  word        head  head word  label
    B   3  n't            4  see        advmod
    A   7  binoculars     5  man        nmod
    B   8  binoculars     4  see        obl

                        ┌───────B:obl────────┐
            ┌─B:advmod─┐│       ┌──A:nmod───┐│
            ▼          ││       │           ▼▼
    I did~ n't         see the man with binoculars

    Disagreements in 1 of 1 sentence.

There are four commands, and each takes drawings or word lists. A file may be `-`, for standard
input.

| Command | What it does |
|-|-|
| `arcs table FILE` | It lists each word with its head and label. |
| `arcs compare A B` | It lists and redraws what two files disagree about. |
| `arcs draw FILE` | It draws each whole tree, with `===` between them. It respaces a drawing. |
| `arcs conllu FILE` | It prints CoNLL-U, the format of treebanks and parsers. |

`compare` and `draw` take `--width N`, which is 80 by default, and `--ascii`. The exit code is 0 if
all is well, 1 if there are disagreements, and 2 for a refused file or any other trouble. A faulty
drawing or list is refused with the line and column of its fault.

## How to draw
Use UTF-8, a fixed-width font and no tabs. Wide characters such as 猫 take two columns.

- **An arc** is a level bar with one label in it, and a stem straight down from each corner. Draw it
  with `+ - |` or `┌ ─ ┐ │`. Each arc has its own two stems.
- **The stems end in the row above the words,** with `v` or `▼` on the dependent and `|` on the
  head. If a word is too short for its stems, put them side by side, with at least one over the word.
- **Where a stem crosses a bar,** draw `|`, `+` or `┼`, or let it pass behind. Neither ever turns.
- **The root** is the word that no arc points to. You may also write `root` with a stem down to it.
- **To continue on a later line,** leave a blank line below the words. End each unfinished arc with
  a tag such as `[1]`, and pick it up with the same tag at any height. Its label can be on either
  part, and it needn't be drawn on the lines between. See [examples/ben.txt](examples/ben.txt).
- **Spaces divide words,** so write `New_York` to make one word of two.
- **A line of `===` separates sentences,** and a line that starts with `#` is a comment. So indent a
  drawing whose first word starts with `#`, as `draw` does.

## Word lists
A word list gives the same tree without a drawing. You can type one, save it from a spreadsheet, or
take CoNLL-U from a treebank or a parser.

    $ cat examples/dogs.tsv
    # A number, a word, its head and a label, divided by tabs.
    1	Dogs	2	nsubj
    2	chase	0	root
    3	cats	2	obj

    $ out/arcs draw examples/dogs.tsv
    # A number, a word, its head and a label, divided by tabs.
     ┌─nsubj─┐┌─obj─┐
     ▼       ││     ▼
    Dogs    chase  cats

- **Each word has a line of fields,** divided by tabs. There are either four (number, word, head,
  label) or CoNLL-U's ten, of which only the 1st, 2nd, 7th and 8th are used.
- **Each sentence's words are numbered** 1, 2, 3 and so on. The head 0 marks the root, whose label
  is ignored.
- **Blank lines end a sentence,** even if they have tabs.
- **A line that starts with `#` is a comment,** and lines numbered like `1-2`, `2.1` or `2.10` are
  skipped.
- **Spaces around a field are dropped,** and each space inside a word becomes `_`. Words and labels
  otherwise mean what they would in a drawing, so a label such as `obj|obl` is refused.
- **Leave out any row of headings.** A file is a list if its first line that's neither blank nor a
  comment starts with a digit, quoted or not, and has a tab inside it.

`conllu` prints `_` in the six unused fields and the label `root` on the root. Underscores stay as
they are. **Lemmas, parts of speech, features, skipped lines and the like are lost,** so don't save
its output over a treebank.

## What counts as a disagreement
Both files need the same sentences in the same order, with the same letters apart from spaces and
underscores. A blank such as `__` counts as letters, if either person wrote it as a word by itself.
Dividing a word differently is listed, but isn't a disagreement in itself.

An arc is agreed if the other person drew one with the same label, whose words share a letter of the
sentence with it at each end. An arc between two parts of what the other wrote as one word isn't
held against either. Every other arc is disputed, and so is a root that isn't shared.

The redrawing cuts the sentence wherever either person did. `did~ n't` means that one of them wrote
those parts as one word, and that person's stems stand on its first part.

## What's proved, and what's only tested
In short, it's proved that an accepted sentence is one tree with just the arcs that were drawn, and
that trees over the same words agree exactly when their heads and labels do. Cutting a file into
words and labels, and laying out what's printed, are mostly only tested.

These are proved for every input, unless a check stops the program with exit code 101:
- In an accepted sentence, every word but the root has exactly one parent, and no word is its own
  ancestor.
- An accepted sentence has exactly the arcs that are drawn, and those that cross or continue keep
  their ends. A crossing is never taken for a corner, nor a corner for a crossing. Each stem runs
  straight down to its word, each tag is picked up exactly once, and the arrowhead is on the
  dependent. No mark is skipped. [src/bars_spec.stet](src/bars_spec.stet) and
  [src/sentence_spec.stet](src/sentence_spec.stet) say what "drawn" means. These parts are only
  tested: cutting the file into sentences, rows and columns, leaving out comments, which characters
  count as which marks, reading the text of a word, tag or label, refusing a bar with a gap in it,
  and reading and checking a root mark.
- A sentence that's accepted from a list is one tree too. It has just the words on its lines, which
  are numbered in order, and each has the head and label in its own fields. Cutting the file into
  sentences and fields, skipping lines, and reading a number, word or label from its field are only
  tested.
- Taking the quotes off a field gives exactly the text that was in its cell, and no other field is
  taken for a quoted one. That includes an empty cell, but not one with a tab or a line end, which
  is cut there first. Dropping the spaces around a field, and taking the quotes off every word,
  number, label and comment just once, are only tested.
- A file with no tab inside a line is never taken for a list, whatever quotes it has.
- Two sentences are compared if they have the same letters, and are refused otherwise. Words are
  matched up by where they fall among those letters.
- Two trees over the same words agree exactly when each word has the same head and label. The
  comparison never sees how high or how wide the arcs were drawn.
- However the rest was divided, a word that both kept whole is disputed exactly when its labels
  differ, its two heads share no letter, or only one person made it the root.
- A sentence's table of disputes is given a row for each disputed word, even a root, and no other.
  Each row has that word's number, head and label. Laying it out and printing it are only tested.
- A comparison that ends without trouble exits with 1 if a word of any sentence is disputed, and
  otherwise with 0. Pairing up the two files' sentences is only tested.
- On each line that `draw` or `compare` draws, bars that overlap get different rows, and no other
  choice of rows would take fewer. Working out how far each bar reaches, drawing it, and choosing
  where to break the lines are only tested.

The rest is only tested:
- A good drawing isn't refused. Random trees, drawn with random crossings, heights, line breaks and
  root marks, are read back, and every tree of up to five words passes the check for being one.
- A damaged drawing is refused at the line and column of its fault, without a crash. An independent
  slow reader says which ones still show a tree, and those have to give that tree.
- A good list isn't refused, a bad one is refused at its faulty field, and every command answers the
  same for a list as for a drawing of the same trees.
- Words that were divided differently are compared as a slow model compares them, and one text is
  compared wherever its spaces are, even among blanks.
- The redrawing has just the disputed arcs, and can be traced back to them.
- No other line breaks that fit the width take fewer rows, with the spacing that the program uses.
  That spacing isn't always the tightest, as [Known limits](#known-limits) says.
- Random sheets give the words, heads, labels and comments in their cells, whether they quote every
  cell or only some, and a drawing keeps its quotes.
- No word is lost to a line break other than LF, or to a broken number, unless that makes its line a
  comment or a skipped one.
- A comment goes with the right sentence, is kept as written, and is refused at a control character.
- `draw` and `conllu` don't refuse a sentence for failing to read back, even with words such as
  `#tag` and `===` and labels such as `obj??`. [NOTES.md](NOTES.md) has the known exceptions.
- A word keeps just the invisible characters that are listed below.
- A label with loose symbols is refused, and other labels aren't.
- The printed tables, counts and messages are right, and trouble gives exit code 2.
- The program handles inputs of 50,000 words, or of 1,000 nested arcs.

These things are checked as the program runs:
- On every call, `draw` and `conllu` read their output back before they print it. Unless it gives
  the same words, heads, labels and comments that they read from your file, they print nothing and
  exit with 2. That can't catch anything that was lost in reading your file.
- The program checks that each label has room on its bar, and any index or sum that the compiler
  couldn't prove safe. If one of those fails, it stops with exit code 101.

## Known limits
- A label's room is counted from a word's outermost stem, so words may be spread, or a line broken,
  where the labels would fit.
- At narrow widths, a line may be a column too wide if there are ten or more arcs, and a broken
  sentence may be wider than the unbroken one.
- The Arabic `۝` is a real word, but it's also a prefix, which clings to what follows it. Without a
  digit, it's refused or joins the next word.
- A file that's cut short may still be read as a tree.
- A hyphen at the edge of a drawn label is lost, as it's taken for part of the bar.
- A one-word title over `===` is read as a sentence.
- Words are stored in NFC, Unicode's composed form, which changes some kanji, such as U+FA19.

## Rarer rules
You'll seldom need these. [NOTES.md](NOTES.md) has the finest points.

### Symbols in labels
A label can't start or end with loose symbols, since they could be a dotted bar or an arrow on it.
No space or hyphen may cut off a first or last part that's only punctuation or symbols, and a lone
`<` or `>` is no label. So `. . obj . .`, `obj->` and `obj ?` are refused, in a list too. `obj??`,
`??`, `=obj=`, `adj.`, `@SUBJ>` and `obl, arg` are labels. Symbols that touch the letters are still
part of the label, so `+-==obj==-+` has the label `==obj==`, and disagrees with `obj`.

### Quotes
Quotes mean nothing special in a drawing. In a list, they follow these rules:
- **A field may be quoted,** as a spreadsheet saves it: an opening `"`, some text with any `"` in it
  doubled, and a closing `"`. It stands for that text, so `","` is the word `,` and `""""` is the
  word `"`. Spaces around the quotes or the text are dropped. Numbers, heads and labels may be
  quoted too, and a refusal's column counts the quotes.
- **A field `""` is an empty cell,** in a line of any length, so a row of them is blank. A
  treebank's bare word `""` is therefore refused. Write that word or label as `""""""`, with six
  quotes, as `conllu` does.
- **Any other field is read as it stands,** such as `"`, `"Well` or `5"`. Tabs and line ends always
  divide fields, even between quotes.
- **A line is also a comment if its first field is quoted text that starts with `#`.** All of its
  quoted cells then lose their quotes. Any other comment stays as written.
- **`conllu` quotes a word or label only if it would otherwise be read as quoted,** so a drawn `"a"`
  is printed as `"""a"""`. Other CoNLL-U tools won't take those quotes off.

### Broken numbers and line endings in a list
- **A number with only zeros after its point,** such as `2.0`, isn't skipped, and is refused as a
  wrong number.
- **A spreadsheet's `#REF!`, `#VALUE!` or `#N/A` is a wrong number too,** if it's the whole first
  field, quoted or not, of a line of four or ten. **Any other row that starts with `#` is a
  comment,** even one with `#NAME?` or `#7` and then a word.
- **Lines end with LF or CR LF.** A word's line that follows a lone CR or another line break is
  refused, even inside a skipped line or an unused field.

### Comments
`draw` and `conllu` print all of a sentence's comments above it, in order and as written, without
any byte-order mark, or the quotes of a comment whose first cell is quoted. Comments that have no
sentence of their own go with the next one, or else with the last.

A comment, in a list or a drawing, is refused at any control character, U+2028 or U+2029 in it. It
may have tabs, and CRs at the very end of its line.

### Invisible characters
In a list or a drawing, a word keeps these, which take no column and aren't letters in a comparison:
- The Mongolian vowel separator (U+180E), between two letters that aren't ASCII.
- A joiner (U+200D) that starts the word, right before a letter that isn't ASCII.
- Joiners (U+200C, U+200D and U+034F), variation selectors, emoji tags and Khmer's inherent vowels,
  where they follow a character that's neither ASCII nor one that arcs are drawn with, come between
  a letter and its accent, or are part of an emoji.

**A word loses those anywhere else.** It also loses every zero-width space (U+200B), word joiner
(U+2060), byte-order mark (U+FEFF), mark of the text's direction (such as U+200E and U+200F), and
any other invisible character that takes no column. A soft hyphen takes one, and is kept.

## Finding your way in the code
Each module in src/ begins by saying what it's for. `stet test --scripts` runs the tests, and
`stet prove` proves the claims.

- `reading` tells a list from a drawing, and cuts the file into sentences.
- A drawing goes through `cells`, `bars`, `feet` and `sentence`, and a list through `list_lines`,
  `fields` and `word_list`. Both end in a `tree`.
- `analysis` and `comparison` find the disputes, and `disagreements` and `report` show them.
- `layout`, `line_breaks`, `packing` and `drawing` draw arcs. `writing` prints whole files, and
  `reading_back` has what `draw` does so that they can be read again.
- The tests in src/commands/ run whole commands. `helpers.tests` and `samples.tests` have what tests
  share, and the slow models share no code with what they check.
