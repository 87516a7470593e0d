// These tests run the real main on a simulated machine.
import random
import server/scenarios { CommandResult, run_command, start_command, write_file }
import ./helpers { tabbed }
import ./samples { arcs_of, list_out, random_division, random_tree, random_words, scribble }
import ./slow_comparison { slow_disputes }
import ./slow_reading { slow_trace }
import ./tree { Tree }

const ana: [u8] = embed "../examples/ana.txt"
const ben: [u8] = embed "../examples/ben.txt"

fn with_tool(scene: fn()) {
  scenarios.run(main, autostart: false, () => {
    write_file("ana.txt", ana)
    write_file("ben.txt", ben)
    scene()
  })
}

fn trouble(message: Str) -> CommandResult {
  CommandResult { exit_code: 2, stderr: "arcs: {message}\n" }
}

const ana_table = """
  #  word        head  head word   label
  1  I              3  see         nsubj
  2  didn't         3  see         aux
  3  see            0  -           root
  4  the            5  man         det
  5  man            3  see         obj
  6  with           7  binoculars  case
  7  binoculars     5  man         nmod

  """

test "table lists each word's head" with scenarios {
  with_tool(() => {
    expect run_command("table ana.txt") == CommandResult { stdout: ana_table }
    expect run_command("table -", input: "Go\n===\n走\n").stdout
      == "#  word  head  head word  label\n1  Go       0  -          root\n\n"
        + "#  word  head  head word  label\n1  走       0  -          root\n"
  })
}

test "a file that's refused prints no table at all" with scenarios {
  with_tool(() => {
    write_file("bad", "fine\n===\n+-+\n| v\na b\n")
    expect run_command("table bad") == trouble("bad:3:1: this arc has no label")
    write_file("latin1", [u8(0xe9)])
    expect run_command("table latin1") == trouble("latin1: this isn't UTF-8 text")
    expect run_command("table gone") == trouble("gone: no such file or folder")
  })
}

const ana_against_ben = """
  A: ana.txt
  B: ben.txt

  Sentence 1
  A has "didn't" where B has "did n't".

  by  #  word        head  head word  label
  B   3  n't            4  see        advmod
  A   7  binoculars     5  man        nmod
  B   8  binoculars     4  see        obl

                      ┌───────B:obl────────┐
          ┌─B:advmod─┐│       ┌──A:nmod───┐│
          ▼          ││       │           ▼▼
  I did~ n't         see the man with binoculars

  Disagreements in 1 of 1 sentence.

  """

test "compare lists and redraws only the disagreements" with scenarios {
  with_tool(() => {
    expect run_command("compare ana.txt ben.txt")
      == CommandResult { exit_code: 1, stdout: ana_against_ben }
    expect run_command("compare ana.txt ben.txt --ascii").stdout.contains("+-B:advmod-+|")
    expect run_command("compare ana.txt ben.txt --width 30").stdout.contains("─[1]\n")
    expect run_command("compare ana.txt ben.txt --width 0").exit_code == 2
  })
}

test "a difference of division alone is listed, but isn't a disagreement" with scenarios {
  with_tool(() => {
    write_file("whole", "Yes\n===\ncannot\n")
    expect run_command("compare whole -", input: "Yes\n===\n+neg+\n|   v\ncan not\n")
      == CommandResult {
        stdout: "A: whole\nB: -\n\nSentence 2\nA has \"cannot\" where B has \"can not\".\n\n"
          + "No disagreements in 2 sentences.\n",
      }
  })
}

test "each difference of division in a sentence is listed" with scenarios {
  with_tool(() => {
    write_file("first", "+-x-+\n|   v\nabb ccd\n")
    write_file("second", "+y++x++y+\n| v| v| v\na bb cc d\n")
    expect run_command("compare first second").stdout.contains("""
      A has "abb" where B has "a bb".
      A has "ccd" where B has "cc d".
      """)
  })
}

test "a redrawing may be 80 columns wide by default" with scenarios {
  columns = each(80, 81)
  with_tool(() => {
    // Only the first arc is disputed, and with its words it takes 12 columns.
    for label in ["a", "b"] {
      write_file(label, "+{label}++c+\nv || v\nx y  {"z".repeat(columns - 12)}\n")
    }

    words =
      run_command("compare a b").stdout.lines().first_where(line => line.starts_with("x ")) else ""
    expect words.size == if columns == 80 { 80 } else { 11 }
  })
}

// A file with one sentence of two words for each of `labels`.
fn sentences_with(labels: [Str]) -> Text {
  labels.map(label => "+{label}+\nv |\nx y\n").join("===\n")
}

test "one disputed sentence is enough for exit code 1, and only those are counted" with scenarios {
  labels = [each("a", "b"), each("a", "b"), each("a", "b")]
  disputed = labels.count(label => label == "b")
  with_tool(() => {
    write_file("first", sentences_with(["a", "a", "a"]))
    write_file("second", sentences_with(labels))
    outcome = run_command("compare first second")
    expect (outcome.exit_code, outcome.stdout.lines().last() else "") == match disputed {
      0 => (0, "No disagreements in 3 sentences.")
      1 => (1, "Disagreements in 1 of 3 sentences.")
      2 => (1, "Disagreements in 2 of 3 sentences.")
      else => (1, "Disagreements in 3 of 3 sentences.")
    }

    for at, label in labels {
      expect outcome.stdout.contains("Sentence {at + 1}\n") == (label == "b")
    }
  })
}

test "files with different sentences aren't compared" with scenarios {
  with_tool(() => {
    write_file("one", "I\n")
    write_file("two", "I\n===\nI\n")
    expect run_command("compare one two") == trouble("one has 1 sentence, but two has 2")
    expect run_command("compare one ana.txt") == trouble(
      "sentence 1 isn't spelled the same in both files: one has nothing where ana.txt has \"didn't\""
    )
    expect run_command("compare two one") == trouble("two has 2 sentences, but one has 1")
    expect run_command("compare two -", input: "I\n===\nI.\n") == trouble(
      `sentence 2 isn't spelled the same in both files: two has nothing where - has "I."`
    )
    expect run_command("compare - -") == trouble("only one file can be standard input")
  })
}

test "a reader that goes away ends the tool with 141" with scenarios {
  with_tool(() => {
    process = start_command("table ana.txt")
    process.close_output()
    expect process.wait_for_exit(1m) == 141
  })
}

test "a disputed root is listed, though it isn't drawn" with scenarios {
  with_tool(() => {
    write_file("first", "+a+\nv |\nx y\n")
    write_file("second", "+a+\n| v\nx y\n")
    expect run_command("compare first second").stdout.contains("""
      by  #  word  head  head word  label
      A   1  x        2  y          a
      B   1  x        0  -          root
      A   2  y        0  -          root
      B   2  y        1  x          a
      """)
  })
}

fn write_scribbles(edit rng: random.Rng, name: Str, trees: [Tree]) {
  write_file(name, trees.map(tree => scribble(edit rng, tree)).join("===\n"))
}

// The lines that aren't empty, without the padding that lines up a table.
fn unpadded_lines(output: Str) -> List<Text> {
  output.lines().filter(line => line != "").map(line => line.words().list().join(" "))
}

fn expected_row(tree: Tree, word: Size) -> Text {
  parent = tree.parents[word] else return "{word + 1} {tree.words[word]} 0 - root"
  "{word + 1} {tree.words[word]} {parent.word + 1} {tree.words[parent.word]} {parent.label}"
}

test "every arc that's drawn is in the table, between its own words" (seed: u32) with scenarios {
  var rng = random.new(seed)
  trees = List.filled_by(3, _ => random_tree(edit rng, random_words(edit rng)))
  var expected = List<Text>()
  for tree in trees {
    expected.push("# word head head word label")
    for word in 0..tree.words.size { expected.push(expected_row(tree, word)) }
  }

  with_tool(() => {
    write_scribbles(edit rng, "trees", trees)
    expect unpadded_lines(run_command("table trees").stdout) == expected
  })
}

const letters = "a-é猫B."

// The rows that a sentence's table of disputes should have, in the order of their first letters.
fn expected_disputes(first: Tree, second: Tree) -> List<Text> {
  var rows = List<Text>()
  for letter in letters.chars {
    for (name, mine, theirs) in [("A", first, second), ("B", second, first)] {
      word = mine.words.find_where(text => text.starts_with("{letter}")) else continue
      if slow_disputes(mine, theirs)[word] { rows.push("{name} {expected_row(mine, word)}") }
    }
  }

  rows
}

test "the report lists every disputed word of every sentence, and no other" (seed: u32)
    with scenarios {
  var rng = random.new(seed)
  first = List.filled_by(3, _ => random_tree(edit rng, random_division(edit rng, letters)))
  second = first.map(tree => if rng.chance(0.5) {
    tree
  } else {
    random_tree(edit rng, random_division(edit rng, letters))
  })

  with_tool(() => {
    write_scribbles(edit rng, "first", first)
    write_scribbles(edit rng, "second", second)
    outcome = run_command("compare first second")
    sections = outcome.stdout.split_text("\nSentence ").list()
    var disputed = 0
    for at in 0..3 {
      rows = expected_disputes(first[at], second[at])
      section = sections.first_where(text => text.starts_with("{at + 1}\n")) else ""
      table = section.split_text("\n\n").first_where(text => text.starts_with("by ")) else "by"
      expect unpadded_lines(table)[1..] == rows
      expect section.contains("A has ") == (first[at].words != second[at].words)
      if not rows.is_empty() { disputed += 1 }
    }

    expect (outcome.exit_code, outcome.stdout.lines().last() else "")
      == if disputed == 0 {
        (0, "No disagreements in 3 sentences.")
      } else {
        (1, "Disagreements in {disputed} of 3 sentences.")
      }
  })
}

// No letter is repeated, so the first one says where a word starts.
fn describe_arc(head: Str, dependent: Str, label: Str) -> Text {
  "{head.char_list()[0]}>{dependent.char_list()[0]} {label}"
}

test "the report redraws every disputed arc, and no other" (seed: u32) with scenarios {
  var rng = random.new(seed)
  first = random_tree(edit rng, random_division(edit rng, letters))
  second = random_tree(edit rng, random_division(edit rng, letters))
  var expected = List<Text>()
  for (name, mine, theirs) in [("A", first, second), ("B", second, first)] {
    for arc in arcs_of(mine).filter(arc => slow_disputes(mine, theirs)[arc.dependent]) {
      expected.push(
        describe_arc(mine.words[arc.head], mine.words[arc.dependent], "{name}:{arc.label}")
      )
    }
  }

  with_tool(() => {
    write_scribbles(edit rng, "first", [first])
    write_scribbles(edit rng, "second", [second])
    output = run_command("compare first second --width {rng.between(1, 80)}").stdout

    // The drawing comes after the names, the heading and the table, and before the summary.
    paragraphs = output.split_text("\n\n").list()
    end = paragraphs.size - 1
    traced = slow_trace(paragraphs[min(3, end)..end].join("\n\n"))
    var drawn = List<Text>()
    for arc in traced.arcs {
      for label in arc.label.replace(" B:", "\nB:").lines() {
        drawn.push(describe_arc(traced.words[arc.head], traced.words[arc.dependent], label))
      }
    }

    expect drawn.sorted() == expected.sorted()
    if not expected.is_empty() { expect traced.words.join("").replace("~", "") == letters }
  })
}

test "a bar that's drawn with an unknown line isn't read as part of its label" with scenarios {
  with_tool(() => {
    write_file("short", "┌╌╌obj╌╌┐\n│       ▼\nsee     it\n")
    write_file("long", "┌╌╌╌obj╌╌╌┐\n│         ▼\nsee       it\n")
    expect run_command("compare short long")
      == trouble(`short:1:2: "╌╌obj╌╌" isn't just a label: draw its bar with - or ─`)
  })
}

test "a blank is compared, whether or not it's parted from its punctuation" with scenarios {
  with_tool(() => {
    write_file("joined", "+obj+\n|   v\nsee __?\n")
    write_file("parted", "+obj++p+\n|   v| v\nsee __ ?\n")
    expect run_command("compare joined parted") == CommandResult {
      stdout: "A: joined\nB: parted\n\nSentence 1\nA has \"__?\" where B has \"__ ?\".\n\n"
        + "No disagreements in 1 sentence.\n",
    }
  })
}

test "a drawing is compared with a word list" with scenarios {
  with_tool(() => {
    write_file("ana.txt", "+-nsubj-+ +--obj--+\nv       | |       v\nWe      visit   New_York\n")
    write_file("parser.conllu", tabbed([
      "1;We;we;PRON;_;_;2;nsubj;_;_",
      "2;visit;visit;VERB;_;_;0;ROOT;_;_",
      "3;New York;New York;PROPN;_;_;2;obl;_;_",
      "",
    ]))
    stdout = """
      A: ana.txt
      B: parser.conllu

      Sentence 1

      by  #  word      head  head word  label
      A   3  New_York     2  visit      obj
      B   3  New_York     2  visit      obl

           ┌─A:obj B:obl─┐
           │             ▼
      We visit        New_York

      Disagreements in 1 of 1 sentence.

      """
    expect run_command("compare ana.txt parser.conllu") == CommandResult { exit_code: 1, stdout }
  })
}

test "a bad list is refused as a drawing is" with scenarios {
  with_tool(() => {
    write_file("either.tsv", tabbed(["1;eat;0;root", "2;rice;1;obj|obl"]))
    expect run_command("table either.tsv")
      == trouble(`either.tsv:2:10: no drawing could hold the label "obj|obl"`)
  })
}

test "conllu prints ten fields for each word, below its sentence's comments" with scenarios {
  input = """
    # sent_id = cat
    +--nsubj--+
    v         |
    猫        寝る
    # text_en = The cat sleeps.
    ===
    +--obj--+
    |       v
    visit  New_York

    """
  stdout = tabbed([
    "# sent_id = cat",
    "# text_en = The cat sleeps.",
    "1;猫;_;_;_;_;2;nsubj;_;_",
    "2;寝る;_;_;_;_;0;root;_;_",
    "",
    "1;visit;_;_;_;_;0;root;_;_",
    "2;New_York;_;_;_;_;1;obj;_;_",
    "",
  ])
  with_tool(() => {
    expect run_command("conllu -", input: input) == CommandResult { stdout }
  })
}

test "draw shows a list's whole tree" with scenarios {
  list = tabbed([
    "1;I;3;nsubj",
    "2;didn't;3;aux",
    "3;see;0;root",
    "4;the;5;det",
    "5;man;3;obj",
    "6;with;7;case",
    "7;binoculars;5;nmod",
  ])
  stdout = """
    ┌──nsubj───┐┌───obj───┐┌───nmod────┐
    │   ┌─aux─┐││  ┌─det─┐││  ┌─case──┐│
    ▼   ▼     │││  ▼     │▼│  ▼       │▼
    I didn't  see the    man with binoculars

    """
  with_tool(() => {
    write_file("man.tsv", list)
    expect run_command("draw man.tsv") == CommandResult { stdout }
  })
}

test "draw divides sentences, and puts each one's comments above it" with scenarios {
  list = tabbed([
    "# newdoc id = trip",
    "",
    "# sent_id = 1",
    "# text_en = Let's go.",
    "1-2;Vámonos;_;_;_;_;_;_;_;_",
    "1;Vamos;ir;VERB;_;_;0;ROOT;_;_",
    "2;nos;nosotros;PRON;_;_;1;obj;_;_",
    "",
    "",
    "# sent_id = 2",
    "1;Nueva York;Nueva York;PROPN;_;_;2;nsubj;_;_",
    "2;duerme;dormir;VERB;_;_;0;root;_;SpaceAfter=No",
    "2.1;duerme;_;_;_;_;_;_;_;_",
    "",
    "# checked",
  ])
  stdout = """
    # newdoc id = trip
    # sent_id = 1
    # text_en = Let's go.
      +-obj-+
      |     v
    Vamos  nos
    ===
    # sent_id = 2
    # checked
        +-nsubj--+
        v        |
    Nueva_York duerme

    """
  with_tool(() => {
    write_file("trip.conllu", list)
    expect run_command("draw trip.conllu --ascii") == CommandResult { stdout }
  })
}

test "draw respaces a drawing, without its root mark" with scenarios {
  drawing = """
    # Respace this for a narrow page.
                         root
                          |
    +-------nsubj-------+ | +----------obj----------+
    |                   | | |      +------det------+|
    v                   | v |      v               |v
    Translators         check      every           example

    """
  stdout = """
    # Respace this for a narrow page.
         ┌─nsubj─┐┌─[1]
         ▼       ││
    Translators check

    [1]──obj───┐
        ┌─det─┐│
        ▼     │▼
      every example

    """
  with_tool(() => {
    write_file("wide.txt", drawing)
    expect run_command("draw wide.txt --width 24") == CommandResult { stdout }
  })
}

test "nothing is drawn if a later sentence has a cycle" with scenarios {
  list = tabbed([
    "1;Go;0;root",
    "",
    "# The second and third words depend on each other.",
    "1;the;3;det",
    "2;猫;3;nsubj",
    "3;sleeps;2;acl",
    "4;here;0;root",
  ])
  with_tool(() => {
    write_file("loop.tsv", list)
    expect run_command("draw loop.tsv")
      == trouble("loop.tsv:5:6: the arcs form a cycle: 猫 -> sleeps -> 猫")
  })
}

test "every command answers the same for a list as for a drawing" (seed: u32) with scenarios {
  var rng = random.new(seed)
  trees = List.filled_by(2, _ => random_tree(edit rng, random_words(edit rng)))
  others = trees.map(tree => random_tree(edit rng, tree.words))
  width = rng.between(1, 80)
  commands: List<Text> = [
    "table a",
    "conllu a",
    "draw a --width {width}",
    "compare a b",
    "compare b a",
  ]
  with_tool(() => {
    write_scribbles(edit rng, "a", trees)
    write_scribbles(edit rng, "b", others)
    from_drawing = commands.map(command => run_command(command))
    write_file("a", trees.map(tree => list_out(edit rng, tree)).join("\n"))
    expect commands.map(command => run_command(command)) == from_drawing
    expect from_drawing.all(outcome => outcome.stderr == "")
  })
}

test "draw indents words that would be a comment or a divider" with scenarios {
  with_tool(() => {
    input = tabbed(["1;#tag;2;nsubj", "2;trends;0;", ";;;", "1;===;0;root"])
    expect run_command("draw -", input: input)
      == CommandResult { stdout: "  ┌─nsubj─┐\n  ▼       │\n #tag   trends\n===\n ===\n" }
  })
}

test "what wouldn't read back the same isn't printed" with scenarios {
  // The prefix ൎ takes a space into its word, which a list would read as _. The Kelvin sign keeps
  // its joiner and becomes a K, which wouldn't keep it.
  (command, word) =
    each(("conllu", "കൎ x"), ("conllu", "\u{212a}\u{200d}"), ("draw", "\u{212a}\u{200d}"))
  with_tool(() => {
    expect run_command("{command} -", input: "fine\n===\n{word}\n")
      == trouble("-: sentence 2 has a word, label or comment that wouldn't read back the same")
  })
}

test "a spreadsheet's quotes don't end up in the table" with scenarios {
  list = tabbed([
    `1;"""";2;punct`,
    "2;Go;5;ccomp",
    `3;",";2;punct`,
    `4;"""";2;punct`,
    "5;said;0;root",
    `6;"Ana, Jr.";5;nsubj`,
  ])
  stdout = """
    #  word      head  head word  label
    1  "            2  Go         punct
    2  Go           5  said       ccomp
    3  ,            2  Go         punct
    4  "            2  Go         punct
    5  said         0  -          root
    6  Ana,_Jr.     5  said       nsubj

    """
  with_tool(() => {
    write_file("sheet.tsv", list)
    expect run_command("table sheet.tsv") == CommandResult { stdout }
  })
}

test "a list with quotes is spelled the same as a drawing without them" with scenarios {
  list = tabbed(["1;Well;3;discourse", `2;",";1;punct`, "3;go;0;"]).replace("\n", "\r\n")
  drawing = """
    +--discourse--+
    |+-punct-+    |
    v|       v    |
    Well     ,    go

    """
  stdout = """
    A: sheet.tsv
    B: ana.txt

    No disagreements in 1 sentence.

    """
  with_tool(() => {
    write_file("sheet.tsv", list)
    write_file("ana.txt", drawing)
    expect run_command("compare sheet.tsv ana.txt") == CommandResult { stdout }
  })
}

test "a field that isn't quoted keeps its quotation marks" with scenarios {
  list = tabbed([
    `1;";";X;_;_;2;punct;_;_`,
    `2;"Well;"Well;X;_;_;0;root;_;_`,
    `3;5";5";X;_;_;2;obj;_;_`,
    `4;"""""";"";X;_;_;2;punct;_;_`,
    `5;"a"b";"a"b";X;_;_;2;dep;_;_`,
    `6;""";""";X;_;_;2;punct;_;_`,
    "",
  ])
  stdout = tabbed([
    "#  word   head  head word  label",
    `1  "         2  "Well      punct`,
    `2  "Well     0  -          root`,
    `3  5"        2  "Well      obj`,
    `4  ""        2  "Well      punct`,
    `5  "a"b"     2  "Well      dep`,
    `6  """       2  "Well      punct`,
  ])
  with_tool(() => {
    write_file("bank.conllu", list)
    expect run_command("table bank.conllu") == CommandResult { stdout }
  })
}

test "quotes mean nothing special in a drawing" with scenarios {
  input = """
    "#1"
    ===
    +-"q"-+
    |     v
    say  ","

    """
  stdout = """
    #  word  head  head word  label
    1  "#1"     0  -          root

    #  word  head  head word  label
    1  say      0  -          root
    2  ","      1  say        "q"

    """
  with_tool(() => {
    expect run_command("table -", input: input) == CommandResult { stdout }
  })
}

test "a tab divides fields, even between quotes" with scenarios {
  list = tabbed(["1;eat;0;root", `2;"red;rice";1;obj`])
  with_tool(() => {
    write_file("sheet.tsv", list)
    expect run_command("table sheet.tsv")
      == trouble("sheet.tsv:2:1: a word needs 4 or 10 fields, divided by tabs, but this line has 5")
  })
}

test "conllu quotes just the words and labels that would be read as quoted" with scenarios {
  input = """
    +-"q"-++-5"-+
    |     v|    v
    "     ","   ""

    """
  stdout = tabbed([
    `1;";_;_;_;_;0;root;_;_`,
    `2;""",""";_;_;_;_;1;"""q""";_;_`,
    `3;"""""";_;_;_;_;2;5";_;_`,
    "",
  ])
  with_tool(() => {
    expect run_command("conllu -", input: input) == CommandResult { stdout }
    expect run_command("table -", input: stdout) == run_command("table -", input: input)
  })
}

test "a quoted comment loses its quotes, and any other keeps them" with scenarios {
  input = tabbed([
    `"# text = Yes, sir";;;`,
    `"# ""Yes, sir"" is polite."`,
    "1;Yes;0;root",
    `2;",";3;punct`,
    "3;sir;1;vocative",
    ";;;",
    `# "a", as ""typed""`,
    `1;"#1, please";0;root`,
  ])
  stdout = tabbed([
    "# text = Yes, sir;;;",
    `# "Yes, sir" is polite.`,
    " +-vocative--+",
    " |  +-punct-+|",
    " |  v       |v",
    "Yes ,       sir",
    "===",
    `# "a", as ""typed""`,
    " #1,_please",
  ])
  with_tool(() => {
    expect run_command("draw - --ascii", input: input) == CommandResult { stdout }
  })
}

test "a list may have every field quoted" with scenarios {
  input = tabbed([
    `"1";"Vive";"0";"root"`,
    `"2-3";"du";"_";"_"`,
    `"2";"de";"4";"case"`,
    `"3"; "le" ;" 4 ";"det"`,
    `"4";" New York ";"1";"obl, arg"`,
  ])
  stdout = tabbed([
    "1;Vive;_;_;_;_;0;root;_;_",
    "2;de;_;_;_;_;4;case;_;_",
    "3;le;_;_;_;_;4;det;_;_",
    "4;New_York;_;_;_;_;1;obl, arg;_;_",
    "",
  ])
  with_tool(() => {
    expect run_command("conllu -", input: input) == CommandResult { stdout }
  })
}

test "a refusal's column counts the quotes" with scenarios {
  list = tabbed([`"# Yes, no"`, `"1";"a,b";"2";"dep"`, "2;c;1;dep", "3;d;0;root"])
  with_tool(() => {
    write_file("sheet.tsv", list)
    expect run_command("table sheet.tsv")
      == trouble("sheet.tsv:2:11: the arcs form a cycle: a,b -> c -> a,b")
  })
}

test "a comment doesn't swallow the sentences after a lone CR" with scenarios {
  list = tabbed(["# id = 1\r1;Stop;0;root\r2;here;1;advmod\r\r# id = 2", "1;Go;0;root"])
  with_tool(() => {
    write_file("a.tsv", list)
    write_file("b.tsv", list.replace("advmod", "obl"))
    expect run_command("compare a.tsv b.tsv")
      == trouble("a.tsv:1:9: a comment can't have U+000D in it")
  })
}

test "a comment can't send an escape to the terminal" with scenarios {
  with_tool(() => {
    expect run_command("draw -", input: "Go\n# \u{1b}[2J\n")
      == trouble("-:2:3: a comment can't have U+001B in it")
  })
}

test "a sheet may quote its empty fields" with scenarios {
  sheet = [
    `"# text";"Go, ""home""";"";""`,
    `"1";"Go";"0";""`,
    `"2";"home";"1";"obj"`,
    `"";"";"";""`,
    `"1";"Type";"0";""`,
    `"2";"""""";"1";"obj"`,
  ]
  stdout = [
    `# text;Go, "home";;`,
    "1;Go;_;_;_;_;0;root;_;_",
    "2;home;_;_;_;_;1;obj;_;_",
    "",
    "1;Type;_;_;_;_;0;root;_;_",
    `2;"""""";_;_;_;_;1;obj;_;_`,
    "",
  ]
  with_tool(() => {
    write_file("sheet.tsv", tabbed(sheet).replace("\n", "\r\n"))
    expect run_command("conllu sheet.tsv") == CommandResult { stdout: tabbed(stdout) }
  })
}

test "a label or word that's left empty is refused, though it's quoted" with scenarios {
  with_tool(() => {
    write_file("sheet.tsv", tabbed([`"1";"Go";"0";""`, `"2";"home";"1";""`]))
    expect run_command("table sheet.tsv")
      == trouble(`sheet.tsv:2:16: no drawing could hold the label ""`)
    write_file("bank.conllu", tabbed(["1;Go;go;X;_;_;0;root;_;_", `2;"";"";X;_;_;1;punct;_;_`]))
    expect run_command("table bank.conllu")
      == trouble(`bank.conllu:2:3: no drawing could hold the word ""`)
  })
}

test "a word with a broken number doesn't vanish" with scenarios {
  list = tabbed(["1;Go;0;root", each("#REF!", "2.0") + ";home;1;obj"])
  with_tool(() => {
    write_file("a.tsv", list)
    write_file("b.tsv", list.replace("obj", "obl"))
    expect run_command("compare a.tsv b.tsv") == trouble("a.tsv:2:1: this should be word number 2")
  })
}

test "conllu won't print a drawing's comment that a list would take for a word" with scenarios {
  input = tabbed(["#N/A;a;b;c", "Go"])
  with_tool(() => {
    expect run_command("draw -", input: input) == CommandResult { stdout: input }
    expect run_command("conllu -", input: input)
      == trouble("-: sentence 1 has a word, label or comment that wouldn't read back the same")
  })
}

test "a dotted bar, or an arrow on a bar, isn't read as part of its label" with scenarios {
  (drawing, column, text) = each(
    ("+. . obj . .+\n|           v\nGo        home\n", 2, ". . obj . ."),
    ("+--obj->+\n|       v\nGo     home\n", 4, "obj->"),
    ("+---->+\n|     v\nGo   home\n", 6, ">"),
  )
  with_tool(() => {
    write_file("a.txt", drawing)
    write_file("b.txt", "+--obj--+\n|       v\nGo     home\n")
    expect run_command("compare a.txt b.txt") == trouble(
      "a.txt:1:{column}: \"{text}\" starts or ends with a symbol that could be part of its bar"
    )
  })
}

test "a Mongolian vowel separator and an Arabic suffix's joiner are kept" with scenarios {
  (black, horse) = ("\u{182c}\u{1820}\u{1837}\u{180e}\u{1820}", "\u{182e}\u{1823}\u{1837}\u{1822}")
  (book, suffix) = ("\u{643}\u{62a}\u{627}\u{628}\u{200d}", "\u{200d}\u{647}\u{627}")
  input =
    tabbed(["1;{black};2;amod", "2;{horse};0;root", "", "1;{book};0;root", "2;{suffix};1;nmod"])
  stdout =
    " +-amod-+\n v      |\n{black}   {horse}\n===\n" + " +-nmod-+\n |      v\n{book}    {suffix}\n"
  with_tool(() => {
    expect run_command("draw - --ascii", input: input) == CommandResult { stdout }
    expect run_command("draw - --ascii", input: stdout) == CommandResult { stdout }
  })
}

test "a table is traced through a root mark, crossings and tags" with scenarios {
  drawing = """
                          root
             +----nmod-----|------[1]
             |+---nsubj---+|+-obl-[2]
    +-det-+  ||  +--aux--+|||
    v     |  |v  v       ||v|
    A   hearing  is     scheduled

    [2]-------------+
    [1]------+      |
    +-case-+ |      |
    v      | v      v
    on     that   today

    """
  stdout = """
    #  word       head  head word  label
    1  A             2  hearing    det
    2  hearing       4  scheduled  nsubj
    3  is            4  scheduled  aux
    4  scheduled     0  -          root
    5  on            6  that       case
    6  that          2  hearing    nmod
    7  today         4  scheduled  obl

    """
  with_tool(() => {
    expect run_command("table -", input: drawing) == CommandResult { stdout }
  })
}

const icecream = """
  +-nsubj-+ +--obj--+
  v       | |       v
  We      like     icecream

  """

test "a word that's divided and given another label is disputed" with scenarios {
  ice_cream = """
              +-------obl--------+
    +-nsubj-+ |     +-compound-+ |
    v       | |     v          | v
    We      like   ice        cream

    """
  stdout = """
    A: ana.txt
    B: ben.txt

    Sentence 1
    A has "icecream" where B has "ice cream".

    by  #  word      head  head word  label
    A   3  icecream     2  like       obj
    B   4  cream        2  like       obl

        ┌────B:obl─────┐
        │┌─A:obj─┐     │
        ││       ▼     ▼
    We like     ice~ cream

    Disagreements in 1 of 1 sentence.

    """
  with_tool(() => {
    write_file("ana.txt", icecream)
    write_file("ben.txt", ice_cream)
    expect run_command("compare ana.txt ben.txt") == CommandResult { exit_code: 1, stdout }
  })
}

test "another style, height, line break and division are no disagreement" with scenarios {
  ice_cream = """
    ╭─nsubj─╮
    │       │╭─[x]
    ▼       ││
    We     like

    [x]──obj─────╮
    ╭─compound─╮ │
    ▼          │ ▼
    ice       cream

    """
  stdout = """
    A: ana.txt
    B: ben.txt

    Sentence 1
    A has "icecream" where B has "ice cream".

    No disagreements in 1 sentence.

    """
  with_tool(() => {
    write_file("ana.txt", icecream)
    write_file("ben.txt", ice_cream)
    expect run_command("compare ana.txt ben.txt") == CommandResult { stdout }
  })
}

test "a word with two parents is refused at its second arrowhead" with scenarios {
  with_tool(() => {
    write_file("two.txt", "+-obj-++-nsubj-+\n|     vv       |\nsaw   her    leave\n")
    expect run_command("table two.txt")
      == trouble(`two.txt:2:8: "her" has two parents, "saw" and "leave"`)
  })
}

test "draw keeps a label that would pass for a line off its bar's end" with scenarios {
  input = tabbed(["1;Which;3;??", "2;is;4;cop", "3;one;4;nsubj", "4;ready;0;root"])
  stdout = """
          +----cop-----+
      +--??--++-nsubj-+|
      v   v  |v       ||
    Which is one     ready

    """
  with_tool(() => {
    expect run_command("draw - --ascii", input: input) == CommandResult { stdout }
  })
}

test "a skipped line doesn't swallow the words after a lone CR" with scenarios {
  with_tool(() => {
    write_file("old.tsv", tabbed(["1-2;du;_;_\r1;de;0;root\r2;le;1;det\r\r", "1;Go;0;root"]))
    expect run_command("table old.tsv")
      == trouble("old.tsv:1:10: another word starts after U+000D here, so end the line with LF")
  })
}

test "conllu names the sentence whose comment a list would take for a word" with scenarios {
  with_tool(() => {
    write_file("note.txt", tabbed(["Stop", "===", "#N/A;no;gloss;yet", "Go"]))
    expect run_command("conllu note.txt") == trouble(
      "note.txt: sentence 2 has a word, label or comment that wouldn't read back the same"
    )
  })
}

test "a file whose first number has a space before it is read as a drawing" with scenarios {
  with_tool(() => {
    write_file("sheet.tsv", tabbed([" 1;Go;0;root"]))
    expect run_command("table sheet.tsv")
      == trouble("sheet.tsv:1:3: a tab has no fixed width, so use spaces")
  })
}
