// The command `compare`.
import random
import server/scenarios { CommandResult, run_command, write_file }
import ../helpers { tabbed }
import ../main { with_tool, write_scribbles }
import ../samples { arcs_of, random_division, random_tree }
import ../slow_comparison { slow_disputes }
import ../slow_reading { slow_trace }
import ../tree { Tree }
import ./table { expected_row, unpadded_lines }

const ana_against_ben = """
  A: ana.txt
  B: ben.txt

  Sentence 1
  A has "didn't" where B has "did n't".

  by  #  word        head  head word  label
  B   3  n't            4  see        advmod
  A   7  binoculars     5  man        nmod
  B   8  binoculars     4  see        obl

                      ┌───────B:obl────────┐
          ┌─B:advmod─┐│       ┌──A:nmod───┐│
          ▼          ││       │           ▼▼
  I did~ n't         see the man with binoculars

  Disagreements in 1 of 1 sentence.

  """

const icecream = """
  +-nsubj-+ +--obj--+
  v       | |       v
  We      like     icecream

  """

const letters = "a-é猫B."

// A file with one sentence of two words for each of `labels`.
fn sentences_with(labels: [Str]) -> Text {
  labels.map(label => "+{label}+\nv |\nx y\n").join("===\n")
}

// The rows that a sentence's table of disputes should have, in the order of their first letters.
fn expected_disputes(first: Tree, second: Tree) -> List<Text> {
  var rows = List<Text>()
  for letter in letters.chars {
    for (name, mine, theirs) in [("A", first, second), ("B", second, first)] {
      word = mine.words.find_where(text => text.starts_with("{letter}")) else continue
      if slow_disputes(mine, theirs)[word] { rows.push("{name} {expected_row(mine, word)}") }
    }
  }

  rows
}

// No letter is repeated, so the first one says where a word starts.
fn describe_arc(head: Str, dependent: Str, label: Str) -> Text {
  "{head.char_list()[0]}>{dependent.char_list()[0]} {label}"
}

test "compare lists and redraws only the disagreements" with scenarios {
  with_tool(() => {
    expect run_command("compare ana.txt ben.txt")
      == CommandResult { exit_code: 1, stdout: ana_against_ben }
    expect run_command("compare ana.txt ben.txt --ascii").stdout.contains("+-B:advmod-+|")
    expect run_command("compare ana.txt ben.txt --width 30").stdout.contains("─[1]\n")
    expect run_command("compare ana.txt ben.txt --width 0").exit_code == 2
  })
}

test "a drawing is compared with a word list" with scenarios {
  with_tool(() => {
    write_file("ana.txt", "+-nsubj-+ +--obj--+\nv       | |       v\nWe      visit   New_York\n")
    write_file("parser.conllu", tabbed([
      "1;We;we;PRON;_;_;2;nsubj;_;_",
      "2;visit;visit;VERB;_;_;0;ROOT;_;_",
      "3;New York;New York;PROPN;_;_;2;obl;_;_",
      "",
    ]))
    stdout = """
      A: ana.txt
      B: parser.conllu

      Sentence 1

      by  #  word      head  head word  label
      A   3  New_York     2  visit      obj
      B   3  New_York     2  visit      obl

           ┌─A:obj B:obl─┐
           │             ▼
      We visit        New_York

      Disagreements in 1 of 1 sentence.

      """
    expect run_command("compare ana.txt parser.conllu") == CommandResult { exit_code: 1, stdout }
  })
}

test "a disputed root is listed, though it isn't drawn" with scenarios {
  with_tool(() => {
    write_file("first", "+a+\nv |\nx y\n")
    write_file("second", "+a+\n| v\nx y\n")
    expect run_command("compare first second").stdout.contains("""
      by  #  word  head  head word  label
      A   1  x        2  y          a
      B   1  x        0  -          root
      A   2  y        0  -          root
      B   2  y        1  x          a
      """)
  })
}

test "one disputed sentence is enough for exit code 1, and only those are counted" with scenarios {
  labels = [each("a", "b"), each("a", "b"), each("a", "b")]
  disputed = labels.count(label => label == "b")
  with_tool(() => {
    write_file("first", sentences_with(["a", "a", "a"]))
    write_file("second", sentences_with(labels))
    outcome = run_command("compare first second")
    expect (outcome.exit_code, outcome.stdout.lines().last() else "") == match disputed {
      0 => (0, "No disagreements in 3 sentences.")
      1 => (1, "Disagreements in 1 of 3 sentences.")
      2 => (1, "Disagreements in 2 of 3 sentences.")
      else => (1, "Disagreements in 3 of 3 sentences.")
    }

    for at, label in labels {
      expect outcome.stdout.contains("Sentence {at + 1}\n") == (label == "b")
    }
  })
}

test "a redrawing may be 80 columns wide by default" with scenarios {
  columns = each(80, 81)
  with_tool(() => {
    // Only the first arc is disputed, and with its words it takes 12 columns.
    for label in ["a", "b"] {
      write_file(label, "+{label}++c+\nv || v\nx y  {"z".repeat(columns - 12)}\n")
    }

    words =
      run_command("compare a b").stdout.lines().first_where(line => line.starts_with("x ")) else ""
    expect words.size == if columns == 80 { 80 } else { 11 }
  })
}

test "a difference of division alone is listed, but isn't a disagreement" with scenarios {
  with_tool(() => {
    write_file("whole", "Yes\n===\ncannot\n")
    expect run_command("compare whole -", input: "Yes\n===\n+neg+\n|   v\ncan not\n")
      == CommandResult {
        stdout: "A: whole\nB: -\n\nSentence 2\nA has \"cannot\" where B has \"can not\".\n\n"
          + "No disagreements in 2 sentences.\n",
      }
  })
}

test "each difference of division in a sentence is listed" with scenarios {
  with_tool(() => {
    write_file("first", "+-x-+\n|   v\nabb ccd\n")
    write_file("second", "+y++x++y+\n| v| v| v\na bb cc d\n")
    expect run_command("compare first second").stdout.contains("""
      A has "abb" where B has "a bb".
      A has "ccd" where B has "cc d".
      """)
  })
}

test "a word that's divided and given another label is disputed" with scenarios {
  ice_cream = """
              +-------obl--------+
    +-nsubj-+ |     +-compound-+ |
    v       | |     v          | v
    We      like   ice        cream

    """
  stdout = """
    A: ana.txt
    B: ben.txt

    Sentence 1
    A has "icecream" where B has "ice cream".

    by  #  word      head  head word  label
    A   3  icecream     2  like       obj
    B   4  cream        2  like       obl

        ┌────B:obl─────┐
        │┌─A:obj─┐     │
        ││       ▼     ▼
    We like     ice~ cream

    Disagreements in 1 of 1 sentence.

    """
  with_tool(() => {
    write_file("ana.txt", icecream)
    write_file("ben.txt", ice_cream)
    expect run_command("compare ana.txt ben.txt") == CommandResult { exit_code: 1, stdout }
  })
}

test "another style, height, line break and division are no disagreement" with scenarios {
  ice_cream = """
    ╭─nsubj─╮
    │       │╭─[x]
    ▼       ││
    We     like

    [x]──obj─────╮
    ╭─compound─╮ │
    ▼          │ ▼
    ice       cream

    """
  stdout = """
    A: ana.txt
    B: ben.txt

    Sentence 1
    A has "icecream" where B has "ice cream".

    No disagreements in 1 sentence.

    """
  with_tool(() => {
    write_file("ana.txt", icecream)
    write_file("ben.txt", ice_cream)
    expect run_command("compare ana.txt ben.txt") == CommandResult { stdout }
  })
}

test "a blank is compared, whether or not it's parted from its punctuation" with scenarios {
  with_tool(() => {
    write_file("joined", "+obj+\n|   v\nsee __?\n")
    write_file("parted", "+obj++p+\n|   v| v\nsee __ ?\n")
    expect run_command("compare joined parted") == CommandResult {
      stdout: "A: joined\nB: parted\n\nSentence 1\nA has \"__?\" where B has \"__ ?\".\n\n"
        + "No disagreements in 1 sentence.\n",
    }
  })
}

test "the report lists every disputed word of every sentence, and no other" (seed: u32)
    with scenarios {
  var rng = random.new(seed)
  first = List.filled_by(3, _ => random_tree(edit rng, random_division(edit rng, letters)))
  second = first.map(tree => if rng.chance(0.5) {
    tree
  } else {
    random_tree(edit rng, random_division(edit rng, letters))
  })

  with_tool(() => {
    write_scribbles(edit rng, "first", first)
    write_scribbles(edit rng, "second", second)
    outcome = run_command("compare first second")
    sections = outcome.stdout.split_text("\nSentence ").list()
    var disputed = 0
    for at in 0..3 {
      rows = expected_disputes(first[at], second[at])
      section = sections.first_where(text => text.starts_with("{at + 1}\n")) else ""
      table = section.split_text("\n\n").first_where(text => text.starts_with("by ")) else "by"
      expect unpadded_lines(table)[1..] == rows
      expect section.contains("A has ") == (first[at].words != second[at].words)
      if not rows.is_empty() { disputed += 1 }
    }

    expect (outcome.exit_code, outcome.stdout.lines().last() else "")
      == if disputed == 0 {
        (0, "No disagreements in 3 sentences.")
      } else {
        (1, "Disagreements in {disputed} of 3 sentences.")
      }
  })
}

test "the report redraws every disputed arc, and no other" (seed: u32) with scenarios {
  var rng = random.new(seed)
  first = random_tree(edit rng, random_division(edit rng, letters))
  second = random_tree(edit rng, random_division(edit rng, letters))
  var expected = List<Text>()
  for (name, mine, theirs) in [("A", first, second), ("B", second, first)] {
    for arc in arcs_of(mine).filter(arc => slow_disputes(mine, theirs)[arc.dependent]) {
      expected.push(
        describe_arc(mine.words[arc.head], mine.words[arc.dependent], "{name}:{arc.label}")
      )
    }
  }

  with_tool(() => {
    write_scribbles(edit rng, "first", [first])
    write_scribbles(edit rng, "second", [second])
    output = run_command("compare first second --width {rng.between(1, 80)}").stdout

    // The drawing comes after the names, the heading and the table, and before the summary.
    paragraphs = output.split_text("\n\n").list()
    end = paragraphs.size - 1
    traced = slow_trace(paragraphs[min(3, end)..end].join("\n\n"))
    var drawn = List<Text>()
    for arc in traced.arcs {
      for label in arc.label.replace(" B:", "\nB:").lines() {
        drawn.push(describe_arc(traced.words[arc.head], traced.words[arc.dependent], label))
      }
    }

    expect drawn.sorted() == expected.sorted()
    if not expected.is_empty() { expect traced.words.join("").replace("~", "") == letters }
  })
}
