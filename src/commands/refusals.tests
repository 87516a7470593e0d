// A refused file gets a message with its line and column, and nothing is printed.
import server/scenarios { run_command, write_file }
import ../helpers { tabbed }
import ../main { trouble, with_tool }

test "a file that's refused prints no table at all" with scenarios {
  with_tool(() => {
    write_file("bad", "fine\n===\n+-+\n| v\na b\n")
    expect run_command("table bad") == trouble("bad:3:1: this arc has no label")
    write_file("latin1", [u8(0xe9)])
    expect run_command("table latin1") == trouble("latin1: this isn't UTF-8 text")
    expect run_command("table gone") == trouble("gone: no such file or folder")
  })
}

test "nothing is drawn if a later sentence has a cycle" with scenarios {
  list = tabbed([
    "1;Go;0;root",
    "",
    "# The second and third words depend on each other.",
    "1;the;3;det",
    "2;猫;3;nsubj",
    "3;sleeps;2;acl",
    "4;here;0;root",
  ])
  with_tool(() => {
    write_file("loop.tsv", list)
    expect run_command("draw loop.tsv")
      == trouble("loop.tsv:5:6: the arcs form a cycle: 猫 -> sleeps -> 猫")
  })
}

test "a word with two parents is refused at its second arrowhead" with scenarios {
  with_tool(() => {
    write_file("two.txt", "+-obj-++-nsubj-+\n|     vv       |\nsaw   her    leave\n")
    expect run_command("table two.txt")
      == trouble(`two.txt:2:8: "her" has two parents, "saw" and "leave"`)
  })
}

test "a bar that's drawn with an unknown line isn't read as part of its label" with scenarios {
  with_tool(() => {
    write_file("short", "┌╌╌obj╌╌┐\n│       ▼\nsee     it\n")
    write_file("long", "┌╌╌╌obj╌╌╌┐\n│         ▼\nsee       it\n")
    expect run_command("compare short long")
      == trouble(`short:1:2: "╌╌obj╌╌" isn't just a label: draw its bar with - or ─`)
  })
}

test "a dotted bar, or an arrow on a bar, isn't read as part of its label" with scenarios {
  (drawing, column, text) = each(
    ("+. . obj . .+\n|           v\nGo        home\n", 2, ". . obj . ."),
    ("+--obj->+\n|       v\nGo     home\n", 4, "obj->"),
    ("+---->+\n|     v\nGo   home\n", 6, ">"),
  )
  with_tool(() => {
    write_file("a.txt", drawing)
    write_file("b.txt", "+--obj--+\n|       v\nGo     home\n")
    expect run_command("compare a.txt b.txt") == trouble(
      "a.txt:1:{column}: \"{text}\" starts or ends with a symbol that could be part of its bar"
    )
  })
}

test "a bad list is refused as a drawing is" with scenarios {
  with_tool(() => {
    write_file("either.tsv", tabbed(["1;eat;0;root", "2;rice;1;obj|obl"]))
    expect run_command("table either.tsv")
      == trouble(`either.tsv:2:10: no drawing could hold the label "obj|obl"`)
  })
}

test "a word with a broken number doesn't vanish" with scenarios {
  list = tabbed(["1;Go;0;root", each("#REF!", "2.0") + ";home;1;obj"])
  with_tool(() => {
    write_file("a.tsv", list)
    write_file("b.tsv", list.replace("obj", "obl"))
    expect run_command("compare a.tsv b.tsv") == trouble("a.tsv:2:1: this should be word number 2")
  })
}

test "a skipped line doesn't swallow the words after a lone CR" with scenarios {
  with_tool(() => {
    write_file("old.tsv", tabbed(["1-2;du;_;_\r1;de;0;root\r2;le;1;det\r\r", "1;Go;0;root"]))
    expect run_command("table old.tsv")
      == trouble("old.tsv:1:10: another word starts after U+000D here, so end the line with LF")
  })
}

test "a file whose first number has a space before it is read as a drawing" with scenarios {
  with_tool(() => {
    write_file("sheet.tsv", tabbed([" 1;Go;0;root"]))
    expect run_command("table sheet.tsv")
      == trouble("sheet.tsv:1:3: a tab has no fixed width, so use spaces")
  })
}

test "files with different sentences aren't compared" with scenarios {
  with_tool(() => {
    write_file("one", "I\n")
    write_file("two", "I\n===\nI\n")
    expect run_command("compare one two") == trouble("one has 1 sentence, but two has 2")
    expect run_command("compare one ana.txt") == trouble(
      "sentence 1 isn't spelled the same in both files: one has nothing where ana.txt has \"didn't\""
    )
    expect run_command("compare two one") == trouble("two has 2 sentences, but one has 1")
    expect run_command("compare two -", input: "I\n===\nI.\n") == trouble(
      `sentence 2 isn't spelled the same in both files: two has nothing where - has "I."`
    )
    expect run_command("compare - -") == trouble("only one file can be standard input")
  })
}

test "what wouldn't read back the same isn't printed" with scenarios {
  // The prefix ൎ takes a space into its word, which a list would read as _. The Kelvin sign keeps
  // its joiner and becomes a K, which wouldn't keep it.
  (command, word) =
    each(("conllu", "കൎ x"), ("conllu", "\u{212a}\u{200d}"), ("draw", "\u{212a}\u{200d}"))
  with_tool(() => {
    expect run_command("{command} -", input: "fine\n===\n{word}\n")
      == trouble("-: sentence 2 has a word, label or comment that wouldn't read back the same")
  })
}
