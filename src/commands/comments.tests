// What `draw` and `conllu` do with comments.
import server/scenarios { CommandResult, run_command, write_file }
import ../helpers { tabbed }
import ../main { trouble, with_tool }

test "draw divides sentences, and puts each one's comments above it" with scenarios {
  list = tabbed([
    "# newdoc id = trip",
    "",
    "# sent_id = 1",
    "# text_en = Let's go.",
    "1-2;Vámonos;_;_;_;_;_;_;_;_",
    "1;Vamos;ir;VERB;_;_;0;ROOT;_;_",
    "2;nos;nosotros;PRON;_;_;1;obj;_;_",
    "",
    "",
    "# sent_id = 2",
    "1;Nueva York;Nueva York;PROPN;_;_;2;nsubj;_;_",
    "2;duerme;dormir;VERB;_;_;0;root;_;SpaceAfter=No",
    "2.1;duerme;_;_;_;_;_;_;_;_",
    "",
    "# checked",
  ])
  stdout = """
    # newdoc id = trip
    # sent_id = 1
    # text_en = Let's go.
      +-obj-+
      |     v
    Vamos  nos
    ===
    # sent_id = 2
    # checked
        +-nsubj--+
        v        |
    Nueva_York duerme

    """
  with_tool(() => {
    write_file("trip.conllu", list)
    expect run_command("draw trip.conllu --ascii") == CommandResult { stdout }
  })
}

test "a quoted comment loses its quotes, and any other keeps them" with scenarios {
  input = tabbed([
    `"# text = Yes, sir";;;`,
    `"# ""Yes, sir"" is polite."`,
    "1;Yes;0;root",
    `2;",";3;punct`,
    "3;sir;1;vocative",
    ";;;",
    `# "a", as ""typed""`,
    `1;"#1, please";0;root`,
  ])
  stdout = tabbed([
    "# text = Yes, sir;;;",
    `# "Yes, sir" is polite.`,
    " +-vocative--+",
    " |  +-punct-+|",
    " |  v       |v",
    "Yes ,       sir",
    "===",
    `# "a", as ""typed""`,
    " #1,_please",
  ])
  with_tool(() => {
    expect run_command("draw - --ascii", input: input) == CommandResult { stdout }
  })
}

test "a comment doesn't swallow the sentences after a lone CR" with scenarios {
  list = tabbed(["# id = 1\r1;Stop;0;root\r2;here;1;advmod\r\r# id = 2", "1;Go;0;root"])
  with_tool(() => {
    write_file("a.tsv", list)
    write_file("b.tsv", list.replace("advmod", "obl"))
    expect run_command("compare a.tsv b.tsv")
      == trouble("a.tsv:1:9: a comment can't have U+000D in it")
  })
}

test "a comment can't send an escape to the terminal" with scenarios {
  with_tool(() => {
    expect run_command("draw -", input: "Go\n# \u{1b}[2J\n")
      == trouble("-:2:3: a comment can't have U+001B in it")
  })
}

test "conllu won't print a drawing's comment that a list would take for a word" with scenarios {
  input = tabbed(["#N/A;a;b;c", "Go"])
  with_tool(() => {
    expect run_command("draw -", input: input) == CommandResult { stdout: input }
    expect run_command("conllu -", input: input)
      == trouble("-: sentence 1 has a word, label or comment that wouldn't read back the same")
  })
}

test "conllu names the sentence whose comment a list would take for a word" with scenarios {
  with_tool(() => {
    write_file("note.txt", tabbed(["Stop", "===", "#N/A;no;gloss;yet", "Go"]))
    expect run_command("conllu note.txt") == trouble(
      "note.txt: sentence 2 has a word, label or comment that wouldn't read back the same"
    )
  })
}
