// The command `conllu`.
import server/scenarios { CommandResult, run_command }
import ../helpers { tabbed }
import ../main { with_tool }

test "conllu prints ten fields for each word, below its sentence's comments" with scenarios {
  input = """
    # sent_id = cat
    +--nsubj--+
    v         |
    猫        寝る
    # text_en = The cat sleeps.
    ===
    +--obj--+
    |       v
    visit  New_York

    """
  stdout = tabbed([
    "# sent_id = cat",
    "# text_en = The cat sleeps.",
    "1;猫;_;_;_;_;2;nsubj;_;_",
    "2;寝る;_;_;_;_;0;root;_;_",
    "",
    "1;visit;_;_;_;_;0;root;_;_",
    "2;New_York;_;_;_;_;1;obj;_;_",
    "",
  ])
  with_tool(() => {
    expect run_command("conllu -", input: input) == CommandResult { stdout }
  })
}

test "conllu quotes just the words and labels that would be read as quoted" with scenarios {
  input = """
    +-"q"-++-5"-+
    |     v|    v
    "     ","   ""

    """
  stdout = tabbed([
    `1;";_;_;_;_;0;root;_;_`,
    `2;""",""";_;_;_;_;1;"""q""";_;_`,
    `3;"""""";_;_;_;_;2;5";_;_`,
    "",
  ])
  with_tool(() => {
    expect run_command("conllu -", input: input) == CommandResult { stdout }
    expect run_command("table -", input: stdout) == run_command("table -", input: input)
  })
}
