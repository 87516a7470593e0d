// The quotes that a spreadsheet puts around its values.
import server/scenarios { CommandResult, run_command, write_file }
import ../helpers { tabbed }
import ../main { trouble, with_tool }

test "a spreadsheet's quotes don't end up in the table" with scenarios {
  list = tabbed([
    `1;"""";2;punct`,
    "2;Go;5;ccomp",
    `3;",";2;punct`,
    `4;"""";2;punct`,
    "5;said;0;root",
    `6;"Ana, Jr.";5;nsubj`,
  ])
  stdout = """
    #  word      head  head word  label
    1  "            2  Go         punct
    2  Go           5  said       ccomp
    3  ,            2  Go         punct
    4  "            2  Go         punct
    5  said         0  -          root
    6  Ana,_Jr.     5  said       nsubj

    """
  with_tool(() => {
    write_file("sheet.tsv", list)
    expect run_command("table sheet.tsv") == CommandResult { stdout }
  })
}

test "a list may have every field quoted" with scenarios {
  input = tabbed([
    `"1";"Vive";"0";"root"`,
    `"2-3";"du";"_";"_"`,
    `"2";"de";"4";"case"`,
    `"3"; "le" ;" 4 ";"det"`,
    `"4";" New York ";"1";"obl, arg"`,
  ])
  stdout = tabbed([
    "1;Vive;_;_;_;_;0;root;_;_",
    "2;de;_;_;_;_;4;case;_;_",
    "3;le;_;_;_;_;4;det;_;_",
    "4;New_York;_;_;_;_;1;obl, arg;_;_",
    "",
  ])
  with_tool(() => {
    expect run_command("conllu -", input: input) == CommandResult { stdout }
  })
}

test "a sheet may quote its empty fields" with scenarios {
  sheet = [
    `"# text";"Go, ""home""";"";""`,
    `"1";"Go";"0";""`,
    `"2";"home";"1";"obj"`,
    `"";"";"";""`,
    `"1";"Type";"0";""`,
    `"2";"""""";"1";"obj"`,
  ]
  stdout = [
    `# text;Go, "home";;`,
    "1;Go;_;_;_;_;0;root;_;_",
    "2;home;_;_;_;_;1;obj;_;_",
    "",
    "1;Type;_;_;_;_;0;root;_;_",
    `2;"""""";_;_;_;_;1;obj;_;_`,
    "",
  ]
  with_tool(() => {
    write_file("sheet.tsv", tabbed(sheet).replace("\n", "\r\n"))
    expect run_command("conllu sheet.tsv") == CommandResult { stdout: tabbed(stdout) }
  })
}

test "a list with quotes is spelled the same as a drawing without them" with scenarios {
  list = tabbed(["1;Well;3;discourse", `2;",";1;punct`, "3;go;0;"]).replace("\n", "\r\n")
  drawing = """
    +--discourse--+
    |+-punct-+    |
    v|       v    |
    Well     ,    go

    """
  stdout = """
    A: sheet.tsv
    B: ana.txt

    No disagreements in 1 sentence.

    """
  with_tool(() => {
    write_file("sheet.tsv", list)
    write_file("ana.txt", drawing)
    expect run_command("compare sheet.tsv ana.txt") == CommandResult { stdout }
  })
}

test "a field that isn't quoted keeps its quotation marks" with scenarios {
  list = tabbed([
    `1;";";X;_;_;2;punct;_;_`,
    `2;"Well;"Well;X;_;_;0;root;_;_`,
    `3;5";5";X;_;_;2;obj;_;_`,
    `4;"""""";"";X;_;_;2;punct;_;_`,
    `5;"a"b";"a"b";X;_;_;2;dep;_;_`,
    `6;""";""";X;_;_;2;punct;_;_`,
    "",
  ])
  stdout = tabbed([
    "#  word   head  head word  label",
    `1  "         2  "Well      punct`,
    `2  "Well     0  -          root`,
    `3  5"        2  "Well      obj`,
    `4  ""        2  "Well      punct`,
    `5  "a"b"     2  "Well      dep`,
    `6  """       2  "Well      punct`,
  ])
  with_tool(() => {
    write_file("bank.conllu", list)
    expect run_command("table bank.conllu") == CommandResult { stdout }
  })
}

test "quotes mean nothing special in a drawing" with scenarios {
  input = """
    "#1"
    ===
    +-"q"-+
    |     v
    say  ","

    """
  stdout = """
    #  word  head  head word  label
    1  "#1"     0  -          root

    #  word  head  head word  label
    1  say      0  -          root
    2  ","      1  say        "q"

    """
  with_tool(() => {
    expect run_command("table -", input: input) == CommandResult { stdout }
  })
}

test "a tab divides fields, even between quotes" with scenarios {
  list = tabbed(["1;eat;0;root", `2;"red;rice";1;obj`])
  with_tool(() => {
    write_file("sheet.tsv", list)
    expect run_command("table sheet.tsv")
      == trouble("sheet.tsv:2:1: a word needs 4 or 10 fields, divided by tabs, but this line has 5")
  })
}

test "a refusal's column counts the quotes" with scenarios {
  list = tabbed([`"# Yes, no"`, `"1";"a,b";"2";"dep"`, "2;c;1;dep", "3;d;0;root"])
  with_tool(() => {
    write_file("sheet.tsv", list)
    expect run_command("table sheet.tsv")
      == trouble("sheet.tsv:2:11: the arcs form a cycle: a,b -> c -> a,b")
  })
}

test "a label or word that's left empty is refused, though it's quoted" with scenarios {
  with_tool(() => {
    write_file("sheet.tsv", tabbed([`"1";"Go";"0";""`, `"2";"home";"1";""`]))
    expect run_command("table sheet.tsv")
      == trouble(`sheet.tsv:2:16: no drawing could hold the label ""`)
    write_file("bank.conllu", tabbed(["1;Go;go;X;_;_;0;root;_;_", `2;"";"";X;_;_;1;punct;_;_`]))
    expect run_command("table bank.conllu")
      == trouble(`bank.conllu:2:3: no drawing could hold the word ""`)
  })
}
