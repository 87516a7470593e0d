// The command `draw`.
import server/scenarios { CommandResult, run_command, write_file }
import ../helpers { tabbed }
import ../main { with_tool }

test "draw shows a list's whole tree" with scenarios {
  list = tabbed([
    "1;I;3;nsubj",
    "2;didn't;3;aux",
    "3;see;0;root",
    "4;the;5;det",
    "5;man;3;obj",
    "6;with;7;case",
    "7;binoculars;5;nmod",
  ])
  stdout = """
    ┌──nsubj───┐┌───obj───┐┌───nmod────┐
    │   ┌─aux─┐││  ┌─det─┐││  ┌─case──┐│
    ▼   ▼     │││  ▼     │▼│  ▼       │▼
    I didn't  see the    man with binoculars

    """
  with_tool(() => {
    write_file("man.tsv", list)
    expect run_command("draw man.tsv") == CommandResult { stdout }
  })
}

test "draw respaces a drawing, without its root mark" with scenarios {
  drawing = """
    # Respace this for a narrow page.
                         root
                          |
    +-------nsubj-------+ | +----------obj----------+
    |                   | | |      +------det------+|
    v                   | v |      v               |v
    Translators         check      every           example

    """
  stdout = """
    # Respace this for a narrow page.
         ┌─nsubj─┐┌─[1]
         ▼       ││
    Translators check

    [1]──obj───┐
        ┌─det─┐│
        ▼     │▼
      every example

    """
  with_tool(() => {
    write_file("wide.txt", drawing)
    expect run_command("draw wide.txt --width 24") == CommandResult { stdout }
  })
}

test "draw indents words that would be a comment or a divider" with scenarios {
  with_tool(() => {
    input = tabbed(["1;#tag;2;nsubj", "2;trends;0;", ";;;", "1;===;0;root"])
    expect run_command("draw -", input: input)
      == CommandResult { stdout: "  ┌─nsubj─┐\n  ▼       │\n #tag   trends\n===\n ===\n" }
  })
}

test "draw keeps a label that would pass for a line off its bar's end" with scenarios {
  input = tabbed(["1;Which;3;??", "2;is;4;cop", "3;one;4;nsubj", "4;ready;0;root"])
  stdout = """
          +----cop-----+
      +--??--++-nsubj-+|
      v   v  |v       ||
    Which is one     ready

    """
  with_tool(() => {
    expect run_command("draw - --ascii", input: input) == CommandResult { stdout }
  })
}

test "a Mongolian vowel separator and an Arabic suffix's joiner are kept" with scenarios {
  (black, horse) = ("\u{182c}\u{1820}\u{1837}\u{180e}\u{1820}", "\u{182e}\u{1823}\u{1837}\u{1822}")
  (book, suffix) = ("\u{643}\u{62a}\u{627}\u{628}\u{200d}", "\u{200d}\u{647}\u{627}")
  input =
    tabbed(["1;{black};2;amod", "2;{horse};0;root", "", "1;{book};0;root", "2;{suffix};1;nmod"])
  stdout =
    " +-amod-+\n v      |\n{black}   {horse}\n===\n" + " +-nmod-+\n |      v\n{book}    {suffix}\n"
  with_tool(() => {
    expect run_command("draw - --ascii", input: input) == CommandResult { stdout }
    expect run_command("draw - --ascii", input: stdout) == CommandResult { stdout }
  })
}
