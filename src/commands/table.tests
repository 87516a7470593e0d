// The command `table`.
import random
import server/scenarios { CommandResult, run_command }
import ../main { with_tool, write_scribbles }
import ../samples { random_tree, random_words }
import ../tree { Tree }

const ana_table = """
  #  word        head  head word   label
  1  I              3  see         nsubj
  2  didn't         3  see         aux
  3  see            0  -           root
  4  the            5  man         det
  5  man            3  see         obj
  6  with           7  binoculars  case
  7  binoculars     5  man         nmod

  """

// The lines that aren't empty, without the padding that lines up a table.
pub fn unpadded_lines(output: Str) -> List<Text> {
  output.lines().filter(line => line != "").map(line => line.words().list().join(" "))
}

pub fn expected_row(tree: Tree, word: Size) -> Text {
  parent = tree.parents[word] else return "{word + 1} {tree.words[word]} 0 - root"
  "{word + 1} {tree.words[word]} {parent.word + 1} {tree.words[parent.word]} {parent.label}"
}

test "table lists each word's head" with scenarios {
  with_tool(() => {
    expect run_command("table ana.txt") == CommandResult { stdout: ana_table }
    expect run_command("table -", input: "Go\n===\n走\n").stdout
      == "#  word  head  head word  label\n1  Go       0  -          root\n\n"
        + "#  word  head  head word  label\n1  走       0  -          root\n"
  })
}

test "a table is traced through a root mark, crossings and tags" with scenarios {
  drawing = """
                          root
             +----nmod-----|------[1]
             |+---nsubj---+|+-obl-[2]
    +-det-+  ||  +--aux--+|||
    v     |  |v  v       ||v|
    A   hearing  is     scheduled

    [2]-------------+
    [1]------+      |
    +-case-+ |      |
    v      | v      v
    on     that   today

    """
  stdout = """
    #  word       head  head word  label
    1  A             2  hearing    det
    2  hearing       4  scheduled  nsubj
    3  is            4  scheduled  aux
    4  scheduled     0  -          root
    5  on            6  that       case
    6  that          2  hearing    nmod
    7  today         4  scheduled  obl

    """
  with_tool(() => {
    expect run_command("table -", input: drawing) == CommandResult { stdout }
  })
}

test "every arc that's drawn is in the table, between its own words" (seed: u32) with scenarios {
  var rng = random.new(seed)
  trees = List.filled_by(3, _ => random_tree(edit rng, random_words(edit rng)))
  var expected = List<Text>()
  for tree in trees {
    expected.push("# word head head word label")
    for word in 0..tree.words.size { expected.push(expected_row(tree, word)) }
  }

  with_tool(() => {
    write_scribbles(edit rng, "trees", trees)
    expect unpadded_lines(run_command("table trees").stdout) == expected
  })
}
