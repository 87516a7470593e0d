// These tests run the real main on a simulated machine. commands/ has the rest of them, with a file
// for each command or subject.
import random
import server/scenarios { CommandResult, run_command, start_command, write_file }
import ./samples { list_out, random_tree, random_words, scribble }
import ./tree { Tree }

const ana: [u8] = embed "../examples/ana.txt"
const ben: [u8] = embed "../examples/ben.txt"

pub fn with_tool(scene: fn()) {
  scenarios.run(main, autostart: false, () => {
    write_file("ana.txt", ana)
    write_file("ben.txt", ben)
    scene()
  })
}

pub fn trouble(message: Str) -> CommandResult {
  CommandResult { exit_code: 2, stderr: "arcs: {message}\n" }
}

pub fn write_scribbles(edit rng: random.Rng, name: Str, trees: [Tree]) {
  write_file(name, trees.map(tree => scribble(edit rng, tree)).join("===\n"))
}

test "every command answers the same for a list as for a drawing" (seed: u32) with scenarios {
  var rng = random.new(seed)
  trees = List.filled_by(2, _ => random_tree(edit rng, random_words(edit rng)))
  others = trees.map(tree => random_tree(edit rng, tree.words))
  width = rng.between(1, 80)
  commands: List<Text> = [
    "table a",
    "conllu a",
    "draw a --width {width}",
    "compare a b",
    "compare b a",
  ]
  with_tool(() => {
    write_scribbles(edit rng, "a", trees)
    write_scribbles(edit rng, "b", others)
    from_drawing = commands.map(command => run_command(command))
    write_file("a", trees.map(tree => list_out(edit rng, tree)).join("\n"))
    expect commands.map(command => run_command(command)) == from_drawing
    expect from_drawing.all(outcome => outcome.stderr == "")
  })
}

test "a reader that goes away ends the tool with 141" with scenarios {
  with_tool(() => {
    process = start_command("table ana.txt")
    process.close_output()
    expect process.wait_for_exit(1m) == 141
  })
}
