// The command line. This is the only module that reads or prints anything.
import cli
import io
import system
import ./reading { read_sentences }
import ./tree { Tree }
import ./word_table { word_table }

// Reads grammar arcs that are drawn above sentences.
type Command =
  | table(file: cli.FileOrDash)  // check that the arcs form a tree, and list each word's head

Command is cli.Cli

// Whatever stops a run, as a message for the user.
type Trouble { message: Text }

const trouble_code: u8 = 2

fn read_drawings(file: cli.FileOrDash) -> List<Tree> {
  bytes = io.reader_or_stdin(file.path()).read_all() catch e {
    fail Trouble { message: e.unquoted() }
  }

  text = bytes.utf8() else fail Trouble { message: "{file.text()}: this isn't UTF-8 text" }
  read_sentences(text) catch refusal {
    place = refusal.place
    fail Trouble { message: "{file.text()}:{place.line}:{place.column}: {refusal.fault.message()}" }
  }
}

fn print(text: Str) {
  io.with_stdout(add => add(text)) catch e {
    fail Trouble { message: "the output is incomplete: {e.text()}" }
  }
}

fn run(command: Command) -> u8 {
  match command {
    :table(file) => {
      print(read_drawings(file).map(tree => word_table(tree)).join("\n"))
      0
    }
  }
}

fn main() -> u8 {
  command = cli.read<Command>("arcs") catch e { return cli.report(e) }
  run(command) catch trouble {
    io.report(trouble_code, "arcs: {system.unquoted_line(trouble.message)}")
  }
}
