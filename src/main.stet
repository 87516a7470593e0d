// The command line. This is the only module that reads or prints anything.
import cli
import io
import printf
import system
import ./comparison { Comparison, compare, has_dispute }
import ./drawing { Style }
import ./reading { CommentedTree, read_sentences }
import ./report { report }
import ./word_table { word_table }
import ./writing { Format, write }

// Reads grammar arcs that are drawn above sentences, or given as a word list.
type Command =
  | table(file: cli.FileOrDash)  // check that the arcs form a tree, and list each word's head
  // redraw the arcs that two files disagree about
  | compare(a: cli.FileOrDash, b: cli.FileOrDash, Look)
  | draw(file: cli.FileOrDash, Look)  // draw each sentence's whole tree
  | conllu(file: cli.FileOrDash)      // print CoNLL-U, losing any lemmas and skipped lines

type Width = Int where it >= 1

data Look {
  width: Width = 80,  // break drawings into lines of this many columns
  ascii: Bool,        // draw with + - | v instead of box characters
}

fn Look.style(self) -> Style {
  if @ascii { :ascii } else { :box }
}

Command is cli.Cli

// Whatever stops a run, as a message for the user.
type Trouble { message: Text }

// These are diff's exit codes.
const disagreement_code: u8 = 1
const trouble_code: u8 = 2

fn read_file(file: cli.FileOrDash) -> List<CommentedTree> {
  bytes = io.reader_or_stdin(file.path()).read_all() catch e {
    fail Trouble { message: e.unquoted() }
  }

  text = bytes.utf8() else fail Trouble { message: "{file.text()}: this isn't UTF-8 text" }
  read_sentences(text) catch refusal {
    place = refusal.place
    fail Trouble { message: "{file.text()}:{place.line}:{place.column}: {refusal.fault.message()}" }
  }
}

fn compare_files(a: cli.FileOrDash, b: cli.FileOrDash) -> List<Comparison> {
  if a.file() is none and b.file() is none {
    fail Trouble { message: "only one file can be standard input" }
  }

  first = read_file(a)
  second = read_file(b)
  if first.size != second.size {
    count = first.size.with_noun("sentence", "sentences")
    fail Trouble { message: "{a.text()} has {count}, but {b.text()} has {second.size}" }
  }

  var comparisons = List<Comparison>()
  for at, sentence in first {
    comparisons.push(compare(sentence.tree, second[at].tree) catch different {
      fail Trouble {
        message: "sentence {at + 1} isn't spelled the same in both files: "
          + "{a.text()} has {quoted(different.first_word)} "
          + "where {b.text()} has {quoted(different.second_word)}",
      }
    })
  }

  comparisons
}

fn quoted(word: Text?) -> Text {
  if word is some(text) { "\"{text}\"" } else { "nothing" }
}

fn print(text: Str) {
  io.with_stdout(add => add(text)) catch e {
    fail Trouble { message: "the output is incomplete: {e.text()}" }
  }
}

fn convert(file: cli.FileOrDash, format: Format) {
  // What's printed reads back as the file's own sentences, with their comments.
  claim before print(text) {
    last read_file returned sentences and read_sentences(text) returns again and again == sentences
  }

  file_sentences = read_file(file)
  text = write(file_sentences, format) catch change {
    fail Trouble {
      message: "{file.text()}: sentence {change.sentence + 1} has a word, label or comment "
        + "that wouldn't read back the same",
    }
  }

  print(text)
}

fn run(command: Command) -> u8 {
  // A comparison ends with 1 if any word of any sentence is disputed, and otherwise with 0.
  claim if succeeds and command is :compare(_, _, _) {
    last compare_files returned comparisons
      and result == if any comparison in comparisons { has_dispute(comparison) } { 1 } else { 0 }
  }

  match command {
    :table(file) => {
      print(read_file(file).map(sentence => word_table(sentence.tree)).join("\n"))
      0
    }
    :compare(a, b, look) => {
      comparisons = compare_files(a, b)
      names = [a, b].map(file => printf.replace_control_chars(file.text()))
      print(report(names[0], names[1], comparisons, look.style(), look.width))
      if comparisons.all(comparison => comparison.is_agreed()) { 0 } else { disagreement_code }
    }
    :draw(file, look) => {
      convert(file, :drawings(look.style(), look.width))
      0
    }
    :conllu(file) => {
      convert(file, :conllu)
      0
    }
  }
}

fn main() -> u8 {
  command = cli.read<Command>("arcs") catch e { return cli.report(e) }
  run(command) catch trouble {
    io.report(trouble_code, "arcs: {system.unquoted_line(trouble.message)}")
  }
}
