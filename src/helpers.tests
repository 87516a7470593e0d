// What several modules' tests use to write a file and see how it's read. samples.tests has the
// random inputs.
import ./reading { read_sentences }
import ./samples { describe }

// Each ; in `text` stands for a tab.
pub fn with_tabs(text: Str) -> Text { text.replace(";", "\t") }

// A file in which each line ends with LF, and each ; stands for a tab.
pub fn tabbed(lines: [Str]) -> Text { with_tabs(lines.map(line => "{line}\n").join("")) }

// Describes the sentences, or else gives the refusal.
pub fn outcome(file: Str, shows_column: Bool = true) -> Text {
  sentences = read_sentences(file) catch refusal {
    column = if shows_column { ":{refusal.place.column}" } else { "" }
    return "{refusal.place.line}{column}: {refusal.fault.message()}"
  }

  sentences.map(sentence => describe(sentence.tree)).join(" / ")
}

// The outcome for `lines`, of which the last has no ending. Each ; stands for a tab.
pub fn read(lines: [Str]) -> Text { outcome(with_tabs(lines.join("\n"))) }
