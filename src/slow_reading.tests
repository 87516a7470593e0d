// A slow reader, which follows README.md and NOTES.md and shares no code with the real one. That
// one scans each row and keeps track of stems. This one calls the highest corner mark in a column a
// corner, pairs off a row's corners and tags, and then checks every other cell. It knows only the
// characters that samples.tests and damage.tests use, and no root marks.
import unicode
import ./tree { Arc }

pub type Unreadable {}

pub data Traced { words: List<Text> = [], arcs: List<Arc> = [] }

type Cells = List<Text>

// A corner or a tag, which fills the columns `start..end`.
data Tip { start: Int, end: Int, tag: Text? = none }

// What has been seen of an arc so far. Each foot is a word, and whether it has the arrowhead.
data Thread { feet: List<(Int, Bool)> = [], labels: Set<Text> = Set() }

fn insist(is_so: Bool) {
  if not is_so { fail Unreadable {} }
}

pub fn screen_cells(line: Str) -> List<Text> {
  var cells = List<Text>()
  for grapheme in unicode.graphemes(line) {
    match unicode.display_width(grapheme) {
      0 => {}
      1 => cells.push(grapheme.replace("\u{200d}", ""))  // This is left when an emoji is broken up.
      else => cells.append([grapheme, ""])
    }
  }

  cells
}

fn cell(row: [Text], column: Int) -> Text { row.get(column) else " " }

fn is_corner_mark(text: Str) -> Bool { text is "+" | "┌" | "╭" | "┐" | "╮" }

fn is_letter(text: Str) -> Bool { text == "" or not " -─|│+┌╭┐╮┼┬[]".contains(text) }

fn has_stem(above: [Cells], column: Int) -> Bool {
  above.any(row => is_corner_mark(cell(row, column)))
}

// The ranges of the columns that have no spaces.
fn runs(row: [Text]) -> List<(Int, Int)> {
  var found = List<(Int, Int)>(), start = 0
  for chunk in row.chunks_by(text => text == " ") {
    if chunk[0] != " " { found.push((start, start + chunk.size)) }
    start += chunk.size
  }

  found
}

fn tips_of(above: [Cells], row: Cells) -> List<Tip> {
  var tips = List<Tip>()
  for start, text in row {
    if is_corner_mark(text) and not has_stem(above, start) {
      tips.push(Tip { start, end: start + 1 })
    }

    if text != "[" { continue }
    var close = start + 1
    while is_letter(cell(row, close)) { close += 1 }
    insist(close > start + 1 and cell(row, close) == "]")
    for column in start..=close { insist(not has_stem(above, column)) }
    tips.push(Tip { start, end: close + 1, tag: row[start..close].join("") })
  }

  tips
}

// Returns each bar's two tips, and its labels.
fn bars_of(above: [Cells], row: Cells, width: Int) -> List<(Tip, Tip, List<Text>)> {
  tips = tips_of(above, row)
  insist(tips.size % 2 == 0)
  bars = tips.chunks(2).map(pair => (pair[0], pair[1], labels_of(above, row, pair[0], pair[1])))
  for column in 0..width {
    if bars.any(bar => bar.0.start <= column < bar.1.end) { continue }
    insist(
      if has_stem(above, column) {
        cell(row, column) is "|" | "│"
      } else {
        cell(row, column) == " "
      }
    )
  }

  bars
}

fn labels_of(above: [Cells], row: Cells, left: Tip, right: Tip) -> List<Text> {
  insist(row[left.start] is not "┐" | "╮" and row[right.start] is not "┌" | "╭")
  var inside = ""
  for column in left.end..right.start {
    text = row[column]
    is_hyphen = text == "-" and is_letter(row[column - 1]) and is_letter(row[column + 1])
    if is_letter(text) or text == " " or is_hyphen {
      inside.add(text)
      continue
    }

    is_crossing = text is "|" | "│" | "┼" or (text == "+" and row[column + 1] != " ")
    insist(text is "-" | "─" or (is_crossing and has_stem(above, column)))
    inside.add("\n")
  }

  for line in ["##", "▼▼"] {
    insist(
      not inside.trim_chars(" ").starts_with(line) and not inside.trim_chars(" ").ends_with(line)
    )
  }

  labels = inside.split('\n').filter(part => part != "")
  insist(labels.size <= 1 and not labels.has(" ") and not inside.contains("  "))
  for label in labels {
    parts = label.trim().replace("-", " ").words().map(part => copy part)
    insist(parts.size == 1 or not (is_symbols(parts[0]) or is_symbols(parts[parts.size - 1])))
  }

  labels.map(label => copy label.trim())
}

fn is_symbols(text: Str) -> Bool { text.chars.all(c => c is '#' | ':' | '▼') }

fn word_under(feet: Cells, words: Cells, column: Int) -> Int {
  spans = runs(words)
  if spans.find_where(span => span.0 <= column < span.1) is some(word) { return word }
  bundle = runs(feet).first_where(run => run.0 <= column < run.1) else fail Unreadable {}
  touched = spans.map(span => span.0 < bundle.1 and bundle.0 < span.1)
  insist(touched.count(is_touched => is_touched) == 1)
  touched.find(true) else panic("there is one")
}

fn Traced.add_line(edit self, rows: [Cells], edit loose: Map<Text, Thread>) {
  words = rows[rows.size - 1]
  first_word = @words.size
  for (start, end) in runs(words) { @words.push(words[start..end].join("")) }
  if rows.size == 1 { return }

  feet = rows[rows.size - 2]
  arc_rows = rows[..rows.size - 2]
  width = rows.map(row => row.size).max() else 0
  for column in 0..width {
    text = cell(feet, column)
    insist(if has_stem(arc_rows, column) { text is "|" | "│" | "v" | "▼" } else { text == " " })
  }

  var leaving = List<(Text, Thread)>()
  for at, row in arc_rows {
    for (left, right, labels) in bars_of(arc_rows[..at], row, width) {
      var thread = Thread {}
      if left.tag is some(tag) { thread = loose.swap_remove(tag) else fail Unreadable {} }
      thread.labels.extend(labels)
      for tip in [left, right].filter(tip => tip.tag is none) {
        thread.feet.push(
          (first_word + word_under(feet, words, tip.start), feet[tip.start] is "v" | "▼")
        )
      }

      if right.tag is some(tag) { leaving.push((tag, thread)) } else { @arcs.push(thread.arc()) }
    }
  }

  for (tag, thread) in leaving {
    insist(not loose.has(tag))
    loose[tag] = thread
  }
}

fn Thread.arc(self) -> Arc {
  [(head, false), (dependent, true)] = @feet.sorted_by(foot => foot.1) else fail Unreadable {}
  [label] = @labels.keys() else fail Unreadable {}
  Arc { head, dependent, label }
}

// Reads one sentence, whose arcs needn't form a tree. They're sorted by their dependents.
pub fn slow_trace(drawing: Str) -> Traced {
  var traced = Traced {}, loose = Map<Text, Thread>()
  rows = drawing.lines().filter(line => not line.starts_with("#")).map(line => screen_cells(line))
  for block in rows.split_where(row => runs(row).is_empty()) {
    if not block.is_empty() { traced.add_line(block, edit loose) }
  }

  insist(loose.is_empty())
  traced.arcs.sort_by(arc => (arc.dependent, arc.head))
  traced
}

// One word has no parent, the rest have one each, and all can be reached from the first.
pub fn Traced.is_tree(self) -> Bool {
  var reached = Set.of(List<Size>.filled_by(@words.size, word => word))
  for arc in @arcs { reached.swap_remove(arc.dependent) }
  if reached.size != 1 or @arcs.size != @words.size - 1 { return false }
  for _ in @words {
    reached.extend(@arcs.filter(arc => reached.has(arc.head)).map(arc => arc.dependent))
  }

  reached.size == @words.size
}
