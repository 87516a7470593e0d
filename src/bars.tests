import unicode
import ./refusal { Refusal }

// Describes the bars in `rows`, or else where and why they're refused.
fn bars_in(rows: [Str]) -> Text {
  var canopy = Canopy()
  drawn = List.filled_by(rows.size, index => Row(index + 1, rows[index]))
  for index, row in drawn {
    canopy.add_row(row, drawn[index + 1..]) catch refusal {
      return "{refusal.place.line}:{refusal.place.column} {refusal.fault}"
    }
  }

  canopy.bars
    .map(bar => "{describe(bar.left)} {bar.label else "?"} {describe(bar.right)}")
    .join(", ")
}

fn describe(end: End) -> Text {
  match end {
    :corner(column) => "{column}"
    :tag(tag) => "[{tag.name}]"
  }
}

test "bars may touch, and be drawn in either style" {
  expect bars_in(["+-a-++b+ ┌─c─┐╭d╮ ++"]) == "0 a 4, 5 b 7, 9 c 13, 14 d 16, 18 ? 19"
}

test "a label may have hyphens, spaces and wide characters" {
  expect bars_in(["+--nmod:poss-x--+"]) == "0 nmod:poss-x 16"
  expect bars_in(["+- direct object -+"]) == "0 direct object 18"
  expect bars_in(["+-主語-+"]) == "0 主語 7"
}

test "however a crossing is drawn, each bar keeps its own ends" {
  crossing = each("+", "|", "-", "┼", "│")
  expect bars_in(["   +--a--+", "+-b{crossing}--+  |"]) == "3 a 9, 0 b 6"
}

test "a stem may pass behind a label" {
  expect bars_in(["   +--a--+", "+-obj-+  |"]) == "3 a 9, 0 obj 6"
}

test "a bar has to be whole" {
  expect bars_in(["+--a--"]) == "1:1 open_bar"
  expect bars_in(["┌─a─ ┌─b─┐"]) == "1:1 open_bar"
  expect bars_in(["+-a-- --+"]) == "1:6 gap_in_bar"
  expect bars_in(["+-a  b-+"]) == "1:3 gap_in_bar"
  expect bars_in(["+-a--b-+"]) == `1:6 two_labels("a", "b")`
  expect bars_in(["+-a-+ oops"]) == `1:7 stray_text("oops")`
}

test "a stem has to be whole" {
  expect bars_in(["+-a-+", "|"]) == "2:5 broken_stem"
  expect bars_in(["+-a-+", " |  |"]) == "2:1 broken_stem"
  expect bars_in(["+-a-+", "| | |"]) == "2:3 loose_stem"
  expect bars_in(["+-a-|-+"]) == "1:5 loose_stem"
}

test "arcs can't share a stem" {
  expect bars_in(["┌─a─┬─b─┐"]) == "1:5 junction"
  expect bars_in(["+-a-+-b-+"]) == `1:6 stray_text("-b-+")`
  expect bars_in(["+---a---+", "+-b-+   |"]) == "2:1 junction"
  expect bars_in(["+---a---+", "|   +-b-+"]) == "2:9 junction"
  expect bars_in(["┌───a───┐", "│   ┌─b─┐"]) == "2:9 junction"
}

test "a tag can stand for either corner" {
  expect bars_in(["[1]-a-+ [x]--[x] +-b[12]"]) == "[1] a 6, [x] ? [x], 17 b [12]"
  expect bars_in([each("+-a-[1", "+-a-[]", "+-a-[1 2]", "+-a-]-+")]) == "1:5 bad_tag"
  expect bars_in(["     +-a-+", "+-b-[1]  |"]) == "2:6 broken_stem"
}

test "a tag that's left open is blamed, and not a whole stem further on" {
  expect bars_in(["    +-a-+", "[1--|---|-[2]"]) == "2:1 bad_tag"
}

test "a branch or a bottom corner isn't taken for a label" {
  expect bars_in(["┌─{each("┬", "┴", "├", "┤", "└", "┘", "╰", "╯")}─┐"]) == "1:3 junction"
}

test "a stem can't pass behind a root mark" {
  expect bars_in([" +-a-+", "root |", "||   |"]) == "2:2 broken_stem"
}

test "whatever symbol a bar is drawn with, it's refused or has just its own label" {
  label = each("obj", "")
  (before, after) = each((2, 2), (0, 3), (3, 0))
  for code in 0x21..0x1_0000 {
    c = Char.of(u32(code)) else continue
    if not unicode.is_punctuation_or_symbol(c) and c != 'ー' { continue }

    var canopy = Canopy()
    row = "┌{"{c}".repeat(before)}{label}{"{c}".repeat(after)}┐"
    canopy.add_row(Row(1, row), []) catch _ { continue }
    expect canopy.bars.filter_map(bar => bar.label).join("") == label
  }
}

test "one stroke at either end of a label is refused, but other symbols can be part of it" {
  stroke = each("━", "╌", "╂", "―", "‐", "−", "－")
  expect bars_in(["+-{stroke}a-+"]) == "1:3 line_in_label(\"{stroke}a\")"
  expect bars_in(["+-a{stroke}-+"]) == "1:3 line_in_label(\"a{stroke}\")"
  expect bars_in(["+adj.++-N''-++=DAT++acc++-x‐y-+"])
    == "0 adj. 5, 6 N'' 12, 13 =DAT 18, 19 acc 23, 24 x‐y 30"
}

// Returns the label on a bar, which is "" if it has none, or none if the bar is refused.
fn label_on(inside: Str) -> Text? {
  row = Row(1, "┌{inside}┐") catch _ { return none }
  (read_label(row, 1, row.cells.size - 1) catch _ { return none }) else ""
}

test "whatever symbols a bar is dotted or tipped with, they never join its label" {
  // Each s stands for the symbol.
  bar = each("s s obj s s", "-s-s-obj-s-s-", "-obj-s", "s-obj-", "- obj s. -", "-<s obj-", "s s s")
  for code in 0x21..0x1_0000 {
    c = Char.of(u32(code)) else continue
    if not unicode.is_punctuation_or_symbol(c) { continue }

    label = label_on(bar.replace("s", "{c}")) else continue
    expect label == if bar.contains("obj") { "obj" } else { "" }
  }
}

// README.md's rule, for text whose spaces and hyphens are all single and inside it.
fn is_label(text: Str) -> Bool {
  if text is "<" | ">" { return false }
  for at, c in text.bytes {
    is_cut = c is ' ' | '-'
    if is_cut and not (text[..at].has('a') and text[at..].has('a')) { return false }
  }

  true
}

test "a short label is whole or refused, by one rule for drawings and lists" {
  pieces = ["a", ".", "<", ">", "a.", "??", "=a="]
  joint = each(" ", "-", "")
  for first in pieces {
    for middle in ["", joint, "{joint}a{joint}", "-. ", " a-"] {
      for last in pieces {
        text = if middle == "" and last == first { copy first } else { "{first}{middle}{last}" }
        expected: Text? = if is_label(text) { text } else { none }
        expect label_on("-{text}-") == expected and label_on("─ {text} ─") == expected
        expect as_label(text) == expected
      }
    }
  }
}

test "a loose symbol is refused where its label starts" {
  text = each("<-obj", ".-.-obj-.-.", "obj ?", "<", ">", "obj-➡\u{fe0f}", "? ?", `" "`)
  expect Canopy().add_row(Row(1, "+--{text}--+"), []) fails Refusal {
    place: Place { column: 4, .. },
    fault: :loose_symbol(_),
  }

  expect Canopy().add_row(Row(1, "+- {text} -+"), []) fails Refusal {
    place: Place { column: 4, .. },
    fault: :loose_symbol(_),
  }
}

test "symbols that touch a label's letters, or are all of it, are part of it" {
  text =
    each("obj??", "??", "=obj=", "==obj==", "adj.", "@SUBJ>", "obl, arg", "a / b", "arg-1", ">>")
  expect label_on("-{text}-") == text and as_label(text) == text
}
