import random
import tasks
import ./helpers { read }
import ./samples { describe, random_tree, random_words, scribble, text_of }

test "arcs nest and cross" {
  drawing = [
    "          +------obl------+",
    "  +-nmod--|------+        |",
    "  |+nsubj+|      |        |",
    "  |v     ||      v        v",
    "news   arrived  of_war  today",
  ]

  expect read(drawing) == "news<2:nsubj arrived of_war<1:nmod today<2:obl"
}

test "a file may have comments, several sentences, a byte-order mark and CR LF" {
  file = [
    "\u{feff}# one\r",
    "+-a-+\r",
    "v   |\r",
    "x   y\r",
    "# gloss\r",
    "=====\r",
    "",
    "Go!",
    "===",
    "",
  ]
  expect read(file) == "x<2:a y / Go!"
}

test "lines are counted from the top of the file" {
  expect read(["a", "===", "# note", "", "+-+", "| v", "b c"]) == "5:1: this arc has no label"
  expect read(["a", "===", "b", "===", "+-+", "| v", "c d"]) == "5:1: this arc has no label"
}

test "only a whole line of === divides sentences, and indenting keeps it or a # as a word" {
  word = each(" ===", " #1", "==", "===>")
  expect read([word]) == word.trim()
}

test "other dashes and arrowheads are read too" {
  dash = each("–", "—")
  expect read(["╭{dash}a{dash}╮", "{each("V", "▾", "↓")}   │", "x   y"]) == "x<2:a y"
}

test "an arc needs exactly one arrowhead" {
  expect read(["+a+", "| |", "x y"]).starts_with("1:1: this arc needs an arrowhead")
  expect read(["+a+", "v v", "x y"]) == "1:1: this arc has an arrowhead at both ends"
}

test "what isn't one tree is refused" {
  expect read(["+-a-++-b-+", "|   vv   |", "x   y    z"]) == `2:6: "y" has two parents, "x" and "z"`
  expect read(["+a+", "| v", "x y z"])
    == `3:5: neither "x" nor "z" has a parent, but only one word can be the root`
  expect read(["+----c-----+", "|+-a-++-b-+|", "v|   v|   v|", "x    y    z  root"])
    == "4:1: the arcs form a cycle: x -> y -> z -> x"
  expect read(["+a+", "| v", "word"]) == "3:1: the arcs form a cycle: word -> word"
}

expect read(["# only this", "===", " "]) == "1:1: there is no sentence in this file"

test "arcs that continue are matched by their tags, and not by their heights" {
  drawing = """
    +-a---[1]
    |+----[2]
    ||
    x

    [2]-b---+
    [1]-+   |
        v   v
        y   z
    """

  expect read(drawing.lines()) == "x y<1:a z<1:b"
}

test "an arc may skip a line or pass through it, and a finished tag can be used again" {
  drawing = """
    +-a-[1]
    |+b-[2]
    v|
    w

        +c[2]
    [2]+|
       v|
       x

    [2]-c-[3]
    [1]-+
        |
        y

    [3]+
       v
       z
    """

  expect read(drawing.lines()) == "w<3:a x<1:b y z<2:c"
}

test "tags have to pair up" {
  expect read(["+a[1]", "|", "x"]) == "1:3: no later line continues the arc with the tag [1]"
  expect read(["+a[1] [1]+", "|        v", "x        y"])
    == "1:7: no unfinished arc on an earlier line has the tag [1]"
  expect read(["+-a[1]", "|+b[1]", "||", "x"])
    == "2:4: another unfinished arc already has the tag [1]"
  expect read(["+a[1]", "|", "x", "", "[1]b+", "    v", "    y"])
    == `5:1: this arc has two labels, "a" and "b"`
  expect read(["+a[1]", "|", "x", "===", "[1]+", "   v", "   y"]).starts_with("1:3: no later line")
}

test "the root may be marked, at any height" {
  expect read(["   root", "+-a-+|", "v   |v", "x   yy"]) == "x<2:a yy"
  expect read(["+-a-+ROOT", "v   |v", "x   yy"]) == "x<2:a yy"
  expect read(["      root", "+-a----|+", "v      v|", "x      yy"]) == "x<2:a yy"
  expect read(["    root", "+-adv--|+", "v      v|", "x      yy"]) == "x<2:adv yy"
}

test "a root mark has to point to the root" {
  expect read(["root", "|+-a-+", "vv   |", "xx   y"])
    == `3:1: "xx" is marked as the root, but depends on "y"`
  expect read(["root", each("     v", "vv"), "x"])
    == `1:1: "root" needs exactly one stem right below it`
  expect read(["roots", "v", "x"]) == `1:1: "roots" isn't part of an arc`
}

test "every root mark is checked, on whichever line it is" {
  expect read(["+a[1]", "v", "x", "", "[1]+root", "   |v", "   yy"]) == "x<2:a yy"
  expect read(["root", "|+a[1]", "v|", "xx", "", "[1]+root", "   vv", "   yy"])
    == `7:5: "yy" is marked as the root, but depends on "xx"`
}

test "an invisible character anywhere in a drawing changes nothing" {
  invisible = each('\u{200b}', '\u{200c}', '\u{200d}', '\u{2060}', '\u{fe0e}')
  drawing = each("┌─obj-[1]\n▼\nx\n\n[1]+\n   |\n   y", "+---+\nv   │\nx   y")
  for at in 0..=drawing.char_count() {
    var chars = drawing.char_list()
    chars.insert(at, invisible)
    expect read(text_of(chars).lines()) == read(drawing.lines())
  }
}

test "a tree is read back the same, however it's drawn" (seed: u32) {
  var rng = random.new(seed)
  tree = random_tree(edit rng, random_words(edit rng))
  expect read(scribble(edit rng, tree).lines()) == describe(tree)
}

test "marking the root changes nothing, whatever its stem crosses" (seed: u32) {
  var rng = random.new(seed)
  tree = random_tree(edit rng, random_words(edit rng))
  expect read(scribble(edit rng, tree, marks_root: true).lines()) == describe(tree)
}

test "a damaged drawing is read or refused, without a crash or a hang" (seed: u32) {
  var rng = random.new(seed)
  tree = random_tree(edit rng, random_words(edit rng))
  var chars = scribble(edit rng, tree).char_list()
  noise = " \n\t-|+v[]1#=┌┐┬猫\u{301}\u{200d}".char_list()
  for _ in 0..=rng.below(3) {
    var at = rng.below(chars.size)
    while chars[at] == ' ' and rng.chance(0.9) { at = rng.below(chars.size) }
    chars[at] = noise[rng.below(noise.size)]
  }

  damaged = text_of(chars)
  _ = tasks.isolated(limits: tasks.Limits { cpu: :total(1s) }, () => read(damaged.lines()).size)
}

test "a root mark's stem crosses a bar as any other does" {
  crossing = each("|", "+", "┼", "-")
  expect read(["     root", "+-a---{crossing}--+", "v     v  |", "x     yyyy"]) == "x<2:a yyyy"
}

test "a corner below a root mark is never taken for its stem" {
  expect read(["  root", each("+-a-+", "┌─a─┐"), "v   |", "x   y"])
    == `1:3: "root" needs exactly one stem right below it`
}

test "files that each start with a byte-order mark can be joined" {
  expect read(["\u{feff}#one", "x", "===", "\u{feff}#two", "y"]) == "x / y"
}

test "an invisible character changes nothing in a comment or a divider either" {
  invisible = each('\u{feff}', '\u{200b}', '\u{200d}', '\u{200e}', '\u{200f}', '\u{2060}')
  file = "#a\n===\nx\n# b\n==={each("", " ", "\u{a0}", "\u{3000}")}\n #c\n====\n==\n"
  for at in 0..=file.char_count() {
    var chars = file.char_list()
    chars.insert(at, invisible)
    expect read(text_of(chars).lines()) == "x / #c / =="
  }
}

fn comments_in(file: Str) -> Text {
  read_sentences(file).map(sentence => sentence.comments.join(",")).join(" / ")
}

test "a sentence has the comments above, inside and below its drawing" {
  expect comments_in("#1\n\n+a+\n#2\nv |\nx y\n#3\n\n#4\n===\nz\n===\n#5\nz")
    == "#1,#2,#3,#4 /  / #5"
}

test "comments with no sentence go with the next one, or else with the last" {
  expect comments_in("#1\n===\n#2\nx\n===\n#3\n===\ny\n#4\n===\n#5\n===\n#6")
    == "#1,#2 / #3,#4,#5,#6"
}

test "a comment is kept as written, but for byte-order marks and its line's ending" {
  expect comments_in("\u{200f}#\te\u{301} b  \nx") == "\u{200f}#\te\u{301} b  "
  expect comments_in("x\n\u{feff}# a\u{feff}b{each("\r\n", "\r\r\n", "\r", "\u{feff}\r\n")}")
    == "# ab"
}

test "a CR in a comment is refused unless it's at the line's very end" {
  expect read(["x", "# a\r" + each(" b", " ", "\t", "\u{feff}")])
    == "2:4: a comment can't have U+000D in it"
}

// The lines of a list or a drawing, whose sentences have one or two words.
fn short_sentences(edit rng: random.Rng, is_list: Bool) -> List<Text> {
  var lines = List<Text>()
  for sentence in 0..rng.between(2, 5) {
    if sentence > 0 {
      lines.push(if is_list { "" } else { "===" })
    }

    if rng.chance(0.3) { lines.push("# note") }
    if is_list and rng.chance(0.3) { lines.push("1-2\txy\t_\t_") }

    has_arc = rng.chance(0.4)
    if is_list {
      lines.push("1\tx\t0\t")
      if has_arc { lines.push("2\ty\t1\ta") }
    } else {
      lines.append(if has_arc { ["+a+", "| v", "x y"] } else { ["x"] })
    }
  }

  lines
}

fn word_count(file: Str) -> Int {
  read_sentences(file).sum(sentence => sentence.tree.words.size)
}

test "whatever ends some of its lines, a file gives all its words or is refused" (seed: u32) {
  var rng = random.new(seed)
  for odd_ending in ["\r\n", "\r", "\u{b}", "\u{c}", "\u{85}", "\u{2028}", "\u{2029}"] {
    lines = short_sentences(edit rng, is_list: rng.chance(0.7))
    count = word_count(lines.join("\n"))
    for start in 0..lines.size {
      for end in start + 2..=lines.size {
        file = [
          lines[..start].join("\n"),
          lines[start..end].join(odd_ending),
          lines[end..].join("\n"),
        ]
        found = word_count(file.join("\n")) catch _ { continue }
        expect found == count
      }
    }
  }
}

test "a comment is refused at any control character or line separator, and keeps all else" {
  (before, after, column) = each(
    ("x\n#\t猫", "a\n", 5),
    ("1\tx\t0\t\n\u{feff}# e\u{301}", "\ta\r\n", 4),
    ("1\tx\t0\t\n\"#\"\"", "\"\n", 5),
  )
  for code in 0..0x2100 {
    c = Char.of(u32(code)) else continue
    if c == '\n' or (c is '\t' | '"' and before.has('"')) { continue }

    file = "{before}{c}{after}"
    if c != '\t' and (code < 0x20 or 0x7f <= code <= 0x9f or code is 0x2028 | 0x2029) {
      expect read([file]).starts_with("2:{column}: a comment can't have U+")
    } else {
      expect comments_in(file).contains("{c}")
    }
  }
}
