// Whole drawings: their arcs, then their tags, then their root marks.
import random
import tasks
import ./helpers { read }
import ./samples { describe, random_tree, random_words, scribble, text_of }

test "arcs nest and cross" {
  drawing = [
    "          +------obl------+",
    "  +-nmod--|------+        |",
    "  |+nsubj+|      |        |",
    "  |v     ||      v        v",
    "news   arrived  of_war  today",
  ]

  expect read(drawing) == "news<2:nsubj arrived of_war<1:nmod today<2:obl"
}

test "other dashes and arrowheads are read too" {
  dash = each("–", "—")
  expect read(["╭{dash}a{dash}╮", "{each("V", "▾", "↓")}   │", "x   y"]) == "x<2:a y"
}

test "an arc needs exactly one arrowhead" {
  expect read(["+a+", "| |", "x y"]).starts_with("1:1: this arc needs an arrowhead")
  expect read(["+a+", "v v", "x y"]) == "1:1: this arc has an arrowhead at both ends"
}

test "what isn't one tree is refused" {
  expect read(["+-a-++-b-+", "|   vv   |", "x   y    z"]) == `2:6: "y" has two parents, "x" and "z"`
  expect read(["+a+", "| v", "x y z"])
    == `3:5: neither "x" nor "z" has a parent, but only one word can be the root`
  expect read(["+----c-----+", "|+-a-++-b-+|", "v|   v|   v|", "x    y    z  root"])
    == "4:1: the arcs form a cycle: x -> y -> z -> x"
  expect read(["+a+", "| v", "word"]) == "3:1: the arcs form a cycle: word -> word"
}

test "a tree is read back the same, however it's drawn" (seed: u32) {
  var rng = random.new(seed)
  tree = random_tree(edit rng, random_words(edit rng))
  expect read(scribble(edit rng, tree).lines()) == describe(tree)
}

test "a damaged drawing is read or refused, without a crash or a hang" (seed: u32) {
  var rng = random.new(seed)
  tree = random_tree(edit rng, random_words(edit rng))
  var chars = scribble(edit rng, tree).char_list()
  noise = " \n\t-|+v[]1#=┌┐┬猫\u{301}\u{200d}".char_list()
  for _ in 0..=rng.below(3) {
    var at = rng.below(chars.size)
    while chars[at] == ' ' and rng.chance(0.9) { at = rng.below(chars.size) }
    chars[at] = noise[rng.below(noise.size)]
  }

  damaged = text_of(chars)
  _ = tasks.isolated(limits: tasks.Limits { cpu: :total(1s) }, () => read(damaged.lines()).size)
}

test "arcs that continue are matched by their tags, and not by their heights" {
  drawing = """
    +-a---[1]
    |+----[2]
    ||
    x

    [2]-b---+
    [1]-+   |
        v   v
        y   z
    """

  expect read(drawing.lines()) == "x y<1:a z<1:b"
}

test "an arc may skip a line or pass through it, and a finished tag can be used again" {
  drawing = """
    +-a-[1]
    |+b-[2]
    v|
    w

        +c[2]
    [2]+|
       v|
       x

    [2]-c-[3]
    [1]-+
        |
        y

    [3]+
       v
       z
    """

  expect read(drawing.lines()) == "w<3:a x<1:b y z<2:c"
}

test "tags have to pair up" {
  expect read(["+a[1]", "|", "x"]) == "1:3: no later line continues the arc with the tag [1]"
  expect read(["+a[1] [1]+", "|        v", "x        y"])
    == "1:7: no unfinished arc on an earlier line has the tag [1]"
  expect read(["+-a[1]", "|+b[1]", "||", "x"])
    == "2:4: another unfinished arc already has the tag [1]"
  expect read(["+a[1]", "|", "x", "", "[1]b+", "    v", "    y"])
    == `5:1: this arc has two labels, "a" and "b"`
  expect read(["+a[1]", "|", "x", "===", "[1]+", "   v", "   y"]).starts_with("1:3: no later line")
}

test "the root may be marked, at any height" {
  expect read(["   root", "+-a-+|", "v   |v", "x   yy"]) == "x<2:a yy"
  expect read(["+-a-+ROOT", "v   |v", "x   yy"]) == "x<2:a yy"
  expect read(["      root", "+-a----|+", "v      v|", "x      yy"]) == "x<2:a yy"
  expect read(["    root", "+-adv--|+", "v      v|", "x      yy"]) == "x<2:adv yy"
}

test "a root mark has to point to the root" {
  expect read(["root", "|+-a-+", "vv   |", "xx   y"])
    == `3:1: "xx" is marked as the root, but depends on "y"`
  expect read(["root", each("     v", "vv"), "x"])
    == `1:1: "root" needs exactly one stem right below it`
  expect read(["roots", "v", "x"]) == `1:1: "roots" isn't part of an arc`
}

test "every root mark is checked, on whichever line it is" {
  expect read(["+a[1]", "v", "x", "", "[1]+root", "   |v", "   yy"]) == "x<2:a yy"
  expect read(["root", "|+a[1]", "v|", "xx", "", "[1]+root", "   vv", "   yy"])
    == `7:5: "yy" is marked as the root, but depends on "xx"`
}

test "a root mark's stem crosses a bar as any other does" {
  crossing = each("|", "+", "┼", "-")
  expect read(["     root", "+-a---{crossing}--+", "v     v  |", "x     yyyy"]) == "x<2:a yyyy"
}

test "a corner below a root mark is never taken for its stem" {
  expect read(["  root", each("+-a-+", "┌─a─┐"), "v   |", "x   y"])
    == `1:3: "root" needs exactly one stem right below it`
}

test "marking the root changes nothing, whatever its stem crosses" (seed: u32) {
  var rng = random.new(seed)
  tree = random_tree(edit rng, random_words(edit rng))
  expect read(scribble(edit rng, tree, marks_root: true).lines()) == describe(tree)
}
