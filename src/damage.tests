// A drawing that can't be traced is refused with its line and column, and is never guessed at.
import random { Rng }
import ./reading { read_sentences }
import ./refusal { Fault, Place, Refusal }
import ./samples { arcs_of, random_tree, random_words, scribble, text_of }
import ./slow_reading { Traced, screen_cells, slow_trace }

// A slip may leave a good drawing of another tree, so the slow reader says what's right.
fn check_reading(drawing: Str) {
  expected = slow_trace(drawing) catch _ { Traced {} }
  file = "# The lines of this sentence count too.\nFine\n\n===\n{drawing}"
  trees = read_sentences(file).map(sentence => sentence.tree) catch refusal {
    expect not expected.is_tree()
    expect 5 <= refusal.place.line <= file.lines().size and refusal.place.column >= 1
    expect points_at_fault(file.lines(), refusal)
    return
  }

  if trees.size == 1 {
    expect drawing.lines().all(line => line.is_blank() or line.starts_with("#"))
  } else {
    expect trees.size == 2 and Traced { words: trees[1].words, arcs: arcs_of(trees[1]) } == expected
  }
}

// Someone who goes to the refusal's place finds what its message talks about.
fn points_at_fault(lines: [Str], refusal: Refusal) -> Bool {
  Place { line, column } = refusal.place
  cells = screen_cells(lines[line - 1])
  here = cells.get(column - 1) else " "
  onward = cells[min(column - 1, cells.size)..].join("") + " "
  match refusal.fault {
    :broken_stem => {
      above = lines[..line - 1].last_where(text => not text.starts_with("#")) else ""
      here is not "|" | "│" and column <= screen_cells(above).size
    }
    :stray_text(text) | :two_roots(_, text) => onward.starts_with("{text} ")
    :cycle(words) => onward.starts_with("{words[0]} ")
    :open_bar | :no_arrow | :two_arrows | :no_label => here is "+" | "┌" | "╭" | "["
    :two_labels(_, second) => here == "[" or onward.trim_start().starts_with(second)
    :line_in_label(text) => onward.trim_start().starts_with(text)
    :loose_symbol(text) => onward.starts_with(text)
    :gap_in_bar => here == " " or onward.cut(' ').1?.starts_with(" ") == true
    :junction => here is "+" | "┌" | "╭" | "┐" | "╮" | "┬"
    :loose_stem => here is "|" | "│" | "┼" | "v" | "▼"
    :bad_tag => here is "[" | "]"
    :tag_in_use(tag) | :tag_never_left(tag) | :tag_never_resumed(tag) =>
      onward.starts_with("[{tag}]")
    :not_a_foot => here is not " " | "|" | "│" | "v" | "▼"
    :foot_on_no_word => here is "|" | "│" | "v" | "▼"
    :two_parents(_, _, _) => here is "v" | "▼"
    :bad_root_mark => onward.starts_with("root")
    :tab | :unprintable(_) | :root_has_parent(_, _) | :no_sentence => false
    :control_in_comment(_) | :hidden_line(_) => false
    :field_count(_) | :out_of_order(_) | :bad_head | :bad_word(_) | :bad_label(_) => false
  }
}

const noise = " \n-|+v[]1#┌┐┼┬猫".char_list()

fn slip_in_a_character(edit rng: Rng, drawing: Str) -> Text {
  var chars = drawing.char_list()

  // Most of a drawing is spaces and dashes, where slips are all alike.
  var at = rng.below(chars.size)
  while chars[at] is ' ' | '-' | '─' and rng.chance(0.95) { at = rng.below(chars.size) }
  match rng.below(4) {
    0 => chars.insert(at, noise[rng.below(noise.size)])
    1 => chars.remove_range(at, at + 1)
    2 => chars.swap(at, (at + 1) % chars.size)
    else => chars[at] = noise[rng.below(noise.size)]
  }

  text_of(chars)
}

fn slip_in_a_row(edit rng: Rng, drawing: Str) -> Text {
  var rows = drawing.split('\n').map(row => copy row)
  at = rng.below(rows.size)
  match rng.below(4) {
    0 => rows.insert(at, rows[at])
    1 => rows.remove_range(at, at + 1)
    2 => rows.swap(at, (at + 1) % rows.size)
    else => rows[at].insert(0, " ")
  }

  rows.join("\n") + "\n"
}

test "a damaged drawing is refused at its fault, unless it still shows a tree" (seed: u32) {
  var rng = random.new(seed)
  tree = random_tree(edit rng, random_words(edit rng).first_items(6))
  drawing = scribble(edit rng, tree)
  expect slow_trace(drawing) == Traced { words: tree.words, arcs: arcs_of(tree) }
  for _ in 0..4 {
    var damaged = copy drawing
    for _ in 0..=rng.below(2) {
      damaged = if rng.chance(0.75) {
        slip_in_a_character(edit rng, damaged)
      } else {
        slip_in_a_row(edit rng, damaged)
      }
    }

    check_reading(damaged)
  }
}

test "the joiner of a broken emoji doesn't hide the space before it" {
  check_reading("+a+\n| v\nx \u{200d}👧")
}

test "a label that's cut off from its bar doesn't pass for a root mark" {
  check_reading("+-┐root-+\nv       |\nx       y")
}

const tangle = """
    +-a---[1]
  +b+-+
  | | |+c-[2]
  v | |v
  w x yy

  [1]---+
  [2]c+ │
      | ▼
      zzz
  """

test "any one slip in a small tangle is refused at its fault, unless a tree is left" {
  expect slow_trace(tangle).is_tree()
  chars = tangle.char_list()
  typed = each(noise)
  for at in 0..chars.size {
    check_reading("{text_of(chars[..at])}{typed}{text_of(chars[at + 1..])}")
    check_reading("{text_of(chars[..at])}{typed}{text_of(chars[at..])}")
    check_reading("{text_of(chars[..at])}{text_of(chars[at + 1..])}")
  }
}

// The fault when `typed` replaces the middle one of three cells, where that leaves no doubt. The
// artist uses │ only for a stem that's outside every bar, and ▼ only for a foot.
table certain_fault(left: Str, middle: Str, right: Str, typed: Str) -> Fault? {
  "─" | "─" | "─" | " "               => :gap_in_bar
  "─" | "─" | "─" | "\t"              => :tab
  _   | "─" | _   | "|" or "┼"        => :loose_stem
  _   | "─" | _   | "┬"               => :junction
  _   | "─" | _   | "]"               => :bad_tag
  _   | "│" | _   | " " or "x" or "┼" => :broken_stem
  _   | "│" | _   | "+" or "┬"        => :junction
  _   | "▼" | _   | "+" or "x"        => :not_a_foot
  _   | _   | _   | _                 => none
}

test "a slip that breaks a line is refused at exactly that cell" (seed: u32) {
  var rng = random.new(seed)
  tree = random_tree(edit rng, random_words(edit rng).first_items(6))
  rows = scribble(edit rng, tree).lines().map(line => screen_cells(line))
  target = rng.choice(["─", "│", "▼"])
  var slips = List<(Int, Int, Str, Fault)>()
  for line, row in rows {
    for column, cell in row {
      if some(cell[..]) != target { continue }
      for typed in [" ", "\t", "|", "┼", "┬", "]", "x", "+"] {
        fault =
          certain_fault(row[column - 1], cell, row.get(column + 1) else " ", typed) else continue
        slips.push((line, column, typed, fault))
      }
    }
  }

  for (line, column, typed, fault) in rng.sample(slips, min(slips.size, 4)) {
    var damaged = copy rows
    damaged[line][column] = typed
    place = Place { line: line + 1, column: column + 1 }
    expect refusal_of(damaged.map(row => row.join("")).join("\n")) == Refusal { place, fault }
  }
}

fn refusal_of(drawing: Str) -> Refusal? {
  _ = read_sentences(drawing) catch refusal { return refusal }
  none
}
