// Builds a sentence's tree from a word list, which has a line of fields for each word.
import unicode
import ./bars { as_label }
import ./cells { Row }
import ./list_lines { ListLine }
import ./refusal { Place, Refusal }
import ./spaces { is_printable_space }
import ./tree { Arc, NotATree, Tree, cycle_from_earliest }

pub fn read_tree(lines: [ListLine]) -> Tree {
  require not lines.is_empty()

  // The tree has just the words that are listed, in order, each with its own head and label.
  claim if succeeds {
    result.words.size == lines.size and every at, line in lines {
      any entry: Entry { says(line, at + 1, entry) and has_entry(result, at, entry) }
    }
  }

  var entries = List<Entry>()
  for at, line in lines {
    invariant entries.size == at
      and every done in 0..at { says(lines[done], done + 1, entries[done]) }

    entries.push(read_entry(line, at + 1))
  }

  tree_of(entries)
}

spec fn says(line: ListLine, number: Int, entry: Entry) -> Bool {
  opaque
  is_short = line.fields.size == 4
  (is_short or line.fields.size == 10)
    and line.field(0).bare().parse_digits(10) == number
    and as_word(line.field(1).spelling()) == entry.word
    and line.field(if is_short { 2 } else { 6 }).bare().parse_digits(10) == entry.head
    and (entry.head == 0
      or as_label(line.field(if is_short { 3 } else { 7 }).spelling()) == entry.label)
}

spec fn has_entry(tree: Tree, at: Size, entry: Entry) -> Bool {
  at < tree.words.size and tree.words[at] == entry.word and match tree.parents[at] {
    none => entry.head == 0
    some(parent) => entry.head == parent.word + 1 and entry.label == parent.label
  }
}

// Words count from 1, and the root's head is 0.
type Head = Int where it >= 0

// The root's label is empty.
type Entry { word: Text, head: Head, label: Text, head_place: Place }

const word_field = 1

fn read_entry(line: ListLine, number: Int) -> Entry {
  claim if succeeds { says(line, number, result) }

  (head_field, label_field) = match line.fields.size {
    4 => (2, 3)
    10 => (6, 7)
    else => fail line.refusal(0, :field_count(line.fields.size))
  }

  if line.field(0).bare().parse_digits(10) != number { fail line.refusal(0, :out_of_order(number)) }

  word = as_word(line.field(word_field).spelling())
    else fail line.refusal(word_field, :bad_word(line.field(word_field).spelling()))
  head =
    line.field(head_field).bare().parse_digits(10) else fail line.refusal(head_field, :bad_head)
  label = if head == 0 {
    ""
  } else {
    as_label(line.field(label_field).spelling())
      else fail line.refusal(label_field, :bad_label(line.field(label_field).spelling()))
  }

  line.refuse_hidden_line()
  Entry { word, head, label, head_place: line.place(head_field) }
}

// Returns the word that `text` would be in a drawing, or none if no drawing could hold it.
fn as_word(text: Str) -> Text? {
  joined = unicode.split_where(text, c => is_printable_space(c)).join("_")
  row = Row(1, joined) catch _ { return none }
  if row.cells.is_empty() { none } else { row.text(0, row.cells.size) }
}

fn tree_of(entries: [Entry]) -> Tree {
  require not entries.is_empty()
  claim if succeeds {
    result.words.size == entries.size
      and every at, entry in entries { has_entry(result, at, entry) }
  }

  var arcs = List<Arc>()
  for dependent, entry in entries {
    invariant every arc in arcs {
      arc.dependent < dependent and entries[arc.dependent].head > 0
    }

    invariant every done in 0..dependent {
      entries[done].head == 0 or any arc in arcs {
        arc.dependent == done
          and arc.head + 1 == entries[done].head
          and arc.label == entries[done].label
      }
    }

    if entry.head > entries.size { fail Refusal { place: entry.head_place, fault: :bad_head } }
    if entry.head > 0 {
      arcs.push(Arc { head: entry.head - 1, dependent, label: entry.label })
    }
  }

  Tree(entries.map(entry => entry.word), arcs) catch reason { fail explain(reason, entries, arcs) }
}

fn explain(reason: NotATree, entries: [Entry], arcs: [Arc]) -> Refusal {
  match reason {
    :two_parents(_, _) => panic("a line has one head")
    :two_roots(first, second) => Refusal {
      place: entries[second].head_place,
      fault: :two_roots(entries[first].word, entries[second].word),
    }
    :cycle(word) => {
      cycle = cycle_from_earliest(arcs, word)
      Refusal {
        place: entries[cycle[0]].head_place,
        fault: :cycle(cycle.map(each => entries[each].word)),
      }
    }
  }
}
