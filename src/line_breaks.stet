// Chooses where to break a sentence into lines. Filling each line would be simpler, but a break
// that cuts fewer arcs often saves rows.
import ./layout { Layout, PlacedLine }

// The best way to draw the words from some point on: where its first line ends, and its cost. That
// is first the columns that stick out past the width, and then the rows.
type Plan { line_end: Size, cost: (Int, Int) }

// Only a word that's alone on its line may stick out past `width`.
pub fn break_lines(layout: Layout, width: Int) -> List<PlacedLine> {
  word_count = layout.slots.size
  whole = layout.line(0, word_count)
  if whole.width(layout) <= width { return [whole] }

  var plans = List.filled(word_count + 1, Plan { line_end: word_count, cost: (0, 0) })
  for start in reverse 0..word_count { plans[start] = best_plan(layout, width, start, plans) }

  var lines = List<PlacedLine>(), start: Size = 0
  while start < word_count {
    lines.push(layout.line(start, plans[start].line_end))
    start = plans[start].line_end
  }

  lines
}

// `plans` is filled in for each word after `start`. In a tie, the longer first line wins.
fn best_plan(layout: Layout, width: Int, start: Size, plans: [Plan]) -> Plan {
  var line = layout.line(start, start + 1)
  var best = plan_for(layout, width, line, plans)
  while line.end < layout.slots.size and line.text_end < width {
    line.add_word(layout)
    plan = plan_for(layout, width, line, plans)
    if line.width(layout) <= width and plan.cost <= best.cost { best = plan }
  }

  best
}

fn plan_for(layout: Layout, width: Int, line: PlacedLine, plans: [Plan]) -> Plan {
  (excess, rows) = plans[line.end].cost
  Plan {
    line_end: line.end,
    cost: (excess + max(line.width(layout) - width, 0), rows + line.height()),
  }
}
