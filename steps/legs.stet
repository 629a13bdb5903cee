// Measures the room that each arc needs, by trying out where its legs would stand.

import ../arctags { Extent, Gap, Relation, Span, max_length }
import ../rules
import ./feet { Ground }
import ./joints { Joint }
import ./marks
import ./totals { Total }
import ./wrap { Column }

// For each arc, returns how far apart the middles of its anchors have to be, for its legs to hold
// its label and half a foot_gap on each side. It goes by the fans that these columns have,
// unwrapped.
pub fn distances_needed(
  columns: [Column],
  tokens: [Extent],
  spans: [Span],
  relations: [Relation],
  joints: [Joint],
  foot_gap: Gap,
) -> List<Total> {
  require columns.size == tokens.size, joints.size == tokens.size
  proved require rules.can_be_laid_out(tokens, spans, relations, max_length)
  proved require every at, column in columns { tokens[at].width <= column.width }
  claim result.size == relations.size

  text = wrap.wrap(columns, joints, List.filled(columns.size, false), max_length)
  brackets = marks.bracket_runs(spans, text, max_length)
  ground = Ground { tokens, cells: text.cells, brackets }
  arc_feet = feet.place(relations, ground, foot_gap)
  var distances = List<Total>()
  for at, relation in relations {
    // Legs that are far out in their fans may hold the label however close the anchors are.
    distances.push(max(relation.label.width + foot_gap + ground.inset(relation, arc_feet[at]), 0))
  }

  distances
}
