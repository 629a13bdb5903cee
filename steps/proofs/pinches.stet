// The terms and lemmas for the claims in pinches.stet.

part of pinches

pub spec fn have_room_for_labels(arcs: [Feet], relations: [Relation], spans: [Span]) -> Bool {
  every at, relation in relations {
    arcs.get(at) is some(arc) and has_room_for_label(arc, relation, spans)
  }
}

pub spec fn has_room_for_label(arc: Feet, relation: Relation, spans: [Span]) -> Bool {
  if rules.crosses_a_gap(relation, spans) {
    arc.start.line != arc.end.line or arc.end.x - arc.start.x >= relation.label.width
  }
}

pub spec fn Pinch.is_of(self, relation: Relation, spans: [Span]) -> Bool {
  rules.inner_tokens(relation, spans) is some((left, right))
    and @distance.left.last == left
    and @distance.right.first == right
}

pub spec fn is_on_lines_of(foot: Place, anchor: Anchor, spans: [Span], cells: [Cell]) -> Bool {
  rules.tokens_of(anchor, spans) is some((first, last))
    and cells.get(first) is some(first_cell)
    and cells.get(last) is some(last_cell)
    and first_cell.line <= foot.line <= last_cell.line
}
