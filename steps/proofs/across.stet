// The terms and lemmas that only the proofs in across.stet use.

part of across

spec fn is_on_lines_of(foot: Place, anchor: Anchor, spans: [Span], cells: [Cell]) -> Bool {
  rules.tokens_of(anchor, spans) is some((first, last))
    and cells.get(first) is some(first_cell)
    and cells.get(last) is some(last_cell)
    and first_cell.line <= foot.line <= last_cell.line
}

spec fn are_ample(
  clearances: [Clearance],
  spans: [Span],
  relations: [Relation],
  joints: Joints,
) -> Bool {
  every relation in relations {
    if rules.crosses_a_gap(relation, spans) and not is_sure_to_be_cut(relation, spans, joints) {
      any clearance in clearances { is_ample(clearance, relation, spans) }
    }
  }
}

spec fn is_sure_to_be_cut(relation: Relation, spans: [Span], joints: Joints) -> Bool {
  (from_first, from_last) = rules.tokens_of(relation.from, spans) else return false
  (to_first, to_last) = rules.tokens_of(relation.to, spans) else return false
  joints.have_forced_between(min(from_last, to_last), max(from_first, to_first))
}

// The clearance is from one of the relation's anchors to the other, and can hold all of its label.
spec fn is_ample(clearance: Clearance, relation: Relation, spans: [Span]) -> Bool {
  (from_first, from_last) = rules.tokens_of(relation.from, spans) else return false
  (to_first, to_last) = rules.tokens_of(relation.to, spans) else return false
  clearance.left == min(from_last, to_last)
    and clearance.right == max(from_first, to_first)
    and clearance.width >= relation.label.width
}

// A foot is over its own anchor, so an arc's feet are at least as far apart as its anchors are.
proof fn ample_is_enough(
  placed: Placed,
  columns: [Column],
  clearances: [Clearance],
  tokens: [Extent],
  spans: [Span],
  relations: [Relation],
  joints: Joints,
  page_width: Int,
) {
  require rules.can_be_laid_out(tokens, spans, relations, page_width)
  require placed.is_placing_of(tokens, spans, relations, page_width)
  require placed.text.is_made_of(columns), are_ample(clearances, spans, relations, joints)
  require placed.text.breaks_at(joints.by_token)
  require every clearance in clearances { clearance.is_met(columns) }
  claim have_room_for_labels(placed.arc_feet, relations, spans)
}
