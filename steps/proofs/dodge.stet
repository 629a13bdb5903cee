// The terms and lemmas for the claims in dodge.stet.

part of dodge

// The mark's indexes are good, and each x is a Length.
pub spec fn is_on_page(mark: Mark, line_count: Int) -> Bool {
  mark.label_piece < mark.pieces.size
    and mark.label.left <= mark.label.right
    and 0 <= mark.from.x <= arctags.max_length
    and 0 <= mark.to.x <= arctags.max_length
    and every piece in mark.pieces {
      piece.line < line_count and 0 <= piece.left and piece.right <= arctags.max_length
    }
}

spec fn names_span(relation: Relation, span: Int) -> Bool {
  (relation.from is :span(from) and from == span) or (relation.to is :span(to) and to == span)
}

pub spec fn only_labels_slid(before: [Mark], after: [Mark]) -> Bool {
  before.size == after.size and every at, mark in before { only_label_slid(mark, after[at]) }
}

// Nothing changed but the label's x, and if that did, the label is within its piece.
pub spec fn only_label_slid(before: Mark, after: Mark) -> Bool {
  after.pieces == before.pieces
    and after.label_piece == before.label_piece
    and after.from == before.from
    and after.to == before.to
    and after.is_backward == before.is_backward
    and after.label.top == before.label.top
    and after.label.bottom == before.label.bottom
    and after.label.right - after.label.left == before.label.right - before.label.left
    and (after.label.left == before.label.left
      or (after.pieces.get(after.label_piece) is some(piece)
        and piece.left <= after.label.left
        and after.label.right <= piece.right))
}
