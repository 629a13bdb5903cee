// The terms and lemmas for the claims in marks.stet.

part of marks

pub spec fn is_at_height(end: Point, anchor: Anchor, tokens: [Rect], brackets: [Mark]) -> Bool {
  match anchor {
    :token(at) => tokens.get(at) is some(box) and end.y == box.top
    :span(at) => brackets.get(at)?.label is some(label)
      and end.y == if label.left <= end.x <= label.right { label.top } else { label.bottom }
  }
}

// A Length can be added to each y, or taken from it, without overflow.
pub spec fn are_in_range(pieces: [Piece]) -> Bool {
  every piece in pieces { piece.y.abs() <= totals.max_total }
}

pub spec fn is_run_over(run: Run, span: Span, text: Wrapped) -> Bool {
  text.cells.get(span.first) is some(first)
    and text.cells.get(span.last) is some(last)
    and run.goes_between(first.line, last.line)
    and run.stretches[0].left == first.left
    and run.stretches[run.stretches.size - 1].right == last.right
    and run.label == span.label
    and every at, stretch in run.stretches {
      covers_just(stretch, run.first_line + at, span, text.cells)
        and any cell in text.cells { cell.right == stretch.right }
    }
}

// Of the cells on this line, the stretch has the whole of the span's, and no part of the others.
pub spec fn covers_just(stretch: Stretch, line: Int, span: Span, cells: [Cell]) -> Bool {
  every at, cell in cells {
    cell.line != line
      or if span.first <= at <= span.last {
        stretch.left <= cell.left and cell.right <= stretch.right
      } else {
        cell.right < stretch.left or stretch.right < cell.left
      }
  }
}

pub spec fn is_run_between(run: Run, feet: Feet, label: Extent, edge: Int) -> Bool {
  run.goes_between(feet.start.line, feet.end.line)
    and run.stretches[0].left == feet.start.x
    and run.stretches[run.stretches.size - 1].right == feet.end.x
    and run.label == label
    and every at in 0..run.stretches.size - 1 { run.stretches[at].right == edge }
}

pub spec fn is_right_edge(
  x: Int,
  cells: [Cell],
  spans: [Span],
  relations: [Relation],
  page_width: Int,
) -> Bool {
  if page_width < arctags.max_length { return x == page_width }
  (x == 0 or is_reached(x, cells, spans, relations))
    and not is_reached(x + 1, cells, spans, relations)
}

pub spec fn is_reached(x: Int, cells: [Cell], spans: [Span], relations: [Relation]) -> Bool {
  (any cell in cells { x <= cell.right })
    or (any span in spans { x <= span.label.width })
    or any relation in relations { x <= relation.label.width }
}

// The rest of this file carries what's proved of the stacked runs over to the marks.

// The pieces are the run's stretches, each at the height of its level.
pub spec fn follow(
  pieces: [Piece],
  run: Run,
  levels: [Size],
  bands: [Band],
  floors: [Total],
) -> Bool {
  pieces.size == run.stretches.size and pieces.size <= levels.size and every at, piece in pieces {
    piece.line == run.first_line + at
      and piece.level == levels[at]
      and piece.left == run.stretches[at].left
      and piece.right == run.stretches[at].right
      and piece.line < floors.size
      and piece.line < bands.size
      and piece.level < bands[piece.line].rises.size
      and piece.y == floors[piece.line] - bands[piece.line].rises[piece.level]
  }
}

// The mark's label stands on the right piece, and keeps to the room that was made for it.
pub spec fn has_label_of(mark: Mark, run: Run) -> Bool {
  mark.label_piece == run.label_at
    and mark.label_piece < mark.pieces.size
    and mark.label.bottom == mark.pieces[mark.label_piece].y
    and mark.label.bottom - mark.label.top == run.label.height
    and mark.label.right - mark.label.left == run.label.width
    and run.leftmost(run.label_at) <= mark.label.left
    and mark.label.right <= run.rightmost(run.label_at)
}

pub spec fn show_all(marks: [Mark], stacked: [Run], tier: Tier, floors: [Total]) -> Bool {
  marks.size == stacked.size and marks.size <= tier.levels.size and every at, mark in marks {
    follow(mark.pieces, stacked[at], tier.levels[at], tier.bands, floors)
      and has_label_of(mark, stacked[at])
  }
}

pub spec fn labels_are_in_bands(marks: [Mark], bands: [Band], floors: [Total]) -> Bool {
  floors.size == bands.size and every mark in marks {
    mark.pieces.get(mark.label_piece) is some(piece)
      and piece.line < floors.size
      and floors[piece.line] - bands[piece.line].height <= mark.label.top
      and mark.label.bottom < floors[piece.line]
  }
}

pub spec fn are_clear_of_floors(marks: [Mark], floors: [Total], gap: Int) -> Bool {
  every mark in marks {
    every piece in mark.pieces {
      piece.line < floors.size and piece.y + gap <= floors[piece.line]
    }
  }
}

// The mark is on the page from left to right, and each of its pieces is in its line's band.
pub spec fn is_in_bands(mark: Mark, bands: [Band], floors: [Total], page_width: Int) -> Bool {
  0 <= mark.label.left and mark.label.right <= page_width and every piece in mark.pieces {
    0 <= piece.left <= piece.right <= page_width
      and piece.line < floors.size
      and piece.line < bands.size
      and floors[piece.line] - bands[piece.line].height <= piece.y < floors[piece.line]
  }
}

pub proof fn keep_the_rules(
  marks: [Mark],
  stacked: [Run],
  tier: Tier,
  floors: [Total],
  page_width: Int,
) {
  require every run in stacked { run.is_on_page_under_its_label(page_width) }
  require tier.stacks(stacked), show_all(marks, stacked, tier, floors)
  require floors.size == tier.bands.size
  require every line in 0..floors.size {
    every earlier in 0..line { floors[earlier] < floors[line] - tier.bands[line].height }
  }

  claim labels_are_in_bands(marks, tier.bands, floors)
  claim every mark in marks { is_in_bands(mark, tier.bands, floors, page_width) }

  claim rules.labels_are_over_pieces(marks)
  claim rules.labels_are_apart(marks)
  claim rules.overlaps_are_stacked(marks)
  claim rules.nested_are_below(marks)
  claim rules.keep_order_at_breaks(marks)
}
