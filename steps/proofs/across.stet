// The terms and lemmas for the claims in across.stet.

part of across

pub spec fn Placed.is_placing_of(
  self,
  tokens: [Extent],
  spans: [Span],
  relations: [Relation],
  page_width: Int,
) -> Bool {
  @text.holds(tokens, page_width)
    and @bracket_runs.size == spans.size
    and (every run in @bracket_runs { run.is_on_page_under_its_label(page_width) })
    and (every at, span in spans { marks.is_run_over(@bracket_runs[at], span, @text) })
    and @arc_feet.size == relations.size
    and every at, pair in @arc_feet {
      pair.start <= pair.end and pair.are_on(relations[at], @ground(tokens))
    }
}

pub spec fn Placed.ground(self, tokens: [Extent]) -> Ground {
  Ground { tokens, cells: @text.cells, brackets: @bracket_runs }
}

pub spec fn keeps_tight_gaps(
  cells: [Cell],
  spans: [Span],
  relations: [Relation],
  joints: [Joint],
  tight_gap: Int,
) -> Bool {
  cells.size == joints.size and every at in 1..cells.size {
    if joints[at] is :tight_tie and cells[at - 1].line == cells[at].line {
      cells[at].left == cells[at - 1].right + tight_gap
        or is_under_tight_arc(at, spans, relations, joints)
    }
  }
}

pub spec fn only_spans_have_room(cells: [Cell], tokens: [Extent], spans: [Span]) -> Bool {
  cells.size == tokens.size and every at, cell in cells {
    cell.right - cell.left == tokens[at].width or rules.is_in_span(at, spans)
  }
}

spec fn spare_tight_gaps(
  columns: [Column],
  spans: [Span],
  relations: [Relation],
  joints: [Joint],
  tight_gap: Int,
) -> Bool {
  columns.size == joints.size and every at, joint in joints {
    if joint is :tight_tie {
      columns[at].gap_before == tight_gap or is_under_tight_arc(at, spans, relations, joints)
    }
  }
}

spec fn is_under_tight_arc(
  token: Int,
  spans: [Span],
  relations: [Relation],
  joints: [Joint],
) -> Bool {
  any relation in relations {
    rules.inner_tokens(relation, spans) is some((left, right))
      and left < token <= right
      and every at, joint in joints {
        if left < at <= right { joint is :tight_tie }
      }
  }
}

spec fn are_for_arcs(distances: [Distance], spans: [Span], relations: [Relation]) -> Bool {
  every distance in distances {
    any relation in relations { is_for(distance, relation, spans) }
  }
}

// The distance is from one of the relation's anchors to the other.
spec fn is_for(distance: Distance, relation: Relation, spans: [Span]) -> Bool {
  rules.inner_tokens(relation, spans) is some((left, right))
    and distance.left.last == left
    and distance.right.first == right
}

spec fn are_ample(
  distances: [Distance],
  pinched: [Pinch],
  columns: [Column],
  spans: [Span],
  relations: [Relation],
  joints: Joints,
) -> Bool {
  every relation in relations {
    if (any pinch in pinched { pinch.is_of(relation, spans) })
        and not is_sure_to_be_cut(relation, spans, joints) {
      any distance in distances {
        is_for(distance, relation, spans) and distance.leaves(relation.label.width, columns)
      }
    }
  }
}

spec fn is_sure_to_be_cut(relation: Relation, spans: [Span], joints: Joints) -> Bool {
  (from_first, from_last) = rules.tokens_of(relation.from, spans) else return false
  (to_first, to_last) = rules.tokens_of(relation.to, spans) else return false
  joints.have_forced_between(min(from_last, to_last), max(from_first, to_first))
}

// The whole label fits between the relation's anchors.
spec fn has_ample_room(relation: Relation, columns: [Column], spans: [Span]) -> Bool {
  rules.inner_tokens(relation, spans) is some((left, right))
    and wrap.space_between(left, right, columns) >= relation.label.width
}

spec fn count_without_ample_room(columns: [Column], spans: [Span], relations: [Relation]) -> Int {
  relations.count(relation => not has_ample_room(relation, columns, spans))
}

// A foot is over its own anchor, so an arc's feet are at least as far apart as its anchors are.
proof fn ample_is_enough(
  placed: Placed,
  columns: [Column],
  tokens: [Extent],
  spans: [Span],
  relations: [Relation],
  joints: Joints,
  page_width: Int,
) {
  require rules.can_be_laid_out(tokens, spans, relations, page_width)
  require placed.is_placing_of(tokens, spans, relations, page_width)
  require placed.text.is_made_of(columns), placed.text.breaks_at(joints.by_token)
  claim every at, relation in relations {
    if has_ample_room(relation, columns, spans) or is_sure_to_be_cut(relation, spans, joints) {
      pinches.has_room_for_label(placed.arc_feet[at], relation, spans)
    }
  }
}

// No arc loses its ample room, so there are only so many times that another can be given it.
proof fn ample_room_stays(before: [Column], after: [Column], spans: [Span], relations: [Relation]) {
  require room.only_gaps_grew(before, after)

  spec gained = count_without_ample_room(before, spans, relations)
    - count_without_ample_room(after, spans, relations)
  claim gained >= 0
  claim every relation in relations {
    if has_ample_room(relation, after, spans) and not has_ample_room(relation, before, spans) {
      gained > 0
    }
  }

  prove every relation in relations {
    if has_ample_room(relation, before, spans) { has_ample_room(relation, after, spans) }
  }
}

// A token that's in no span fills its cell, so the gaps between such cells show between the boxes.
pub proof fn tight_gaps_show(
  cells: [Cell],
  boxes: [Rect],
  lines: [Line],
  tokens: [Extent],
  spans: [Span],
  relations: [Relation],
  joints: Joints,
  breaks: [Break],
  tight_gap: Int,
) {
  require phrases.are_given(cells.size, spans, relations)
  require keeps_tight_gaps(cells, spans, relations, joints.by_token, tight_gap)
  require only_spans_have_room(cells, tokens, spans), joints.follow(breaks)
  require boxes.size == cells.size,
    every at, box in boxes {
      box.left == cells[at].left_of(tokens[at]) and box.right == box.left + tokens[at].width
    }

  require every at, line in lines {
    line.last_token < cells.size
      and every token in line.first_token..line.last_token + 1 { cells[token].line == at }
  }

  claim rules.tight_ties_are_close(lines, boxes, spans, relations, breaks, tight_gap)
}
