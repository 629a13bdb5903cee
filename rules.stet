// The terms that lay_out's claims are written in. They look only at the input and the finished
// layout, and are never compiled.

import ./arctags {
  Anchor, Break, Extent, Layout, Line, Mark, Piece, Point, Problem, Rect, Relation, Spacing, Span,
}

pub spec fn are_apart(a: Rect, b: Rect) -> Bool {
  a.right < b.left or b.right < a.left or a.bottom < b.top or b.bottom < a.top
}

pub spec fn labels_are_apart(marks: [Mark]) -> Bool {
  every i, a in marks {
    every j, b in marks { i == j or are_apart(a.label, b.label) }
  }
}

pub spec fn labels_miss(marks: [Mark], boxes: [Rect]) -> Bool {
  every mark in marks {
    every box in boxes { are_apart(mark.label, box) }
  }
}

// Each token is to the right of every earlier one, on the same line, or else wholly below it.
pub spec fn are_in_reading_order(tokens: [Rect]) -> Bool {
  every at, token in tokens {
    every earlier in 0..at {
      tokens[earlier].bottom < token.top
        or (tokens[earlier].bottom == token.bottom and tokens[earlier].right < token.left)
    }
  }
}

// Each line has some tokens, and takes up where the one before left off, until there are none left.
pub spec fn lines_share_out(lines: [Line], token_count: Int) -> Bool {
  token_count == (if lines.last() is some(last) { last.last_token + 1 } else { 0 })
    and every at, line in lines {
      line.first_token <= line.last_token
        and line.first_token == if at == 0 { 0 } else { lines[at - 1].last_token + 1 }
    }
}

// The line's tokens stand on its bottom, keep their distance, and don't rise above its top.
pub spec fn holds_its_tokens(
  line: Line,
  tokens: [Rect],
  breaks: [Break],
  spacing: Spacing,
) -> Bool {
  line.last_token < tokens.size and every at in line.first_token..line.last_token + 1 {
    line.top <= tokens[at].top
      and tokens[at].bottom == line.top + line.height
      and (at == line.first_token
        or tokens[at - 1].right + least_gap(at, breaks, spacing) <= tokens[at].left)
  }
}

pub spec fn least_gap(token: Int, breaks: [Break], spacing: Spacing) -> Int {
  if is_tightly_tied(token, breaks) { spacing.tight_gap } else { spacing.word_gap }
}

// A tightly tied token is just tight_gap from the one before it on its line, unless either is in a
// span, or an arc has no ordinary gap to widen instead.
pub spec fn tight_ties_are_close(
  lines: [Line],
  tokens: [Rect],
  spans: [Span],
  relations: [Relation],
  breaks: [Break],
  tight_gap: Int,
) -> Bool {
  every line in lines {
    line.last_token < tokens.size and every at in line.first_token + 1..line.last_token + 1 {
      if is_tightly_tied(at, breaks)
          and not is_in_span(at - 1, spans)
          and not is_in_span(at, spans) {
        tokens[at].left == tokens[at - 1].right + tight_gap
          or any relation in relations { may_widen(relation, at, spans, breaks) }
      }
    }
  }
}

pub spec fn is_in_span(token: Int, spans: [Span]) -> Bool {
  any span in spans { span.first <= token <= span.last }
}

// The gap before this token is between the relation's anchors, and every gap there is tight.
pub spec fn may_widen(relation: Relation, token: Int, spans: [Span], breaks: [Break]) -> Bool {
  (left, right) = inner_tokens(relation, spans) else return false
  left < token <= right and every at in left + 1..right + 1 { is_tightly_tied(at, breaks) }
}

// The last token of the earlier anchor, and the first of the later one.
pub spec fn inner_tokens(relation: Relation, spans: [Span]) -> (Int, Int)? {
  (from_first, from_last) = try tokens_of(relation.from, spans)
  (to_first, to_last) = try tokens_of(relation.to, spans)
  (min(from_last, to_last), max(from_first, to_first))
}

pub spec fn lines_are_spaced(lines: [Line], breaks: [Break], spacing: Spacing) -> Bool {
  every at, line in lines {
    gap = if begins_paragraph(line.first_token, breaks) {
      spacing.paragraph_gap
    } else {
      spacing.line_gap
    }

    line.top == if at == 0 { 0 } else { lines[at - 1].top + lines[at - 1].height + gap }
  }
}

// Of a line's tokens, only the first may have a forced break.
pub spec fn forced_breaks_begin_lines(lines: [Line], breaks: [Break]) -> Bool {
  every line in lines {
    every token in line.first_token + 1..line.last_token + 1 { not is_forced(token, breaks) }
  }
}

pub spec fn is_forced(token: Int, breaks: [Break]) -> Bool {
  begins_paragraph(token, breaks) or any entry in breaks { entry is :line(at) and at == token }
}

pub spec fn is_tightly_tied(token: Int, breaks: [Break]) -> Bool {
  not is_forced(token, breaks) and any entry in breaks { entry is :tight_tie(at) and at == token }
}

pub spec fn is_plainly_tied(token: Int, breaks: [Break]) -> Bool {
  not is_forced(token, breaks)
    and not is_tightly_tied(token, breaks)
    and any entry in breaks { entry is :tie(at) and at == token }
}

pub spec fn begins_paragraph(token: Int, breaks: [Break]) -> Bool {
  any entry in breaks { entry is :paragraph(at) and at == token }
}

pub spec fn ends_with_last_line(page: Layout) -> Bool {
  page.height == if page.lines.last() is some(last) { last.top + last.height } else { 0 }
}

// Two marks with an x in common on some line have different levels there, and different heights.
pub spec fn overlaps_are_stacked(marks: [Mark]) -> Bool {
  every i, a in marks {
    every j, b in marks {
      every p in a.pieces {
        every q in b.pieces {
          if i != j and p.line == q.line and p.left <= q.right and q.left <= p.right {
            p.level != q.level and p.y != q.y
          }
        }
      }
    }
  }
}

// Of two marks that a line break cuts, the one that's lower before it is lower after it.
pub spec fn keep_order_at_breaks(marks: [Mark]) -> Bool {
  every a in marks {
    every b in marks {
      every p in 1..a.pieces.size {
        every q in 1..b.pieces.size {
          if a.pieces[p].line == b.pieces[q].line and a.pieces[p - 1].y > b.pieces[q - 1].y {
            a.pieces[p].y > b.pieces[q].y
          }
        }
      }
    }
  }
}

pub spec fn nested_are_below(marks: [Mark]) -> Bool {
  every inner in marks {
    every outer in marks {
      if is_within(inner, outer) and not is_within(outer, inner) { is_below(inner, outer) }
    }
  }
}

pub spec fn nested_spans_are_below(brackets: [Mark], spans: [Span]) -> Bool {
  brackets.size == spans.size and every i, inner in spans {
    every j, outer in spans {
      if outer.first <= inner.first
          and inner.last <= outer.last
          and inner.last - inner.first < outer.last - outer.first {
        is_below(brackets[i], brackets[j])
      }
    }
  }
}

pub spec fn nested_relations_are_below(arcs: [Mark], relations: [Relation]) -> Bool {
  arcs.size == relations.size and every i, inner in relations {
    every j, outer in relations {
      if is_nested(inner, outer) { is_below(arcs[i], arcs[j]) }
    }
  }
}

// Both relations join tokens, and the inner one is shorter and doesn't reach outside the outer one.
// A loop on the word where another arc ends stands beside that arc, and not within it.
pub spec fn is_nested(inner: Relation, outer: Relation) -> Bool {
  (first, last) = token_range(inner) else return false
  (outer_first, outer_last) = token_range(outer) else return false
  if first == last { return outer_first < first < outer_last }
  outer_first <= first and last <= outer_last and last - first < outer_last - outer_first
}

pub spec fn token_range(relation: Relation) -> (Int, Int)? {
  :token(from) = relation.from else return none
  :token(to) = relation.to else return none
  (min(from, to), max(from, to))
}

pub spec fn enclosed_relations_are_below(
  arcs: [Mark],
  relations: [Relation],
  spans: [Span],
) -> Bool {
  arcs.size == relations.size and every i, inner in relations {
    every j, outer in relations {
      if is_enclosed(inner, outer, spans) { is_below(arcs[i], arcs[j]) }
    }
  }
}

// The inner relation's anchors share no token. On each side, the outer one has the same anchor or
// one that's wholly further out, and they don't have both anchors in common.
pub spec fn is_enclosed(inner: Relation, outer: Relation, spans: [Span]) -> Bool {
  (left, right) = anchors_in_order(inner, spans)
  (outer_left, outer_right) = anchors_in_order(outer, spans)
  is_before(left, right, spans)
    and (outer_left == left or is_before(outer_left, left, spans))
    and (outer_right == right or is_before(right, outer_right, spans))
    and (outer_left != left or outer_right != right)
}

pub spec fn anchors_in_order(relation: Relation, spans: [Span]) -> (Anchor, Anchor) {
  (from, to) = (relation.from, relation.to)
  if is_before(from, to, spans) { (from, to) } else { (to, from) }
}

// In reading order, the inner mark starts no sooner than the outer one and ends no later.
pub spec fn is_within(inner: Mark, outer: Mark) -> Bool {
  inner.pieces.first() is some(start)
    and inner.pieces.last() is some(end)
    and outer.pieces.first() is some(outer_start)
    and outer.pieces.last() is some(outer_end)
    and (outer_start.line, outer_start.left) <= (start.line, start.left)
    and (end.line, end.right) <= (outer_end.line, outer_end.right)
}

pub spec fn is_below(inner: Mark, outer: Mark) -> Bool {
  every p in inner.pieces {
    every q in outer.pieces {
      if p.line == q.line { p.level < q.level and p.y > q.y }
    }
  }
}

// The arc goes from the line of one anchor to the line of the other.
pub spec fn joins(arc: Mark, relation: Relation, page: Layout) -> Bool {
  is_whole(arc, relation.label)
    and is_on(if arc.is_backward { relation.to } else { relation.from }, arc.pieces[0].line, page)
    and is_on(
      if arc.is_backward { relation.from } else { relation.to },
      arc.pieces[arc.pieces.size - 1].line,
      page,
    )
}

// The point is on the top edge of the token, or else on the span's label or its bracket.
pub spec fn touches(end: Point, anchor: Anchor, tokens: [Rect], brackets: [Mark]) -> Bool {
  match anchor {
    :token(at) => tokens.get(at) is some(box) and is_on_top(end, box)
    :span(at) => brackets.get(at) is some(bracket)
      and bracket.pieces.get(bracket.label_piece) is some(piece)
      and (is_on_top(end, bracket.label)
        or (end.y == piece.y and piece.left <= end.x <= piece.right))
  }
}

pub spec fn is_on_top(point: Point, box: Rect) -> Bool {
  point.y == box.top and box.left <= point.x <= box.right
}

// Each end of the mark has the x of that end of its strokes.
pub spec fn has_upright_ends(mark: Mark) -> Bool {
  (start, end) = if mark.is_backward { (mark.to, mark.from) } else { (mark.from, mark.to) }
  mark.pieces.first() is some(first)
    and mark.pieces.last() is some(last)
    and start.x == first.left
    and end.x == last.right
}

// Each end of the arc is straight below that end of its strokes, by at least `least`.
pub spec fn stands_on_legs(arc: Mark, lines: [Line], least: Int) -> Bool {
  (start, end) = if arc.is_backward { (arc.to, arc.from) } else { (arc.from, arc.to) }
  has_upright_ends(arc)
    and arc.pieces.first() is some(first)
    and arc.pieces.last() is some(last)
    and is_under(start, first, lines, least)
    and is_under(end, last, lines, least)
}

pub spec fn is_under(end: Point, piece: Piece, lines: [Line], least: Int) -> Bool {
  lines.get(piece.line) is some(line) and piece.y + least <= end.y <= line.top + line.height
}

// Each end of the bracket is straight below that end of its strokes, and stops short of the words.
pub spec fn has_ticks(bracket: Mark, lines: [Line], tokens: [Rect], length: Int) -> Bool {
  has_upright_ends(bracket)
    and not bracket.is_backward
    and bracket.pieces.first() is some(first)
    and bracket.pieces.last() is some(last)
    and is_tick(bracket.from, first, lines, tokens, length)
    and is_tick(bracket.to, last, lines, tokens, length)
}

pub spec fn is_tick(end: Point, piece: Piece, lines: [Line], tokens: [Rect], length: Int) -> Bool {
  end.y == piece.y + length
    and lines.get(piece.line) is some(line)
    and is_above_words(end.y, line, tokens)
}

// One end of one of the arcs.
pub spec data End { arc: Int, is_from: Bool }

pub spec fn End.other(self) -> End { End { arc: @arc, is_from: not @is_from } }

pub spec fn End.anchor(self, relations: [Relation]) -> Anchor? {
  relation = try relations.get(@arc)
  if @is_from { relation.from } else { relation.to }
}

// This is none for an end on a span, or of an arc that isn't there.
pub spec fn End.token(self, relations: [Relation]) -> Int? {
  relation = try relations.get(@arc)
  :token(at) = (if @is_from { relation.from } else { relation.to }) else return none
  at
}

pub spec fn End.x(self, arcs: [Mark]) -> Int {
  arc = arcs.get(@arc) else return -1
  if @is_from { arc.from.x } else { arc.to.x }
}

pub spec fn ends_are_in_order(arcs: [Mark], relations: [Relation]) -> Bool {
  every a: End {
    every b: End {
      if a.rank(relations) is some(first)
          and b.rank(relations) is some(second)
          and a.token(relations) == b.token(relations)
          and first < second {
        a.x(arcs) <= b.x(arcs)
      }
    }
  }
}

// From the left, a token has the arcs to earlier tokens, nearest first, then its loops, and then
// the arcs to later tokens, farthest first. Of arcs with the same ends, the first is innermost.
pub spec fn End.rank(self, relations: [Relation]) -> (Int, Int, Int)? {
  own = try @token(relations)
  other = try @other().token(relations)
  if other < own { return (0, -other, @arc) }
  if other > own { return (3, -other, -@arc) }
  if @is_from { (1, 0, -@arc) } else { (2, 0, @arc) }
}

pub spec fn ends_are_spaced(page: Layout, relations: [Relation], foot_gap: Int) -> Bool {
  every a: End {
    every b: End {
      if a != b and a.token(relations) is some(at) and b.token(relations) == at {
        page.tokens.get(at) is some(box)
          and (a.x(page.arcs) - b.x(page.arcs)).abs()
            >= least_step(box.right - box.left, crowd_on(at, relations, page), foot_gap)
      }
    }
  }
}

// How far apart any two of `count` ends have to be, on a token this wide.
pub spec fn least_step(width: Int, count: Int, foot_gap: Int) -> Int {
  if width >= (count - 1) * foot_gap { foot_gap } else if width >= count { 1 } else { 0 }
}

// The number of ends that are on the token, or on a tag that's centered over it.
pub spec fn crowd_on(token: Int, relations: [Relation], page: Layout) -> Int {
  relations.count(relation => is_centered_on(relation.from, token, page))
    + relations.count(relation => is_centered_on(relation.to, token, page))
}

pub spec fn is_centered_on(anchor: Anchor, token: Int, page: Layout) -> Bool {
  match anchor {
    :token(at) => at == token
    :span(at) => page.tokens.get(token) is some(box)
      and page.brackets.get(at) is some(bracket)
      and bracket.pieces.get(bracket.label_piece) is some(piece)
      and has_token(page, piece.line, token)
      and (box.left + box.right - (piece.left + piece.right) / 2 * 2).abs() <= 1
  }
}

pub spec fn reaches_over(bracket: Mark, span: Span, page: Layout) -> Bool {
  is_whole(bracket, span.label)
    and has_token(page, bracket.pieces[0].line, span.first)
    and has_token(page, bracket.pieces[bracket.pieces.size - 1].line, span.last)
}

// Each piece is over the whole of the span's tokens on its line, and over no part of the others.
pub spec fn covers_just(bracket: Mark, span: Span, lines: [Line], tokens: [Rect]) -> Bool {
  every piece in bracket.pieces {
    lines.get(piece.line) is some(line)
      and line.last_token < tokens.size
      and every at in line.first_token..line.last_token + 1 {
        if span.first <= at <= span.last {
          piece.left <= tokens[at].left and tokens[at].right <= piece.right
        } else {
          tokens[at].right < piece.left or piece.right < tokens[at].left
        }
      }
  }
}

// The mark skips no line, and its label has the given size and stands on one of its pieces.
pub spec fn is_whole(mark: Mark, label: Extent) -> Bool {
  mark.label_piece < mark.pieces.size
    and mark.label.bottom == mark.pieces[mark.label_piece].y
    and has_size(mark.label, label)
    and every at, piece in mark.pieces { piece.line == mark.pieces[0].line + at }
}

pub spec fn keep_to_lines(marks: [Mark], lines: [Line], tokens: [Rect], page_width: Int) -> Bool {
  every mark in marks {
    0 <= mark.label.left and mark.label.right <= page_width and every at, piece in mark.pieces {
      0 <= piece.left <= piece.right <= page_width
        and lines.get(piece.line) is some(line)
        and line.top <= piece.y
        and (at != mark.label_piece or line.top <= mark.label.top)
        and is_above_words(piece.y, line, tokens)
    }
  }
}

pub spec fn is_above_words(y: Int, line: Line, tokens: [Rect]) -> Bool {
  line.last_token < tokens.size
    and every at in line.first_token..line.last_token + 1 { y < tokens[at].top }
}

// A label is within its piece, or else it's wider than every piece and covers all of its own.
pub spec fn labels_are_over_pieces(marks: [Mark]) -> Bool {
  every mark in marks {
    label = mark.label
    mark.pieces.get(mark.label_piece) is some(own)
      and ((own.left <= label.left and label.right <= own.right)
        or (label.left <= own.left
          and own.right <= label.right
          and every piece in mark.pieces { piece.right - piece.left < label.right - label.left }))
  }
}

pub spec fn labels_fit_on_brackets(brackets: [Mark]) -> Bool {
  every bracket in brackets {
    if bracket.pieces.size == 1 {
      bracket.from.x <= bracket.label.left and bracket.label.right <= bracket.to.x
    }
  }
}

pub spec fn labels_fit_between_legs(arcs: [Mark], relations: [Relation], spans: [Span]) -> Bool {
  arcs.size == relations.size and every at, arc in arcs {
    if arc.pieces.size == 1 and crosses_a_gap(relations[at], spans) {
      min(arc.from.x, arc.to.x) <= arc.label.left and arc.label.right <= max(arc.from.x, arc.to.x)
    }
  }
}

// The relation's anchors have no token in common.
pub spec fn crosses_a_gap(relation: Relation, spans: [Span]) -> Bool {
  is_before(relation.from, relation.to, spans) or is_before(relation.to, relation.from, spans)
}

// All of one anchor's tokens come before all of the other's.
pub spec fn is_before(earlier: Anchor, later: Anchor, spans: [Span]) -> Bool {
  tokens_of(earlier, spans) is some((_, last))
    and tokens_of(later, spans) is some((first, _))
    and last < first
}

// The anchor's first and last tokens. This is none for a span that isn't there.
pub spec fn tokens_of(anchor: Anchor, spans: [Span]) -> (Int, Int)? {
  match anchor {
    :token(at) => (at, at)
    :span(at) => {
      span = try spans.get(at)
      (span.first, span.last)
    }
  }
}

// At each line break, the arc runs off the right of the page and comes back at the left.
pub spec fn runs_to_edges(arc: Mark, page: Layout, page_width: Int) -> Bool {
  every at in 1..arc.pieces.size {
    is_right_edge(arc.pieces[at - 1].right, page, page_width) and arc.pieces[at].left == 0
  }
}

// With wrapping off, the page ends where its contents do.
pub spec fn is_right_edge(x: Int, page: Layout, page_width: Int) -> Bool {
  if page_width < arctags.max_length { return x == page_width }
  is_within_contents(x, page) and not is_within_contents(x + 1, page)
}

// Some line is at least x wide, counting its tags' room, or else some label is.
pub spec fn is_within_contents(x: Int, page: Layout) -> Bool {
  (any box in page.tokens { x <= box.right })
    or (any bracket in page.brackets {
      any piece in bracket.pieces { x <= piece.right }
    })
    or (any bracket in page.brackets { x <= bracket.label.right - bracket.label.left })
    or any arc in page.arcs { x <= arc.label.right - arc.label.left }
}

pub spec fn cut_arcs_stay_by_the_text(page: Layout) -> Bool {
  every arc in page.arcs {
    if arc.pieces.size > 1 {
      is_within_contents(arc.label.right, page)
        and every piece in arc.pieces { is_within_contents(piece.right, page) }
    }
  }
}

// A mark's paths follow its pieces in the direction that it points, from one end to the other.
pub spec fn path_of(mark: Mark, at: Int) -> [Point] {
  last = mark.pieces.size - 1
  piece = mark.pieces.get(if mark.is_backward { last - at } else { at }) else return []
  (left, right) = (Point { x: piece.left, y: piece.y }, Point { x: piece.right, y: piece.y })
  stroke = if mark.is_backward { [right, left] } else { [left, right] }
  (if at == 0 { [mark.from] } else { [] }) + stroke + (if at == last { [mark.to] } else { [] })
}

pub spec fn is_square(path: [Point]) -> Bool {
  every at in 1..path.size { path[at - 1].x == path[at].x or path[at - 1].y == path[at].y }
}

// A span counts as being on the line that has its label.
pub spec fn is_on(anchor: Anchor, line: Int, page: Layout) -> Bool {
  match anchor {
    :token(at) => has_token(page, line, at)
    :span(at) => page.brackets.get(at) is some(bracket)
      and bracket.pieces.get(bracket.label_piece) is some(piece)
      and piece.line == line
  }
}

pub spec fn has_token(page: Layout, line: Int, token: Int) -> Bool {
  page.lines.get(line) is some(found) and found.first_token <= token <= found.last_token
}

pub spec fn has_size(box: Rect, size: Extent) -> Bool {
  box.right - box.left == size.width and box.bottom - box.top == size.height
}

pub spec fn can_be_laid_out(
  tokens: [Extent],
  spans: [Span],
  relations: [Relation],
  page_width: Int,
) -> Bool {
  (every token in tokens { token.width <= page_width })
    and (every span in spans {
      0 <= span.first <= span.last < tokens.size and span.label.width <= page_width
    })
    and every relation in relations {
      is_given(relation.from, tokens.size, spans.size)
        and is_given(relation.to, tokens.size, spans.size)
        and relation.label.width <= page_width
    }
}

pub spec fn is_cause(
  problem: Problem,
  tokens: [Extent],
  spans: [Span],
  relations: [Relation],
  breaks: [Break],
) -> Bool {
  match problem {
    :bad_span(at) =>
      spans.get(at) is some(span) and not (0 <= span.first <= span.last < tokens.size)
    :bad_relation(at) => relations.get(at) is some(relation)
      and not (is_given(relation.from, tokens.size, spans.size)
        and is_given(relation.to, tokens.size, spans.size))
    :page_too_narrow(needed) => can_be_laid_out(tokens, spans, relations, needed)
      and not can_be_laid_out(tokens, spans, relations, needed - 1)
      and name_tokens(breaks, tokens.size)
    :bad_break(at) => at < breaks.size
      and not names_token(breaks[at], tokens.size)
      and name_tokens(breaks[..at], tokens.size)
      and can_be_laid_out(tokens, spans, relations, arctags.max_length)
  }
}

pub spec fn name_tokens(breaks: [Break], token_count: Int) -> Bool {
  every entry in breaks { names_token(entry, token_count) }
}

pub spec fn names_token(entry: Break, token_count: Int) -> Bool {
  match entry {
    :line(at) | :paragraph(at) | :tie(at) | :tight_tie(at) => 0 <= at < token_count
  }
}

pub spec fn is_given(anchor: Anchor, token_count: Int, span_count: Int) -> Bool {
  (anchor is :token(token) and 0 <= token < token_count)
    or (anchor is :span(span) and 0 <= span < span_count)
}
