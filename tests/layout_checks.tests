// Checks a layout against the rules. The checks look only at the input and the finished layout, and
// compare every pair of things. They share no code with the package or its claims, so that one slip
// can't change both.

import arctags { Anchor, Extent, Layout, Mark, Point, Rect, Relation, Spacing, Span }
import ./documents { Document }

pub fn expect_rules(document: Document) {
  page = document.laid_out()
  expect page.tokens.map(size_of) == document.tokens
  expect page.brackets.map(mark => size_of(mark.label)) == document.spans.map(span => span.label)
  expect page.arcs.map(mark => size_of(mark.label)) == document.relations.map(each => each.label)

  expect_reading_order(page, document)
  expect_tight_ties_close(page, document)
  expect_nothing_covered(page)
  expect_stacked(page.brackets)
  expect_stacked(page.arcs)
  expect_nested_by_tokens(page, document)
  expect_nested_by_anchors(page, document)
  for mark in page.brackets + page.arcs { expect_on_its_lines(mark, page, document.page_width) }
  for at, span in document.spans { expect_bracket_covers(page.brackets[at], span, page) }
  for at, relation in document.relations {
    expect_arc_joins(page.arcs[at], relation, page, document)
    expect_label_between_legs(page.arcs[at], relation, document)
  }

  for token in 0..page.tokens.size { expect_fanned_out(token, page, document) }
  for line in 0..page.lines.size { expect_no_spare_height(line, page, document.spacing) }
  expect_labels_dodge(page, document)
}

// A line is as tall as its tallest token, with a gap and the tallest label for each level.
fn expect_no_spare_height(at: Int, page: Layout, spacing: Spacing) {
  line = page.lines[at]
  tops = page.tokens[line.first_token..=line.last_token].map(token => token.top)
  top_of_words = tops.min() else panic("no tokens")
  top_of_brackets = expect_levels(page.brackets, at, top_of_words, spacing.bracket_gap)
  expect line.top == expect_levels(page.arcs, at, top_of_brackets, spacing.arc_gap)
}

// Returns the top of the marks' highest level on this line.
fn expect_levels(marks: [Mark], line: Int, floor: Int, gap: Int) -> Int {
  var levels = List<List<(Int, Int)>>()
  for mark in marks {
    at = mark.pieces.find_where(piece => piece.line == line) else continue
    piece = mark.pieces[at]
    levels.grow_to(piece.level + 1, [])
    levels[piece.level].push(
      (piece.y, if at == mark.label_piece { mark.label.top } else { piece.y })
    )
  }

  var top = floor
  for level in levels {
    expect level.all(((y, _)) => y == top - gap)
    top = level.map(((_, reach)) => reach).min() else panic("an empty level")
  }

  top
}

fn expect_labels_dodge(page: Layout, document: Document) {
  legs = legs_of(page, margin: (document.spacing.foot_gap + 1) / 2)
  for arc in page.arcs {
    expect arc.label.left == best_spot(arc, legs, right_edge_for(arc, page, document.page_width))
  }

  for at, bracket in page.brackets {
    is_landed_on = document.relations.any(each => each.from == :span(at) or each.to == :span(at))
    in_the_way = if is_landed_on { legs[..0] } else { legs[..] }
    expect bracket.label.left == best_spot(bracket, in_the_way, document.page_width)
  }
}

// Returns the left edge of the clear spot that's nearest to the middle of the label's piece, or
// else of the middle. A tie goes to the left.
fn best_spot(mark: Mark, legs: [Rect], page_width: Int) -> Int {
  piece = mark.pieces[mark.label_piece]
  width = size_of(mark.label).width
  centered = (piece.left + (piece.right - piece.left - width) / 2).clamp(0, page_width - width)
  spots = [centered] + legs.map(leg => leg.left - width) + legs.map(leg => leg.right)
  clear = spots.filter(left => {
    box = Rect { ..mark.label, left, right: left + width }
    piece.left <= box.left and box.right <= piece.right and not legs.any(leg => overlap(box, leg))
  })

  clear.min_by(left => ((left - centered).abs(), left)) else centered
}

fn expect_reading_order(page: Layout, document: Document) {
  var next_token = 0, bottom = 0
  for line in page.lines {
    expect line.first_token == next_token and line.first_token <= line.last_token
    is_paragraph = document.breaks.has(:paragraph(line.first_token))
    gap = if is_paragraph { document.spacing.paragraph_gap } else { document.spacing.line_gap }
    expect line.top == if line.first_token == 0 { 0 } else { bottom + gap }
    for token in line.first_token + 1..=line.last_token { expect not document.is_forced(token) }

    var next_left = 0
    for at in line.first_token..=line.last_token {
      token = page.tokens[at]
      expect token.left >= next_left and token.right <= document.page_width
      expect token.top >= line.top and token.bottom == line.bottom()
      next_left = token.right + document.least_gap(at + 1)
    }

    next_token = line.last_token + 1
    bottom = line.bottom()
  }

  expect next_token == page.tokens.size and page.height == bottom
}

// A tight gap is left as it is, but for a tag's room or an arc that has no other gap to widen.
fn expect_tight_ties_close(page: Layout, document: Document) {
  for at in 1..page.tokens.size {
    if not document.is_tight(at) or line_of(at - 1, page) != line_of(at, page) { continue }
    expect page.tokens[at].left == page.tokens[at - 1].right + document.spacing.tight_gap
      or document.spans.any(span => span.first <= at and at - 1 <= span.last)
      or document.relations.any(relation => document.may_widen(relation, at))
  }
}

// No label or token covers another, and no horizontal stroke passes through one.
fn expect_nothing_covered(page: Layout) {
  marks = page.brackets + page.arcs
  boxes = page.tokens + marks.map(mark => mark.label)
  for at, box in boxes {
    expect not boxes[..at].any(other => overlap(box, other))
    for mark in marks {
      expect not mark.pieces.any(piece => {
        overlap(box, Rect { left: piece.left, top: piece.y, right: piece.right, bottom: piece.y })
      })
    }
  }
}

fn expect_stacked(marks: [Mark]) {
  for i, a in marks {
    for j, b in marks {
      if i == j { continue }
      if ends(b).0 <= ends(a).0 and ends(a).1 <= ends(b).1 and ends(a) != ends(b) {
        expect_below(a, b)
      }

      var orders = List<Bool>()
      for p in a.pieces {
        q = b.pieces.first_where(piece => piece.line == p.line) else continue
        expect (p.level < q.level) == (p.y > q.y)
        if p.left <= q.right and q.left <= p.right { expect p.level != q.level }
        orders.push_unique(p.level < q.level)
      }

      // Two marks are in the same order on all of the lines that they share.
      expect orders.size <= 1
    }
  }
}

// Nesting as the caller sees it, which needs no coordinates.
fn expect_nested_by_tokens(page: Layout, document: Document) {
  for i, inner in document.spans {
    for j, outer in document.spans {
      if is_within((inner.first, inner.last), (outer.first, outer.last)) {
        expect_below(page.brackets[i], page.brackets[j])
      }
    }
  }

  ranges = document.relations.map(token_range)
  for i in 0..ranges.size {
    inner = ranges[i] else continue
    for j in 0..ranges.size {
      outer = ranges[j] else continue

      // A loop on the word where another arc ends stands beside that arc, and not within it.
      is_beside = inner.0 == inner.1 and (inner.0 == outer.0 or inner.0 == outer.1)
      if is_within(inner, outer) and not is_beside { expect_below(page.arcs[i], page.arcs[j]) }
    }
  }
}

// On each side, the outer arc has the same anchor as the inner one, or one that's further out.
fn expect_nested_by_anchors(page: Layout, document: Document) {
  anchors = document.relations.map(relation => {
    (from, to) = (relation.from, relation.to)
    if document.is_before(from, to) { (from, to) } else { (to, from) }
  })

  for i, inner in anchors {
    if not document.is_before(inner.0, inner.1) { continue }
    for j, outer in anchors {
      if inner != outer
          and (outer.0 == inner.0 or document.is_before(outer.0, inner.0))
          and (outer.1 == inner.1 or document.is_before(inner.1, outer.1)) {
        expect_below(page.arcs[i], page.arcs[j])
      }
    }
  }
}

fn token_range(relation: Relation) -> (Int, Int)? {
  :token(from) = relation.from else return none
  :token(to) = relation.to else return none
  (min(from, to), max(from, to))
}

fn is_within(inner: (Int, Int), outer: (Int, Int)) -> Bool {
  outer.0 <= inner.0 and inner.1 <= outer.1 and inner != outer
}

fn expect_below(inner: Mark, outer: Mark) {
  for piece in inner.pieces {
    above = outer.pieces.first_where(other => other.line == piece.line) else panic("no piece above")
    expect piece.level < above.level and piece.y > above.y
  }
}

fn expect_on_its_lines(mark: Mark, page: Layout, page_width: Int) {
  for at, piece in mark.pieces {
    line = page.lines[piece.line]
    expect piece.line == mark.pieces[0].line + at and (at == 0 or piece.left == 0)
    expect 0 <= piece.left <= piece.right <= page_width
    expect line.top <= piece.y
    expect page.tokens[line.first_token..=line.last_token].all(token => piece.y < token.top)
  }

  piece = mark.pieces[mark.label_piece]
  expect mark.label.bottom == piece.y and mark.label.top >= page.lines[piece.line].top
  expect 0 <= mark.label.left and mark.label.right <= page_width
  expect is_label_within_piece(mark)
    or (mark.label.left <= piece.left and piece.right <= mark.label.right)

  // A path has no slanted strokes.
  paths = mark.paths()
  expect paths.size == mark.pieces.size
  for path in paths {
    for at in 1..path.size {
      expect path[at].x == path[at - 1].x or path[at].y == path[at - 1].y
    }
  }
}

fn expect_bracket_covers(bracket: Mark, span: Span, page: Layout) {
  for at, token in page.tokens {
    piece = bracket.pieces.first_where(piece => piece.line == line_of(at, page))
    if span.first <= at <= span.last {
      expect piece is some(over) and over.left <= token.left and token.right <= over.right
    } else if piece is some(over) {
      expect token.right < over.left or over.right < token.left
    }
  }

  expect bracket.pieces.size == line_of(span.last, page) - line_of(span.first, page) + 1
  expect bracket.pieces.size > 1 or is_label_within_piece(bracket)
}

fn expect_arc_joins(arc: Mark, relation: Relation, page: Layout, document: Document) {
  from_line = expect_lands(arc.from, relation.from, page)
  to_line = expect_lands(arc.to, relation.to, page)
  expect arc.pieces[0].line == min(from_line, to_line)
  expect arc.pieces.size == (to_line - from_line).abs() + 1
  expect from_line == to_line or arc.is_backward == (to_line < from_line)

  edge = right_edge_for(arc, page, document.page_width)
  expect arc.pieces[..arc.pieces.size - 1].all(piece => piece.right == edge)
  expect arc.label.right <= edge
}

// With wrapping off, a cut arc's page is only as wide as the widest line or label.
fn right_edge_for(arc: Mark, page: Layout, page_width: Int) -> Int {
  if page_width < arctags.max_length or arc.pieces.size == 1 { return page_width }
  widths = page.tokens.map(box => box.right)
    + page.brackets.flat_map(bracket => bracket.pieces.map(piece => piece.right))
    + (page.brackets + page.arcs).map(mark => mark.label.right - mark.label.left)
  widths.max() else panic("no tokens")
}

// This is promised of an arc on one line, if its anchors share no token.
pub fn expect_label_between_legs(arc: Mark, relation: Relation, document: Document) {
  (from, to) = (relation.from, relation.to)
  if arc.pieces.size == 1 and (document.is_before(from, to) or document.is_before(to, from)) {
    expect is_label_within_piece(arc)
  }
}

// Returns the line that the anchor is on.
fn expect_lands(foot: Point, anchor: Anchor, page: Layout) -> Size {
  match anchor {
    :token(at) => {
      box = page.tokens[at]
      expect foot.y == box.top and box.left <= foot.x <= box.right
      line_of(at, page)
    }
    :span(at) => {
      label = page.brackets[at].label
      piece = page.brackets[at].pieces[page.brackets[at].label_piece]
      expect piece.left <= foot.x <= piece.right
      expect foot.y == if label.left <= foot.x <= label.right { label.top } else { piece.y }
      piece.line
    }
  }
}

// The ends on a token are in order, and as far apart as it has room for.
fn expect_fanned_out(token: Int, page: Layout, document: Document) {
  all_ends = arc_ends(page, document)
  own = all_ends.filter(end => end.anchor == :token(token))
  ranked = own.filter_map(end => end.rank(token).map(rank => (rank, end.x)))
  expect ranked.sorted().map(((_, x)) => x).is_sorted()

  fan_size = own.size + all_ends.count(end => is_span_centered_on(end.anchor, token, page))
  width = size_of(page.tokens[token]).width
  gap = document.spacing.foot_gap
  xs = own.map(end => end.x).sorted()
  for at in 1..xs.size {
    step = xs[at] - xs[at - 1]
    if width >= fan_size { expect step > 0 }
    if width >= (fan_size - 1) * gap { expect step >= gap }
    if fan_size == own.size { expect step <= gap }
  }
}

type ArcEnd { arc: Int, is_from: Bool, x: Int, anchor: Anchor, other: Anchor }

fn arc_ends(page: Layout, document: Document) -> List<ArcEnd> {
  var found = List<ArcEnd>()
  for arc, relation in document.relations {
    (from, to) = (relation.from, relation.to)
    found.push(ArcEnd { arc, is_from: true, x: page.arcs[arc].from.x, anchor: from, other: to })
    found.push(ArcEnd { arc, is_from: false, x: page.arcs[arc].to.x, anchor: to, other: from })
  }

  found
}

// From the left, a token has the arcs to earlier tokens, nearest first, then its loops, and then
// the arcs to later tokens, farthest first. Of arcs with the same ends, the first is innermost.
fn ArcEnd.rank(self, token: Int) -> (Int, Int, Int)? {
  :token(other) = @other else return none
  if other < token { return (0, -other, @arc) }
  if other > token { return (3, -other, -@arc) }
  if @is_from { (1, 0, -@arc) } else { (2, 0, @arc) }
}

fn is_span_centered_on(anchor: Anchor, token: Int, page: Layout) -> Bool {
  :span(at) = anchor else return false
  piece = page.brackets[at].pieces[page.brackets[at].label_piece]
  box = page.tokens[token]
  middle = (piece.left + piece.right) / 2
  piece.line == line_of(token, page) and (box.left + box.right - 2 * middle).abs() <= 1
}

fn line_of(token: Int, page: Layout) -> Size {
  page.lines.find_where(line => line.first_token <= token <= line.last_token) else panic("no line")
}

// Returns the line and the x at which a mark starts, and those at which it ends.
fn ends(mark: Mark) -> ((Int, Int), (Int, Int)) {
  last = mark.pieces[mark.pieces.size - 1]
  ((mark.pieces[0].line, mark.pieces[0].left), (last.line, last.right))
}

// With the default spacing, a label is to be 4 from each leg.
pub fn is_clear_of_legs(label: Rect, page: Layout) -> Bool {
  not legs_of(page, margin: 4).any(leg => overlap(label, leg))
}

// Returns a box around each leg, with a margin on both sides.
fn legs_of(page: Layout, margin: Int) -> List<Rect> {
  page.arcs.flat_map(arc => {
    (start, end) = if arc.is_backward { (arc.to, arc.from) } else { (arc.from, arc.to) }
    [(start, arc.pieces[0].y), (end, arc.pieces[arc.pieces.size - 1].y)].map(((foot, top)) => {
      Rect { left: foot.x - margin, top, right: foot.x + margin, bottom: foot.y }
    })
  })
}

fn is_label_within_piece(mark: Mark) -> Bool {
  piece = mark.pieces[mark.label_piece]
  piece.left <= mark.label.left and mark.label.right <= piece.right
}

fn size_of(box: Rect) -> Extent {
  Extent { width: box.right - box.left, height: box.bottom - box.top }
}

fn overlap(a: Rect, b: Rect) -> Bool {
  a.left < b.right and b.left < a.right and a.top < b.bottom and b.top < a.bottom
}

// Sees where an arc's legs are when its label has no width. The widest label that fits there, with
// these margins, mustn't move a token. Returns false if no label would fit, or the arc is cut.
pub fn expect_no_room_for_fitting_label(take document: Document, at: Size, margins: Int) -> Bool {
  document.relations[at].label.width = 0
  without = document.laid_out()
  [piece] = without.arcs[at].pieces else return false
  document.relations[at].label.width =
    arctags.Length.of(piece.right - piece.left - margins) else return false
  expect places(document.laid_out()) == places(without)
  true
}

// Returns the x of each token, line by line.
pub fn places(page: Layout) -> List<List<Int>> {
  page.lines.map(line => page.tokens[line.first_token..=line.last_token].map(box => box.left))
}
