// Turns spans and relations into runs, and stacked runs into the marks that the caller draws.

part proofs/marks

import ../arctags { Anchor, Extent, Length, Mark, Piece, Point, Rect, Relation, Span }
import ../rules
import ./feet { Feet }
import ./runs { Place, Run, Stretch }
import ./stack { Band, Tier }
import ./totals { Total }
import ./wrap { Cell, Wrapped }

// A bracket covers its tokens' cells. If it's cut, it stops where the line's text does.
pub fn bracket_runs(spans: [Span], text: Wrapped, page_width: Length) -> List<Run> {
  proved require every span in spans {
    0 <= span.first <= span.last < text.cells.size and span.label.width <= page_width
  }

  proved require every cell in text.cells { cell.right <= page_width }
  claim result.size == spans.size
    and every run in result { run.is_on_page_under_its_label(page_width) }
  claim every at, span in spans { is_run_over(result[at], span, text) }

  line_ends = text.rows.map(row => text.cells[row.last].right)
  spans.map(span => {
    start = Place { line: text.cells[span.first].line, x: text.cells[span.first].left }
    end = Place { line: text.cells[span.last].line, x: text.cells[span.last].right }
    runs.cut(start, end, span.label, line_ends, page_width)
  })
}

// Returns how far to the right a cut arc runs. With wrapping off, the page's own edge is far out of
// sight, so this is the width of the widest line or label.
pub fn right_edge(
  cells: [Cell],
  spans: [Span],
  relations: [Relation],
  page_width: Length,
) -> Length {
  claim is_right_edge(result, cells, spans, relations, page_width)

  if page_width < arctags.max_length { return page_width }

  var widest: Length = 0
  for cell in cells { widest = max(widest, cell.right) }
  for span in spans { widest = max(widest, span.label.width) }
  for relation in relations { widest = max(widest, relation.label.width) }
  widest
}

// An arc that's cut runs on to `edge`, and its label stays within that.
pub fn arc_runs(
  relations: [Relation],
  feet: [Feet],
  line_count: Size,
  edge: Length,
  page_width: Length,
) -> List<Run> {
  require feet.size == relations.size
  proved require edge <= page_width, every relation in relations { relation.label.width <= edge }
  proved require every pair in feet {
    pair.start <= pair.end and pair.end.line < line_count and max(pair.start.x, pair.end.x) <= edge
  }

  claim result.size == relations.size
    and every run in result { run.is_on_page_under_its_label(page_width) }
  claim every at, run in result { is_run_between(run, feet[at], relations[at].label, edge) }
  claim every run in result {
    if run.stretches.size > 1 { run.is_on_page_under_its_label(edge) }
  }

  line_ends = List.filled(line_count, edge)
  List.filled_by(relations.size, at => {
    (start, end) = (feet[at].start, feet[at].end)
    width = if start.line == end.line { page_width } else { edge }
    runs.cut(start, end, relations[at].label, line_ends, width)
  })
}

pub fn pieces_of(stacked: [Run], index: Size, tier: Tier, floors: [Total]) -> List<Piece> {
  require index < stacked.size, floors.size == tier.bands.size
  proved require tier.stacks(stacked)
  claim are_in_range(result)
  claim follow(result, stacked[index], tier.levels[index], tier.bands, floors)

  run = stacked[index]
  List.filled_by(run.stretches.size, at => {
    line = run.first_line + at
    level = tier.levels[index][at]
    y = floors[line] - tier.bands[line].rises[level]
    Piece { line, level, left: run.stretches[at].left, right: run.stretches[at].right, y }
  })
}

pub fn bracket(run: Run, take pieces: List<Piece>, tick: Length) -> Mark {
  require pieces.size == run.stretches.size
  proved require are_in_range(pieces)
  claim result.pieces == old pieces and has_label_of(result, run)
  claim not result.is_backward and rules.has_upright_ends(result)
  claim result.from.y == result.pieces[0].y + tick
    and result.to.y == result.pieces[result.pieces.size - 1].y + tick

  first = pieces[0]
  last = pieces[pieces.size - 1]
  Mark {
    from: Point { x: first.left, y: first.y + tick },
    to: Point { x: last.right, y: last.y + tick },
    is_backward: false,
    label: label_box(run, pieces[run.label_at].y),
    label_piece: run.label_at,
    pieces,
  }
}

pub fn arc(
  run: Run,
  take pieces: List<Piece>,
  relation: Relation,
  feet: Feet,
  tokens: [Rect],
  brackets: [Mark],
) -> Mark {
  require pieces.size == run.stretches.size
  proved require are_in_range(pieces)
  proved require rules.is_given(relation.from, tokens.size, brackets.size)
  proved require rules.is_given(relation.to, tokens.size, brackets.size)
  claim result.pieces == old pieces and has_label_of(result, run)
  claim result.is_backward == feet.is_backward
  claim result.from.x == feet.foot(true).x
    and is_at_height(result.from, relation.from, tokens, brackets)
  claim result.to.x == feet.foot(false).x and is_at_height(result.to, relation.to, tokens, brackets)

  (from, to) = if feet.is_backward { (feet.end, feet.start) } else { (feet.start, feet.end) }
  Mark {
    from: touch(relation.from, from.x, tokens, brackets),
    to: touch(relation.to, to.x, tokens, brackets),
    is_backward: feet.is_backward,
    label: label_box(run, pieces[run.label_at].y),
    label_piece: run.label_at,
    pieces,
  }
}

// Returns where a leg at x comes down on its anchor. One that misses a span's label goes on down to
// the bracket.
fn touch(anchor: Anchor, x: Int, tokens: [Rect], brackets: [Mark]) -> Point {
  proved require rules.is_given(anchor, tokens.size, brackets.size)
  claim result.x == x and is_at_height(result, anchor, tokens, brackets)

  match anchor {
    :token(at) => Point { x, y: tokens[at].top }
    :span(at) => {
      label = brackets[at].label
      Point { x, y: if label.left <= x <= label.right { label.top } else { label.bottom } }
    }
  }
}

fn label_box(run: Run, bottom: Int) -> Rect {
  require bottom >= -totals.max_total

  Rect {
    left: run.label_left,
    top: bottom - run.label.height,
    right: run.label_left + run.label.width,
    bottom,
  }
}
