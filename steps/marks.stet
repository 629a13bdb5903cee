// Turns spans and relations into runs, and stacked runs into the marks that the caller draws.

import ../arctags { Anchor, Mark, Piece, Point, Rect, Relation, Span }
import ./feet { Feet }
import ./runs { Place, Run }
import ./stack { Tier }
import ./wrap { Wrapped }

// A bracket covers its tokens' cells. If it's cut, it stops where the line's text does.
pub fn bracket_runs(spans: [Span], text: Wrapped, page_width: Int) -> List<Run> {
  line_ends = text.rows.map(row => text.cells[row.last].right)
  spans.map(span => {
    start = Place { line: text.cells[span.first].line, x: text.cells[span.first].left }
    end = Place { line: text.cells[span.last].line, x: text.cells[span.last].right }
    runs.cut(start, end, span.label, line_ends, page_width)
  })
}

// An arc that's cut runs on to the edge of the page.
pub fn arc_runs(
  relations: [Relation],
  feet: [Feet],
  line_count: Size,
  page_width: Int,
) -> List<Run> {
  line_ends = List.filled(line_count, page_width)
  List.filled_by(relations.size, at => {
    runs.cut(feet[at].start, feet[at].end, relations[at].label, line_ends, page_width)
  })
}

pub fn pieces_of(stacked: [Run], index: Size, tier: Tier, floors: [Int]) -> List<Piece> {
  run = stacked[index]
  List.filled_by(run.stretches.size, at => {
    line = run.first_line + at
    level = tier.levels[index][at]
    y = floors[line] - tier.bands[line].rises[level]
    Piece { line, level, left: run.stretches[at].left, right: run.stretches[at].right, y }
  })
}

pub fn bracket(run: Run, take pieces: List<Piece>, tick: Int) -> Mark {
  first = pieces[0]
  last = pieces[pieces.size - 1]
  Mark {
    from: Point { x: first.left, y: first.y + tick },
    to: Point { x: last.right, y: last.y + tick },
    is_backward: false,
    label: label_box(run, pieces[run.label_at].y),
    label_piece: run.label_at,
    pieces,
  }
}

pub fn arc(
  run: Run,
  take pieces: List<Piece>,
  relation: Relation,
  feet: Feet,
  tokens: [Rect],
  brackets: [Mark],
) -> Mark {
  (from, to) = if feet.is_backward { (feet.end, feet.start) } else { (feet.start, feet.end) }
  Mark {
    from: touch(relation.from, from.x, tokens, brackets),
    to: touch(relation.to, to.x, tokens, brackets),
    is_backward: feet.is_backward,
    label: label_box(run, pieces[run.label_at].y),
    label_piece: run.label_at,
    pieces,
  }
}

// Returns where a leg at x comes down on its anchor. One that misses a span's label goes on down to
// the bracket.
fn touch(anchor: Anchor, x: Int, tokens: [Rect], brackets: [Mark]) -> Point {
  match anchor {
    :token(at) => Point { x, y: tokens[at].top }
    :span(at) => {
      label = brackets[at].label
      Point { x, y: if label.left <= x <= label.right { label.top } else { label.bottom } }
    }
  }
}

fn label_box(run: Run, bottom: Int) -> Rect {
  Rect {
    left: run.label_left,
    top: bottom - run.label.height,
    right: run.label_left + run.label.width,
    bottom,
  }
}
