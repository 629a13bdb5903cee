// Turns spans into runs, and stacked runs into the marks that the caller draws.

import ../arctags { Mark, Piece, Point, Rect, Spacing, Span }
import ./runs { Place, Run }
import ./stack { Tier }
import ./wrap { Wrapped }

// A bracket covers its tokens' cells. If it's cut, it stops where the line's text does.
pub fn bracket_runs(spans: [Span], text: Wrapped, page_width: Int) -> List<Run> {
  line_ends = text.rows.map(row => text.cells[row.last].right)
  spans.map(span => {
    start = Place { line: text.cells[span.first].line, x: text.cells[span.first].left }
    end = Place { line: text.cells[span.last].line, x: text.cells[span.last].right }
    runs.cut(start, end, span.label, line_ends, page_width)
  })
}

pub fn brackets(stacked: [Run], tier: Tier, floors: [Int], spacing: Spacing) -> List<Mark> {
  tick = spacing.bracket_gap / 2
  List.filled_by(stacked.size, index => {
    run = stacked[index]
    pieces = pieces_of(run, tier.levels[index], tier, floors)
    first = pieces[0]
    last = pieces[pieces.size - 1]
    Mark {
      from: Point { x: first.left, y: first.y + tick },
      to: Point { x: last.right, y: last.y + tick },
      label: label_box(run, pieces[run.label_at].y),
      label_piece: run.label_at,
      pieces,
    }
  })
}

fn pieces_of(run: Run, levels: [Size], tier: Tier, floors: [Int]) -> List<Piece> {
  List.filled_by(run.stretches.size, at => {
    line = run.first_line + at
    Piece {
      line,
      level: levels[at],
      left: run.stretches[at].left,
      right: run.stretches[at].right,
      y: floors[line] - tier.bands[line].rises[levels[at]],
    }
  })
}

fn label_box(run: Run, bottom: Int) -> Rect {
  Rect {
    left: run.label_left,
    top: bottom - run.label.height,
    right: run.label_left + run.label.width,
    bottom,
  }
}
