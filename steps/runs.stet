// Cuts the horizontal part of a bracket or an arc at the line breaks, and finds its label a place.

part proofs/runs

import ../arctags { Extent, Length }

// A position along the wrapped text.
pub data Place { line: Size, x: Length }

pub Place is Ordered

// A part of one line. Both of its ends belong to it.
pub data Stretch { left: Length, right: Length } where left <= right

// A bracket or an arc that has no level yet. It has a stretch for each line from first_line on, and
// its label is over the one at label_at.
pub data Run {
  first_line: Size,
  stretches: List<Stretch>,
  label: Extent,
  label_at: Size,
  label_left: Length,
}
  where label_at < stretches.size
    and Size.of(first_line + label_at) is not none
    and label_left + label.width <= arctags.max_length
    and every at in 1..stretches.size { stretches[at].left == 0 }

pub fn Stretch.width(self) -> Int { @right - @left }
pub fn Stretch.middle(self) -> Int { @left + @width() / 2 }

// Returns the run from start to end. On a line that it runs off, it stops at that line's entry in
// line_ends.
pub fn cut(
  start: Place,
  end: Place,
  label: Extent,
  line_ends: [Length],
  page_width: Length,
) -> Run {
  require label.width <= page_width, end.line < line_ends.size
  proved require start <= end, start.x <= line_ends[start.line]
  proved require end.x <= page_width, every x in line_ends { x <= page_width }
  claim result.goes_between(start.line, end.line) and result.label == label
  claim every at in 0..result.stretches.size - 1 {
    result.stretches[at].right == line_ends[start.line + at]
  }

  claim result.stretches[0].left == start.x
    and result.stretches[result.stretches.size - 1].right == end.x
  claim result.is_on_page_under_its_label(page_width)

  stretches = List.filled_by(end.line - start.line + 1, at => {
    line = start.line + at
    Stretch {
      left: if line == start.line { start.x } else { 0 },
      right: if line == end.line { end.x } else { line_ends[line] },
    }
  })

  label_at = stretch_for_label(stretches, label.width)

  // A label that's wider than its stretch overhangs it, but not the edge of the page.
  centered = stretches[label_at].left + (stretches[label_at].width() - label.width) / 2
  label_left = centered.clamp(0, page_width - label.width)
  Run { first_line: start.line, stretches, label, label_at, label_left }
}

// The earlier the label comes, the sooner a reader knows what they're following. But on a sliver at
// the end of a line, it would seem to belong to just the word below.
fn stretch_for_label(stretches: [Stretch], label_width: Int) -> Size {
  require stretches.size > 0
  claim result < stretches.size
  claim every stretch in stretches {
    if stretch.width() >= label_width { stretches[result].width() >= label_width }
  }

  widest = stretches.find_max_by(stretch => stretch.width()) else never
  enough = max(label_width, stretches[widest].width() / 2)
  stretches.find_where(stretch => stretch.width() >= enough) else widest
}

pub fn Run.last_line(self) -> Int { @first_line + @stretches.size - 1 }

// Returns the space that a stretch takes on its level, including any label that overhangs it.
pub fn Run.footprint(self, at: Size) -> Stretch {
  require at < @stretches.size
  claim result.left == @leftmost(at) and result.right == @rightmost(at)

  stretch = @stretches[at]
  if at != @label_at { return stretch }
  Stretch {
    left: min(stretch.left, @label_left),
    right: max(stretch.right, @label_left + @label.width),
  }
}

// Returns the room that a stretch needs above it.
pub fn Run.headroom(self, at: Size) -> Length {
  if at == @label_at { @label.height } else { 0 }
}
