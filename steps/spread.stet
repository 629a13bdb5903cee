// Spreads the tokens out, as if on one endless line, until each label has room.
//
// Short things are given room first, since a longer one around them may then need no more.

import ../arctags { Extent, Spacing, Span }
import ./wrap { Column }

pub fn columns(tokens: [Extent], spans: [Span], spacing: Spacing) -> List<Column> {
  var row = tokens.map(token => Column { width: token.width, gap_before: spacing.word_gap })
  for span in spans.sorted_by(span => span.last - span.first) {
    widen_columns(edit row[span.first..span.last + 1], span.label.width)
  }

  row
}

// Widens the columns evenly, until they and the gaps between them add up to `needed`.
fn widen_columns(edit row: [Column], needed: Int) {
  missing = needed - width_up_to(row, needed)
  if missing <= 0 { return }
  for at in 0..row.size { row[at].width += share(missing, row.size, at) }
}

// Returns the width of the columns and the gaps between them. It stops counting at `enough`, so
// that a span over a whole book costs no more than one over a phrase.
fn width_up_to(row: [Column], enough: Int) -> Int {
  var width = row[0].width
  for column in row[1..] {
    if width >= enough { break }
    width += column.gap_before + column.width
  }

  width
}

// Returns one of `count` shares that add up to `total`, and differ by at most 1.
fn share(total: Int, count: Int, at: Int) -> Int {
  total / count + if at < total % count { 1 } else { 0 }
}
