// Works out how tall each line is, and where it goes on the page.

part proofs/floors

import ../arctags { Extent, Gap, Length, Line, Mark, Rect, Spacing }
import ../rules
import ./joints { Joint }
import ./marks
import ./stack { Band }
import ./totals { Total }
import ./wrap { Cell, Row }

// From the top, a line has a band of arcs, a band of brackets, and then its tokens. A floor is the
// y of a band's bottom, and there's one for each line.
pub data Page { lines: List<Line>, arc_floors: List<Total>, bracket_floors: List<Total> }

pub fn of_page(
  tokens: [Extent],
  joints: [Joint],
  rows: [Row],
  bracket_bands: [Band],
  arc_bands: [Band],
  spacing: Spacing,
) -> Page {
  require bracket_bands.size == rows.size, arc_bands.size == rows.size, joints.size == tokens.size
  proved require every row in rows { row.first <= row.last < tokens.size }
  claim every line in result.lines { 0 <= line.top + line.height <= totals.max_total }
  claim result.has_room_for(bracket_bands, arc_bands) and result.lines.size == rows.size
  claim every at, row in rows {
    result.lines[at].first_token == row.first and result.lines[at].last_token == row.last
  }

  claim every at, line in result.lines {
    gap = gap_above(joints[rows[at].first], spacing)
    line.top
      == if at == 0 { 0 } else { result.lines[at - 1].top + result.lines[at - 1].height + gap }
  }

  claim every at, row in rows {
    every token in row.first..row.last + 1 {
      result.bracket_floors[at] + tokens[token].height
        <= result.lines[at].top + result.lines[at].height
    }
  }

  var lines = List<Line>(), arc_floors = List<Total>(), bracket_floors = List<Total>()
  var bottom: Total = 0
  for at, row in rows {
    top: Total = if at == 0 { 0 } else { totals.add(bottom, gap_above(joints[row.first], spacing)) }
    arc_floor = totals.add(top, arc_bands[at].height)
    bracket_floor = totals.add(arc_floor, bracket_bands[at].height)
    bottom = totals.add(bracket_floor, tallest(tokens, row))
    lines.push(Line { first_token: row.first, last_token: row.last, top, height: bottom - top })
    arc_floors.push(arc_floor)
    bracket_floors.push(bracket_floor)
  }

  Page { lines, arc_floors, bracket_floors }
}

fn gap_above(joint: Joint, spacing: Spacing) -> Gap {
  if joint is :paragraph { spacing.paragraph_gap } else { spacing.line_gap }
}

fn tallest(tokens: [Extent], row: Row) -> Length {
  require row.last < tokens.size
  claim every at in row.first..row.last + 1 { tokens[at].height <= result }

  var height: Length = 0
  for at in row.first..row.last + 1 { height = max(height, tokens[at].height) }
  height
}
