// Works out how tall each line is, and where it goes on the page.

import ../arctags { Extent, Gap, Length, Line, Mark, Rect, Spacing }
import ../rules
import ./joints { Joint }
import ./marks
import ./stack { Band }
import ./totals { Total }
import ./wrap { Cell, Row }

// From the top, a line has a band of arcs, a band of brackets, and then its tokens. A floor is the
// y of a band's bottom, and there's one for each line.
pub data Page { lines: List<Line>, arc_floors: List<Total>, bracket_floors: List<Total> }

pub fn of_page(
  tokens: [Extent],
  joints: [Joint],
  rows: [Row],
  bracket_bands: [Band],
  arc_bands: [Band],
  spacing: Spacing,
) -> Page {
  require bracket_bands.size == rows.size, arc_bands.size == rows.size, joints.size == tokens.size
  proved require every row in rows { row.first <= row.last < tokens.size }
  claim every line in result.lines { 0 <= line.top + line.height <= totals.max_total }
  claim result.has_room_for(bracket_bands, arc_bands) and result.lines.size == rows.size
  claim every at, row in rows {
    result.lines[at].first_token == row.first and result.lines[at].last_token == row.last
  }

  claim every at, line in result.lines {
    gap = gap_above(joints[rows[at].first], spacing)
    line.top
      == if at == 0 { 0 } else { result.lines[at - 1].top + result.lines[at - 1].height + gap }
  }

  claim every at, row in rows {
    every token in row.first..row.last + 1 {
      result.bracket_floors[at] + tokens[token].height
        <= result.lines[at].top + result.lines[at].height
    }
  }

  var lines = List<Line>(), arc_floors = List<Total>(), bracket_floors = List<Total>()
  var bottom: Total = 0
  for at, row in rows {
    top: Total = if at == 0 { 0 } else { totals.add(bottom, gap_above(joints[row.first], spacing)) }
    arc_floor = totals.add(top, arc_bands[at].height)
    bracket_floor = totals.add(arc_floor, bracket_bands[at].height)
    bottom = totals.add(bracket_floor, tallest(tokens, row))
    lines.push(Line { first_token: row.first, last_token: row.last, top, height: bottom - top })
    arc_floors.push(arc_floor)
    bracket_floors.push(bracket_floor)
  }

  Page { lines, arc_floors, bracket_floors }
}

fn gap_above(joint: Joint, spacing: Spacing) -> Gap {
  if joint is :paragraph { spacing.paragraph_gap } else { spacing.line_gap }
}

fn tallest(tokens: [Extent], row: Row) -> Length {
  require row.last < tokens.size
  claim every at in row.first..row.last + 1 { tokens[at].height <= result }

  var height: Length = 0
  for at in row.first..row.last + 1 { height = max(height, tokens[at].height) }
  height
}

// Each line holds its two bands, and is wholly above the lines that come after it.
pub spec fn Page.has_room_for(self, bracket_bands: [Band], arc_bands: [Band]) -> Bool {
  @arc_floors.size == @lines.size
    and @bracket_floors.size == @lines.size
    and @lines.size <= bracket_bands.size
    and @lines.size <= arc_bands.size
    and every at, line in @lines {
      @arc_floors[at] == line.top + arc_bands[at].height
        and @bracket_floors[at] == @arc_floors[at] + bracket_bands[at].height
        and @bracket_floors[at] <= line.top + line.height
        and every earlier in 0..at { @lines[earlier].top + @lines[earlier].height < line.top }
    }
}

// Arcs' labels, brackets' labels and tokens each keep to their own part of a line, so one of each
// kind can't touch one of another, and no mark leaves its line.
pub proof fn kinds_keep_apart(
  page: Page,
  brackets: [Mark],
  bracket_bands: [Band],
  arcs: [Mark],
  arc_bands: [Band],
  boxes: [Rect],
  cells: [Cell],
  page_width: Int,
) {
  require page.has_room_for(bracket_bands, arc_bands)
  require marks.labels_are_in_bands(brackets, bracket_bands, page.bracket_floors)
  require marks.labels_are_in_bands(arcs, arc_bands, page.arc_floors)
  require every mark in brackets {
    marks.is_in_bands(mark, bracket_bands, page.bracket_floors, page_width)
  }

  require every mark in arcs {
    marks.is_in_bands(mark, arc_bands, page.arc_floors, page_width)
  }

  require every at, line in page.lines {
    line.last_token < cells.size
      and every token in line.first_token..line.last_token + 1 { cells[token].line == at }
  }

  require boxes.size == cells.size,
    every at, cell in cells {
      cell.line < page.lines.size
        and page.bracket_floors[cell.line] <= boxes[at].top
        and boxes[at].bottom == page.lines[cell.line].top + page.lines[cell.line].height
    }

  claim rules.keep_to_lines(brackets, page.lines, boxes, page_width)
  claim rules.keep_to_lines(arcs, page.lines, boxes, page_width)
  claim rules.labels_miss(brackets, boxes) and rules.labels_miss(arcs, boxes)
  claim every arc in arcs {
    every bracket in brackets { rules.are_apart(arc.label, bracket.label) }
  }
}
