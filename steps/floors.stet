// Works out how tall each line is, and where it goes on the page.

import ../arctags { Extent, Line }
import ./stack { Band }
import ./wrap { Row }

// From the top, a line has a band of arcs, a band of brackets, and then its tokens. A floor is the
// y of a band's bottom, and there's one for each line.
pub data Page { lines: List<Line>, arc_floors: List<Int>, bracket_floors: List<Int> }

pub fn of_page(
  tokens: [Extent],
  rows: [Row],
  bracket_bands: [Band],
  arc_bands: [Band],
  line_gap: Int,
) -> Page {
  var lines = List<Line>(), arc_floors = List<Int>(), bracket_floors = List<Int>(), top = 0
  for at, row in rows {
    arc_floor = top + arc_bands[at].height
    bracket_floor = arc_floor + bracket_bands[at].height
    bottom = bracket_floor + tallest(tokens, row)
    lines.push(Line { first_token: row.first, last_token: row.last, top, height: bottom - top })
    arc_floors.push(arc_floor)
    bracket_floors.push(bracket_floor)
    top = bottom + line_gap
  }

  Page { lines, arc_floors, bracket_floors }
}

fn tallest(tokens: [Extent], row: Row) -> Int {
  var height = 0
  for at in row.first..row.last + 1 { height = max(height, tokens[at].height) }
  height
}
