// Works out how tall each line is, and where it goes on the page.

import ../arctags { Extent, Line }
import ./stack { Band }
import ./wrap { Row }

// From the top, a line has a band of brackets, and then its tokens. A floor is the y of a band's
// bottom, and there's one for each line.
pub data Page { lines: List<Line>, bracket_floors: List<Int> }

pub fn of_page(tokens: [Extent], rows: [Row], bracket_bands: [Band], line_gap: Int) -> Page {
  var lines = List<Line>(), bracket_floors = List<Int>(), top = 0
  for at, row in rows {
    bracket_floor = top + bracket_bands[at].height
    bottom = bracket_floor + tallest(tokens, row)
    lines.push(Line { first_token: row.first, last_token: row.last, top, height: bottom - top })
    bracket_floors.push(bracket_floor)
    top = bottom + line_gap
  }

  Page { lines, bracket_floors }
}

fn tallest(tokens: [Extent], row: Row) -> Int {
  var height = 0
  for at in row.first..row.last + 1 { height = max(height, tokens[at].height) }
  height
}
