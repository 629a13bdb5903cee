// The terms and lemmas for the claims in floors.stet.

part of floors

// Each line holds its two bands, and is wholly above the lines that come after it.
pub spec fn Page.has_room_for(self, bracket_bands: [Band], arc_bands: [Band]) -> Bool {
  @arc_floors.size == @lines.size
    and @bracket_floors.size == @lines.size
    and @lines.size <= bracket_bands.size
    and @lines.size <= arc_bands.size
    and every at, line in @lines {
      @arc_floors[at] == line.top + arc_bands[at].height
        and @bracket_floors[at] == @arc_floors[at] + bracket_bands[at].height
        and @bracket_floors[at] <= line.top + line.height
        and every earlier in 0..at { @lines[earlier].top + @lines[earlier].height < line.top }
    }
}

// Arcs' labels, brackets' labels and tokens each keep to their own part of a line, so one of each
// kind can't touch one of another, and no mark leaves its line.
pub proof fn kinds_keep_apart(
  page: Page,
  brackets: [Mark],
  bracket_bands: [Band],
  arcs: [Mark],
  arc_bands: [Band],
  boxes: [Rect],
  cells: [Cell],
  page_width: Int,
) {
  require page.has_room_for(bracket_bands, arc_bands)
  require marks.labels_are_in_bands(brackets, bracket_bands, page.bracket_floors)
  require marks.labels_are_in_bands(arcs, arc_bands, page.arc_floors)
  require every mark in brackets {
    marks.is_in_bands(mark, bracket_bands, page.bracket_floors, page_width)
  }

  require every mark in arcs {
    marks.is_in_bands(mark, arc_bands, page.arc_floors, page_width)
  }

  require every at, line in page.lines {
    line.last_token < cells.size
      and every token in line.first_token..line.last_token + 1 { cells[token].line == at }
  }

  require boxes.size == cells.size,
    every at, cell in cells {
      cell.line < page.lines.size
        and page.bracket_floors[cell.line] <= boxes[at].top
        and boxes[at].bottom == page.lines[cell.line].top + page.lines[cell.line].height
    }

  claim rules.keep_to_lines(brackets, page.lines, boxes, page_width)
  claim rules.keep_to_lines(arcs, page.lines, boxes, page_width)
  claim rules.labels_miss(brackets, boxes) and rules.labels_miss(arcs, boxes)
  claim every arc in arcs {
    every bracket in brackets { rules.are_apart(arc.label, bracket.label) }
  }
}
