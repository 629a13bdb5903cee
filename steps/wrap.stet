// Breaks the tokens into lines.

part proofs/wrap

import ../arctags { Extent, Length, Rect, Spacing }
import ./groups
import ./joints { Joint }
import ./totals { Total }

// The room that a token takes, which may be more than its own width.
pub data Column { width: Length, gap_before: Total } where gap_before > 0

// Where a column ended up.
pub data Cell { line: Size, left: Length, right: Length } where left <= right

// The first and last tokens of a line.
pub data Row { first: Size, last: Size }

pub type Wrapped { pub readonly cells: List<Cell>, pub readonly rows: List<Row> }
  // The cells are in reading order, and don't touch.
  claim every at, cell in @cells {
    every earlier in 0..at {
      @cells[earlier].line < cell.line
        or (@cells[earlier].line == cell.line and @cells[earlier].right < cell.left)
    }
  }
  // Each cell is in its line's row, and a row has no others.
  claim every at, cell in @cells {
    cell.line < @rows.size and @rows[cell.line].first <= at <= @rows[cell.line].last
  }
  claim every line, row in @rows {
    row.first <= row.last < @cells.size
      and every at in row.first..row.last + 1 { @cells[at].line == line }
  }
  claim every line, row in @rows {
    row.first == if line == 0 { 0 } else { @rows[line - 1].last + 1 }
  }
  claim @cells.size == if @rows.last() is some(row) { row.last + 1 } else { 0 }

// Fills each line with as many groups of columns as fit, up to a forced break. The gap at a line
// break is dropped.
pub fn wrap(columns: [Column], joints: [Joint], is_joined: [Bool], page_width: Length) -> Wrapped {
  require joints.size == columns.size, is_joined.size == columns.size
  proved require groups_fit(is_joined, columns, page_width), spare_forced_breaks(is_joined, joints)
  claim result.is_made_of(columns) and result.breaks_at(joints) and result.keeps_groups(is_joined)
  claim every cell in result.cells { cell.left == 0 or cell.right <= page_width }
  claim every at in 1..columns.size {
    if result.cells[at - 1].line == result.cells[at].line {
      result.cells[at].left == result.cells[at - 1].right + columns[at].gap_before
    }
  }

  proof columns_are_in_order(columns)
  var cells = List<Cell>(), rows = List<Row>()
  for at, column in columns {
    invariant every last in at..columns.size {
      if at > 0 and groups.are_together(at - 1, last, is_joined) {
        cells[at - 1].left + width_across(at - 1, last, columns) <= page_width
      }
    }

    // A group's first token only stays on the line if there's room for the rest too.
    stays = at > 0
      and (is_joined[at]
        or (not joints[at].is_forced()
          and cells[at - 1].right + column.gap_before + group_width(at, columns, is_joined)
            <= page_width))
    if stays {
      left = cells[at - 1].right + column.gap_before
      cells.push(Cell { line: rows.size - 1, left, right: left + column.width })
      rows[rows.size - 1].last = at
    } else {
      cells.push(Cell { line: rows.size, left: 0, right: column.width })
      rows.push(Row { first: at, last: at })
    }
  }

  Wrapped { cells, rows }
}

// Returns the width of the group that begins at `first`.
fn group_width(first: Size, columns: [Column], is_joined: [Bool]) -> Length {
  require first < columns.size, is_joined.size == columns.size
  proved require groups_fit(is_joined, columns, arctags.max_length)
  claim result == width_across(first, groups.last_of(first, is_joined), columns)

  var width: Int = columns[first].width
  for at in first + 1..columns.size {
    if not is_joined[at] { break }
    width += columns[at].gap_before + columns[at].width
  }

  width
}

// Returns the left edge of a token that's centered in this cell.
pub fn Cell.left_of(self, token: Extent) -> Int { @left + (@right - @left - token.width) / 2 }

// Returns the box of a token that's centered in this cell, and stands on `bottom`.
pub fn Cell.hold(self, token: Extent, bottom: Total) -> Rect {
  left = @left_of(token)
  Rect { left, top: bottom - token.height, right: left + token.width, bottom }
}
