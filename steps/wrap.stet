// Breaks the tokens into lines.

import ../arctags { Extent, Rect }

// The room that a token takes, which may be more than its own width.
pub data Column { width: Int, gap_before: Int } where width >= 0 and gap_before > 0

// Where a column ended up.
pub data Cell { line: Size, left: Int, right: Int }

// The first and last tokens of a line.
pub data Row { first: Size, last: Size }

pub data Wrapped { cells: List<Cell>, rows: List<Row> }

// Fills each line with as many columns as fit. The gap at a line break is dropped.
pub fn wrap(columns: [Column], page_width: Int) -> Wrapped {
  claim result.cells.size == columns.size
  claim every at, cell in result.cells {
    cell.left >= 0
      and cell.right - cell.left == columns[at].width
      and (cell.left == 0 or cell.right <= page_width)
  }

  claim every at, cell in result.cells {
    every before in result.cells[..at] {
      before.line < cell.line or (before.line == cell.line and before.right < cell.left)
    }
  }

  claim every at, cell in result.cells {
    cell.line < result.rows.size
      and result.rows[cell.line].first <= at <= result.rows[cell.line].last
  }

  var cells = List<Cell>(), rows = List<Row>()
  for at, column in columns {
    if at > 0 and cells[at - 1].right + column.gap_before + column.width <= page_width {
      left = cells[at - 1].right + column.gap_before
      cells.push(Cell { line: rows.size - 1, left, right: left + column.width })
      rows[rows.size - 1].last = at
    } else {
      cells.push(Cell { line: rows.size, left: 0, right: column.width })
      rows.push(Row { first: at, last: at })
    }
  }

  Wrapped { cells, rows }
}

// Returns the left edge of a token that's centered in this cell.
pub fn Cell.left_of(self, token: Extent) -> Int { @left + (@right - @left - token.width) / 2 }

// Returns the box of a token that's centered in this cell, and stands on `bottom`.
pub fn Cell.hold(self, token: Extent, bottom: Int) -> Rect {
  left = @left_of(token)
  Rect { left, top: bottom - token.height, right: left + token.width, bottom }
}
