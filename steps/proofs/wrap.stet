// The terms and lemmas for the claims in wrap.stet.

part of wrap

// Where a column would begin on one endless line.
pub spec fn start_of(at: Int, columns: [Column]) -> Int {
  column = columns.get(at) else return 0
  length_of(columns[..at]) + column.gap_before
}

pub spec fn length_of(columns: [Column]) -> Int {
  columns.sum(column => column.gap_before + column.width)
}

// How far it would be on that line from the end of one column to the start of a later one.
pub spec fn space_between(left: Int, right: Int, columns: [Column]) -> Int {
  if not (0 <= left < right < columns.size) { return 0 }
  start_of(right, columns) - start_of(left, columns) - columns[left].width
}

// How wide the columns from first to last would be on that line, with the gaps between them.
pub spec fn width_across(first: Int, last: Int, columns: [Column]) -> Int {
  if not (0 <= first <= last < columns.size) { return 0 }
  start_of(last, columns) + columns[last].width - start_of(first, columns)
}

proof fn columns_are_in_order(columns: [Column]) {
  claim every first in 0..columns.size {
    every last in first + 1..columns.size {
      start_of(first, columns) + columns[first].width <= start_of(last, columns)
    }
  }
}

// Each line is a part of the endless one, moved over to the page's left edge.
pub spec fn Wrapped.is_made_of(self, columns: [Column]) -> Bool {
  @cells.size == columns.size and every at, cell in @cells {
    cell.left == start_of(at, columns) - start_of(@rows[cell.line].first, columns)
      and cell.right - cell.left == columns[at].width
  }
}

// Each token has a cell that's wide enough for it, and is on the page.
pub spec fn Wrapped.holds(self, tokens: [Extent], page_width: Int) -> Bool {
  @cells.size == tokens.size and every at, cell in @cells {
    0 <= cell.left and cell.left + tokens[at].width <= cell.right <= page_width
  }
}

pub spec fn Wrapped.breaks_at(self, joints: [Joint]) -> Bool {
  @cells.size == joints.size and every at in 1..joints.size {
    if joints[at].is_forced() { @cells[at - 1].line != @cells[at].line }
  }
}

pub spec fn Wrapped.keeps_groups(self, is_joined: [Bool]) -> Bool {
  @cells.size == is_joined.size and every at in 1..is_joined.size {
    if is_joined[at] { @cells[at - 1].line == @cells[at].line }
  }
}

pub spec fn groups_fit(is_joined: [Bool], columns: [Column], page_width: Int) -> Bool {
  every first in 0..columns.size {
    every last in first..columns.size {
      if groups.are_together(first, last, is_joined) {
        width_across(first, last, columns) <= page_width
      }
    }
  }
}

pub spec fn spare_forced_breaks(is_joined: [Bool], joints: [Joint]) -> Bool {
  is_joined.size == joints.size
    and every at, joint in joints { not (joint.is_forced() and is_joined[at]) }
}

pub spec fn Wrapped.has_gaps_of(self, joints: [Joint], spacing: Spacing) -> Bool {
  @cells.size == joints.size and every at in 1..@cells.size {
    least = joints[at].least_gap(spacing)
    if @cells[at - 1].line == @cells[at].line { @cells[at - 1].right + least <= @cells[at].left }
  }
}
