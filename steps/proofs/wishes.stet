// Lemmas on the groups that wishes make, and on the lines that keep those groups whole.

part of wishes

proof fn groups_still_fit(
  first: Int,
  last: Int,
  is_joined: [Bool],
  columns: [Column],
  page_width: Int,
) {
  require is_joined.size == columns.size, 0 <= first <= last < columns.size
  require first == 0 or not is_joined[first], last + 1 == columns.size or not is_joined[last + 1]
  require wrap.groups_fit(is_joined, columns, page_width)
  require wrap.width_across(first, last, columns) <= page_width
  claim wrap.groups_fit(groups.with_joined(first, last, is_joined), columns, page_width)

  after = groups.with_joined(first, last, is_joined)
  prove every left in 0..columns.size {
    every right in left..columns.size {
      if groups.are_together(left, right, after) {
        (first <= left and right <= last) or groups.are_together(left, right, is_joined)
      }
    }
  }
}

pub proof fn whole_groups_keep_wishes(
  wishes: [Wish],
  text: Wrapped,
  columns: [Column],
  joints: Joints,
  page_width: Int,
) {
  require every wish in wishes { wish.last < columns.size }
  require text.keeps_groups(joins_after(wishes, columns, joints, page_width))
  claim are_kept(wishes, text.cells, columns, joints, page_width)

  prove every turn, wish in wishes {
    wish.is_denied(
      joins_after(wishes[..turn], columns, joints, page_width),
      columns,
      joints,
      page_width,
    ) or text.cells[wish.first].line == text.cells[wish.last].line
  } by {
    stays_joined(turn, wishes, columns, joints, page_width)
  }
}

// No later wish parts the tokens of one that was granted.
proof fn stays_joined(
  turn: Int,
  wishes: [Wish],
  columns: [Column],
  joints: Joints,
  page_width: Int,
) {
  require 0 <= turn < wishes.size
  claim wishes[turn].is_denied(
    joins_after(wishes[..turn], columns, joints, page_width),
    columns,
    joints,
    page_width,
  )
    or groups.are_together(
      wishes[turn].first,
      wishes[turn].last,
      joins_after(wishes, columns, joints, page_width),
    )

  earlier = wishes[..wishes.size - 1]
  if turn < earlier.size { stays_joined(turn, earlier, columns, joints, page_width) }
}
