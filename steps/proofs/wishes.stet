// The terms and lemmas for the claims in wishes.stet.

part of wishes

// There's a wish for each tie and each mark that's kept whole, and for nothing else.
pub spec fn are_asked_for(
  wishes: [Wish],
  spans: [Span],
  relations: [Relation],
  joints: Joints,
) -> Bool {
  every wish: Wish {
    wishes.has(wish)
      == (wish.is_for_tie(joints, :tight_tie)
        or wish.is_for_tie(joints, :tie)
        or wish.is_for_mark(spans, relations))
  }
}

pub spec fn Wish.is_for_tie(self, joints: Joints, kind: Joint) -> Bool {
  @last == @first + 1 and joints.by_token.get(@last) == kind
}

pub spec fn Wish.is_for_mark(self, spans: [Span], relations: [Relation]) -> Bool {
  (any span in spans {
    span.keep_whole and @first == span.first and @last == span.last
  }) or any relation in relations { relation.keep_whole and @reaches_over(relation, spans) }
}

pub spec fn Wish.reaches_over(self, relation: Relation, spans: [Span]) -> Bool {
  (from_first, from_last) = rules.tokens_of(relation.from, spans) else return false
  (to_first, to_last) = rules.tokens_of(relation.to, spans) else return false
  @first == min(from_first, to_first) and @last == max(from_last, to_last)
}

// A wish's group is its own tokens, with each earlier group that has one of them. The wish is
// denied if that holds a forced break, or is wider than the page.
pub spec fn Wish.is_denied(
  self,
  is_joined: [Bool],
  columns: [Column],
  joints: Joints,
  page_width: Int,
) -> Bool {
  (first, last) = (groups.first_of(@first, is_joined), groups.last_of(@last, is_joined))
  joints.have_forced_between(first, last) or wrap.width_across(first, last, columns) > page_width
}

// Whether each token is joined to the one before, once these wishes have been weighed.
pub spec fn joins_after(
  wishes: [Wish],
  columns: [Column],
  joints: Joints,
  page_width: Int,
) -> [Bool] {
  claim result.size == columns.size

  wish = wishes.last() else return columns.map(_ => false)
  before = joins_after(wishes[..wishes.size - 1], columns, joints, page_width)
  if wish.is_denied(before, columns, joints, page_width) { return before }
  groups.with_joined(wish.first, wish.last, before)
}

// Each wish's tokens share a line, unless it was denied in its turn.
pub spec fn are_kept(
  wishes: [Wish],
  cells: [Cell],
  columns: [Column],
  joints: Joints,
  page_width: Int,
) -> Bool {
  every turn, wish in wishes {
    before = joins_after(wishes[..turn], columns, joints, page_width)
    wish.is_denied(before, columns, joints, page_width)
      or (wish.last < cells.size and cells[wish.first].line == cells[wish.last].line)
  }
}

proof fn groups_still_fit(
  first: Int,
  last: Int,
  is_joined: [Bool],
  columns: [Column],
  page_width: Int,
) {
  require is_joined.size == columns.size, 0 <= first <= last < columns.size
  require first == 0 or not is_joined[first], last + 1 == columns.size or not is_joined[last + 1]
  require wrap.groups_fit(is_joined, columns, page_width)
  require wrap.width_across(first, last, columns) <= page_width
  claim wrap.groups_fit(groups.with_joined(first, last, is_joined), columns, page_width)

  after = groups.with_joined(first, last, is_joined)
  prove every left in 0..columns.size {
    every right in left..columns.size {
      if groups.are_together(left, right, after) {
        (first <= left and right <= last) or groups.are_together(left, right, is_joined)
      }
    }
  }
}

pub proof fn whole_groups_keep_wishes(
  wishes: [Wish],
  text: Wrapped,
  columns: [Column],
  joints: Joints,
  page_width: Int,
) {
  require every wish in wishes { wish.last < columns.size }
  require text.keeps_groups(joins_after(wishes, columns, joints, page_width))
  claim are_kept(wishes, text.cells, columns, joints, page_width)

  prove every turn, wish in wishes {
    wish.is_denied(
      joins_after(wishes[..turn], columns, joints, page_width),
      columns,
      joints,
      page_width,
    ) or text.cells[wish.first].line == text.cells[wish.last].line
  } by {
    stays_joined(turn, wishes, columns, joints, page_width)
  }
}

// No later wish parts the tokens of one that was granted.
proof fn stays_joined(
  turn: Int,
  wishes: [Wish],
  columns: [Column],
  joints: Joints,
  page_width: Int,
) {
  require 0 <= turn < wishes.size
  claim wishes[turn].is_denied(
    joins_after(wishes[..turn], columns, joints, page_width),
    columns,
    joints,
    page_width,
  )
    or groups.are_together(
      wishes[turn].first,
      wishes[turn].last,
      joins_after(wishes, columns, joints, page_width),
    )

  earlier = wishes[..wishes.size - 1]
  if turn < earlier.size { stays_joined(turn, earlier, columns, joints, page_width) }
}
