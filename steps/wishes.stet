// Decides which of the tokens that ask to share a line will do so.

import ../arctags { Length, Relation, Span }
import ./groups { Groups }
import ./joints { Joints }
import ./spread
import ./totals { Total }
import ./wrap { Column }

// Asks for the tokens from first to last to share a line.
pub data Wish { first: Size, last: Size } where first <= last

// Returns the wishes in the order that they're weighed.
pub fn in_turn(spans: [Span], relations: [Relation], joints: Joints) -> List<Wish> {
  proved require spread.are_given(joints.by_token.size, spans, relations)
  claim every wish in result { wish.last < joints.by_token.size }

  // The sort is stable, so among marks of one length, spans stay before relations.
  var marks = of_marks(spans, relations)
  marks.sort_by_int(wish => wish.last - wish.first)
  of_ties(joints) + marks
}

fn of_ties(joints: Joints) -> List<Wish> {
  var ties = List<Wish>()
  for at in 1..joints.by_token.size {
    if joints.by_token[at] is :tie { ties.push(Wish { first: at - 1, last: at }) }
  }

  ties
}

fn of_marks(spans: [Span], relations: [Relation]) -> List<Wish> {
  proved require spread.are_given(1 << 56, spans, relations)

  var marks = List<Wish>()
  for span in spans {
    if span.keep_whole { marks.push(Wish { first: span.first, last: span.last }) }
  }

  for relation in relations {
    if not relation.keep_whole { continue }
    (first, last) = spread.outer_tokens(relation, spans)
    marks.push(Wish { first, last })
  }

  marks
}

// Grants each wish whose group could be on one line. Returns whether each token is then joined to
// the one before.
pub fn grant(wishes: [Wish], columns: [Column], joints: Joints, page_width: Length) -> List<Bool> {
  proved require every wish in wishes { wish.last < columns.size }
  claim result == joins_after(wishes, columns, joints, page_width)

  // A page with no wishes doesn't pay for the lists below.
  if wishes.is_empty() { return List.filled(columns.size, false) }

  starts = starts_of(columns)
  var joined = Groups(columns.size)
  for done, wish in wishes {
    invariant joined.is_joined == joins_after(wishes[..done], columns, joints, page_width)

    first = joined.first_with(wish.first)
    last = joined.last_with(wish.last)
    width = starts[last] + columns[last].width - starts[first]
    if width <= page_width and not joints.force_apart(first, last) { joined.join(first, last) }
  }

  joined.is_joined
}

// Returns where each column would begin on one endless line.
fn starts_of(columns: [Column]) -> List<Total> {
  claim result.size == columns.size
  claim every at, start in result { start == wrap.start_of(at, columns) }

  var starts = List<Total>(), end: Total = 0
  for column in columns {
    start = totals.add(end, column.gap_before)
    starts.push(start)
    end = totals.add(start, column.width)
  }

  starts
}

// The rest of this file defines the terms that the claims use.

// A wish's group is its own tokens, with each earlier group that has one of them. The wish joins
// them all, unless they hold a forced break or are wider than the page, and then it joins nothing.
pub spec fn joins_after(
  wishes: [Wish],
  columns: [Column],
  joints: Joints,
  page_width: Int,
) -> [Bool] {
  claim result.size == columns.size

  wish = wishes.last() else return columns.map(_ => false)
  before = joins_after(wishes[..wishes.size - 1], columns, joints, page_width)
  (first, last) = (groups.first_of(wish.first, before), groups.last_of(wish.last, before))
  if joints.have_forced_between(first, last)
      or wrap.width_across(first, last, columns) > page_width {
    return before
  }

  groups.with_joined(first, last, before)
}
