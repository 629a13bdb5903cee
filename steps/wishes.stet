// Decides which of the tokens that ask to share a line will do so.

part proofs/wishes

import ../arctags { Length, Relation, Span }
import ../rules
import ./groups { Groups }
import ./joints { Joint, Joints }
import ./phrases
import ./totals { Total }
import ./wrap { Cell, Column, Wrapped }

// Asks for the tokens from first to last to share a line.
pub data Wish { first: Size, last: Size } where first <= last

// Returns the wishes in the order that they're weighed.
pub fn in_turn(spans: [Span], relations: [Relation], joints: Joints) -> List<Wish> {
  proved require phrases.are_given(joints.by_token.size, spans, relations)
  claim are_asked_for(result, spans, relations, joints)

  // The sort is stable, so among marks of one length, spans stay before relations.
  var marks = of_marks(spans, relations)
  marks.sort_by_int(wish => wish.last - wish.first)
  of_ties(joints, :tight_tie) + of_ties(joints, :tie) + marks
}

fn of_ties(joints: Joints, kind: Joint) -> List<Wish> {
  claim every wish: Wish { result.has(wish) == wish.is_for_tie(joints, kind) }

  var ties = List<Wish>()
  for at in 1..joints.by_token.size {
    if joints.by_token[at] == kind { ties.push(Wish { first: at - 1, last: at }) }
  }

  ties
}

fn of_marks(spans: [Span], relations: [Relation]) -> List<Wish> {
  proved require phrases.are_given(phrases.max_token_count, spans, relations)
  claim every wish: Wish { result.has(wish) == wish.is_for_mark(spans, relations) }

  var marks = List<Wish>()
  for span in spans {
    if span.keep_whole { marks.push(Wish { first: span.first, last: span.last }) }
  }

  for relation in relations {
    if not relation.keep_whole { continue }
    (first, last) = phrases.outer_tokens(relation, spans)
    marks.push(Wish { first, last })
  }

  marks
}

// Grants each wish whose group could be on one line. Returns whether each token is then joined to
// the one before.
pub fn grant(wishes: [Wish], columns: [Column], joints: Joints, page_width: Length) -> List<Bool> {
  proved require every wish in wishes { wish.last < columns.size }
  proved require joints.by_token.size == columns.size
  proved require every column in columns { column.width <= page_width }
  claim result == joins_after(wishes, columns, joints, page_width)

  // Whatever is wished, no group sticks out of the page or swallows a forced break.
  claim wrap.groups_fit(result, columns, page_width)
  claim wrap.spare_forced_breaks(result, joints.by_token)

  // A page with no wishes doesn't pay for the lists below.
  if wishes.is_empty() { return List.filled(columns.size, false) }

  starts = starts_of(columns)
  var joined = Groups(columns.size)
  for done, wish in wishes {
    invariant joined.is_joined == joins_after(wishes[..done], columns, joints, page_width)

    first = joined.first_with(wish.first)
    last = joined.last_with(wish.last)
    width = starts[last] + columns[last].width - starts[first]
    if width <= page_width and not joints.force_apart(first, last) {
      proof groups_still_fit(first, last, joined.is_joined, columns, page_width)
      joined.join(first, last)
    }
  }

  joined.is_joined
}

// Returns where each column would begin on one endless line.
fn starts_of(columns: [Column]) -> List<Total> {
  claim result.size == columns.size
  claim every at, start in result { start == wrap.start_of(at, columns) }

  var starts = List<Total>(), end: Total = 0
  for column in columns {
    start = totals.add(end, column.gap_before)
    starts.push(start)
    end = totals.add(start, column.width)
  }

  starts
}
