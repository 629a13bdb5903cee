// Makes room on one endless line, by widening the columns under a tag or the gaps under an arc.

part proofs/room

import ../arctags { Length }
import ./joints { Joint }
import ./phrases { Phrase }
import ./totals { Total }
import ./wrap { Column }

// The room for a tag, which is how wide its phrase has to be.
pub data Width { phrase: Phrase, width: Length }

// The room for an arc, which is how far apart the middles of two phrases have to be.
pub data Distance { left: Phrase, right: Phrase, width: Total } where left.last < right.first

// Returns the distance that leaves `space` between two tokens' columns, from edge to edge.
pub fn Distance.leaving(space: Length, left: Size, right: Size, columns: [Column]) -> Distance {
  require left < right < columns.size
  claim result.left.last == left and result.right.first == right and result.leaves(space, columns)

  Distance {
    left: Phrase { first: left, last: left },
    right: Phrase { first: right, last: right },
    width: columns[left].width.ceil_div(2) + space + columns[right].width / 2,
  }
}

// Returns both phrases together, with the tokens between them.
pub fn Distance.tokens(self) -> Phrase { Phrase { first: @left.first, last: @right.last } }

// Returns whether a tag's phrase is still too narrow for it.
pub fn lacks(columns: [Column], tag: Width) -> Bool {
  require tag.phrase.last < columns.size
  claim result or tag.is_met(columns)

  width_up_to(columns[tag.phrase.first..tag.phrase.last + 1], tag.width) < tag.width
}

// Widens a phrase's columns evenly, until they and the gaps between them are wide enough.
pub fn widen_columns(edit columns: [Column], tag: Width) {
  require tag.phrase.last < columns.size
  claim every at, column in old columns {
    column.width <= columns[at].width <= max(column.width, tag.width)
  }

  claim every at, column in old columns { columns[at].gap_before == column.gap_before }
  claim every at, column in old columns {
    columns[at].width == column.width or tag.phrase.first <= at <= tag.phrase.last
  }

  claim tag.is_met(columns)

  Phrase { first, last } = tag.phrase
  missing = tag.width - width_up_to(columns[first..last + 1], tag.width)
  if missing <= 0 { return }

  count = last - first + 1
  for at in 0..count {
    invariant wrap.width_across(first, last, columns)
      == wrap.width_across(first, last, old columns)
        + at * (missing / count)
        + min(at, missing % count)

    columns[first + at].width += share(missing, count, at)
  }
}

// Moves each pair of phrases apart, from the shortest distance in tokens to the longest.
pub fn move_all_apart(
  edit columns: [Column],
  distances: [Distance],
  joints: [Joint],
  may_widen_tight: Bool,
) {
  require joints.size == columns.size
  proved require every distance in distances { distance.right.last < columns.size }
  claim only_gaps_grew(old columns, columns)
  claim if may_widen_tight {
    every distance in distances { distance.is_met(columns) }
  }

  claim every at, joint in joints {
    if joint is :tight_tie and columns[at].gap_before != (old columns)[at].gap_before {
      any distance in distances { distance.has_gap(at) and distance.is_all_tight(joints) }
    }
  }

  claim no_phrase_shrank(old columns, columns) by { phrases_grow(old columns, columns) }

  in_turn = distances.sorted_by(distance => distance.tokens().reach())
  for done, distance in in_turn {
    invariant if may_widen_tight {
      every earlier in in_turn[..done] { earlier.is_met(columns) }
    }

    spec before = columns
    move_apart(edit columns, distance, joints, may_widen_tight)
    proof distances_stay_met(before, columns)
  }
}

// Widens the ordinary gaps between two phrases, until their middles are far enough apart. If there
// are none, it widens the tight ones if it may, and otherwise does nothing.
pub fn move_apart(
  edit columns: [Column],
  distance: Distance,
  joints: [Joint],
  may_widen_tight: Bool,
) {
  require distance.right.last < columns.size, joints.size == columns.size
  claim only_gaps_grew(old columns, columns)
  claim if may_widen_tight or not distance.is_all_tight(joints) { distance.is_met(columns) }
  claim every at, joint in joints {
    if columns[at].gap_before != (old columns)[at].gap_before {
      distance.has_gap(at)
        and if joint is :tight_tie { may_widen_tight and distance.is_all_tight(joints) }
    }
  }

  (left, right, needed) = (distance.left, distance.right, distance.width)
  left_half = width_up_to(columns[left.first..left.last + 1], 2 * needed).ceil_div(2)
  right_half = width_up_to(columns[right.first..right.last + 1], 2 * needed) / 2
  space = needed - left_half - right_half
  prove left_half + right_half <= distance.inner_halves(columns)
  if space > 0 {
    widen_gaps(edit columns, left.last, right.first, space, joints, may_widen_tight)
  }

  proof phrases_grow(old columns, columns)
}

// Widens the gaps between two tokens evenly, until their columns have `space` between them.
fn widen_gaps(
  edit columns: [Column],
  left: Size,
  right: Size,
  space: Total,
  joints: [Joint],
  may_widen_tight: Bool,
) {
  require left < right < columns.size, joints.size == columns.size
  claim only_gaps_grew(old columns, columns)
  claim if may_widen_tight or not are_all_tight(left, right, joints) {
    wrap.space_between(left, right, columns) >= space
  }

  claim every at, joint in joints {
    if columns[at].gap_before != (old columns)[at].gap_before {
      left < at <= right
        and wrap.space_between(left, right, old columns) < space
        and if joint is :tight_tie { may_widen_tight and are_all_tight(left, right, joints) }
    }
  }

  ends = columns[left].width + columns[right].width
  missing = ends + space - width_up_to(columns[left..right + 1], ends + space)
  if missing <= 0 { return }

  between = joints[left + 1..right + 1]
  is_all_tight = between.all(joint => joint.is_tight())
  if is_all_tight and not may_widen_tight { return }

  gap_count = between.count(joint => joint.is_tight() == is_all_tight)
  var done = 0
  for at, joint in between {
    invariant done == between[..at].count(earlier => earlier.is_tight() == is_all_tight)
    invariant wrap.space_between(left, right, columns)
      == wrap.space_between(left, right, old columns)
        + done * (missing / gap_count)
        + min(done, missing % gap_count)

    if joint.is_tight() != is_all_tight { continue }
    columns[left + 1 + at].gap_before += share(missing, gap_count, done)
    done += 1
  }
}

// Returns the width of the columns and the gaps between them. It stops counting at `enough`, so
// that a span over a whole book costs no more than one over a phrase.
fn width_up_to(columns: [Column], enough: Int) -> Int {
  require columns.size > 0, 0 <= enough <= 2 * totals.max_total
  claim 0 <= result <= enough + totals.max_total + arctags.max_length
  claim result >= enough or every at in 1..columns.size {
    columns[0].width + columns[at].gap_before + columns[columns.size - 1].width <= result
  }

  claim result >= enough or every column in columns { column.width <= result }

  var width = columns[0].width
  for column in columns[1..] {
    if width >= enough { break }
    width += column.gap_before + column.width
  }

  width
}

// Returns one of `count` shares that add up to `total`, and differ by at most 1.
fn share(total: Total, count: Size, at: Size) -> Total {
  require at < count
  claim result <= total

  total / count + if at < total % count { 1 } else { 0 }
}
