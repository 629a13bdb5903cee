// Makes room on one endless line, by widening the columns under a tag or the gaps under an arc.

part proofs/room

import ../arctags { Length }
import ./joints { GapKind, Joint }
import ./phrases { Phrase }
import ./totals { Total }
import ./wrap { Column }

// How far apart the middles of two phrases have to be.
pub data Distance { left: Phrase, right: Phrase, width: Total } where left.last < right.first

// The space that there has to be between two tokens' columns, from edge to edge.
pub data Clearance { left: Size, right: Size, width: Total } where left < right

// Widens a phrase's columns evenly, until they and the gaps between them add up to `needed`.
pub fn widen_columns(edit columns: [Column], phrase: Phrase, needed: Length) {
  require phrase.last < columns.size
  claim every at, column in old columns {
    column.width <= columns[at].width <= max(column.width, needed)
  }

  claim every at, column in old columns { columns[at].gap_before == column.gap_before }
  claim every at, column in old columns {
    columns[at].width == column.width or phrase.first <= at <= phrase.last
  }

  claim wrap.width_across(phrase.first, phrase.last, columns) >= needed

  Phrase { first, last } = phrase
  missing = needed - width_up_to(columns[first..last + 1], needed)
  if missing <= 0 { return }

  count = last - first + 1
  for at in 0..count {
    invariant wrap.width_across(first, last, columns)
      == wrap.width_across(first, last, old columns)
        + at * (missing / count)
        + min(at, missing % count)

    columns[first + at].width += share(missing, count, at)
  }
}

// Widens the gaps until there's each of the clearances. One that has no ordinary gap gets
// its room from the tight ones, if that's allowed, and otherwise goes without.
pub fn make_room(
  edit columns: [Column],
  clearances: [Clearance],
  joints: [Joint],
  may_widen_tight: Bool,
) {
  require joints.size == columns.size
  proved require every clearance in clearances { clearance.right < columns.size }
  claim only_gaps_grew(old columns, columns)
  claim if may_widen_tight {
    every clearance in clearances { clearance.is_met(columns) }
  }

  claim every at, joint in joints {
    if joint is :tight_tie and columns[at].gap_before != (old columns)[at].gap_before {
      any clearance in clearances { clearance.may_widen(at, joints) }
    }
  }

  claim no_phrase_shrank(old columns, columns) by { phrases_grow(old columns, columns) }

  in_turn = clearances.sorted_by(clearance => clearance.right - clearance.left)
  for done, clearance in in_turn {
    invariant if may_widen_tight {
      every earlier in in_turn[..done] { earlier.is_met(columns) }
    }

    spec before = columns
    prove clearance.has_gap_of(joints[clearance.right].gap_kind(), joints)
    widen_gaps(edit columns, clearance, joints, :ordinary)

    // This does nothing if there was an ordinary gap.
    if may_widen_tight { widen_gaps(edit columns, clearance, joints, :tight) }
    proof clearances_stay_met(before, columns)
  }
}

// Widens any gaps of this kind between two phrases, until their middles are far enough apart.
pub fn move_apart(edit columns: [Column], distance: Distance, joints: [Joint], kind: GapKind) {
  require distance.right.last < columns.size, joints.size == columns.size
  claim only_gaps_grew(old columns, columns)
  claim every at, joint in joints {
    columns[at].gap_before == (old columns)[at].gap_before
      or (joint.gap_kind() == kind and distance.has_gap(at))
  }

  (left, right, needed) = (distance.left, distance.right, distance.width)
  left_half = width_up_to(columns[left.first..left.last + 1], 2 * needed).ceil_div(2)
  right_half = width_up_to(columns[right.first..right.last + 1], 2 * needed) / 2
  width = needed - left_half - right_half
  if width > 0 {
    widen_gaps(edit columns, Clearance { left: left.last, right: right.first, width }, joints, kind)
  }
}

// Widens any gaps of this kind between two tokens evenly, until they have the clearance.
fn widen_gaps(edit columns: [Column], clearance: Clearance, joints: [Joint], kind: GapKind) {
  require clearance.right < columns.size, joints.size == columns.size
  claim only_gaps_grew(old columns, columns)
  claim if clearance.has_gap_of(kind, joints) { clearance.is_met(columns) }
  claim every at, joint in joints {
    if columns[at].gap_before != (old columns)[at].gap_before {
      joint.gap_kind() == kind
        and clearance.left < at <= clearance.right
        and not clearance.is_met(old columns)
    }
  }

  Clearance { left, right, width } = clearance
  ends = columns[left].width + columns[right].width
  missing = ends + width - width_up_to(columns[left..right + 1], ends + width)
  if missing <= 0 { return }

  between = joints[left + 1..right + 1]
  gap_count = between.count(joint => joint.gap_kind() == kind)
  if gap_count == 0 { return }

  var done = 0
  for at, joint in between {
    invariant done == between[..at].count(earlier => earlier.gap_kind() == kind)
    invariant wrap.space_between(left, right, columns)
      == wrap.space_between(left, right, old columns)
        + done * (missing / gap_count)
        + min(done, missing % gap_count)

    if joint.gap_kind() != kind { continue }
    columns[left + 1 + at].gap_before += share(missing, gap_count, done)
    done += 1
  }
}

// Returns the width of the columns and the gaps between them. It stops counting at `enough`, so
// that a span over a whole book costs no more than one over a phrase.
pub fn width_up_to(columns: [Column], enough: Int) -> Int {
  require columns.size > 0, 0 <= enough <= 2 * totals.max_total
  claim 0 <= result <= enough + totals.max_total + arctags.max_length
  claim result >= enough or every at in 1..columns.size {
    columns[0].width + columns[at].gap_before + columns[columns.size - 1].width <= result
  }

  claim result >= enough or every column in columns { column.width <= result }

  var width = columns[0].width
  for column in columns[1..] {
    if width >= enough { break }
    width += column.gap_before + column.width
  }

  width
}

// Returns one of `count` shares that add up to `total`, and differ by at most 1.
fn share(total: Total, count: Size, at: Size) -> Total {
  require at < count
  claim result <= total

  total / count + if at < total % count { 1 } else { 0 }
}
