// The terms and lemmas for the claims in room.stet.

part of room

// The gap before this token is between the two phrases.
pub spec fn Distance.has_gap(self, token: Int) -> Bool { @left.last < token <= @right.first }

pub spec fn Clearance.is_met(self, columns: [Column]) -> Bool {
  wrap.space_between(@left, @right, columns) >= @width
}

pub spec fn Clearance.has_gap_of(self, kind: GapKind, joints: [Joint]) -> Bool {
  any at, joint in joints { @left < at <= @right and joint.gap_kind() == kind }
}

pub spec fn Clearance.may_widen(self, token: Int, joints: [Joint]) -> Bool {
  @left < token <= @right and not @has_gap_of(:ordinary, joints)
}

pub spec fn no_phrase_shrank(before: [Column], after: [Column]) -> Bool {
  every first in 0..before.size {
    every last in first..before.size {
      wrap.width_across(first, last, before) <= wrap.width_across(first, last, after)
    }
  }
}

pub spec fn only_gaps_grew(before: [Column], after: [Column]) -> Bool {
  before.size == after.size and every at, column in before {
    column.width == after[at].width and column.gap_before <= after[at].gap_before
  }
}

pub spec fn only_grew(before: [Column], after: [Column]) -> Bool {
  before.size == after.size and every at, column in before {
    column.width <= after[at].width and column.gap_before <= after[at].gap_before
  }
}

pub proof fn phrases_grow(before: [Column], after: [Column]) {
  require only_grew(before, after)
  claim no_phrase_shrank(before, after)
}

proof fn clearances_stay_met(before: [Column], after: [Column]) {
  require only_gaps_grew(before, after)
  claim every clearance: Clearance {
    if clearance.is_met(before) { clearance.is_met(after) }
  }
}
