// The terms and lemmas for the claims in room.stet.

part of room

pub spec fn Width.is_met(self, columns: [Column]) -> Bool {
  wrap.width_across(@phrase.first, @phrase.last, columns) >= @width
}

// The gap before this token is between the two phrases.
pub spec fn Distance.has_gap(self, token: Int) -> Bool { @left.last < token <= @right.first }

pub spec fn Distance.is_all_tight(self, joints: [Joint]) -> Bool {
  are_all_tight(@left.last, @right.first, joints)
}

// Every gap between the two tokens is tight.
pub spec fn are_all_tight(left: Int, right: Int, joints: [Joint]) -> Bool {
  every at, joint in joints {
    if left < at <= right { joint is :tight_tie }
  }
}

pub spec fn Distance.is_met(self, columns: [Column]) -> Bool {
  wrap.space_between(@left.last, @right.first, columns) + @inner_halves(columns) >= @width
}

// How much of the distance lies within the two phrases.
pub spec fn Distance.inner_halves(self, columns: [Column]) -> Int {
  (wrap.width_across(@left.first, @left.last, columns) + 1) / 2
    + wrap.width_across(@right.first, @right.last, columns) / 2
}

// It's between two single tokens, whose columns are at least `space` apart once it's met.
pub spec fn Distance.leaves(self, space: Int, columns: [Column]) -> Bool {
  @left.first == @left.last
    and @right.first == @right.last
    and @width >= space + @inner_halves(columns)
}

pub spec fn no_phrase_shrank(before: [Column], after: [Column]) -> Bool {
  every first in 0..before.size {
    every last in first..before.size {
      wrap.width_across(first, last, before) <= wrap.width_across(first, last, after)
    }
  }
}

pub spec fn only_gaps_grew(before: [Column], after: [Column]) -> Bool {
  before.size == after.size and every at, column in before {
    column.width == after[at].width and column.gap_before <= after[at].gap_before
  }
}

pub spec fn only_grew(before: [Column], after: [Column]) -> Bool {
  before.size == after.size and every at, column in before {
    column.width <= after[at].width and column.gap_before <= after[at].gap_before
  }
}

pub proof fn phrases_grow(before: [Column], after: [Column]) {
  require only_grew(before, after)
  claim no_phrase_shrank(before, after)
}

proof fn distances_stay_met(before: [Column], after: [Column]) {
  require only_gaps_grew(before, after)
  claim every distance: Distance {
    if distance.is_met(before) { distance.is_met(after) }
  }
}
