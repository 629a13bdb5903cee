// The terms and lemmas for the claims in feet.stet.

part of feet

pub spec fn Feet.are_on(self, relation: Relation, ground: Ground) -> Bool {
  ground.has_foot(relation.from, @foot(true)) and ground.has_foot(relation.to, @foot(false))
}

pub spec fn Feet.foot(self, is_from: Bool) -> Place {
  if is_from == @is_backward { @end } else { @start }
}

pub spec fn Ground.has_anchors_of(self, relations: [Relation]) -> Bool {
  every relation in relations {
    rules.is_given(relation.from, @cells.size, @brackets.size)
      and rules.is_given(relation.to, @cells.size, @brackets.size)
  }
}

pub spec fn Ground.has_foot(self, anchor: Anchor, foot: Place) -> Bool {
  match anchor {
    :token(at) => @cells.get(at) is some(cell)
      and @tokens.get(at) is some(token)
      and cell.line == foot.line
      and cell.left_of(token) <= foot.x <= cell.left_of(token) + token.width
    :span(at) => @brackets.get(at) is some(run)
      and run.first_line + run.label_at == foot.line
      and run.stretches[run.label_at].has(foot.x)
  }
}

// The line and the x that the arcs on an anchor fan out from.
pub spec fn Ground.middle_of(self, anchor: Anchor) -> (Int, Int) {
  match anchor {
    :token(at) => @middle_of_token(at)
    :span(at) => {
      run = @brackets.get(at) else return (-1, 0)
      stretch = run.stretches[run.label_at]
      (run.first_line + run.label_at, (stretch.left + stretch.right) / 2)
    }
  }
}

pub spec fn Ground.middle_of_token(self, at: Int) -> (Int, Int) {
  cell = @cells.get(at) else return (-1, 0)
  (Int(cell.line), (cell.left + cell.right) / 2)
}

// The number of ends in the fan at this middle.
pub spec fn Ground.ends_at(self, middle: (Int, Int), relations: [Relation]) -> Int {
  relations.count(relation => @middle_of(relation.from) == middle)
    + relations.count(relation => @middle_of(relation.to) == middle)
}

// The cells hold their tokens and are in order, and no bracket's label is over just a part of one.
pub spec fn Ground.is_sound(self) -> Bool {
  @cells.size == @tokens.size and every at, cell in @cells {
    cell.left + @tokens[at].width <= cell.right
      and (every earlier in 0..at {
        @cells[earlier].line < cell.line
          or (@cells[earlier].line == cell.line and @cells[earlier].right < cell.left)
      })
      and every run in @brackets {
        room = run.stretches[run.label_at]
        run.first_line + run.label_at != cell.line
          or (room.left <= cell.left and cell.right <= room.right)
          or cell.right < room.left
          or room.right < cell.left
      }
  }
}

// The ends on each token are in the order of their ranks, and as far apart as it has room for.
pub spec fn are_fanned_out(
  arcs: [Feet],
  relations: [Relation],
  ground: Ground,
  foot_gap: Int,
) -> Bool {
  arcs.size == relations.size and every a: End {
    every b: End {
      if a.token(relations) is some(at)
          and b.token(relations) == at
          and ground.rank_of(a, relations) < ground.rank_of(b, relations) {
        count = ground.ends_at(ground.middle_of_token(at), relations)
        ground.tokens.get(at) is some(token)
          and arcs[b.arc].foot(b.is_from).x - arcs[a.arc].foot(a.is_from).x
            >= rules.least_step(token.width, count, foot_gap)
      }
    }
  }
}

// The ends on each token or span are in the order of their ranks.
pub spec fn are_in_rank_order(arcs: [Feet], relations: [Relation], ground: Ground) -> Bool {
  arcs.size == relations.size and every a: End {
    every b: End {
      if a.anchor(relations) is some(anchor)
          and b.anchor(relations) == anchor
          and ground.rank_of(a, relations) < ground.rank_of(b, relations) {
        arcs[a.arc].foot(a.is_from).x <= arcs[b.arc].foot(b.is_from).x
      }
    }
  }
}

// No end is further from its token's middle than half a foot_gap for each end in the fan.
pub spec fn are_near_middles(
  arcs: [Feet],
  relations: [Relation],
  ground: Ground,
  foot_gap: Int,
) -> Bool {
  arcs.size == relations.size and every end: End {
    if end.token(relations) is some(at) {
      middle = ground.middle_of_token(at)
      2 * (arcs[end.arc].foot(end.is_from).x - middle.1).abs()
        <= ground.ends_at(middle, relations) * foot_gap
    }
  }
}

pub spec fn Ground.rank_of(self, end: End, relations: [Relation]) -> (Int, Int, Int, Int) {
  relation = relations.get(end.arc) else return (0, 0, 0, 0)
  (from, to) = (@middle_of(relation.from), @middle_of(relation.to))
  other = if end.is_from { to } else { from }
  if end.is_from != (to < from) {
    (if from == to { 1 } else { 3 }, -other.0, -other.1, -end.arc)
  } else {
    (if from == to { 2 } else { 0 }, -other.0, -other.1, end.arc)
  }
}

spec fn Ground.has_landing(self, anchor: Anchor, landing: Landing) -> Bool {
  landing.middle.pair() == @middle_of(anchor) and match anchor {
    :token(at) => landing.is_token
      and @cells.get(at) is some(cell)
      and @tokens.get(at) is some(token)
      and landing.room.left == cell.left_of(token)
      and landing.room.right == landing.room.left + token.width
    :span(at) => not landing.is_token
      and @brackets.get(at) is some(run)
      and landing.room == run.stretches[run.label_at]
  }
}

spec fn are_feet_of(feet: [Foot], arcs: [Feet], relations: [Relation], ground: Ground) -> Bool {
  arcs.size == relations.size and feet.size == 2 * relations.size and every at, foot in feet {
    foot.arc == at / 2 and foot.is_end_of(relations[foot.arc], at % 2 == 0, arcs[foot.arc], ground)
  }
}

spec fn Foot.is_end_of(self, relation: Relation, is_from: Bool, arc: Feet, ground: Ground) -> Bool {
  (own, other) = if is_from { (relation.from, relation.to) } else { (relation.to, relation.from) }
  ground.has_landing(own, @landing)
    and @other_end.pair() == ground.middle_of(other)
    and arc.is_backward == (ground.middle_of(relation.to) < ground.middle_of(relation.from))
    and @is_start == (is_from != arc.is_backward)
    and arc.foot(is_from).line == @landing.middle.line
}

spec fn Foot.x_in(self, arcs: [Feet]) -> Int {
  arc = arcs.get(@arc) else return -1
  if @is_start { arc.start.x } else { arc.end.x }
}

spec fn are_distinct(feet: [Foot]) -> Bool {
  every i, a in feet {
    every j, b in feet { i == j or a.arc != b.arc or a.is_start != b.is_start }
  }
}

spec fn only_moved_sideways(before: [Feet], after: [Feet]) -> Bool {
  before.size == after.size and every at, arc in after {
    arc.start.line == before[at].start.line
      and arc.end.line == before[at].end.line
      and arc.is_backward == before[at].is_backward
  }
}

spec fn fan_size(feet: [Foot], middle: Place) -> Int {
  feet.count(foot => foot.landing.middle == middle)
}

spec fn Foot.least_step(self, feet: [Foot], foot_gap: Int) -> Int {
  @landing.least_step(fan_size(feet, @landing.middle), foot_gap)
}

// The feet on a span only have to keep their order.
spec fn Landing.least_step(self, count: Int, foot_gap: Int) -> Int {
  if @is_token { rules.least_step(@room.right - @room.left, count, foot_gap) } else { 0 }
}

// A token offers no more room than anything else that shares its fan.
spec fn tokens_are_narrowest(feet: [Foot]) -> Bool {
  every a in feet {
    every b in feet {
      if a.landing.is_token and a.landing.middle == b.landing.middle {
        b.landing.room.left <= a.landing.room.left and a.landing.room.right <= b.landing.room.right
      }
    }
  }
}

spec fn are_sorted_by_middle(feet: [Foot]) -> Bool {
  every at, foot in feet {
    every earlier in 0..at { feet[earlier].landing.middle <= foot.landing.middle }
  }
}

spec fn are_sorted_into_fans(feet: [Foot]) -> Bool {
  every at, foot in feet {
    every earlier in 0..at {
      (feet[earlier].landing.middle, feet[earlier].rank()) <= (foot.landing.middle, foot.rank())
    }
  }
}

spec fn is_between_fans(feet: [Foot], at: Int) -> Bool {
  at <= 0 or at >= feet.size or feet[at - 1].landing.middle != feet[at].landing.middle
}

spec fn Foot.may_stand_at(self, x: Int, feet: [Foot], foot_gap: Int) -> Bool {
  @landing.room.has(x)
    and if @landing.is_centered_token() {
      2 * (x - @landing.middle.x).abs() <= fan_size(feet, @landing.middle) * foot_gap
    }
}

spec fn Landing.is_centered_token(self) -> Bool {
  @is_token and (@room.left + @room.right - 2 * @middle.x).abs() <= 1
}

// The xs will do for the first of the feet.
spec fn are_spots(xs: [Int], feet: [Foot], foot_gap: Int) -> Bool {
  xs.size <= feet.size and every at, x in xs {
    landing = feet[at].landing
    feet[at].may_stand_at(x, feet, foot_gap) and every later in at + 1..xs.size {
      if feet[later].landing.middle == landing.middle {
        xs[later] - x >= feet[at].least_step(feet, foot_gap)
      }
    }
  }
}

// Landing.spot with exact arithmetic, so that a lemma can compare two spots.
spec fn Landing.exact_spot(self, at: Int, count: Int, foot_gap: Int) -> Int {
  opaque
  if count <= 0 { return 0 }
  (width, room) = ((count - 1) * foot_gap, @room.right - @room.left)
  if width + (if @is_token { 0 } else { foot_gap }) <= room {
    min(max(@middle.x - (width + 1) / 2, @room.left), @room.right - width) + at * foot_gap
  } else {
    @room.left + (2 * at + 1) * room / (2 * count)
  }
}

proof fn spots_are_spaced(landing: Landing, at: Int, later: Int, count: Int, foot_gap: Int) {
  require 0 <= at < later < count, foot_gap > 0
  claim landing.exact_spot(later, count, foot_gap) - landing.exact_spot(at, count, foot_gap)
    >= landing.least_step(count, foot_gap)
}

spec fn are_spaced_in(arcs: [Feet], feet: [Foot], foot_gap: Int) -> Bool {
  every a in feet {
    every b in feet {
      if a.landing.middle == b.landing.middle and a.rank() < b.rank() {
        b.x_in(arcs) - a.x_in(arcs) >= a.least_step(feet, foot_gap)
      }
    }
  }
}

proof fn ends_follow_feet(
  arcs: [Feet],
  feet: [Foot],
  relations: [Relation],
  ground: Ground,
  foot_gap: Int,
) {
  require ground.is_sound(), foot_gap > 0
  require are_feet_of(feet, arcs, relations, ground), are_spaced_in(arcs, feet, foot_gap)
  require every middle: Place {
    fan_size(feet, middle) == ground.ends_at(middle.pair(), relations)
  }

  require every foot in feet { foot.may_stand_at(foot.x_in(arcs), feet, foot_gap) }
  claim are_near_middles(arcs, relations, ground, foot_gap)
  claim are_fanned_out(arcs, relations, ground, foot_gap)
  claim are_in_rank_order(arcs, relations, ground)

  prove every end: End {
    if end.anchor(relations) is some(anchor) {
      foot = feet[2 * end.arc + if end.is_from { 0 } else { 1 }]
      foot.landing.middle.pair() == ground.middle_of(anchor)
        and foot.rank() == ground.rank_of(end, relations)
        and foot.x_in(arcs) == arcs[end.arc].foot(end.is_from).x
    }
  }

  prove every end: End {
    if end.token(relations) is some(at) {
      foot = feet[2 * end.arc + if end.is_from { 0 } else { 1 }]
      foot.landing.is_centered_token()
        and foot.landing.middle.pair() == ground.middle_of_token(at)
        and ground.tokens.get(at) is some(token)
        and foot.landing.room.right - foot.landing.room.left == token.width
        and foot.rank() == ground.rank_of(end, relations)
        and foot.x_in(arcs) == arcs[end.arc].foot(end.is_from).x
    }
  }
}
