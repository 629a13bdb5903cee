// Decides where each arc lands.
//
// The arcs that land on one spot fan out from it, in an order that keeps them from crossing each
// other there. So two arcs that only meet at a word don't share any horizontal space.

import ../arctags { Anchor, Extent, Gap, Relation }
import ./runs { Place, Run, Stretch }
import ./wrap { Cell }

// What arcs can land on: the tokens in their cells, and the spans' brackets.
pub data Ground { tokens: [Extent], cells: [Cell], brackets: [Run] }

// The part of a line that an anchor offers to arcs, and the spot that they fan out from.
type Landing { middle: Place, room: Stretch, is_token: Bool }
  where room.left <= middle.x <= room.right

// An arc's feet, in reading order.
pub data Feet { start: Place, end: Place, is_backward: Bool }

// The order of the feet in a fan, from the left. A loop has both of its feet in the same fan.
type Side = arriving | loop_start | loop_end | leaving

// One end of an arc, before it's been fanned out.
type Foot { arc: Size, is_start: Bool, landing: Landing, other_end: Place }

// Arcs that go from middle to middle, and their feet: each one's `from`, and then its `to`.
type Aimed { arcs: List<Feet>, feet: List<Foot> }

// An arc lands on a token's own box, or on the part of a bracket that has the label.
fn Ground.landing_of(self, anchor: Anchor) -> Landing {
  claim @has_landing(anchor, result)

  match anchor {
    :token(at) => {
      cell = @cells[at]
      left = cell.left_of(@tokens[at])
      Landing {
        // The token's own middle may round differently, and it has to share a fan with its tags.
        middle: Place { line: cell.line, x: (cell.left + cell.right) / 2 },
        room: Stretch { left, right: left + @tokens[at].width },
        is_token: true,
      }
    }
    :span(at) => {
      bracket = @brackets[at]
      room = bracket.stretches[bracket.label_at]
      middle = Place { line: bracket.first_line + bracket.label_at, x: room.middle() }
      Landing { middle, room, is_token: false }
    }
  }
}

pub fn place(relations: [Relation], ground: Ground, foot_gap: Gap) -> List<Feet> {
  claim result.size == relations.size
  claim every at, relation in relations { result[at].are_on(relation, ground) }

  aimed = aim(relations, ground)
  spec feet = aimed.feet
  fanned = fan_out(take aimed.arcs, take aimed.feet, foot_gap)
  prove every at, relation in relations {
    feet[2 * at].is_end_of(relation, true, fanned[at], ground)
      and feet[2 * at + 1].is_end_of(relation, false, fanned[at], ground)
      and fanned[at].are_on(relation, ground)
  }

  fanned.map(arc => arc.in_reading_order())
}

fn aim(relations: [Relation], ground: Ground) -> Aimed {
  claim result.is_for(relations, ground)

  var aimed = Aimed { arcs: [], feet: [] }
  for arc, relation in relations {
    invariant aimed.is_for(relations[..arc], ground)

    from = ground.landing_of(relation.from)
    to = ground.landing_of(relation.to)
    is_backward = to.middle < from.middle
    (start, end) = if is_backward { (to, from) } else { (from, to) }
    aimed.arcs.push(Feet { start: start.middle, end: end.middle, is_backward })
    aimed.feet.push(Foot { arc, is_start: not is_backward, landing: from, other_end: to.middle })
    aimed.feet.push(Foot { arc, is_start: is_backward, landing: to, other_end: from.middle })
  }

  aimed
}

// The fans of two overlapping anchors can mingle, and so turn a short arc between them around.
fn Feet.in_reading_order(self) -> Feet {
  if @start <= @end {
    self
  } else {
    Feet { start: @end, end: @start, is_backward: not @is_backward }
  }
}

// On each side of a fan, the shortest arc is outermost, so that the longer ones pass over it. Of
// arcs between the same two spots, the first that was given is treated as the shortest.
fn Foot.rank(self) -> (Int, Int, Int, Int) {
  side: Side = if @other_end == @landing.middle {
    if @is_start { :loop_start } else { :loop_end }
  } else {
    if @is_start { :leaving } else { :arriving }
  }

  (Int(side), -@other_end.line, -@other_end.x, if @is_start { -@arc } else { @arc })
}

// Returns the arcs with each foot moved to its own spot.
fn fan_out(take arcs: List<Feet>, take feet: List<Foot>, foot_gap: Gap) -> List<Feet> {
  proved require are_distinct(feet)
  claim only_moved_sideways(old arcs, result)
  claim every foot in old feet { foot.landing.room.has(foot.x_in(result)) }

  feet.sort_by(foot => (foot.landing.middle, foot.rank()))
  prove are_distinct(feet)
  xs = spots(feet, foot_gap)
  for at, foot in feet {
    invariant only_moved_sideways(old arcs, arcs)
    invariant every done in 0..at { feet[done].x_in(arcs) == xs[done] }

    if foot.is_start { arcs[foot.arc].start.x = xs[at] } else { arcs[foot.arc].end.x = xs[at] }
  }

  arcs
}

// Returns the x of each of the sorted feet. Those with the same middle are a fan, which spreads out
// within the room that all of their anchors offer.
fn spots(feet: [Foot], foot_gap: Gap) -> List<Int> {
  claim result.size == feet.size and every at, x in result { feet[at].landing.room.has(x) }

  var xs = List<Int>()
  while xs.size < feet.size {
    invariant xs.size <= feet.size and every at, x in xs { feet[at].landing.room.has(x) }

    fan = feet[xs.size..end_of_fan(feet, xs.size)]
    landing = shared_landing(fan)
    for at in 0..fan.size { xs.push(landing.spot(at, fan.size, foot_gap)) }
  }

  xs
}

// Returns the index of the next foot that has another middle, or else the number of feet.
fn end_of_fan(feet: [Foot], start: Size) -> Size {
  require start < feet.size
  claim start < result <= feet.size

  var end = start + 1
  while end < feet.size and feet[end].landing.middle == feet[start].landing.middle { end += 1 }
  end
}

// Returns what the landings of a fan's feet have in common.
fn shared_landing(fan: [Foot]) -> Landing {
  claim every foot in fan {
    foot.landing.room.left <= result.room.left and result.room.right <= foot.landing.room.right
  }

  var room = fan[0].landing.room
  for foot in fan {
    other = foot.landing.room
    room = Stretch { left: max(room.left, other.left), right: min(room.right, other.right) }
  }

  Landing { middle: fan[0].landing.middle, room, is_token: fan.any(foot => foot.landing.is_token) }
}

// Returns the x of one of `count` feet. They're closer than foot_gap if there's no room for that.
fn Landing.spot(self, at: Size, count: Size, foot_gap: Int) -> Int {
  require at < count, foot_gap > 0
  claim @room.has(result)

  width = (count - 1) * foot_gap

  // Feet may stand on a token's corners, but they keep back from a bracket's ends.
  margins = if @is_token { 0 } else { foot_gap }
  if width + margins <= @room.width() {
    // The middle was rounded, so a fan that only just fits may have to move over by one.
    left = (@middle.x - width.ceil_div(2)).clamp(@room.left, @room.right - width)
    left + at * foot_gap
  } else {
    // Each foot stands in the middle of an equal part of the room.
    @room.left + Int(i128(2 * at + 1) * @room.width() / (2 * count))
  }
}

// The rest of this file defines the terms that the claims use.

pub spec fn Feet.are_on(self, relation: Relation, ground: Ground) -> Bool {
  ground.has_foot(relation.from, @foot(true)) and ground.has_foot(relation.to, @foot(false))
}

pub spec fn Feet.foot(self, is_from: Bool) -> Place {
  if is_from == @is_backward { @end } else { @start }
}

pub spec fn Ground.has_foot(self, anchor: Anchor, foot: Place) -> Bool {
  match anchor {
    :token(at) => @cells.get(at) is some(cell)
      and @tokens.get(at) is some(token)
      and cell.line == foot.line
      and cell.left_of(token) <= foot.x <= cell.left_of(token) + token.width
    :span(at) => @brackets.get(at) is some(run)
      and run.first_line + run.label_at == foot.line
      and run.stretches[run.label_at].has(foot.x)
  }
}

// The line and the x that the arcs on an anchor fan out from.
pub spec fn Ground.middle_of(self, anchor: Anchor) -> (Int, Int) {
  match anchor {
    :token(at) => {
      cell = @cells.get(at) else return (-1, 0)
      (Int(cell.line), (cell.left + cell.right) / 2)
    }
    :span(at) => {
      run = @brackets.get(at) else return (-1, 0)
      stretch = run.stretches[run.label_at]
      (run.first_line + run.label_at, (stretch.left + stretch.right) / 2)
    }
  }
}

spec fn Ground.has_landing(self, anchor: Anchor, landing: Landing) -> Bool {
  landing.middle.pair() == @middle_of(anchor) and match anchor {
    :token(at) => landing.is_token
      and @cells.get(at) is some(cell)
      and @tokens.get(at) is some(token)
      and landing.room.left == cell.left_of(token)
      and landing.room.right == landing.room.left + token.width
    :span(at) => not landing.is_token
      and @brackets.get(at) is some(run)
      and landing.room == run.stretches[run.label_at]
  }
}

spec fn Aimed.is_for(self, relations: [Relation], ground: Ground) -> Bool {
  @arcs.size == relations.size and @feet.size == 2 * relations.size and every at, foot in @feet {
    foot.arc == at / 2 and foot.is_end_of(relations[foot.arc], at % 2 == 0, @arcs[foot.arc], ground)
  }
}

spec fn Foot.is_end_of(self, relation: Relation, is_from: Bool, arc: Feet, ground: Ground) -> Bool {
  (own, other) = if is_from { (relation.from, relation.to) } else { (relation.to, relation.from) }
  ground.has_landing(own, @landing)
    and @other_end.pair() == ground.middle_of(other)
    and arc.is_backward == (ground.middle_of(relation.to) < ground.middle_of(relation.from))
    and @is_start == (is_from != arc.is_backward)
    and arc.foot(is_from).line == @landing.middle.line
}

spec fn Foot.x_in(self, arcs: [Feet]) -> Int {
  arc = arcs.get(@arc) else return -1
  if @is_start { arc.start.x } else { arc.end.x }
}

spec fn are_distinct(feet: [Foot]) -> Bool {
  every i, a in feet {
    every j, b in feet { i == j or a.arc != b.arc or a.is_start != b.is_start }
  }
}

spec fn only_moved_sideways(before: [Feet], after: [Feet]) -> Bool {
  before.size == after.size and every at, arc in after {
    arc.start.line == before[at].start.line
      and arc.end.line == before[at].end.line
      and arc.is_backward == before[at].is_backward
  }
}
