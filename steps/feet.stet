// Decides where each arc lands.
//
// The arcs that land on one spot fan out from it, in an order that keeps them from crossing each
// other there. So two arcs that only meet at a word don't share any horizontal space.

import ../arctags { Anchor, Extent, Relation }
import ./runs { Place, Run, Stretch }
import ./wrap { Cell }

// The part of a line that an anchor offers to arcs, and the spot that they fan out from.
type Landing { middle: Place, room: Stretch, is_token: Bool }
  where room.left <= middle.x <= room.right

// An arc's feet, in reading order.
pub data Feet { start: Place, end: Place, is_backward: Bool }

// The order of the feet in a fan, from the left. A loop has both of its feet in the same fan.
type Side = arriving | loop_start | loop_end | leaving

// One end of an arc, before it's been fanned out.
type Foot { arc: Size, is_start: Bool, landing: Landing, other_end: Place }

// An arc lands on a token's own box, or on the part of a bracket that has the label.
fn landing_of(anchor: Anchor, tokens: [Extent], cells: [Cell], brackets: [Run]) -> Landing {
  match anchor {
    :token(at) => {
      cell = cells[at]
      left = cell.left_of(tokens[at])
      Landing {
        // The token's own middle may round differently, and it has to share a fan with its tags.
        middle: Place { line: cell.line, x: (cell.left + cell.right) / 2 },
        room: Stretch { left, right: left + tokens[at].width },
        is_token: true,
      }
    }
    :span(at) => {
      bracket = brackets[at]
      room = bracket.stretches[bracket.label_at]
      middle = Place { line: bracket.first_line + bracket.label_at, x: room.middle() }
      Landing { middle, room, is_token: false }
    }
  }
}

pub fn place(
  relations: [Relation],
  tokens: [Extent],
  cells: [Cell],
  brackets: [Run],
  foot_gap: Int,
) -> List<Feet> {
  claim result.size == relations.size
  claim every at, relation in relations { result[at].are_on(relation, tokens, cells, brackets) }

  var arcs = List<Feet>(), feet = List<Foot>()
  for arc, relation in relations {
    invariant every at, found in arcs { found.are_on(relations[at], tokens, cells, brackets) }
    invariant every foot in feet {
      foot.has_room_on_anchor(arcs, relations, tokens, cells, brackets)
    }

    from = landing_of(relation.from, tokens, cells, brackets)
    to = landing_of(relation.to, tokens, cells, brackets)
    is_backward = to.middle < from.middle
    (start, end) = if is_backward { (to, from) } else { (from, to) }
    arcs.push(Feet { start: start.middle, end: end.middle, is_backward })
    feet.push(Foot { arc, is_start: true, landing: start, other_end: end.middle })
    feet.push(Foot { arc, is_start: false, landing: end, other_end: start.middle })
  }

  feet.sort_by(foot => (foot.landing.middle, foot.rank()))
  for fan in feet.chunks_by(foot => foot.landing.middle) {
    invariant every at, found in arcs { found.are_on(relations[at], tokens, cells, brackets) }
    invariant every foot in feet {
      foot.has_room_on_anchor(arcs, relations, tokens, cells, brackets)
    }

    fan_out(edit arcs, fan, foot_gap)
  }

  arcs.map(arc => arc.in_reading_order())
}

// The fans of two overlapping anchors can mingle, and so turn a short arc between them around.
fn Feet.in_reading_order(self) -> Feet {
  if @start <= @end {
    self
  } else {
    Feet { start: @end, end: @start, is_backward: not @is_backward }
  }
}

// On each side of a fan, the shortest arc is outermost, so that the longer ones pass over it. Of
// arcs between the same two spots, the first that was given is treated as the shortest.
fn Foot.rank(self) -> (Int, Int, Int, Int) {
  side: Side = if @other_end == @landing.middle {
    if @is_start { :loop_start } else { :loop_end }
  } else {
    if @is_start { :leaving } else { :arriving }
  }

  (Int(side), -@other_end.line, -@other_end.x, if @is_start { -@arc } else { @arc })
}

// Moves the feet of one fan apart, within the room that all of their anchors offer.
fn fan_out(edit arcs: [Feet], fan: [Foot], foot_gap: Int) {
  claim every at, before in old arcs {
    arcs[at].start.line == before.start.line
      and arcs[at].end.line == before.end.line
      and arcs[at].is_backward == before.is_backward
  }

  // An end only moves if it's in the fan, and then it stays in its own room.
  claim every at, before in old arcs {
    (arcs[at].start.x == before.start.x or offers(fan, at, is_start: true, x: arcs[at].start.x))
      and (arcs[at].end.x == before.end.x or offers(fan, at, is_start: false, x: arcs[at].end.x))
  }

  landing = shared_landing(fan)
  for at, foot in fan {
    x = landing.spot(at, fan.size, foot_gap)
    if foot.is_start { arcs[foot.arc].start.x = x } else { arcs[foot.arc].end.x = x }
  }
}

// Returns what the landings of a fan's feet have in common.
fn shared_landing(fan: [Foot]) -> Landing {
  claim every foot in fan {
    foot.landing.room.left <= result.room.left and result.room.right <= foot.landing.room.right
  }

  var room = fan[0].landing.room
  for foot in fan {
    other = foot.landing.room
    room = Stretch { left: max(room.left, other.left), right: min(room.right, other.right) }
  }

  Landing { middle: fan[0].landing.middle, room, is_token: fan.any(foot => foot.landing.is_token) }
}

// Returns the x of one of `count` feet. They're closer than foot_gap if there's no room for that.
fn Landing.spot(self, at: Size, count: Size, foot_gap: Int) -> Int {
  require at < count, foot_gap > 0
  claim @room.has(result)

  width = (count - 1) * foot_gap

  // Feet may stand on a token's corners, but they keep back from a bracket's ends.
  margins = if @is_token { 0 } else { foot_gap }
  if width + margins <= @room.width() {
    // The middle was rounded, so a fan that only just fits may have to move over by one.
    left = (@middle.x - width.ceil_div(2)).clamp(@room.left, @room.right - width)
    left + at * foot_gap
  } else {
    // Each foot stands in the middle of an equal part of the room.
    @room.left + Int(i128(2 * at + 1) * @room.width() / (2 * count))
  }
}

pub spec fn Feet.are_on(
  self,
  relation: Relation,
  tokens: [Extent],
  cells: [Cell],
  brackets: [Run],
) -> Bool {
  (from, to) = if @is_backward { (@end, @start) } else { (@start, @end) }
  lands_on(relation.from, from, tokens, cells, brackets)
    and lands_on(relation.to, to, tokens, cells, brackets)
}

pub spec fn lands_on(
  anchor: Anchor,
  foot: Place,
  tokens: [Extent],
  cells: [Cell],
  brackets: [Run],
) -> Bool {
  match anchor {
    :token(at) => cells.get(at) is some(cell)
      and tokens.get(at) is some(token)
      and cell.line == foot.line
      and cell.left_of(token) <= foot.x <= cell.left_of(token) + token.width
    :span(at) => brackets.get(at) is some(run)
      and run.first_line + run.label_at == foot.line
      and run.stretches[run.label_at].has(foot.x)
  }
}

// The fan has this end of the arc, and x is in that end's room.
spec fn offers(fan: [Foot], arc: Int, is_start: Bool, x: Int) -> Bool {
  any foot in fan {
    foot.arc == arc and foot.is_start == is_start and foot.landing.room.has(x)
  }
}

// All of the foot's room is on the anchor that its arc has at that end.
spec fn Foot.has_room_on_anchor(
  self,
  arcs: [Feet],
  relations: [Relation],
  tokens: [Extent],
  cells: [Cell],
  brackets: [Run],
) -> Bool {
  arc = arcs.get(@arc) else return false
  relation = relations.get(@arc) else return false
  anchor = if @is_start == arc.is_backward { relation.to } else { relation.from }
  lands_on(anchor, Place { ..@landing.middle, x: @landing.room.left }, tokens, cells, brackets)
    and lands_on(
      anchor,
      Place { ..@landing.middle, x: @landing.room.right },
      tokens,
      cells,
      brackets,
    )
}
