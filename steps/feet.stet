// Decides where each arc lands.
//
// The arcs that land on one spot fan out from it, in an order that keeps them from crossing each
// other there. So two arcs that only meet at a word don't share any horizontal space.

import ../arctags { Anchor, Relation }
import ./runs { Place, Run, Stretch }
import ./wrap { Cell }

// The part of a line that an anchor offers to arcs.
pub data Landing { line: Size, room: Stretch }

// An arc's feet, in reading order.
pub data Feet { start: Place, end: Place, is_backward: Bool }

// The order of the feet in a fan, from the left. A loop has both of its feet in the same fan.
type Side = arriving | loop_start | loop_end | leaving

// One end of an arc, before it's been fanned out.
type Foot { arc: Size, is_start: Bool, landing: Landing, other_end: Place }

// An arc lands on a token's cell, or on the part of a bracket that has the label.
pub fn landing_of(anchor: Anchor, cells: [Cell], brackets: [Run]) -> Landing {
  match anchor {
    :token(at) => {
      Landing {
        line: cells[at].line,
        room: Stretch { left: cells[at].left, right: cells[at].right },
      }
    }
    :span(at) => {
      bracket = brackets[at]
      Landing {
        line: bracket.first_line + bracket.label_at,
        room: bracket.stretches[bracket.label_at],
      }
    }
  }
}

fn Landing.middle(self) -> Place { Place { line: @line, x: @room.middle() } }

pub fn place(relations: [Relation], cells: [Cell], brackets: [Run], foot_gap: Int) -> List<Feet> {
  claim result.size == relations.size
  claim every at, relation in relations { result[at].are_on_lines_of(relation, cells, brackets) }

  var arcs = List<Feet>(), feet = List<Foot>()
  for arc, relation in relations {
    from = landing_of(relation.from, cells, brackets)
    to = landing_of(relation.to, cells, brackets)
    is_backward = to.middle() < from.middle()
    (start, end) = if is_backward { (to, from) } else { (from, to) }
    arcs.push(Feet { start: start.middle(), end: end.middle(), is_backward })
    feet.push(Foot { arc, is_start: true, landing: start, other_end: end.middle() })
    feet.push(Foot { arc, is_start: false, landing: end, other_end: start.middle() })
  }

  feet.sort_by(foot => (foot.landing.middle(), foot.rank()))
  for fan in feet.chunks_by(foot => foot.landing.middle()) { fan_out(edit arcs, fan, foot_gap) }
  arcs.map(arc => arc.in_reading_order())
}

// The fans of two overlapping anchors can mingle, and so turn a short arc between them around.
fn Feet.in_reading_order(self) -> Feet {
  if @start <= @end {
    self
  } else {
    Feet { start: @end, end: @start, is_backward: not @is_backward }
  }
}

// On each side of a fan, the shortest arc is outermost, so that the longer ones pass over it. Of
// arcs between the same two spots, the first that was given is treated as the shortest.
fn Foot.rank(self) -> (Int, Int, Int, Int) {
  side: Side = if @other_end == @landing.middle() {
    if @is_start { :loop_start } else { :loop_end }
  } else {
    if @is_start { :leaving } else { :arriving }
  }

  (Int(side), -@other_end.line, -@other_end.x, if @is_start { -@arc } else { @arc })
}

// Moves the feet of one fan apart. They're closer than foot_gap if there's no room for that.
fn fan_out(edit arcs: [Feet], fan: [Foot], foot_gap: Int) {
  claim every at, before in old arcs {
    arcs[at].start.line == before.start.line
      and arcs[at].end.line == before.end.line
      and arcs[at].is_backward == before.is_backward
  }

  room = fan.map(foot => foot.landing.room.width()).min() else panic("a fan has a foot")
  width = min(room, fan.size * foot_gap)
  left = fan[0].landing.room.middle() - width / 2
  for at, foot in fan {
    // Each foot stands in the middle of an equal part of the width.
    x = left + Int(i128(2 * at + 1) * width / (2 * fan.size))
    if foot.is_start { arcs[foot.arc].start.x = x } else { arcs[foot.arc].end.x = x }
  }
}

pub spec fn Feet.are_on_lines_of(self, relation: Relation, cells: [Cell], brackets: [Run]) -> Bool {
  lands_on(if @is_backward { relation.to } else { relation.from }, @start.line, cells, brackets)
    and lands_on(if @is_backward { relation.from } else { relation.to }, @end.line, cells, brackets)
}

pub spec fn lands_on(anchor: Anchor, line: Int, cells: [Cell], brackets: [Run]) -> Bool {
  match anchor {
    :token(at) => cells.get(at) is some(cell) and cell.line == line
    :span(at) => brackets.get(at) is some(run) and run.first_line + run.label_at == line
  }
}
