// Decides where each arc lands.
//
// The arcs that land on one spot fan out from it, in an order that keeps them from crossing each
// other there. So two arcs that only meet at a word don't share any horizontal space.

part proofs/feet

import ../arctags { Anchor, Extent, Gap, Length, Relation }
import ../rules { End }
import ./runs { Place, Run, Stretch }
import ./wrap { Cell }

// What arcs can land on: the tokens in their cells, and the spans' brackets.
pub data Ground { tokens: [Extent], cells: [Cell], brackets: [Run] }

// The part of a line that an anchor offers to arcs, and the spot that they fan out from.
type Landing { middle: Place, room: Stretch, is_token: Bool }
  where room.left <= middle.x <= room.right

// An arc's feet, in reading order.
pub data Feet { start: Place, end: Place, is_backward: Bool }

// The order of the feet in a fan, from the left. A loop has both of its feet in the same fan.
type Side = arriving | loop_start | loop_end | leaving

// One end of an arc, before it's been fanned out.
type Foot { arc: Size, is_start: Bool, landing: Landing, other_end: Place }

// Arcs that go from middle to middle, and their feet: each one's `from`, and then its `to`.
type Aimed { arcs: List<Feet>, feet: List<Foot> }

// An arc lands on a token's own box, or on the part of a bracket that has the label.
fn Ground.landing_of(self, anchor: Anchor) -> Landing {
  proved require @is_sound(), rules.is_given(anchor, @cells.size, @brackets.size)
  claim @has_landing(anchor, result)

  match anchor {
    :token(at) => {
      cell = @cells[at]
      left = cell.left_of(@tokens[at])
      Landing {
        // The token's own middle may round differently, and it has to share a fan with its tags.
        middle: Place { line: cell.line, x: (cell.left + cell.right) / 2 },
        room: Stretch { left, right: left + @tokens[at].width },
        is_token: true,
      }
    }
    :span(at) => {
      bracket = @brackets[at]
      room = bracket.stretches[bracket.label_at]
      middle = Place { line: bracket.first_line + bracket.label_at, x: room.middle() }
      Landing { middle, room, is_token: false }
    }
  }
}

pub fn place(relations: [Relation], ground: Ground, foot_gap: Gap) -> List<Feet> {
  proved require ground.is_sound(), ground.has_anchors_of(relations)
  claim result.size == relations.size
  claim every at, relation in relations { result[at].are_on(relation, ground) }
  claim every pair in result { pair.start <= pair.end }
  claim are_near_middles(result, relations, ground, foot_gap)
  claim are_fanned_out(result, relations, ground, foot_gap)
  claim are_in_rank_order(result, relations, ground)

  aimed = aim(relations, ground)
  spec feet = aimed.feet
  fanned = fan_out(take aimed.arcs, take aimed.feet, foot_gap)
  prove every at, relation in relations {
    feet[2 * at].is_end_of(relation, true, fanned[at], ground)
      and feet[2 * at + 1].is_end_of(relation, false, fanned[at], ground)
      and fanned[at].are_on(relation, ground)
  }

  proof ends_follow_feet(fanned, feet, relations, ground, foot_gap)
  fanned.map(arc => arc.in_reading_order())
}

// Returns how much narrower an arc is than if it went from middle to middle. That's negative if its
// feet are on the outer sides of their fans.
pub fn Ground.inset(self, relation: Relation, arc: Feet) -> Int {
  proved require @is_sound(), @has_anchors_of([relation])
  claim result.abs() <= 2 * arctags.max_length

  (from, to) = (@landing_of(relation.from).middle, @landing_of(relation.to).middle)
  (start, end) = if arc.is_backward { (to, from) } else { (from, to) }
  (arc.start.x - start.x) + (end.x - arc.end.x)
}

fn aim(relations: [Relation], ground: Ground) -> Aimed {
  proved require ground.is_sound(), ground.has_anchors_of(relations)
  claim are_feet_of(result.feet, result.arcs, relations, ground)
  claim every middle: Place {
    fan_size(result.feet, middle) == ground.ends_at(middle.pair(), relations)
  }

  var aimed = Aimed { arcs: [], feet: [] }
  for arc, relation in relations {
    invariant every middle: Place {
      fan_size(aimed.feet, middle) == ground.ends_at(middle.pair(), relations[..arc])
    }

    from = ground.landing_of(relation.from)
    to = ground.landing_of(relation.to)
    is_backward = to.middle < from.middle
    (start, end) = if is_backward { (to, from) } else { (from, to) }
    aimed.arcs.push(Feet { start: start.middle, end: end.middle, is_backward })
    aimed.feet.push(Foot { arc, is_start: not is_backward, landing: from, other_end: to.middle })
    aimed.feet.push(Foot { arc, is_start: is_backward, landing: to, other_end: from.middle })
  }

  aimed
}

// The fans of two overlapping anchors can mingle, and so turn a short arc between them around.
fn Feet.in_reading_order(self) -> Feet {
  claim every is_from: Bool { result.foot(is_from) == @foot(is_from) }

  if @start <= @end {
    self
  } else {
    Feet { start: @end, end: @start, is_backward: not @is_backward }
  }
}

// On each side of a fan, the shortest arc is outermost, so that the longer ones pass over it. Of
// arcs between the same two spots, the first that was given is treated as the shortest.
fn Foot.rank(self) -> (Int, Int, Int, Int) {
  side: Side = if @other_end == @landing.middle {
    if @is_start { :loop_start } else { :loop_end }
  } else {
    if @is_start { :leaving } else { :arriving }
  }

  (Int(side), -@other_end.line, -@other_end.x, if @is_start { -@arc } else { @arc })
}

// Returns the arcs with each foot moved to its own spot.
fn fan_out(take arcs: List<Feet>, take feet: List<Foot>, foot_gap: Gap) -> List<Feet> {
  proved require are_distinct(feet), tokens_are_narrowest(feet)
  proved require every foot in feet { foot.arc < arcs.size }
  claim only_moved_sideways(old arcs, result)
  claim every foot in old feet { foot.may_stand_at(foot.x_in(result), old feet, foot_gap) }
  claim are_spaced_in(result, old feet, foot_gap)

  sort_into_fans(edit feet)
  prove are_distinct(feet)
  prove every middle: Place { fan_size(feet, middle) == fan_size(old feet, middle) }
  xs = spots(feet, foot_gap)
  for at, foot in feet {
    invariant every done in 0..at { feet[done].x_in(arcs) == xs[done] }

    if foot.is_start { arcs[foot.arc].start.x = xs[at] } else { arcs[foot.arc].end.x = xs[at] }
  }

  arcs
}

// Sorts the feet by their middles, and each fan by rank. On a book, that's much faster in two
// steps.
fn sort_into_fans(edit feet: [Foot]) {
  claim is_permutation(feet, old feet) and are_sorted_into_fans(feet)

  feet.sort_by_int(foot => foot.fan_key())
  var start = 0
  for at in 0..feet.size {
    invariant start <= at and is_permutation(feet, old feet) and are_sorted_into_fans(feet[..start])
    invariant every i, foot in feet {
      every earlier in 0..i {
        feet[earlier].fan_key() < foot.fan_key()
          or (feet[earlier].fan_key() == foot.fan_key() and not (earlier < start <= i))
      }
    }

    if at + 1 < feet.size and feet[at + 1].fan_key() == feet[at].fan_key() { continue }
    feet[start..at + 1].sort_by(foot => (foot.landing.middle, foot.rank()))
    start = at + 1
  }
}

// No x is more than max_length, so with this many keys, a line's all come before the next line's.
const keys_per_line = arctags.max_length + 1

// This many lines have keys that are less than the largest Int.
const max_keyed_lines = Int.max_value() / keys_per_line

// Returns a number that grows with the foot's middle. Past max_keyed_lines, the fans all share
// one, and are told apart by the second step of the sort.
fn Foot.fan_key(self) -> Int {
  middle = @landing.middle
  if middle.line < max_keyed_lines {
    middle.line * keys_per_line + middle.x
  } else {
    Int.max_value()
  }
}

// Returns the x of each of the sorted feet. Those with the same middle are a fan, which spreads out
// within the room that all of their anchors offer.
fn spots(feet: [Foot], foot_gap: Gap) -> List<Length> {
  proved require are_sorted_by_middle(feet), tokens_are_narrowest(feet)
  claim result.size == feet.size and are_spots(result, feet, foot_gap)

  var xs = List<Length>()
  while xs.size < feet.size {
    decreases feet.size - xs.size

    add_fan(edit xs, feet, foot_gap)
  }

  xs
}

// Adds the spots of the first fan that has none yet.
fn add_fan(edit xs: List<Length>, feet: [Foot], foot_gap: Gap) {
  require xs.size < feet.size
  proved require are_sorted_by_middle(feet), tokens_are_narrowest(feet)
  proved require are_spots(xs, feet, foot_gap), is_between_fans(feet, xs.size)
  claim xs.size > old xs.size
  claim are_spots(xs, feet, foot_gap) and is_between_fans(feet, xs.size)

  start = xs.size
  count = size_of_fan(feet, start)
  landing = shared_landing(feet[start..start + count])

  // A token's room is the narrowest in its fan, so its ends get all of it.
  prove every at in start..start + count {
    if feet[at].landing.is_token { feet[at].landing == landing }
  }

  for at in 0..count {
    invariant xs.size == start + at and are_spots(xs, feet, foot_gap)

    // The step below compares the new spot with the fan's earlier ones by their formula.
    invariant every done in start..xs.size {
      xs[done] == landing.exact_spot(done - start, count, foot_gap)
    }

    prove every done in start..xs.size {
      landing.exact_spot(at, count, foot_gap) - xs[done] >= landing.least_step(count, foot_gap)
    } by {
      spots_are_spaced(landing, done - start, at, count, foot_gap)
    }

    xs.push(landing.spot(at, count, foot_gap))
  }
}

// Returns the number of feet in the fan that begins at `start`.
fn size_of_fan(feet: [Foot], start: Size) -> Size {
  require start < feet.size
  proved require are_sorted_by_middle(feet), is_between_fans(feet, start)
  claim start < start + result <= feet.size and is_between_fans(feet, start + result)
  claim every at, foot in feet {
    (foot.landing.middle == feet[start].landing.middle) == (start <= at < start + result)
  }

  claim result == fan_size(feet, feet[start].landing.middle)

  middle = feet[start].landing.middle
  var end = start + 1
  while end < feet.size and feet[end].landing.middle == middle { end += 1 }
  end - start
}

// Returns what the landings of a fan's feet have in common.
fn shared_landing(fan: [Foot]) -> Landing {
  require fan.size > 0
  proved require every foot in fan { foot.landing.middle == fan[0].landing.middle }
  claim every foot in fan {
    foot.landing.room.left <= result.room.left and result.room.right <= foot.landing.room.right
  }

  claim any foot in fan { foot.landing.room.left == result.room.left }
  claim any foot in fan { foot.landing.room.right == result.room.right }
  claim result.middle == fan[0].landing.middle
  claim result.is_token == any foot in fan { foot.landing.is_token }

  var room = fan[0].landing.room
  for foot in fan {
    other = foot.landing.room
    room = Stretch { left: max(room.left, other.left), right: min(room.right, other.right) }
  }

  Landing { middle: fan[0].landing.middle, room, is_token: fan.any(foot => foot.landing.is_token) }
}

// Returns the x of one of `count` feet. They're closer than foot_gap if there's no room for that.
fn Landing.spot(self, at: Size, count: Size, foot_gap: Gap) -> Length {
  require at < count
  claim @room.has(result) and result == @exact_spot(at, count, foot_gap)
  claim if @is_centered_token() { 2 * (result - @middle.x).abs() <= count * foot_gap }

  // Feet may stand on a token's corners, but they keep back from a bracket's ends.
  margins = if @is_token { 0 } else { foot_gap }
  if i128(count - 1) * foot_gap + margins <= @room.width() {
    width = (count - 1) * foot_gap

    // The middle was rounded, so a fan that only just fits may have to move over by one.
    left = (@middle.x - width.ceil_div(2)).clamp(@room.left, @room.right - width)
    left + at * foot_gap
  } else {
    // Each foot stands in the middle of an equal part of the room.
    @room.left + Int(i128(2 * at + 1) * @room.width() / (2 * count))
  }
}
