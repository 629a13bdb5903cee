// Gives room to the arcs that are too narrow for their labels once the lines are broken.

part proofs/pinches

import ../arctags { Anchor, Gap, Relation, Span }
import ../rules
import ./feet { Feet }
import ./joints { Joints }
import ./phrases { Phrase }
import ./room { Distance }
import ./runs { Place }
import ./wrap { Cell, Column, Wrapped }

// An uncut arc that's narrower than its label, and whether all of the gaps between its anchors are
// tight. The distance is between the parts of the anchors that are on the arc's line, while the
// reach is the number of gaps from the start of one whole anchor to the end of the other.
pub data Pinch { distance: Distance, is_all_tight: Bool, reach: Size }

// The pinches whose turn it is, and the passage of each one that has to wait.
pub data Turns { due: List<Pinch>, waiting_passages: List<Size> }

// Each pinch needs the distance that would leave half a foot_gap on each side of its label.
pub fn find(
  text: Wrapped,
  arc_feet: [Feet],
  spans: [Span],
  relations: [Relation],
  joints: Joints,
  foot_gap: Gap,
) -> List<Pinch> {
  require arc_feet.size == relations.size, joints.by_token.size == text.cells.size
  proved require phrases.are_given(text.cells.size, spans, relations)
  proved require every at, relation in relations {
    is_on_lines_of(arc_feet[at].foot(true), relation.from, spans, text.cells)
      and is_on_lines_of(arc_feet[at].foot(false), relation.to, spans, text.cells)
  }

  claim result.is_empty() == have_room_for_labels(arc_feet, relations, spans)
  claim every pinch in result {
    pinch.distance.right.last < text.cells.size
      and pinch.is_all_tight == pinch.distance.is_all_tight(joints.by_token)
      and any relation in relations { pinch.is_of(relation, spans) }
  }

  claim every at, relation in relations {
    has_room_for_label(arc_feet[at], relation, spans)
      or any pinch in result { pinch.is_of(relation, spans) }
  }

  var pinched = List<Pinch>()
  for at, relation in relations {
    (start, end) = (arc_feet[at].start, arc_feet[at].end)
    overhang = relation.label.width - (end.x - start.x)
    if start.line != end.line or overhang <= 0 { continue }
    (earlier, later) = phrases.anchors_apart(relation, spans) else continue

    // The arc lands on the parts of its anchors that are on its own line.
    row = text.rows[start.line]
    left = Phrase { first: max(earlier.first, row.first), last: earlier.last }
    right = Phrase { first: later.first, last: min(later.last, row.last) }
    width = middle_of(right, text) - middle_of(left, text) + overhang + foot_gap
    between = joints.by_token[left.last + 1..right.first + 1]
    pinched.push(Pinch {
      distance: Distance { left, right, width },
      is_all_tight: between.all(joint => joint.is_tight()),
      reach: later.last - earlier.first,
    })
  }

  pinched
}

// A pinch is due if it has its passage's earliest turn. The rest wait until the lines have been
// broken again, since their labels may fit then.
pub fn take_turns(pinched: [Pinch], joints: Joints) -> Turns {
  claim every pinch in result.due { pinched.has(pinch) }

  var earliest_turns = Map<Size, Size>()
  for pinch in pinched {
    edit earliest = earliest_turns.get_or_insert(pinch.passage(joints), pinch.turn())
    earliest = min(earliest, pinch.turn())
  }

  var due = List<Pinch>(), waiting_passages = List<Size>()
  for pinch in pinched {
    passage = pinch.passage(joints)
    if earliest_turns.get(passage) == pinch.turn() {
      due.push(pinch)
    } else {
      waiting_passages.push(passage)
    }
  }

  Turns { due, waiting_passages }
}

// Gives each pinched arc what it still lacks after those before it, whose room may move its
// anchors.
pub fn relieve(edit columns: [Column], pinched: [Pinch], joints: Joints) {
  require joints.by_token.size == columns.size
  proved require every pinch in pinched { pinch.distance.right.last < columns.size }
  claim room.only_gaps_grew(old columns, columns)
  claim room.no_phrase_shrank(old columns, columns) by { room.phrases_grow(old columns, columns) }

  claim every at, joint in joints.by_token {
    columns[at].gap_before == (old columns)[at].gap_before or any pinch in pinched {
      pinch.distance.has_gap(at)
        and if joint is :tight_tie { pinch.distance.is_all_tight(joints.by_token) }
    }
  }

  for pinch in pinched.sorted_by(each => (each.turn(), each.reach)) {
    room.move_apart(edit columns, pinch.distance, joints.by_token, may_widen_tight: true)
  }
}

pub fn Pinch.passage(self, joints: Joints) -> Size { joints.passage_of(@distance.left.last) }

// Arcs with an ordinary gap go first, and then the others, from the shortest.
fn Pinch.turn(self) -> Size {
  if @is_all_tight { @reach } else { 0 }
}

fn middle_of(phrase: Phrase, text: Wrapped) -> Int {
  require phrase.last < text.cells.size

  (text.cells[phrase.first].left + text.cells[phrase.last].right) / 2
}
