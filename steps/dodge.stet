// Slides labels along their pieces, out of the way of legs that would pass through them.
//
// A label stays at its height and within its piece, so it can't run into another label.

part proofs/dodge

import ../arctags { Length, Mark, Piece, Point, Rect, Relation }

// A vertical stroke of an arc.
type Leg { x: Length, top: Int, bottom: Int }

// Moves each label that it can to at least `margin` from every leg.
pub fn move_labels(
  edit brackets: [Mark],
  edit arcs: [Mark],
  relations: [Relation],
  line_count: Size,
  margin: Length,
) {
  proved require every mark in brackets { is_on_page(mark, line_count) }
  proved require every mark in arcs { is_on_page(mark, line_count) }
  proved require every relation in relations {
    (if relation.from is :span(from) { 0 <= from < brackets.size })
      and (if relation.to is :span(to) { 0 <= to < brackets.size })
  }

  claim only_labels_slid(old brackets, brackets) and only_labels_slid(old arcs, arcs)
  claim every at, before in old brackets {
    every relation in relations {
      if names_span(relation, at) { brackets[at].label == before.label }
    }
  }

  legs = legs_by_line(arcs, line_count)
  for edit arc in arcs { move_label(edit arc, legs, margin) }

  // A label that arcs land on has to stay under their feet.
  var is_landed_on = List.filled(brackets.size, false)
  for done, relation in relations {
    invariant every i, is_set in is_landed_on {
      every earlier in relations[..done] {
        if names_span(earlier, i) { is_set }
      }
    }

    if relation.from is :span(at) { is_landed_on[at] = true }
    if relation.to is :span(at) { is_landed_on[at] = true }
  }

  for at in 0..brackets.size {
    if not is_landed_on[at] { move_label(edit brackets[at], legs, margin) }
  }
}

// Returns each line's legs, from left to right.
fn legs_by_line(arcs: [Mark], line_count: Size) -> List<List<Leg>> {
  proved require every arc in arcs { is_on_page(arc, line_count) }
  claim result.size == line_count

  var lines = List.filled(line_count, List<Leg>())
  for arc in arcs {
    (start, end) = if arc.is_backward { (arc.to, arc.from) } else { (arc.from, arc.to) }
    add_leg(edit lines, start, arc.pieces[0])
    add_leg(edit lines, end, arc.pieces[arc.pieces.size - 1])
  }

  for edit legs in lines { legs.sort_by_int(leg => leg.x) }
  lines
}

fn add_leg(edit lines: [List<Leg>], foot: Point, piece: Piece) {
  require piece.line < lines.size, 0 <= foot.x <= arctags.max_length

  lines[piece.line].push(Leg { x: foot.x, top: piece.y, bottom: foot.y })
}

// Moves a mark's label to the nearest spot that's at least `margin` from each leg, if there is one.
fn move_label(edit mark: Mark, lines: [List<Leg>], margin: Length) {
  proved require is_on_page(mark, lines.size)
  claim only_label_slid(old mark, mark)

  piece = mark.pieces[mark.label_piece]
  label = mark.label
  if label.left < piece.left or piece.right < label.right { return }

  to_left = shift_left(label, lines[piece.line], margin, room: label.left - piece.left)
  to_right = shift_right(label, lines[piece.line], margin, room: piece.right - label.right)
  shift = match (to_left, to_right) {
    (some(left), some(right)) => if left <= right { -left } else { right }
    (some(left), none) => -left
    (none, some(right)) => right
    (none, none) => 0
  }

  mark.label.left += shift
  mark.label.right += shift
}

// Returns the least that a label can move to the left to be clear, or none if that's over `room`.
fn shift_left(label: Rect, legs: [Leg], margin: Length, room: Length) -> Int? {
  require 0 <= label.left <= label.right <= arctags.max_length
  claim if result is some(shift) { 0 <= shift <= room }

  var shift = 0
  for leg in reverse legs[..legs.partition_point(leg => leg.x < label.right + margin)] {
    if leg.x <= label.left - shift - margin { break }
    if leg.passes_height_of(label) { shift = max(shift, label.right + margin - leg.x) }
    if shift > room { return none }
  }

  shift
}

fn shift_right(label: Rect, legs: [Leg], margin: Length, room: Length) -> Int? {
  require 0 <= label.left <= label.right <= arctags.max_length
  claim if result is some(shift) { 0 <= shift <= room }

  var shift = 0
  for leg in legs[legs.partition_point(leg => leg.x <= label.left - margin)..] {
    if leg.x >= label.right + shift + margin { break }
    if leg.passes_height_of(label) { shift = max(shift, leg.x + margin - label.left) }
    if shift > room { return none }
  }

  shift
}

fn Leg.passes_height_of(self, label: Rect) -> Bool { @top < label.bottom and label.top < @bottom }
