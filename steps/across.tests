// Places an arc with a label of 100, from a word to a phrase that runs on to the next line. Making
// room pushes another of the phrase's words off the line, which pinches the arc again. Returns the
// distance between its legs.
fn width_after(tries: Size) -> Int {
  widths: List<Length> = [20, 60, 80, 30]
  tokens = widths.map(width => Extent { width, height: 20 })
  phrase = Span { first: 1, last: 3, label: Extent { width: 20, height: 10 } }
  relation = Relation { from: :token(0), to: :span(0), label: Extent { width: 100, height: 10 } }
  arc = place(tokens, [phrase], [relation], Joints(4, []), 180, Spacing {}, tries).arc_feet[0]
  expect arc.start.line == arc.end.line
  arc.end.x - arc.start.x
}

test "an arc that's pinched twice still gets just the room that it needs" {
  expect width_after(each(3, max_tries)) == 108
}

test "when the tries run out, the whole label fits between the anchors" {
  expect width_after(each(0..3)) == 10 + 100 + 30
}

test "when the tries run out, an arc across a forced break still gets no room" {
  tokens = List.filled(4, Extent { width: 40, height: 20 })
  relation = Relation { from: :token(0), to: :token(3), label: Extent { width: 300, height: 10 } }
  placed = place(tokens, [], [relation], Joints(4, [:line(2)]), 640, Spacing {}, tries: 0)
  expect placed.text.cells.map(cell => cell.left) == [0, 48, 0, 48]

  // That's so even if another arc in its passage is pinched.
  pinched = Relation { from: :token(0), to: :token(1), label: Extent { width: 50, height: 10 } }
  tight = Joints(4, [:tight_tie(1), :line(2)])
  beside = place(tokens, [], [relation, pinched], tight, 640, Spacing {}, tries: 0)
  expect beside.text.cells.map(cell => cell.left) == [0, 90, 0, 48]
}

test "when the tries run out, a tight gap is still only widened if there's no other" {
  tokens = List.filled(4, Extent { width: 40, height: 20 })
  label = Extent { width: 100, height: 10 }
  relations = [(0, 2), (2, 3)].map(((a, b)) => Relation { from: :token(a), to: :token(b), label })
  tight = Joints(4, [:tight_tie(1), :tight_tie(3)])
  placed = place(tokens, [], relations, tight, 640, Spacing {}, tries: 0)
  expect placed.text.cells.map(cell => cell.left) == [0, 41, 140, 280]
}

test "a comma stays by its word when another arc uses up the tries" {
  widths: List<Length> = [20, 60, 80, 30, 40, 5]
  tokens = widths.map(width => Extent { width, height: 20 })
  label = Extent { width: 20, height: 10 }
  relations = [
    Relation { from: :token(0), to: :span(0), label: Extent { width: 100, height: 10 } },
    Relation { from: :token(4), to: :token(5), label },
  ]

  phrase = Span { first: 1, last: 3, label }
  tight = Joints(6, [:tight_tie(5)])
  placed = place(tokens, [phrase], relations, tight, 180, Spacing {}, tries: each(1, 2))
  expect placed.arc_feet[0].end.x - placed.arc_feet[0].start.x == 10 + 100 + 30
  expect placed.text.cells[5].left == placed.text.cells[4].right + 1
}

test "a passage where an arc had to wait gets as many tries again" {
  widths: List<Length> = [20, 60, 80, 30, 36, 12]
  tokens = widths.map(width => Extent { width, height: 20 })
  relations = [
    Relation { from: :token(0), to: :span(0), label: Extent { width: 100, height: 10 } },
    Relation { from: :token(4), to: :token(5), label: Extent { width: 43, height: 10 } },
  ]

  phrase = Span { first: 1, last: 3, label: Extent { width: 20, height: 10 } }
  placed = place(tokens, [phrase], relations, Joints(6, [:tight_tie(5)]), 180, Spacing {}, tries: 2)
  expect placed.arc_feet.map(arc => arc.end.x - arc.start.x) == [108, 51]
}
