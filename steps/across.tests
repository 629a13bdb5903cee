import ../tests/samples { link, tag, words }

// Places an arc with a label of 100, from a word to a phrase that runs on to the next line. Making
// room pushes another of the phrase's words off the line, which pinches the arc again. Any further
// words are numbered from 4, and further arcs from 1.
fn place_cut_phrase(
  rounds: Size,
  more_words: [Length] = [],
  more_arcs: [Relation] = [],
  breaks: [Break] = [],
) -> Placed {
  tokens = words([20, 60, 80, 30]) + words(more_words)
  relations = [samples.arc(:token(0), :span(0), 100)] + more_arcs
  place(tokens, [tag(1, 3, 20)], relations, Joints(tokens.size, breaks), 180, Spacing {}, rounds)
}

// Returns the distance between the legs of the arc to the cut phrase.
fn width_after(rounds: Size) -> Int {
  arc = place_cut_phrase(rounds).arc_feet[0]
  expect arc.start.line == arc.end.line
  arc.end.x - arc.start.x
}

test "an arc that's pinched twice still gets just the room that it needs" {
  expect width_after(each(3, rounds_per_phase)) == 108
}

test "when the rounds run out, the whole label fits between the anchors" {
  expect width_after(each(0..3)) == 10 + 100 + 30
}

test "when the rounds run out, an arc across a forced break still gets no room" {
  tokens = words([40; 4])
  relation = link(0, 3, 300)
  placed = place(tokens, [], [relation], Joints(4, [:line(2)]), 640, Spacing {}, rounds: 0)
  expect placed.text.cells.map(cell => cell.left) == [0, 48, 0, 48]

  // That's so even if another arc in its passage is pinched.
  pinched = link(0, 1, 50)
  tight = Joints(4, [:tight_tie(1), :line(2)])
  beside = place(tokens, [], [relation, pinched], tight, 640, Spacing {}, rounds: 0)
  expect beside.text.cells.map(cell => cell.left) == [0, 90, 0, 48]
}

test "when the rounds run out, a tight gap is still only widened if there's no other" {
  tokens = words([40; 4])
  relations = [link(0, 2, 100), link(2, 3, 100)]
  tight = Joints(4, [:tight_tie(1), :tight_tie(3)])
  placed = place(tokens, [], relations, tight, 640, Spacing {}, rounds: 0)
  expect placed.text.cells.map(cell => cell.left) == [0, 41, 140, 280]
}

test "a comma stays by its word when another arc uses up the rounds" {
  placed = place_cut_phrase(each(1, 2), [40, 5], [link(4, 5, 20)], [:tight_tie(5)])
  expect placed.arc_feet[0].end.x - placed.arc_feet[0].start.x == 10 + 100 + 30
  expect placed.text.cells[5].left == placed.text.cells[4].right + 1
}

test "a passage where an arc had to wait gets as many rounds again" {
  placed = place_cut_phrase(2, [36, 12], [link(4, 5, 43)], [:tight_tie(5)])
  expect placed.arc_feet.map(arc => arc.end.x - arc.start.x) == [108, 51]
}
