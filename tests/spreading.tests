import arctags { Mark, Relation, Span, lay_out }
import ./samples { arc, lefts, lines_of, link, tag, words }

fn expect_label_between_legs(arc: Mark) {
  expect arc.pieces.size == 1
  expect arc.pieces[0].left <= arc.label.left and arc.label.right <= arc.pieces[0].right
}

test "words aren't moved for a label that fits" {
  expect lefts(lay_out(words([20, 20, 20]), [tag(0, 1, 48), tag(2, 2, 20)], [], 500)) == [0, 28, 56]
}

test "a word is centered under a wider tag, and tags side by side share a level" {
  page = lay_out(words([10, 10]), [tag(0, 0, 40), tag(1, 1, 30)], [], 500)
  expect lefts(page) == [15, 58]
  expect page.brackets.map(bracket => bracket.label.left) == [0, 48]
  expect page.brackets.all(bracket => bracket.pieces[0].level == 0)
}

test "a phrase's words share the room that its label needs" {
  page = lay_out(words([10, 10, 10, 10]), [tag(0, 2, 77)], [], 500)
  expect lefts(page) == [5, 34, 62, 85]
  expect page.brackets[0].pieces[0].right == 77
}

test "room that's made for an inner tag counts toward an outer one" {
  expect lefts(lay_out(words([10, 10]), [tag(0, 1, 58), tag(0, 0, 40)], [], 500)) == [15, 48]
}

test "lines are broken after the words are spread" {
  expect lay_out(words([10, 10]), [tag(0, 0, 60), tag(1, 1, 60)], [], 100).lines.size == 2
}

test "an arc's words are moved apart until its label fits between its legs" {
  page = lay_out(words([10, 10, 10]), [], [link(1, 0, 50)], 500)
  expect lefts(page) == [0, 58, 76]
  expect (page.arcs[0].to.x, page.arcs[0].label.left) == (5, 9)
  expect (page.arcs[0].label.right, page.arcs[0].from.x) == (59, 63)
}

test "the gaps under an arc share the room, after the shorter arcs have had theirs" {
  expect lefts(lay_out(words([10, 10, 10, 10]), [], [link(0, 3, 76)], 500)) == [0, 28, 56, 84]
  expect lefts(lay_out(words([20, 20, 20]), [], [link(0, 2, 60), link(0, 1, 50)], 500))
    == [0, 62, 90]
}

test "an arc between spans widens only the gap between them" {
  relation = arc(:span(0), :span(1), 92)
  page = lay_out(words([10, 10, 10, 10]), [tag(0, 1, 5), tag(2, 3, 5)], [relation], 500)
  expect lefts(page) == [0, 18, 100, 118]
}

test "a short word takes no room for arcs that can't spread beyond it" {
  page = lay_out(words([4, 90]), [], List.filled(3, link(0, 1, 0)), 500)
  expect lefts(page) == [0, 12]
  expect page.arcs.map(arc => arc.from.x) == [3, 2, 0]

  labeled = lay_out(words([4, 4]), [], List.filled(3, link(0, 1, 50)), 500)
  expect lefts(labeled) == [0, 61]
  expect labeled.arcs[0].to.x - labeled.arcs[0].from.x == 58
}

test "a short word's tag gets room for the arcs that land on it" {
  relation = arc(:span(0), :token(1), 0)
  page = lay_out(words([4, 90]), [tag(0, 0, 4)], List.filled(3, relation), 500)
  expect lefts(page) == [10, 32]
  expect page.arcs.map(arc => arc.from.x) == [20, 12, 4]
}

test "a label fits between its legs when a phrase's arcs share its word's fan" {
  from_phrase = arc(:span(0), :token(3), 0)
  relations = [link(1, 0, 60), link(1, 2, 60), from_phrase, from_phrase, from_phrase]
  page = lay_out(words([40, 40, 40, 40]), [tag(0, 2, 20)], relations, 640)
  for arc in page.arcs[..2] { expect_label_between_legs(arc) }
}

test "an arc is given room before a bracket over the same words" {
  expect lefts(lay_out(words([10, 10]), [tag(0, 1, 68)], [link(0, 1, 50)], 500)) == [0, 58]
}

test "an arc between a phrase and a word gets just the room that it needs" {
  (phrase, word) = each((tag(0, 1, 5), 2), (tag(1, 2, 5), 0))
  relation = arc(:span(0), :token(word), 100)
  arc = lay_out(words([10, each(140, 141), 10]), [phrase], [relation], 500).arcs[0]
  expect (arc.to.x - arc.from.x).abs() == 108
}

test "all of a long phrase counts toward the room for its arc" {
  relation = arc(:span(0), :span(1), 100)
  spans = each([tag(0, 5, 5), tag(6, 6, 5)], [tag(0, 0, 5), tag(1, 6, 5)])
  arc = lay_out(words([20; 7]), spans, [relation], 500).arcs[0]
  expect arc.to.x - arc.from.x == 108
}

test "a phrase of short words gets room for the arcs that land on it" {
  relation = arc(:span(0), :token(2), 0)
  page = lay_out(words([2, 2, 90]), [tag(0, 1, 4)], List.filled(3, relation), 500)
  expect page.arcs.map(arc => arc.from.x) == [20, 12, 4]
}

test "words aren't spread for a phrase's arcs unless those pinch a label" {
  from_phrase = arc(:span(0), :token(2), 0)
  page = lay_out(words([40, 40, 40]), [tag(0, 1, 20)], [link(0, 1, 60), from_phrase], 640)
  expect lefts(page) == [0, 68, 116]
}

test "a label fits between its legs when its phrase runs on to the next line" {
  relation = arc(:token(0), :span(0), 100)
  page = lay_out(words([40, 60, 60, 40]), [tag(1, 3, 20)], [relation], each(180, 200))
  expect page.brackets[0].pieces.size == 2
  expect_label_between_legs(page.arcs[0])
}

test "a label fits between its legs when its phrase began on the line before" {
  relation = arc(:span(0), :span(1), 100)
  page = lay_out(words([150, 40, 60, 60, 40]), [tag(1, 3, 20), tag(4, 4, 20)], [relation], 200)
  expect page.brackets[0].label_piece == 1
  expect_label_between_legs(page.arcs[0])
}

test "a label fits between its legs when a word's arcs push its phrase's end in" {
  relation = arc(:span(0), :token(3), 120)
  relations = [relation] + List.filled(3, link(0, 1, 0))
  expect_label_between_legs(lay_out(words([40; 4]), [tag(0, 2, 20)], relations, 640).arcs[0])
}

test "a pinched label gets what it lacks, and no other gap is widened" {
  relation = arc(:span(0), :token(3), 120)
  relations = [relation, link(4, 5, 60)] + List.filled(3, link(0, 1, 0))
  page = lay_out(words([40; 6]), [tag(0, 2, 20)], relations, 640)
  expect page.arcs[0].to.x - page.arcs[0].from.x == 128
  expect lefts(page) == [0, 48, 96, 188, 236, 304]
}

fn over_two_arcs(width: arctags.Length) -> List<Relation> {
  [link(0, 1, 20), link(1, 2, 20), link(0, 2, width)]
}

test "words aren't spread for an arc whose legs are far enough out in their fans" {
  var relations = over_two_arcs(96)
  expect lefts(lay_out(words([40; 3]), [], relations, 640)) == [0, 48, 96]

  relations[2].keep_whole = true
  page = lay_out(words([40; 3]), [], relations, 136)
  expect lefts(page) == [0, 48, 96] and lines_of(page) == [(0, 2)]
}

test "an arc gets just the room that it lacks between its own legs" {
  page = lay_out(words([40; 3]), [], over_two_arcs(110), 640)
  expect lefts(page) == [0, 55, 110]
  expect (page.arcs[2].from.x, page.arcs[2].to.x) == (16, 134)
}

test "the outermost of several arcs between two words has the most room" {
  relations = List.filled(3, link(0, 1, 20)) + [link(0, 1, 120)]
  page = lay_out(words([100, 100]), [], relations, 640)
  expect lefts(page) == [0, 108]
  expect (page.arcs[3].from.x, page.arcs[3].to.x) == (38, 170)
}

test "words aren't spread for an arc whose leg a phrase's arc has moved out" {
  relations = [arc(:span(0), :token(3), 20), link(1, 4, 140)]
  page = lay_out(words([40; 5]), [tag(0, 2, 20)], relations, 640)
  expect lefts(page) == [0, 48, 96, 144, 192]
  expect page.arcs[1].to.x - page.arcs[1].from.x == 148
}

test "an arc's room is exact even if it takes its word out from under a phrase's middle" {
  // The phrase's arc moves one of these legs in, and the other out, but only until there's room.
  relation = each(link(0, 1, 60), link(1, 4, 150))
  relations = [relation, arc(:span(0), :token(3), 20)]
  arc = lay_out(words([40; 5]), [tag(0, 2, 20)], relations, 640).arcs[0]
  expect arc.to.x - arc.from.x == relation.label.width + 8
}

test "a longer arc counts the room of one whose leg a phrase's arcs have moved in" {
  relations = [arc(:span(0), :token(3), 120), link(0, 4, 240)] + List.filled(3, link(0, 1, 0))
  page = lay_out(words([40; 5]), [tag(0, 2, 20)], relations, 640)
  expect lefts(page) == [0, 48, 96, 188, 236]
}

test "a tag's room counts toward an arc of its own length" {
  spans: List<Span> =
    each([tag(1, 2, 150)], [tag(0, 1, 20), tag(1, 2, 150)], [tag(1, 2, 150), tag(0, 1, 80)])
  expect lefts(lay_out(words([30; 3]), spans, [link(0, 1, 50)], 640)) == [0, 58, 137]
}

test "a tag uses the room of an arc inside it" {
  bracket = lay_out(words([30, 30]), [tag(0, 1, 100)], [link(0, 1, 60)], 640).brackets[0]
  expect (bracket.from.x, bracket.to.x) == (0, 100)
}

test "an arc gets half a foot_gap on each side of its label, even if the label alone would fit" {
  (width, left): (arctags.Length, Int) = each((40, 48), (41, 49), (48, 56))
  expect lefts(lay_out(words([40, 40]), [], [link(0, 1, width, height: 12)], 640)) == [0, left]
}
