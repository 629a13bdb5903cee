import arctags { Break, Relation, Spacing, lay_out }
import ./samples { arc, lefts, lines_of, link, strokes, tag, words }

test "a tight tie has the tight gap before it, even if that's the larger one" {
  tokens = words([40, 5, 40])
  breaks: List<Break> = [:tight_tie(1)]
  expect lefts(lay_out(tokens, [], [], 640, breaks: breaks)) == [0, 41, 54]
  expect lefts(lay_out(tokens, [], [], 640, Spacing { tight_gap: 3 }, breaks)) == [0, 43, 56]
  expect lefts(lay_out(tokens, [], [], 640, Spacing { tight_gap: 20 }, breaks)) == [0, 60, 73]
}

test "a tightly tied token fits by its tight gap, or else takes its word to the next line" {
  fitting = lay_out(words([60, 60, 60, 3]), [], [], 200, breaks: [:tight_tie(3)])
  expect lines_of(fitting) == [(0, 3)] and fitting.tokens[3].left == 197

  moved = lay_out(words([60, 60, 60, 4]), [], [], 200, breaks: [:tight_tie(3)])
  expect lines_of(moved) == [(0, 1), (2, 3)] and moved.tokens[3].left == 61
}

test "the tight gap comes after a tag's room" {
  span = tag(0, 0, 50)
  page = lay_out(words([30, 5]), [span], [], 640, breaks: [:tight_tie(1)])
  expect (page.brackets[0].from.x, page.brackets[0].to.x) == (0, 50)
  expect lefts(page) == [10, 51]
}

test "tight ties are weighed before plain ones, and in reading order" {
  tokens = words([40, 80, 80, 80, 40])
  expect lines_of(lay_out(tokens, [], [], 200, breaks: [:tie(2), :tight_tie(3)]))
    == [(0, 1), (2, 3), (4, 4)]
  expect lines_of(lay_out(tokens, [], [], 200, breaks: [:tight_tie(3), :tight_tie(2)]))
    == [(0, 0), (1, 2), (3, 4)]
}

test "a tight tie beats a plain one but not a forced break, and has to name a token" {
  forced: Break = each(:line(2), :paragraph(2))
  given: List<Break> = [:tight_tie(0), :tight_tie(1), :tie(1), forced, :tight_tie(2)]
  page = lay_out(words([40; 4]), [], [], 640, breaks: each(given, given.reversed()))
  expect lines_of(page) == [(0, 1), (2, 3)]
  expect lefts(page) == [0, 41, 0, 48]

  stray = Break.tight_tie(each(4, -1))
  expect lay_out(words([40; 4]), [], [], 640, breaks: given + [stray]) fails :bad_break(5)
}

test "a comma under an arc stays by its word, unless its tie is a plain one" {
  (tokens, relations) = (words([40, 5, 40]), [link(0, 2, 100)])
  page = lay_out(tokens, [], relations, 640, breaks: [:tight_tie(1)])
  expect lefts(page) == [0, 41, 108]
  expect (page.arcs[0].from.x, page.arcs[0].to.x) == (20, 128)
  expect lefts(lay_out(tokens, [], relations, 640, breaks: [:tie(1)])) == [0, 72, 108]
}

test "the ordinary gaps under an arc share its room evenly" {
  tokens = words([40, 5, 20, 5, 40])
  breaks: List<Break> = [:tight_tie(1), :tight_tie(3)]
  expect lefts(lay_out(tokens, [], [link(0, 4, 100)], 640, breaks: breaks)) == [0, 41, 64, 85, 108]
  expect lefts(lay_out(tokens, [], [link(4, 0, 101)], 640, breaks: breaks)) == [0, 41, 65, 86, 109]
}

test "a pinched label gets what it lacks from the ordinary gaps" {
  relations = [arc(:span(0), :token(4), 120)] + List.filled(3, link(0, 1, 0))
  tokens = words([40, 40, 40, 5, 40])
  page = lay_out(tokens, [tag(0, 2, 20)], relations, 640, breaks: [:tight_tie(3)])
  expect lefts(page) == [0, 48, 96, 137, 188]
  expect page.arcs[0].to.x - page.arcs[0].from.x == 128
}

test "tight gaps are widened for a label that has no others between its anchors" {
  one = lay_out(words([40, 5, 40]), [], [link(0, 1, 100)], 640, breaks: [:tight_tie(1)])
  expect lefts(one) == [0, 126, 139]
  expect (one.arcs[0].from.x, one.arcs[0].to.x) == (20, 128)

  breaks: List<Break> = [:tight_tie(1), :tight_tie(2), :tight_tie(3)]
  expect lefts(lay_out(words([40, 5, 5, 5]), [], [link(2, 0, 100)], 640, breaks: breaks))
    == [0, 81, 126, 132]
}

test "no tight gap is widened for a label that fits as it is" {
  tokens = words([40, 5])
  breaks: List<Break> = [:tight_tie(1)]
  expect lefts(lay_out(tokens, [], [link(0, 1, 23)], 640, breaks: breaks)) == [0, 41]
  expect lefts(lay_out(tokens, [], [link(0, 1, 24)], 640, breaks: breaks)) == [0, 50]

  // The tag's room is enough for the arc too.
  spans = [tag(0, 1, 146)]
  expect lefts(lay_out(tokens, spans, [link(0, 1, 70)], 640, breaks: breaks))
    == lefts(lay_out(tokens, spans, [], 640, breaks: breaks))
}

test "no tight gap is widened for a label that fits once a shorter arc has had its room" {
  given: List<Relation> = [link(0, 1, 64), arc(:span(0), :token(2), 71)]
  relations = each(given, given.reversed())
  breaks: List<Break> = [:tight_tie(1), :tight_tie(2)]
  page = lay_out(words([24, 48, 48]), [tag(0, 1, 36)], relations, each(640, 160), breaks: breaks)
  expect lines_of(page) == [(0, 2)]
  expect lefts(page) == [0, 60, 109]
}

test "no tight gap is widened for a label that fits once another arc has moved the line breaks" {
  (tokens, spans) = (words([80, 60, 80, 20, 20, 80, 5]), [tag(4, 5, 20), tag(1, 3, 20)])
  relations = [arc(:span(0), :token(6), 50), arc(:token(0), :span(1), 120)]
  page = lay_out(tokens, spans, relations, 180, breaks: [:tight_tie(6)])
  expect lines_of(page) == [(0, 0), (1, 3), (4, 6)]
  expect page.tokens[6].left == 109
}

test "a full stop moves for the label of an arc from its own word" {
  relations = [link(0, 1, 43)]
  expect lefts(lay_out(words([36, 12]), [], relations, 640, breaks: [:tight_tie(1)])) == [0, 63]
}

test "a tight tie is denied if its arc's label makes its group too wide" {
  (tokens, relations) = (words([40, 5]), [link(0, 1, 100)])
  expect lines_of(lay_out(tokens, [], relations, 131, breaks: [:tight_tie(1)])) == [(0, 1)]
  expect lines_of(lay_out(tokens, [], relations, 130, breaks: [:tight_tie(1)])) == [(0, 0), (1, 1)]
}

test "a longer arc keeps its room when a tight gap under it is then widened" {
  relations = [link(0, 1, 43, height: 12), link(0, 2, 77, height: 12)]
  page = lay_out(words([36, 12, 40]), [], relations, 640, breaks: [:tight_tie(1)])
  expect lefts(page) == [0, 67, 109]
  expect page.arcs.map(mark => (mark.from.x, mark.to.x)) == [(22, 73), (14, 129)]
}

test "a tight gap that was widened for an arc stays wide when the arc is then cut" {
  breaks: List<Break> = [:tight_tie(1), :tight_tie(2)]
  page = lay_out(words([40, 5, 5]), [], [link(0, 2, 100, height: 12)], 120, breaks: breaks)
  expect lines_of(page) == [(0, 1), (2, 2)] and page.tokens[1].left == 81
  expect strokes(page.arcs[0]) == [(20, 120), (0, 2)]
}

test "a wide tag moves a comma that's inside it" {
  page = lay_out(words([30, 5]), [tag(0, 1, 90, height: 12)], [], 640, breaks: [:tight_tie(1)])
  expect strokes(page.brackets[0]) == [(0, 90)]
  expect lefts(page) == [13, 71]
}

test "enough arcs to a word's tag widen its bracket, and move its comma" {
  (tokens, spans) = (words([30, 5, 40, 40, 40, 40]), [tag(0, 0, 20, height: 12)])
  relations = [2, 3, 4, 5].map(from => arc(:token(from), :span(0), 20, height: 12))
  three = lay_out(tokens, spans, relations[..3], 640, breaks: [:tight_tie(1)])
  expect strokes(three.brackets[0]) == [(0, 30)] and lefts(three)[..2] == [0, 31]

  four = lay_out(tokens, spans, relations, 640, breaks: [:tight_tie(1)])
  expect strokes(four.brackets[0]) == [(0, 32)] and lefts(four)[..2] == [1, 33]
}
