// Arcs that end on a word with little room for them.

import arctags { Layout, Point, Rect, Relation, lay_out }
import ./samples { arc, lines_of, link, strokes, tag, words }

fn links(ends: [(Int, Int)]) -> List<Relation> { ends.map(((from, to)) => link(from, to, 30)) }

fn is_on_top(end: Point, box: Rect) -> Bool { end.y == box.top and box.left <= end.x <= box.right }

fn levels(page: Layout) -> List<Size> { page.arcs.map(arc => arc.pieces[0].level) }

test "two arcs meet on a narrow word, and still share a level" {
  page = lay_out(words([40, 6, 40]), [], links([(0, 1), (2, 1)]), 640)
  for arc in page.arcs { expect is_on_top(arc.to, page.tokens[1]) }
  expect page.arcs[0].to.x < page.arcs[1].to.x
  expect levels(page) == [0, 0]
}

test "six arcs leave a short word in order, each from its own place" {
  relations = links([(3, 0), (3, 1), (3, 2), (3, 4), (3, 5), (3, 6)])
  page = lay_out(words([40, 40, 40, 12, 40, 40, 40]), [], relations, 640)
  for arc in page.arcs {
    expect is_on_top(arc.from, page.tokens[3])
    expect min(arc.from.x, arc.to.x) <= arc.label.left
    expect arc.label.right <= max(arc.from.x, arc.to.x)
  }

  xs = page.arcs.map(arc => arc.from.x)
  expect xs[2] < xs[1] < xs[0] < xs[5] < xs[4] < xs[3]
  expect levels(page) == [2, 1, 0, 0, 1, 2]
}

test "under a wide tag, arcs to the word end on the word and arcs to the tag on the tag" {
  span = tag(1, 1, 60)
  onto_span = [arc(:token(0), :span(0), 30), arc(:token(2), :span(0), 30)]
  page = lay_out(words([40, 6, 40]), [span], links([(0, 1), (2, 1)]) + onto_span, 640)
  for arc in page.arcs[..2] { expect is_on_top(arc.to, page.tokens[1]) }
  for arc in page.arcs[2..] { expect is_on_top(arc.to, page.brackets[0].label) }
}

test "two loops are nested on a narrow word" {
  page = lay_out(words([17]), [], links([(0, 0), (0, 0)]), 640)
  for arc in page.arcs {
    expect is_on_top(arc.from, page.tokens[0]) and is_on_top(arc.to, page.tokens[0])
  }

  (inner, outer) = (page.arcs[0], page.arcs[1])
  expect outer.from.x < inner.from.x < inner.to.x < outer.to.x
  expect levels(page) == [0, 1]
}

test "arcs that meet on a word with no width take different levels" {
  page = lay_out(words([40, 0, 40]), [], links([(0, 1), (2, 1)]), 640)
  for arc in page.arcs { expect is_on_top(arc.to, page.tokens[1]) }
  expect levels(page) == [0, 1]
}

test "on a word with room, even if only just, ends are a foot_gap apart around its middle" {
  page = lay_out(words([40, each(40, 8), 40]), [], links([(0, 1), (2, 1)]), 640)
  middle = (page.tokens[1].left + page.tokens[1].right) / 2
  expect page.arcs.map(arc => arc.to.x) == [middle - 4, middle + 4]
}

test "a narrow word crowds the ends on its tag only if an arc ends on the word itself" {
  (tokens, spans) = (words([2, 40]), [tag(0, 0, 60, height: 12)])
  var relations = List.filled(2, arc(:token(1), :span(0), 20, height: 12))
  expect lay_out(tokens, spans, relations, 640).arcs.map(mark => mark.to.x) == [34, 26]

  relations.push(link(1, 0, 20, height: 12))
  expect lay_out(tokens, spans, relations, 640).arcs.map(mark => mark.to.x) == [30, 30, 29]
}

test "a cut arc resumes as just a leg if it ends on the corner of a line's first word" {
  relations = [link(0, 1, 20, height: 12), link(1, 2, 20, height: 12)]
  page = lay_out(words([90, 8, 40]), [], relations, 100)
  expect lines_of(page) == [(0, 0), (1, 2)]
  expect strokes(page.arcs[0]) == [(45, 100), (0, 0)]
  expect (page.arcs[0].label_piece, page.arcs[0].label.left) == (0, 62)
}
