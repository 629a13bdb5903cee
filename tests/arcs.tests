import arctags { Anchor, Mark, Point, Rect, Relation, lay_out }
import ./samples { arc, link, tag, words }

fn corners(arc: Mark) -> List<List<(Int, Int)>> {
  arc.paths().map(path => path.map(point => (point.x, point.y)))
}

test "an arc goes from the top of one word to the top of another" {
  page = lay_out(words([40, 40]), [], [link(0, 1, 20)], 200)
  expect corners(page.arcs[0]) == [[(20, 20), (20, 10), (68, 10), (68, 20)]]
  expect page.arcs[0].label == Rect { left: 34, top: 0, right: 54, bottom: 10 }
  expect page.height == 40
}

test "short arcs pass beneath a long one, and share a level where they only meet" {
  page = lay_out(words([60, 60, 60]), [], [link(0, 2, 9), link(1, 0, 9), link(1, 2, 9)], 500)
  expect page.arcs.map(arc => (arc.pieces[0].level, arc.pieces[0].y)) == [(1, 10), (0, 30), (0, 30)]
}

test "a cut arc crosses each line between its ends, and its paths follow its direction" {
  forward = lay_out(words([80, 80, 80]), [], [link(0, 2, 20)], 100).arcs[0]
  expect corners(forward)
    == [[(40, 20), (40, 10), (100, 10)], [(0, 56), (100, 56)], [(0, 102), (40, 102), (40, 112)]]

  backward = lay_out(words([80, 80, 80]), [], [link(2, 0, 20)], 100).arcs[0]
  expect corners(backward) == corners(forward).reversed().map(path => path.reversed())
  expect backward.label == forward.label and backward.label_piece == 0
}

test "an arc lands on a span's label, and is above the brackets" {
  relation = arc(:token(2), :span(0), 10)
  page = lay_out(words([40, 40, 40]), [tag(0, 1, 20)], [relation], 200)
  expect page.brackets[0].label == Rect { left: 34, top: 20, right: 54, bottom: 30 }
  expect corners(page.arcs[0]) == [[(116, 36), (116, 10), (44, 10), (44, 20)]]
}

test "a foot that's beside a narrow label lands on the bracket" {
  relation = arc(:span(0), :span(0), 0, height: 0)
  page = lay_out(words([40]), [tag(0, 0, 4)], [relation], 200)
  expect page.arcs[0].to == Point { x: 24, y: page.brackets[0].pieces[0].y }
}

test "a relation has to name things that exist" {
  missing: Anchor = each(:token(-1), :token(2), :span(-1), :span(1))
  good = link(0, 1, 5)
  bad = each(Relation { ..good, from: missing }, Relation { ..good, to: missing })
  expect lay_out(words([9, 9]), [tag(0, 1, 5)], [good, bad], 100) fails :bad_relation(1)
}

test "an arc's label has to fit the page" {
  expect lay_out(words([9, 9]), [], [link(0, 1, 101)], 100) fails :page_too_narrow(101)
}
