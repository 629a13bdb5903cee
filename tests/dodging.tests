import arctags { lay_out }
import ./samples { arc, link, tag, words }

test "an arc's label steps aside for a leg that crosses it, by the shorter way" {
  crossing = [link(0, 2, 20), link(1, 3, 20)]
  page = lay_out(words([60, 60, 70, 60]), [], crossing, 500)
  expect page.arcs[1].from.x == 98 and page.arcs[0].label.left == 102

  mirrored = lay_out(words([70, 60, 60, 60]), [], crossing, 500)
  expect mirrored.arcs[1].from.x == 108 and mirrored.arcs[0].label.right == 104
}

test "a label ignores the legs of arcs beneath it" {
  page = lay_out(words([60, 60, 60]), [], [link(0, 2, 20), link(1, 1, 0)], 500)
  expect page.arcs[0].label.left == 88
}

test "a span's label steps past a whole fan" {
  page = lay_out(words([60, 60, 60]), [tag(0, 2, 20)], [link(1, 0, 9), link(1, 2, 9)], 500)
  expect page.arcs.map(arc => arc.from.x) == [94, 102]
  expect page.brackets[0].label.right == 90
}

test "a label stays in the middle if there's nowhere clear" {
  page = lay_out(words([60, 60]), [tag(0, 0, 30)], [link(0, 1, 9)], 500)
  expect page.brackets[0].label.left == 15
}

test "a label that an arc lands on stays under it" {
  onto_span = arc(:token(3), :span(0), 9, height: 9)
  page = lay_out(words([60, 60, 60, 60]), [tag(0, 2, 20)], [onto_span, link(1, 0, 9)], 500)
  expect page.brackets[0].label.left == 88 and page.arcs[0].to.y == page.brackets[0].label.top
}
