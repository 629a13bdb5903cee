// Arcs that a forced break cuts, on a page that's wide enough to turn wrapping off.

import arctags { Break, Length, Mark, lay_out, max_length }
import ./samples { link, strokes, tag, words }

// Returns an arc from the first of four words to the last, with two of them on each line.
fn cut_arc(label: Length, page_width: Length) -> Mark {
  relation = link(0, 3, label)
  lay_out(words([40; 4]), [], [relation], page_width, breaks: [:line(2)]).arcs[0]
}

test "with wrapping off, a cut arc stops at the widest line" {
  cut = cut_arc(50, max_length)
  expect strokes(cut) == [(20, 88), (0, 68)]
  expect (cut.label_piece, cut.label.left) == (0, 29)
}

test "with wrapping off, a cut arc runs on to the width of a wider label" {
  cut = cut_arc(100, max_length)
  expect strokes(cut) == [(20, 100), (0, 68)]
  expect (cut.label_piece, cut.label.left) == (0, 0)
}

test "on any other page, a cut arc runs to the edge" {
  expect cut_arc(50, 640).label.left == 305
  expect strokes(cut_arc(50, max_length - 1)) == [(20, max_length - 1), (0, 68)]
}

test "the widest line counts its tags' room, and needn't be one that the arc crosses" {
  page = lay_out(words([40; 3]), [tag(2, 2, 60)], [link(0, 1, 10)], max_length, breaks: [:line(1)])
  expect strokes(page.arcs[0]) == [(20, 108), (0, 20)]

  apart =
    lay_out(words([40, 40, 300]), [], [link(0, 1, 10)], max_length, breaks: [:line(1), :line(2)])
  expect strokes(apart.arcs[0]) == [(20, 300), (0, 20)]
}

test "the widest label may be a cut span's" {
  page =
    lay_out(words([40, 40]), [tag(0, 1, 200)], [link(0, 1, 10)], max_length, breaks: [:line(1)])
  expect strokes(page.arcs[0]) == [(48, 200), (0, 48)]
}

test "with wrapping off, a loop's label stays centered, even past the widest line" {
  expect lay_out(words([100, 20]), [], [link(1, 1, 80)], max_length).arcs[0].label.right == 158
}

test "with wrapping off, a backward arc crosses a whole line, and has its label on the first" {
  breaks: List<Break> = [:line(1), :paragraph(2)]
  page = lay_out(words([40, 100, 40]), [], [link(2, 0, 30, height: 12)], max_length, breaks: breaks)
  expect strokes(page.arcs[0]) == [(20, 100), (0, 100), (0, 20)]
  expect (page.arcs[0].label_piece, page.arcs[0].label.left) == (0, 45)
}
