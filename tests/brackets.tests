import arctags { Piece, Point, Rect, lay_out }
import ./samples { tag, words }

test "a bracket covers its words, with its label on top" {
  page = lay_out(words([30, 40, 50]), [tag(1, 2, 20)], [], 200)
  expect page.brackets[0].label == Rect { left: 77, top: 0, right: 97, bottom: 10 }
  expect page.brackets[0].paths() == [
    [
      Point { x: 38, y: 13 },
      Point { x: 38, y: 10 },
      Point { x: 136, y: 10 },
      Point { x: 136, y: 13 },
    ],
  ]

  expect page.tokens[1] == Rect { left: 38, top: 16, right: 78, bottom: 36 }
  expect page.height == 36
}

test "spans that nest, cross or coincide are stacked" {
  spans = [tag(0, 2, 10), tag(0, 1, 10), tag(0, 0, 10), tag(0, 0, 10), tag(2, 3, 10)]
  page = lay_out(words([30, 30, 30, 30]), spans, [], 200)
  expect page.brackets.map(bracket => bracket.pieces[0].level) == [3, 2, 0, 1, 0]
}

test "a cut bracket stops with the line's text, and is left open there" {
  page = lay_out(words([40, 40, 40, 40]), [tag(1, 2, 20)], [], 100)
  expect page.brackets[0].pieces == [
    Piece { line: 0, level: 0, left: 48, right: 88, y: 10 },
    Piece { line: 1, level: 0, left: 0, right: 40, y: 52 },
  ]

  expect page.brackets[0].paths().map(path => path.size) == [3, 3]
  expect page.lines.map(line => line.height) == [36, 26]
}

test "a span has to be a range of the tokens" {
  (first, last) = each((-1, 0), (1, 0), (1, 2), (Int.min_value(), Int.max_value()))
  expect lay_out(words([9, 9]), [tag(0, 1, 5), tag(first, last, 5)], [], 100) fails :bad_span(1)
}

test "a span's label has to fit the page" {
  expect lay_out(words([9]), [tag(0, 0, 101)], [], 100) fails :page_too_narrow(101)
}
