import arctags { Break, Extent, Spacing, Span, lay_out }
import ./samples { lefts, lines_of, words }

test "a tight tie has the tight gap before it, even if that's the larger one" {
  tokens = words([40, 5, 40])
  breaks: List<Break> = [:tight_tie(1)]
  expect lefts(lay_out(tokens, [], [], 640, breaks: breaks)) == [0, 41, 54]
  expect lefts(lay_out(tokens, [], [], 640, Spacing { tight_gap: 3 }, breaks)) == [0, 43, 56]
  expect lefts(lay_out(tokens, [], [], 640, Spacing { tight_gap: 20 }, breaks)) == [0, 60, 73]
}

test "a tightly tied token fits by its tight gap, or else takes its word to the next line" {
  fitting = lay_out(words([60, 60, 60, 3]), [], [], 200, breaks: [:tight_tie(3)])
  expect lines_of(fitting) == [(0, 3)] and fitting.tokens[3].left == 197

  moved = lay_out(words([60, 60, 60, 4]), [], [], 200, breaks: [:tight_tie(3)])
  expect lines_of(moved) == [(0, 1), (2, 3)] and moved.tokens[3].left == 61
}

test "the tight gap comes after a tag's room" {
  span = Span { first: 0, last: 0, label: Extent { width: 50, height: 12 } }
  page = lay_out(words([30, 5]), [span], [], 640, breaks: [:tight_tie(1)])
  expect (page.brackets[0].from.x, page.brackets[0].to.x) == (0, 50)
  expect lefts(page) == [10, 51]
}

test "tight ties are weighed before plain ones, and in reading order" {
  tokens = words([40, 80, 80, 80, 40])
  expect lines_of(lay_out(tokens, [], [], 200, breaks: [:tie(2), :tight_tie(3)]))
    == [(0, 1), (2, 3), (4, 4)]
  expect lines_of(lay_out(tokens, [], [], 200, breaks: [:tight_tie(3), :tight_tie(2)]))
    == [(0, 0), (1, 2), (3, 4)]
}

test "a tight tie beats a plain one but not a forced break, and has to name a token" {
  forced: Break = each(:line(2), :paragraph(2))
  given: List<Break> = [:tight_tie(0), :tight_tie(1), :tie(1), forced, :tight_tie(2)]
  page = lay_out(words([40; 4]), [], [], 640, breaks: each(given, given.reversed()))
  expect lines_of(page) == [(0, 1), (2, 3)]
  expect lefts(page) == [0, 41, 0, 48]

  stray = Break.tight_tie(each(4, -1))
  expect lay_out(words([40; 4]), [], [], 640, breaks: given + [stray]) fails :bad_break(5)
}
