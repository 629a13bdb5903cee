import arctags { Break, Spacing, lay_out }
import ./samples { arc, lefts, lines_of, link, long_chain, tag, words }

test "the strongest break on a token counts, and one on the first token does nothing" {
  given: List<Break> = [:paragraph(4), :line(2), :tie(2), :line(4), :paragraph(0)]
  page = lay_out(words([40; 5]), [], [], 640, breaks: each(given, given.reversed()))
  expect lines_of(page) == [(0, 1), (2, 3), (4, 4)]
  expect page.lines.map(line => line.top) == [0, 36, 88]
  expect page.height == 108
}

test "only a paragraph's first line has the paragraph gap, even if that's the smaller one" {
  page = lay_out(words([40; 4]), [], [], 100, Spacing { paragraph_gap: 3 }, [:paragraph(1)])
  expect lines_of(page) == [(0, 0), (1, 2), (3, 3)]
  expect page.lines.map(line => line.top) == [0, 23, 59]
}

test "a bracket is cut by a forced break as by any other" {
  forced = lay_out(words([130, 30, 30]), [tag(1, 2, 100)], [], 640, breaks: [:line(2)])
  wrapped = lay_out(words([130, 30, 30]), [tag(1, 2, 100)], [], 230)
  expect forced == wrapped
}

test "the first break that names no token is refused, after bad marks and before a narrow page" {
  tokens = words([40; 3])
  breaks: List<Break> = [:tie(1), :line(3), :tie(-1)]
  width: arctags.Length = each(640, 30)
  expect lay_out(tokens, [], [], width, breaks: breaks) fails :bad_break(1)
  expect lay_out(tokens, [], [], width, breaks: breaks[2..]) fails :bad_break(0)
  expect lay_out(tokens, [tag(2, 5, 30)], [], width, breaks: breaks) fails :bad_span(0)
  expect lay_out(tokens, [], [link(0, 3, 30)], width, breaks: breaks) fails :bad_relation(0)
}

test "with no tokens, there's no first token for a break to name" {
  expect lay_out([], [], [], 640, breaks: [:paragraph(0)]) fails :bad_break(0)
}

test "an arc across a forced break runs to the page's edge, and no gap is widened for it" {
  (from, to) = each((0, 3), (3, 0))
  relation = link(from, to, 300, keep_whole: each(false, true))
  page = lay_out(words([40; 4]), [], [relation], 640, breaks: [each(:paragraph(2), :line(2))])
  expect lefts(page) == [0, 48, 0, 48]

  arc = page.arcs[0]
  expect arc.pieces.map(piece => (piece.line, piece.left, piece.right))
    == [(0, 20, 640), (1, 0, 68)]
  expect arc.label_piece == 0
}

test "a forced break is between an arc's anchors if it's on the later one, but not the earlier" {
  before = lay_out(words([40; 4]), [], [link(1, 3, 300)], 640, breaks: [:line(1)])
  expect lefts(before) == [0, 0, 154, 308]

  between = lay_out(words([40; 4]), [], [link(1, 3, 300)], 640, breaks: [:line(3), :line(1)])
  expect lefts(between) == [0, 0, 48, 0]
}

test "an arc still gets room if a forced break only cuts its phrase" {
  relation = arc(:token(0), :span(0), 300)
  arc = lay_out(words([40; 3]), [tag(1, 2, 30)], [relation], 640, breaks: [:line(2)]).arcs[0]
  expect arc.pieces.size == 1 and arc.to.x - arc.from.x == 308
}

test "a long paragraph doesn't cut a kept-whole arc in the next" {
  (tokens, spans, relations) = long_chain()
  whole = link(2000, 2001, 120, keep_whole: true)
  page =
    lay_out(tokens + words([400, 400]), spans, relations + [whole], 900, breaks: [:paragraph(2000)])
  expect lines_of(page).last() == (2000, 2001)
  expect lefts(page)[2000..] == [0, 408]
}
