import arctags { Break, Spacing, lay_out }
import ./samples { lines_of, link, tag, words }

test "the strongest break on a token counts, and one on the first token does nothing" {
  given: List<Break> = [:paragraph(4), :line(2), :tie(2), :line(4), :paragraph(0)]
  page = lay_out(words([40; 5]), [], [], 640, breaks: each(given, given.reversed()))
  expect lines_of(page) == [(0, 1), (2, 3), (4, 4)]
  expect page.lines.map(line => line.top) == [0, 36, 88]
  expect page.height == 108
}

test "only a paragraph's first line has the paragraph gap, even if that's the smaller one" {
  page = lay_out(words([40; 4]), [], [], 100, Spacing { paragraph_gap: 3 }, [:paragraph(1)])
  expect lines_of(page) == [(0, 0), (1, 2), (3, 3)]
  expect page.lines.map(line => line.top) == [0, 23, 59]
}

test "a bracket is cut by a forced break as by any other" {
  forced = lay_out(words([130, 30, 30]), [tag(1, 2, 100)], [], 640, breaks: [:line(2)])
  wrapped = lay_out(words([130, 30, 30]), [tag(1, 2, 100)], [], 230)
  expect forced == wrapped
}

test "the first break that names no token is refused, after bad marks and before a narrow page" {
  tokens = words([40; 3])
  breaks: List<Break> = [:tie(1), :line(3), :tie(-1)]
  width: arctags.Length = each(640, 30)
  expect lay_out(tokens, [], [], width, breaks: breaks) fails :bad_break(1)
  expect lay_out(tokens, [], [], width, breaks: breaks[2..]) fails :bad_break(0)
  expect lay_out(tokens, [tag(2, 5, 30)], [], width, breaks: breaks) fails :bad_span(0)
  expect lay_out(tokens, [], [link(0, 3, 30)], width, breaks: breaks) fails :bad_relation(0)
}

test "with no tokens, there's no first token for a break to name" {
  expect lay_out([], [], [], 640, breaks: [:paragraph(0)]) fails :bad_break(0)
}
