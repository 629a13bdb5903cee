import arctags { Length, lay_out }
import ./samples { lines_of, link, tag, words }

test "a tied token takes the one before it to the next line" {
  tokens = words([60, 60, 60, 10])
  expect lines_of(lay_out(tokens, [], [], 200)) == [(0, 2), (3, 3)]

  page = lay_out(tokens, [], [], 200, breaks: [:tie(3)])
  expect lines_of(page) == [(0, 1), (2, 3)]
  expect page.tokens[3].left == 68
}

test "ties are weighed in reading order, and one that makes too wide a group is denied" {
  page = lay_out(words([40, 80, 80, 80, 40]), [], [], 200, breaks: [:tie(3), :tie(2)])
  expect lines_of(page) == [(0, 0), (1, 2), (3, 4)]
}

test "a group's width includes the room for its labels, but not the gap before it" {
  (tokens, spans) = (words([10, 40, 10]), [tag(2, 2, 52)])
  expect lines_of(lay_out(tokens, spans, [], 100, breaks: [:tie(2)])) == [(0, 0), (1, 2)]
  expect lines_of(lay_out(tokens, spans, [], 99, breaks: [:tie(2)])) == [(0, 1), (2, 2)]
}

test "a group that just fits stays on its line" {
  tokens = words([40, 40, 10])
  expect lines_of(lay_out(tokens, [], [], 106, breaks: [:tie(2)])) == [(0, 2)]
  expect lines_of(lay_out(tokens, [], [], 105, breaks: [:tie(2)])) == [(0, 0), (1, 2)]
}

test "a tie leaves its gap as it was, and one on the first token does nothing" {
  (tokens, relations) = (words([10, 10]), [link(0, 1, 50)])
  width: Length = each(50, 640)
  expect lay_out(tokens, [], relations, width, breaks: [:tie(0), :tie(1)])
    == lay_out(tokens, [], relations, width)
}
