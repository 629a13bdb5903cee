import arctags { Extent, Line, Problem, Rect, Spacing, lay_out }
import ./samples { words }

test "no tokens make an empty page" {
  page = lay_out([], [], [], 0)
  expect page.tokens.is_empty() and page.lines.is_empty() and page.height == 0
}

test "a token that just fits stays on its line" {
  expect lay_out(words([40, 52]), [], [], 100).lines.size == 1
  expect lay_out(words([40, 53]), [], [], 100).lines.size == 2
}

test "tokens wrap, and each line is as tall as its tallest token" {
  tokens = [
    Extent { width: 40, height: 10 },
    Extent { width: 30, height: 25 },
    Extent { width: 50, height: 12 },
  ]

  page = lay_out(tokens, [], [], 100, Spacing { word_gap: 5, line_gap: 7 })
  expect page.tokens == [
    Rect { left: 0, top: 15, right: 40, bottom: 25 },
    Rect { left: 45, top: 0, right: 75, bottom: 25 },
    Rect { left: 0, top: 32, right: 50, bottom: 44 },
  ]

  expect page.lines == [
    Line { first_token: 0, last_token: 1, top: 0, height: 25 },
    Line { first_token: 2, last_token: 2, top: 32, height: 12 },
  ]

  expect page.height == 44
}

test "a token that's wider than the page is refused, with the width that would do" {
  expect lay_out(words([101, 130, 20]), [], [], 100) fails :page_too_narrow(130)
  expect lay_out(words([101, 130, 20]), [], [], 130).lines.size == 3
}

test "each problem has a message" {
  expect "{Problem.bad_span(2)}" == "span 2 isn't a range of the tokens"
  expect "{Problem.bad_relation(3)}" == "relation 3 names a token or a span that isn't there"
  expect "{Problem.page_too_narrow(130)}" == "the page has to be at least 130 wide"
  expect "{Problem.bad_break(4)}" == "break 4 names a token that isn't there"
}
