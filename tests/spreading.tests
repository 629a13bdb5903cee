import arctags { Layout, lay_out }
import ./samples { tag, words }

fn lefts(page: Layout) -> List<Int> { page.tokens.map(token => token.left) }

test "words aren't moved for a label that fits" {
  expect lefts(lay_out(words([20, 20, 20]), [tag(0, 1, 48), tag(2, 2, 20)], [], 500)) == [0, 28, 56]
}

test "a word is centered under a wider tag, and tags side by side share a level" {
  page = lay_out(words([10, 10]), [tag(0, 0, 40), tag(1, 1, 30)], [], 500)
  expect lefts(page) == [15, 58]
  expect page.brackets.map(bracket => bracket.label.left) == [0, 48]
  expect page.brackets.all(bracket => bracket.pieces[0].level == 0)
}

test "a phrase's words share the room that its label needs" {
  page = lay_out(words([10, 10, 10, 10]), [tag(0, 2, 77)], [], 500)
  expect lefts(page) == [5, 34, 62, 85]
  expect page.brackets[0].pieces[0].right == 77
}

test "room that's made for an inner tag counts toward an outer one" {
  expect lefts(lay_out(words([10, 10]), [tag(0, 1, 58), tag(0, 0, 40)], [], 500)) == [15, 48]
}

test "lines are broken after the words are spread" {
  expect lay_out(words([10, 10]), [tag(0, 0, 60), tag(1, 1, 60)], [], 100).lines.size == 2
}
