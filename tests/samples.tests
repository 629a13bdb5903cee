// Short ways to write a test's input, and to read its layout.

import arctags { Anchor, Extent, Layout, Length, Mark, Relation, Span }

const label_height = 10

// Returns tokens of these widths, each 20 tall.
pub fn words(widths: [Length]) -> List<Extent> { widths.map(width => Extent { width, height: 20 }) }

pub fn tag(
  first: Int,
  last: Int,
  width: Length,
  height: Length = label_height,
  keep_whole: Bool = false,
) -> Span {
  Span { first, last, label: Extent { width, height }, keep_whole }
}

pub fn arc(
  from: Anchor,
  to: Anchor,
  width: Length,
  height: Length = label_height,
  keep_whole: Bool = false,
) -> Relation {
  Relation { from, to, label: Extent { width, height }, keep_whole }
}

// This is short for an arc between two tokens.
pub fn link(
  from: Int,
  to: Int,
  width: Length,
  height: Length = label_height,
  keep_whole: Bool = false,
) -> Relation {
  arc(:token(from), :token(to), width, height, keep_whole)
}

// Returns a paragraph that uses up the rounds of spreading on a page of 900. Each pair of its words
// is a phrase, with an arc to the next.
pub fn long_chain() -> (List<Extent>, List<Span>, List<Relation>) {
  tokens = List.filled_by(2000, at => Extent { width: 8 + at * at % 66, height: 20 })
  spans = List.filled_by(1000, at => tag(2 * at, 2 * at + 1, 45))
  (tokens, spans, List.filled_by(999, at => arc(:span(at), :span(at + 1), 120)))
}

// Returns where each token starts.
pub fn lefts(page: Layout) -> List<Int> { page.tokens.map(token => token.left) }

// Returns the first and last tokens of each line.
pub fn lines_of(page: Layout) -> List<(Int, Int)> {
  page.lines.map(line => (Int(line.first_token), Int(line.last_token)))
}

// Returns where each of a mark's pieces starts and ends.
pub fn strokes(mark: Mark) -> List<(Int, Int)> {
  mark.pieces.map(piece => (piece.left, piece.right))
}
