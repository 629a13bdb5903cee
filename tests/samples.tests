// Short ways to write a test's input, and to read its layout.

import arctags { Anchor, Extent, Layout, Length, Relation, Span }

// Returns tokens of these widths, each 20 tall.
pub fn words(widths: [Length]) -> List<Extent> { widths.map(width => Extent { width, height: 20 }) }

// Returns a span whose label is 10 tall.
pub fn tag(first: Int, last: Int, width: Length) -> Span {
  Span { first, last, label: Extent { width, height: 10 } }
}

// Returns a relation between two tokens, whose label is 10 tall.
pub fn link(from: Int, to: Int, width: Length) -> Relation {
  Relation { from: :token(from), to: :token(to), label: Extent { width, height: 10 } }
}

// Returns a relation between any two anchors, whose label is 12 tall.
pub fn arc(from: Anchor, to: Anchor, width: Length) -> Relation {
  Relation { from, to, label: Extent { width, height: 12 } }
}

// Returns a paragraph that uses up the rounds of spreading on a page of 900. Each pair of its words
// is a phrase, with an arc to the next.
pub fn long_chain() -> (List<Extent>, List<Span>, List<Relation>) {
  tokens = List.filled_by(2000, at => Extent { width: 8 + at * at % 66, height: 20 })
  label = Extent { width: 45, height: 12 }
  spans = List.filled_by(1000, at => Span { first: 2 * at, last: 2 * at + 1, label })
  (tokens, spans, List.filled_by(999, at => arc(:span(at), :span(at + 1), 120)))
}

// Returns where each token starts.
pub fn lefts(page: Layout) -> List<Int> { page.tokens.map(token => token.left) }

// Returns the first and last tokens of each line.
pub fn lines_of(page: Layout) -> List<(Int, Int)> {
  page.lines.map(line => (Int(line.first_token), Int(line.last_token)))
}
