// Short ways to write a test's input.

import arctags { Extent, Length, Span }

// Returns tokens of these widths, each 20 tall.
pub fn words(widths: [Length]) -> List<Extent> { widths.map(width => Extent { width, height: 20 }) }

// Returns a span whose label is 10 tall.
pub fn tag(first: Int, last: Int, width: Length) -> Span {
  Span { first, last, label: Extent { width, height: 10 } }
}
