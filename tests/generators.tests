// Makes pages for rules.tests, from a seed or from the values that a test's parameters draw.

import arctags { Anchor, Break, Extent, Length, Relation, Spacing, Span }
import random
import ./documents { Document }
import ./samples

// Sizes are small, so that things often touch, tie or just fit.
pub type Small = Int where 0 <= it <= 40
pub type SmallGap = Int where 1 <= it <= 9
pub data Measure { width: Small, height: Small }

// Positions are taken modulo the number of tokens or spans.
pub data DrawnSpan { one_end: u8, other_end: u8, label: Measure, keep_whole: Bool }
pub data DrawnAnchor { is_span: Bool, at: u8 }
pub data DrawnRelation { from: DrawnAnchor, to: DrawnAnchor, label: Measure, keep_whole: Bool }
pub data DrawnBreak { kind: u8, at: u8 }

pub fn Measure.extent(self) -> Extent { Extent { width: @width, height: @height } }

pub fn DrawnAnchor.among(self, token_count: Size, span_count: Size) -> Anchor {
  if @is_span and span_count > 0 { :span(@at % span_count) } else { :token(@at % token_count) }
}

pub fn DrawnBreak.among(self, token_count: Size) -> Break {
  at = @at % token_count
  match @kind % 6 {
    0 => :line(at)
    1 => :paragraph(at)
    2 | 3 => :tie(at)
    else => :tight_tie(at)
  }
}

// Returns 30 tokens, with spans and arcs that are mostly short.
pub fn paragraph(seed: Int, page_width: Length, span_count: Size) -> Document {
  var rng = random.new(u64(seed))
  var document = Document { tokens: [], spans: [], relations: [], page_width, spacing: Spacing {} }
  for _ in 0..30 {
    document.tokens.push(Extent { width: 4 + rng.below(70), height: 20 })
  }

  for _ in 0..span_count {
    first = rng.below(30)
    last = min(first + rng.below(5), 29)
    document.spans.push(Span { first, last, label: Extent { width: rng.below(90), height: 14 } })
  }

  for _ in 0..25 {
    near = rng.below(30)
    far = if rng.below(5) == 0 { rng.below(30) } else { (near + rng.below(9) - 4).clamp(0, 29) }
    document.relations.push(Relation {
      from: DrawnAnchor { is_span: rng.below(4) == 0, at: u8(near) }.among(30, span_count),
      to: DrawnAnchor { is_span: rng.below(4) == 0, at: u8(far) }.among(30, span_count),
      label: Extent { width: rng.below(80), height: 10 + rng.below(5) },
    })
  }

  document
}

// Returns 5 tokens and 2 spans, with up to 15 arcs among them.
pub fn crowd(seed: Int, widest_word: Int, page_width: Length) -> Document {
  var rng = random.new(u64(seed))
  tokens = List.filled_by(5, _ => Extent { width: rng.below(widest_word + 1), height: 20 })
  spans = List.filled_by(2, _ => {
    first = rng.below(3)
    Span { first, last: first + rng.below(3), label: Extent { width: rng.below(60), height: 14 } }
  })

  count = rng.below(16)
  relations = List.filled_by(count, _ => Relation {
    from: DrawnAnchor { is_span: rng.below(3) == 0, at: u8(rng.below(5)) }.among(5, 2),
    to: DrawnAnchor { is_span: rng.below(3) == 0, at: u8(rng.below(5)) }.among(5, 2),
    label: Extent { width: rng.below(60), height: 14 },
  })

  Document { tokens, spans, relations, page_width, spacing: Spacing { foot_gap: 1 + rng.below(9) } }
}

// Returns 8 tokens of one size, each joined to the next, and 3 spans with 8 more arcs among them.
pub fn even_phrases(seed: Int, page_width: Length) -> Document {
  var rng = random.new(u64(seed))
  tokens = List.filled(8, Extent { width: rng.below(60), height: 20 })
  label = Extent { width: rng.below(80), height: 14 }
  spans = List.filled_by(3, _ => {
    first = rng.below(6)
    Span { first, last: first + 1 + rng.below(2), label }
  })

  var relations = List.filled_by(7, at => Relation { from: :token(at), to: :token(at + 1), label })
  for _ in 0..8 {
    relations.push(Relation { from: :span(rng.below(3)), to: :span(rng.below(3)), label })
  }

  Document { tokens, spans, relations, page_width, spacing: Spacing {} }
}

// Returns 15 phrases of up to 4 tokens, each with an arc to or from the next.
pub fn linked_phrases(seed: Int, page_width: Length) -> Document {
  var rng = random.new(u64(seed))
  var tokens = List<Extent>(), spans = List<Span>()
  for _ in 0..15 {
    first = tokens.size
    for _ in 0..=rng.below(4) { tokens.push(Extent { width: 4 + rng.below(70), height: 20 }) }
    label = Extent { width: rng.below(90), height: 14 }
    spans.push(Span { first, last: tokens.size - 1, label })
  }

  relations = List.filled_by(14, at => {
    (from, to) = if rng.below(2) == 0 { (at, at + 1) } else { (at + 1, at) }
    label = Extent { width: rng.below(120), height: 14 }
    Relation { from: :span(from), to: :span(to), label }
  })

  Document { tokens, spans, relations, page_width, spacing: Spacing {} }
}

// Returns one of several kinds of page, which is so wide that its text takes only one line.
pub fn on_one_line(seed: Int) -> Document {
  match seed % 4 {
    0 => paragraph(seed, page_width: 100_000, span_count: 15)
    1 => crowd(seed, widest_word: 40, page_width: 100_000)
    2 => linked_phrases(seed, page_width: 100_000)
    else => even_phrases(seed, page_width: 100_000)
  }
}

// Returns linked phrases in which half of the gaps are tight, with a few arcs between neighbors.
pub fn punctuated(seed: Int, page_width: Length) -> Document {
  var rng = random.new(u64(seed + 1)), document = linked_phrases(seed, page_width)
  for at in 1..document.tokens.size {
    if rng.below(2) == 0 { document.breaks.push(:tight_tie(at)) }
    if rng.below(4) == 0 {
      document.relations.push(samples.link(at - 1, at, rng.below(120)))
    }
  }

  document
}

pub fn with_breaks_and_wishes(document: Document, seed: Int) -> Document {
  var rng = random.new(u64(seed))
  count = rng.below(document.tokens.size * 3 / 4)
  breaks = List.filled_by(count, _ => {
    DrawnBreak { kind: u8(rng.below(6)), at: u8(rng.below(256)) }.among(document.tokens.size)
  })

  spans = document.spans.map(span => Span { ..span, keep_whole: rng.below(2) == 0 })
  relations =
    document.relations.map(relation => Relation { ..relation, keep_whole: rng.below(2) == 0 })
  Document { ..document, spans, relations, breaks }
}
