// All of the input for one layout, with ways to change it and to ask what it says.

import arctags { Anchor, Break, Extent, Layout, Length, Relation, Spacing, Span, lay_out }

pub data Document {
  tokens: List<Extent>,
  spans: List<Span>,
  relations: List<Relation>,
  page_width: Length,
  spacing: Spacing,
  breaks: List<Break> = [],
}

pub fn Document.laid_out(self) -> Layout {
  lay_out(@tokens, @spans, @relations, @page_width, @spacing, @breaks)
}

pub fn Document.add_paragraph(edit self, next: Document) {
  (tokens, spans) = (@tokens.size, @spans.size)
  @tokens += next.tokens
  @spans += next.spans.map(span => Span {
    ..span,
    first: span.first + tokens,
    last: span.last + tokens,
  })

  @relations += next.relations.map(relation => Relation {
    ..relation,
    from: moved_past(relation.from, tokens, spans),
    to: moved_past(relation.to, tokens, spans),
  })

  @breaks.push(:paragraph(tokens))
  for entry in next.breaks {
    @breaks.push(match entry {
      :line(at) => :line(at + tokens)
      :paragraph(at) => :paragraph(at + tokens)
      :tie(at) => :tie(at + tokens)
      :tight_tie(at) => :tight_tie(at + tokens)
    })
  }
}

fn moved_past(anchor: Anchor, token_count: Int, span_count: Int) -> Anchor {
  match anchor {
    :token(at) => :token(at + token_count)
    :span(at) => :span(at + span_count)
  }
}

// Leaves out each arc with an anchor that has some of another anchor's tokens, but not just those.
pub fn Document.without_overlapping_anchors(self) -> Document {
  var relations = List<Relation>(), taken = List<(Int, Int)>()
  for relation in @relations {
    own: List<(Int, Int)> = [@tokens_of(relation.from), @tokens_of(relation.to)]
    if own.any(a => (taken + own).any(b => a != b and a.0 <= b.1 and b.0 <= a.1)) { continue }
    relations.push(relation)
    taken += own
  }

  Document { ..self, relations }
}

// Returns the anchor's first and last tokens.
pub fn Document.tokens_of(self, anchor: Anchor) -> (Int, Int) {
  match anchor {
    :token(at) => (at, at)
    :span(at) => (@spans[at].first, @spans[at].last)
  }
}

// Returns the first and last tokens of both anchors together.
pub fn Document.outer_tokens(self, relation: Relation) -> (Int, Int) {
  (from, to) = (@tokens_of(relation.from), @tokens_of(relation.to))
  (min(from.0, to.0), max(from.1, to.1))
}

pub fn Document.is_before(self, earlier: Anchor, later: Anchor) -> Bool {
  @tokens_of(earlier).1 < @tokens_of(later).0
}

// Returns the chosen arc that reaches over more tokens than any other that's chosen, if there's
// one.
pub fn Document.longest_arc(self, is_chosen: fn(Relation) -> Bool) -> Size? {
  lengths = @relations.map(relation => {
    (first, last) = @outer_tokens(relation)
    if is_chosen(relation) { last - first } else { 0 }
  })

  at = try lengths.find_max_by(length => length)
  if lengths[at] > 0 and lengths.count(length => length == lengths[at]) == 1 { at } else { none }
}

pub fn Document.is_forced(self, token: Int) -> Bool {
  @breaks.has(:line(token)) or @breaks.has(:paragraph(token))
}

pub fn Document.is_tight(self, token: Int) -> Bool {
  @breaks.has(:tight_tie(token)) and not @is_forced(token)
}

pub fn Document.least_gap(self, token: Int) -> Int {
  if @is_tight(token) { @spacing.tight_gap } else { @spacing.word_gap }
}

// The gap before this token is between the relation's anchors, and every gap there is tight.
pub fn Document.may_widen(self, relation: Relation, token: Int) -> Bool {
  (from, to) = (@tokens_of(relation.from), @tokens_of(relation.to))
  (left, right) = (min(from.1, to.1), max(from.0, to.0))
  for at in left + 1..=right {
    if not @is_tight(at) { return false }
  }

  left < token <= right
}

pub fn Document.has_only_tight_gaps(self, relation: Relation) -> Bool {
  @may_widen(relation, max(@tokens_of(relation.from).0, @tokens_of(relation.to).0))
}
