// Finds the tokens of a relation's anchors.

part proofs/phrases

import ../arctags { Anchor, Relation, Span }
import ../rules

// A function that isn't told how many tokens there are states its requirements with this count. It
// only needs each token's index to fit in a Size.
pub const max_token_count = Size.largest()

// The tokens from first to last, including both.
pub data Phrase { first: Size, last: Size } where first <= last

// Returns the number of gaps inside a phrase.
pub fn Phrase.reach(self) -> Size { @last - @first }

pub fn phrase_of(anchor: Anchor, spans: [Span]) -> Phrase {
  proved require is_given(anchor, max_token_count, spans)

  match anchor {
    :token(at) => Phrase { first: at, last: at }
    :span(at) => Phrase { first: spans[at].first, last: spans[at].last }
  }
}

// Returns a relation's anchors in reading order, or none if they share a token.
pub fn anchors_apart(relation: Relation, spans: [Span]) -> (Phrase, Phrase)? {
  proved require is_given(relation.from, max_token_count, spans)
  proved require is_given(relation.to, max_token_count, spans)

  from = phrase_of(relation.from, spans)
  to = phrase_of(relation.to, spans)
  (left, right) = if from.first <= to.first { (from, to) } else { (to, from) }
  if left.last < right.first { (left, right) } else { none }
}

// Returns the last token of a relation's earlier anchor and the first of its later one, or none if
// the anchors share a token.
pub fn facing_tokens(relation: Relation, spans: [Span]) -> (Size, Size)? {
  proved require is_given(relation.from, max_token_count, spans)
  proved require is_given(relation.to, max_token_count, spans)
  claim (result is not none) == rules.crosses_a_gap(relation, spans)

  (left, right) = try anchors_apart(relation, spans)
  (left.last, right.first)
}

// Returns the first and last tokens of a relation's two anchors together.
pub fn outer_tokens(relation: Relation, spans: [Span]) -> (Size, Size) {
  proved require is_given(relation.from, max_token_count, spans)
  proved require is_given(relation.to, max_token_count, spans)

  (from, to) = (phrase_of(relation.from, spans), phrase_of(relation.to, spans))
  (min(from.first, to.first), max(from.last, to.last))
}
