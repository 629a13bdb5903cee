// The terms and lemmas for the claims in phrases.stet.

part of phrases

pub spec fn are_given(token_count: Int, spans: [Span], relations: [Relation]) -> Bool {
  (every span in spans { 0 <= span.first <= span.last < token_count })
    and every relation in relations {
      is_given(relation.from, token_count, spans) and is_given(relation.to, token_count, spans)
    }
}

pub spec fn is_given(anchor: Anchor, token_count: Int, spans: [Span]) -> Bool {
  match anchor {
    :token(at) => 0 <= at < token_count
    :span(at) => spans.get(at) is some(span) and 0 <= span.first <= span.last < token_count
  }
}
