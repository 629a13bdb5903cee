// The terms and lemmas for the claims in needs.stet.

part of needs

spec fn are_among(fans: Map<Phrase, Length>, token_count: Int) -> Bool {
  every phrase, _ in fans { phrase.last < token_count }
}

spec fn are_on_spans(fans: Map<Phrase, Length>, spans: [Span], page_width: Int) -> Bool {
  every phrase, width in fans { is_span(phrase, spans) and width <= page_width }
}

pub spec fn is_span(phrase: Phrase, spans: [Span]) -> Bool {
  any span in spans { span.first == phrase.first and span.last == phrase.last }
}

pub spec fn is_for_label(tag: Width, span: Span) -> Bool {
  tag.phrase.first == span.first and tag.phrase.last == span.last and tag.width == span.label.width
}

// The number of arcs that have a gap between their anchors, and no forced break.
pub spec fn count_given_room(relations: [Relation], spans: [Span], joints: Joints) -> Int {
  relations.count(relation => {
    rules.inner_tokens(relation, spans) is some((left, right))
      and left < right
      and not joints.have_forced_between(left, right)
  })
}
