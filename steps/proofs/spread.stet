// The terms and lemmas that only the proofs in spread.stet use.

part of spread

spec fn are_among(fans: Map<Phrase, Length>, token_count: Int) -> Bool {
  every phrase, _ in fans { phrase.last < token_count }
}

spec fn is_among(need: Need, token_count: Int, arc_count: Int) -> Bool {
  match need {
    :width(phrase, _) => phrase.last < token_count
    :distance(link) => link.right.last < token_count and link.arc < arc_count
  }
}

spec fn are_on_spans(fans: Map<Phrase, Length>, spans: [Span], page_width: Int) -> Bool {
  every phrase, width in fans { is_span(phrase, spans) and width <= page_width }
}

spec fn is_span(phrase: Phrase, spans: [Span]) -> Bool {
  any span in spans { span.first == phrase.first and span.last == phrase.last }
}

spec fn is_width_over(need: Need, token: Int) -> Bool {
  need is :width(phrase, _) and phrase.first <= token <= phrase.last
}

spec fn is_for_tag(need: Need, span: Span) -> Bool {
  need is :width(phrase, width)
    and phrase.first == span.first
    and phrase.last == span.last
    and width == span.label.width
}

// This only looks at widths, since a distance is just an estimate of what an arc needs.
spec fn is_met(need: Need, columns: [Column]) -> Bool {
  if need is :width(phrase, width) {
    wrap.width_across(phrase.first, phrase.last, columns) >= width
  }
}
