// The terms and lemmas that only the proofs in spread.stet use.

part of spread

pub spec fn are_given(token_count: Int, spans: [Span], relations: [Relation]) -> Bool {
  (every span in spans { 0 <= span.first <= span.last < token_count })
    and every relation in relations {
      is_given(relation.from, token_count, spans) and is_given(relation.to, token_count, spans)
    }
}

pub spec fn is_given(anchor: Anchor, token_count: Int, spans: [Span]) -> Bool {
  match anchor {
    :token(at) => 0 <= at < token_count
    :span(at) => spans.get(at) is some(span) and 0 <= span.first <= span.last < token_count
  }
}

spec fn are_among(fans: Map<Phrase, Fan>, token_count: Int) -> Bool {
  every phrase, _ in fans { phrase.last < token_count }
}

spec fn is_among(need: Need, token_count: Int) -> Bool {
  match need {
    :width(phrase, _) => phrase.last < token_count
    :distance(distance) => distance.right.last < token_count
  }
}

spec fn have_fans(relations: [Relation], fans: Map<Phrase, Fan>, spans: [Span]) -> Bool {
  every relation in relations {
    has_fan(fans, relation.from, spans) and has_fan(fans, relation.to, spans)
  }
}

spec fn has_fan(fans: Map<Phrase, Fan>, anchor: Anchor, spans: [Span]) -> Bool {
  match anchor {
    :token(at) => fan_on(at, at, fans) is some(fan) and fan.is_on_token
    :span(at) => spans.get(at) is some(span) and fan_on(span.first, span.last, fans) is not none
  }
}

spec fn fan_on(first: Int, last: Int, fans: Map<Phrase, Fan>) -> Fan? {
  if 0 <= first <= last <= 1 << 56 { fans.get(Phrase { first, last }) } else { none }
}

spec fn are_on_anchors(fans: Map<Phrase, Fan>, spans: [Span]) -> Bool {
  every phrase, fan in fans { fan.is_on_token or is_span(phrase, spans) }
}

spec fn is_span(phrase: Phrase, spans: [Span]) -> Bool {
  any span in spans { span.first == phrase.first and span.last == phrase.last }
}

spec fn is_width_over(need: Need, token: Int) -> Bool {
  need is :width(phrase, _) and phrase.first <= token <= phrase.last
}

spec fn is_for_tag(need: Need, span: Span) -> Bool {
  need is :width(phrase, width)
    and phrase.first == span.first
    and phrase.last == span.last
    and width == span.label.width
}

// This only looks at widths, since a distance is just an estimate of what an arc needs.
spec fn is_met(need: Need, row: [Column]) -> Bool {
  if need is :width(phrase, width) { wrap.width_across(phrase.first, phrase.last, row) >= width }
}

spec fn only_grew(before: [Column], after: [Column]) -> Bool {
  before.size == after.size and every at, column in before {
    column.width <= after[at].width and column.gap_before <= after[at].gap_before
  }
}

pub proof fn phrases_grow(before: [Column], after: [Column]) {
  require only_grew(before, after)
  claim no_phrase_shrank(before, after)
}

proof fn clearances_stay_met(before: [Column], after: [Column]) {
  require only_gaps_grew(before, after)
  claim every clearance: Clearance {
    if clearance.is_met(before) { clearance.is_met(after) }
  }
}
