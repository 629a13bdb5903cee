// Refuses input that has no layout. The other steps rely on these checks.

import ../arctags { Anchor, Break, Extent, Length, Problem, Relation, Span }
import ../rules
import ./joints

pub fn check_input(
  tokens: [Extent],
  spans: [Span],
  relations: [Relation],
  breaks: [Break],
  page_width: Length,
) fails Problem {
  claim succeeds
    == (rules.can_be_laid_out(tokens, spans, relations, page_width)
      and rules.name_tokens(breaks, tokens.size))
  claim if fails problem { rules.is_cause(problem, tokens, spans, relations, breaks) }

  for index, span in spans {
    if not (0 <= span.first <= span.last < tokens.size) { fail :bad_span(index) }
  }

  for index, relation in relations {
    if not (exists(relation.from, tokens, spans) and exists(relation.to, tokens, spans)) {
      fail :bad_relation(index)
    }
  }

  for index, entry in breaks {
    if not (0 <= joints.token_of(entry) < tokens.size) { fail :bad_break(index) }
  }

  var needed = 0
  for token in tokens { needed = max(needed, token.width) }
  for span in spans { needed = max(needed, span.label.width) }
  for relation in relations { needed = max(needed, relation.label.width) }
  if needed > page_width { fail :page_too_narrow(needed) }
}

fn exists(anchor: Anchor, tokens: [Extent], spans: [Span]) -> Bool {
  match anchor {
    :token(at) => 0 <= at < tokens.size
    :span(at) => 0 <= at < spans.size
  }
}
