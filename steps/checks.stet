// Refuses input that has no layout. The other steps rely on these checks.

import ../arctags { Extent, Problem, Span }

pub fn check_input(tokens: [Extent], spans: [Span], page_width: Int) fails Problem {
  for index, span in spans {
    if not (0 <= span.first <= span.last < tokens.size) { fail :bad_span(index) }
  }

  var needed = 0
  for token in tokens { needed = max(needed, token.width) }
  for span in spans { needed = max(needed, span.label.width) }
  if needed > page_width { fail :page_too_narrow(needed) }
}
