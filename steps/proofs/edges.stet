// Carries what's proved of the page's right edge over to the finished layout.

import ../../arctags { Layout, Relation, Span }
import ../../rules
import ../marks
import ../runs { Run }
import ../wrap { Wrapped }

// A layout doesn't have the cells, but each one's right side shows in its token or in a bracket.
pub proof fn contents_show(
  page: Layout,
  x: Int,
  text: Wrapped,
  bracket_runs: [Run],
  spans: [Span],
  relations: [Relation],
) {
  require page.tokens.size == text.cells.size, page.arcs.size == relations.size
  require page.brackets.size == spans.size, bracket_runs.size == spans.size
  require every at, cell in text.cells {
    box = page.tokens[at]
    box.right == cell.right or (box.right < cell.right and rules.is_in_span(at, spans))
  }

  require every at, span in spans { marks.is_run_over(bracket_runs[at], span, text) }
  require every at, bracket in page.brackets {
    stretches = bracket_runs[at].stretches
    rules.has_size(bracket.label, spans[at].label)
      and bracket.pieces.size == stretches.size
      and every i, piece in bracket.pieces { piece.right == stretches[i].right }
  }

  require every at, arc in page.arcs { rules.has_size(arc.label, relations[at].label) }
  claim rules.is_within_contents(x, page) == marks.is_reached(x, text.cells, spans, relations)

  prove every at, span in spans {
    every token, cell in text.cells {
      if span.first <= token <= span.last {
        page.brackets[at].pieces.get(cell.line - bracket_runs[at].first_line) is some(piece)
          and cell.right <= piece.right
      }
    }
  }
}
