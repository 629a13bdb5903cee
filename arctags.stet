// Stacks labeled spans and relation arcs above wrapped lines of tokens.
//
// The caller measures the text and draws the result, so this package knows nothing about fonts. In
// what it returns, x grows to the right and y grows downward, from the page's top left corner.

pub module

must only panic explicitly

import ./rules
import ./steps/across { Placed }
import ./steps/checks
import ./steps/dodge
import ./steps/feet { Ground }
import ./steps/floors
import ./steps/joints { Joints }
import ./steps/marks
import ./steps/proofs/edges
import ./steps/proofs/ends
import ./steps/stack
import ./steps/totals

// With this limit, it takes hundreds of millions of sizes to add up to more than a page can hold.
pub const max_length = 2_147_483_647

// A distance, in any unit that the caller likes.
pub type Length = Int where 0 <= it <= max_length

// A distance that keeps two things apart.
pub type Gap = Int where 1 <= it <= max_length

// The measured size of a token or a label, with any padding that it should have.
pub data Extent { width: Length, height: Length }

// A tag over the tokens from first to last, including both. Spans may nest, cross or coincide.
// keep_whole asks for its tokens to share a line, if they can.
pub data Span { first: Int, last: Int, label: Extent, keep_whole: Bool = false }

// What an arc lands on, by its index among the tokens or the spans.
pub type Anchor = token(Int) | span(Int)

// An arc to draw. It may point either way, or loop back to where it starts. keep_whole asks for
// the tokens of both anchors, and those between, to share a line if they can.
pub data Relation { from: Anchor, to: Anchor, label: Extent, keep_whole: Bool = false }

// Says how the token at an index follows the one before it. Where several name one token, a
// paragraph beats a line, then comes a tight tie, and then a plain one. One on the first token does
// nothing.
pub type Break =
  | line(Int)       // The token begins a line.
  | paragraph(Int)  // It begins a line that has paragraph_gap above it.
  | tie(Int)        // It stays on the line of the token before, if it can.
  | tight_tie(Int)  // The same, with tight_gap before it in place of word_gap, as for a comma.

// The defaults suit text that's about 16 units tall.
pub data Spacing {
  word_gap: Gap = 8,  // The least space between two tokens that have no tight tie.
  line_gap: Gap = 16,  // The space between two lines.
  bracket_gap: Gap = 6,  // The space under each level of brackets. Their ends reach halfway down.
  arc_gap: Gap = 10,  // The space under each level of arcs, which has to hold an arrowhead.
  foot_gap: Gap = 8,  // The space between arcs that land on the same thing.
  paragraph_gap: Gap = 32,  // The space above a new paragraph, in place of line_gap.
  tight_gap: Gap = 1,  // The space before a token with a tight tie, in place of word_gap.
}

pub data Point { x: Int, y: Int }
pub data Rect { left: Int, top: Int, right: Int, bottom: Int }

// A line holds the tokens from first_token to last_token, and all that's stacked above them.
pub data Line { first_token: Size, last_token: Size, top: Int, height: Int }

// The horizontal stroke that a bracket or an arc has on one line. Level 0 is the lowest. Brackets
// and arcs count their levels separately, and a line's arcs are all above its brackets.
pub data Piece { line: Size, level: Size, left: Int, right: Int, y: Int }

// A bracket or an arc. It rises from one point, runs along its pieces, and comes down at the other.
pub data Mark {
  from: Point,
  to: Point,
  is_backward: Bool,  // Whether `to` comes before `from` in reading order. A bracket's never does.
  pieces: List<Piece>,  // There's one for each line that it crosses, in reading order.
  label: Rect,
  label_piece: Size,  // The index of the piece that the label stands on.
}

// The tokens, brackets and arcs have the same indexes as the tokens, spans and relations.
pub data Layout {
  tokens: List<Rect>,
  brackets: List<Mark>,
  arcs: List<Mark>,
  lines: List<Line>,
  height: Int,
}

pub type Problem =
  | bad_span(Size)        // The span at this index runs backward, or past the tokens.
  | bad_relation(Size)    // The relation at this index names a token or a span that isn't there.
  | page_too_narrow(Int)  // A token or a label doesn't fit. This is the least width that would do.
  | bad_break(Size)       // The break at this index is the first that names no token.

Problem is Shown {
  fn text(self) -> Text {
    match self {
      :bad_span(index) => "span {index} isn't a range of the tokens"
      :bad_relation(index) => "relation {index} names a token or a span that isn't there"
      :page_too_narrow(needed) => "the page has to be at least {needed} wide"
      :bad_break(index) => "break {index} names a token that isn't there"
    }
  }
}

pub fn lay_out(
  tokens: [Extent],
  spans: [Span],
  relations: [Relation],
  page_width: Length,
  spacing: Spacing = Spacing {},
  breaks: [Break] = [],
) -> Layout fails Problem {
  // No label touches another, or a token.
  claim if succeeds {
    rules.labels_are_apart(result.brackets) and rules.labels_are_apart(result.arcs)
  }

  claim if succeeds {
    every arc in result.arcs {
      every bracket in result.brackets { rules.are_apart(arc.label, bracket.label) }
    }
  }

  claim if succeeds {
    rules.labels_miss(result.brackets, result.tokens)
      and rules.labels_miss(result.arcs, result.tokens)
  }

  // What's nested is lower, and what shares horizontal space doesn't share a level.
  claim if succeeds {
    rules.nested_are_below(result.brackets) and rules.nested_are_below(result.arcs)
  }

  claim if succeeds { rules.nested_relations_are_below(result.arcs, relations) }
  claim if succeeds {
    rules.enclosed_relations_are_below(result.arcs, relations, spans)
  }

  claim if succeeds {
    rules.overlaps_are_stacked(result.brackets) and rules.overlaps_are_stacked(result.arcs)
  }

  // A cut arc or bracket resumes on each line between its ends, and has its one label.
  claim if succeeds {
    result.arcs.size == relations.size and every at, relation in relations {
      rules.joins(result.arcs[at], relation, result)
        and rules.runs_to_edges(result.arcs[at], result, page_width)
    }
  }

  claim if succeeds {
    result.brackets.size == spans.size
      and every at, span in spans { rules.reaches_over(result.brackets[at], span, result) }
  }

  // With wrapping off, no cut arc or its label is beyond both the widest line and the widest label.
  claim if succeeds and page_width == max_length { rules.cut_arcs_stay_by_the_text(result) }

  // Cut marks keep their order, so that a reader can tell which is which on the next line.
  claim if succeeds {
    rules.keep_order_at_breaks(result.brackets) and rules.keep_order_at_breaks(result.arcs)
  }

  // A bracket covers just its own words, and is below the bracket of any longer span around it.
  claim if succeeds {
    result.brackets.size == spans.size and every at, span in spans {
      rules.covers_just(result.brackets[at], span, result.lines, result.tokens)
    }
  }

  claim if succeeds { rules.nested_spans_are_below(result.brackets, spans) }

  // Every arc touches the word or the tag at each of its ends.
  claim if succeeds {
    result.arcs.size == relations.size and every at, relation in relations {
      rules.touches(result.arcs[at].from, relation.from, result.tokens, result.brackets)
        and rules.touches(result.arcs[at].to, relation.to, result.tokens, result.brackets)
    }
  }

  // The ends on a token are in order, and as far apart as it has room for.
  claim if succeeds { rules.ends_are_in_order(result.arcs, relations) }
  claim if succeeds { rules.ends_are_spaced(result, relations, spacing.foot_gap) }

  // Legs and a bracket's ends come straight down from the ends of the strokes, within their line.
  claim if succeeds {
    every arc in result.arcs { rules.stands_on_legs(arc, result.lines, spacing.arc_gap) }
  }

  claim if succeeds {
    every bracket in result.brackets {
      rules.has_ticks(bracket, result.lines, result.tokens, spacing.bracket_gap / 2)
    }
  }

  // The tokens keep their sizes and their order, and are on the page.
  claim if succeeds {
    result.tokens.size == tokens.size and every at, box in result.tokens {
      rules.has_size(box, tokens[at]) and 0 <= box.left and box.right <= page_width
    }
  }

  claim if succeeds { rules.are_in_reading_order(result.tokens) }

  // Each token is within its own line, and the lines add up to the page.
  claim if succeeds { rules.lines_share_out(result.lines, tokens.size) }
  claim if succeeds {
    every line in result.lines { rules.holds_its_tokens(line, result.tokens, breaks, spacing) }
  }

  claim if succeeds {
    rules.lines_are_spaced(result.lines, breaks, spacing) and rules.ends_with_last_line(result)
  }

  // Nothing comes between a word and its comma, but a tag's room or an arc with no other gap.
  claim if succeeds {
    rules.tight_ties_are_close(
      result.lines, result.tokens, spans, relations, breaks, spacing.tight_gap,
    )
  }

  // A token with a forced break begins a line.
  claim if succeeds { rules.forced_breaks_begin_lines(result.lines, breaks) }

  // Labels and strokes stay on the page, in their line and above its words.
  claim if succeeds {
    rules.keep_to_lines(result.brackets, result.lines, result.tokens, page_width)
      and rules.keep_to_lines(result.arcs, result.lines, result.tokens, page_width)
  }

  // A label is over its piece, and only overhangs if none of the pieces could hold it.
  claim if succeeds {
    rules.labels_are_over_pieces(result.brackets) and rules.labels_are_over_pieces(result.arcs)
  }

  // The label of an uncut bracket fits between its ends.
  claim if succeeds { rules.labels_fit_on_brackets(result.brackets) }

  // The label of an uncut arc fits between its legs, unless its anchors share a token.
  claim if succeeds { rules.labels_fit_between_legs(result.arcs, relations, spans) }

  // Nothing is refused without cause, and the cause that it gives is true.
  claim succeeds
    == (rules.can_be_laid_out(tokens, spans, relations, page_width)
      and rules.name_tokens(breaks, tokens.size))
  claim if fails problem { rules.is_cause(problem, tokens, spans, relations, breaks) }

  // It always finishes, and only panics if its sizes add up to more than 2^60.
  claim terminates
  claim never panics except [totals.too_large]

  checks.check_input(tokens, spans, relations, breaks, page_width)
  joints = Joints(tokens.size, breaks)

  // First everything gets its x.
  Placed { text, bracket_runs, arc_feet } =
    across.place(tokens, spans, relations, joints, page_width, spacing)
  edge = marks.right_edge(text.cells, spans, relations, page_width)
  arc_runs = marks.arc_runs(relations, arc_feet, text.rows.size, edge, page_width)

  // Then the levels decide how tall each line is, and so everything's y.
  bracket_tier = stack.stack(bracket_runs, text.rows.size, spacing.bracket_gap)
  arc_tier = stack.stack(arc_runs, text.rows.size, spacing.arc_gap)
  page =
    floors.of_page(tokens, joints.by_token, text.rows, bracket_tier.bands, arc_tier.bands, spacing)

  prove every at, cell in text.cells {
    page.lines[cell.line].first_token <= at <= page.lines[cell.line].last_token
  }

  boxes = List.filled_by(tokens.size, at => {
    text.cells[at].hold(tokens[at], page.lines[text.cells[at].line].bottom())
  })

  proof across.tight_gaps_show(
    text.cells, boxes, page.lines, tokens, spans, relations, joints, breaks, spacing.tight_gap,
  )

  var brackets = List.filled_by(spans.size, at => {
    pieces = marks.pieces_of(bracket_runs, at, bracket_tier, page.bracket_floors)
    marks.bracket(bracket_runs[at], pieces, tick: spacing.bracket_gap / 2)
  })

  var arcs = List.filled_by(relations.size, at => {
    pieces = marks.pieces_of(arc_runs, at, arc_tier, page.arc_floors)
    marks.arc(arc_runs[at], pieces, relations[at], arc_feet[at], boxes, brackets)
  })

  // The marks match their stacked runs now, and still do after their labels slide.
  prove marks.show_all(brackets, bracket_runs, bracket_tier, page.bracket_floors)
    and marks.show_all(arcs, arc_runs, arc_tier, page.arc_floors)

  dodge.move_labels(
    edit brackets,
    edit arcs,
    relations,
    text.rows.size,
    spacing.foot_gap.ceil_div(2),
  )

  proof marks.keep_the_rules(brackets, bracket_runs, bracket_tier, page.bracket_floors, page_width)
  proof marks.keep_the_rules(arcs, arc_runs, arc_tier, page.arc_floors, page_width)
  proof floors.kinds_keep_apart(
    page, brackets, bracket_tier.bands, arcs, arc_tier.bands, boxes, text.cells, page_width,
  )

  // Each stroke is a whole gap above its floor, which leaves room for the legs and ticks under it.
  prove marks.are_clear_of_floors(brackets, page.bracket_floors, spacing.bracket_gap)
  prove marks.are_clear_of_floors(arcs, page.arc_floors, spacing.arc_gap)

  height = page.lines.last()?.bottom() else 0
  layout = Layout { tokens: boxes, brackets, arcs, lines: page.lines, height }
  spec ground = Ground { tokens, cells: text.cells, brackets: bracket_runs }
  proof ends.keep_the_rules(layout, ground, arc_feet, relations, spacing.foot_gap)
  proof ends.enclosed_are_below(layout, ground, arc_feet, relations, spans)

  // With wrapping off, the edge is the furthest that any line or label reaches. That takes two
  // facts about the layout: that something reaches `edge`, and that nothing reaches `edge + 1`.
  proof edges.contents_show(layout, edge, text, bracket_runs, spans, relations)
  proof edges.contents_show(layout, edge + 1, text, bracket_runs, spans, relations)
  layout
}

pub fn Line.bottom(self) -> Int {
  require @top.checked_add(@height) is not none

  @top + @height
}

// Returns the points to join, as one path for each line. The first path starts at `from`, and the
// last one ends at `to`, which is where an arrowhead goes.
pub fn Mark.paths(self) -> List<List<Point>> {
  require @pieces.size > 0
  claim never panics
  claim result.size == @pieces.size and every at, path in result { path == rules.path_of(self, at) }

  // lay_out's marks meet this condition, so nothing that's drawn from them is slanted.
  claim if rules.has_upright_ends(self) {
    every path in result { rules.is_square(path) }
  }

  var paths = List<List<Point>>()
  for piece in @pieces {
    paths.push([Point { x: piece.left, y: piece.y }, Point { x: piece.right, y: piece.y }])
  }

  if @is_backward {
    paths.reverse()
    for edit path in paths { path.reverse() }
  }

  paths[0].insert(0, @from)
  paths[paths.size - 1].push(@to)
  paths
}
