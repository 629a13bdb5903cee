// Gives each token, bracket and foot its line and its x.

part proofs/across

import ../arctags { Anchor, Extent, Length, Relation, Spacing, Span }
import ../rules { End }
import ./feet { Feet, Ground }
import ./marks
import ./runs { Run }
import ./spread
import ./wrap { Column, Wrapped }

pub data Placed { text: Wrapped, bracket_runs: List<Run>, arc_feet: List<Feet> }

// A phrase's arcs join the fan of a word that it's centered over, and can push that word's feet in
// under their labels. That's rare, and isn't known until the lines are broken, so the words are
// only spread for it on a page where it happens.
pub fn place(
  tokens: [Extent],
  spans: [Span],
  relations: [Relation],
  page_width: Length,
  spacing: Spacing,
) -> Placed {
  proved require rules.can_be_laid_out(tokens, spans, relations, page_width)
  claim result.is_placing_of(tokens, spans, relations, page_width)
  claim result.text.has_gaps_of(spacing.word_gap)
  claim feet.are_fanned_out(result.arc_feet, relations, result.ground(tokens), spacing.foot_gap)
  claim have_room_for_labels(result.arc_feet, relations)

  tight = attempt(tokens, spans, relations, page_width, spacing, may_fans_merge: false)
  if labels_fit(relations, tight.arc_feet) { return tight }
  attempt(tokens, spans, relations, page_width, spacing, may_fans_merge: true)
}

fn attempt(
  tokens: [Extent],
  spans: [Span],
  relations: [Relation],
  page_width: Length,
  spacing: Spacing,
  may_fans_merge: Bool,
) -> Placed {
  proved require rules.can_be_laid_out(tokens, spans, relations, page_width)
  claim result.is_placing_of(tokens, spans, relations, page_width)
  claim result.text.has_gaps_of(spacing.word_gap)
  claim feet.are_fanned_out(result.arc_feet, relations, result.ground(tokens), spacing.foot_gap)
  claim if may_fans_merge { have_room_for_labels(result.arc_feet, relations) }

  columns = spread.columns(tokens, spans, relations, page_width, spacing, may_fans_merge)
  text = wrap.wrap(columns, page_width)
  bracket_runs = marks.bracket_runs(spans, text, page_width)
  ground = Ground { tokens, cells: text.cells, brackets: bracket_runs }
  arc_feet = feet.place(relations, ground, spacing.foot_gap)
  placed = Placed { text, bracket_runs, arc_feet }
  prove if may_fans_merge { have_room_for_labels(placed.arc_feet, relations) } by {
    spreading_is_enough(placed, columns, tokens, spans, relations, page_width, spacing.foot_gap)
  }

  placed
}

// Returns whether each arc that joins two tokens on one line has room for its label between its
// legs.
fn labels_fit(relations: [Relation], arcs: [Feet]) -> Bool {
  require arcs.size == relations.size
  claim result == have_room_for_labels(arcs, relations)

  for at, relation in relations {
    :token(from) = relation.from else continue
    :token(to) = relation.to else continue
    (start, end) = (arcs[at].start, arcs[at].end)
    if from == to or start.line != end.line { continue }
    if end.x - start.x < relation.label.width { return false }
  }

  true
}

pub spec fn Placed.is_placing_of(
  self,
  tokens: [Extent],
  spans: [Span],
  relations: [Relation],
  page_width: Int,
) -> Bool {
  @text.holds(tokens, page_width)
    and @bracket_runs.size == spans.size
    and (every run in @bracket_runs { run.is_tidy(page_width) })
    and (every at, span in spans { marks.is_run_over(@bracket_runs[at], span, @text) })
    and @arc_feet.size == relations.size
    and every at, pair in @arc_feet {
      pair.start <= pair.end and pair.are_on(relations[at], @ground(tokens))
    }
}

pub spec fn Placed.ground(self, tokens: [Extent]) -> Ground {
  Ground { tokens, cells: @text.cells, brackets: @bracket_runs }
}

pub spec fn have_room_for_labels(arcs: [Feet], relations: [Relation]) -> Bool {
  every at, relation in relations {
    if rules.token_range(relation) is some((first, last)) and first < last {
      arcs.get(at) is some(arc)
        and (arc.start.line != arc.end.line or arc.end.x - arc.start.x >= relation.label.width)
    }
  }
}
