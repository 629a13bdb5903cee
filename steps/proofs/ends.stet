// Carries what's proved of the feet over to the ends of the finished arcs.

import ../../arctags { Anchor, Layout, Relation, Span }
import ../../rules { End }
import ../feet { Feet, Ground }

// The page has everything on the line and at the x that it was given.
pub spec fn is_shown(page: Layout, ground: Ground, arc_feet: [Feet]) -> Bool {
  page.tokens.size == ground.cells.size
    and page.tokens.size == ground.tokens.size
    and page.brackets.size == ground.brackets.size
    and page.arcs.size == arc_feet.size
    and (every at, box in page.tokens {
      rules.has_token(page, ground.cells[at].line, at)
        and box.left == ground.cells[at].left_of(ground.tokens[at])
        and box.right == box.left + ground.tokens[at].width
    })
    and (every at, run in ground.brackets {
      page.brackets[at].pieces.get(page.brackets[at].label_piece) is some(piece)
        and piece.line == run.first_line + run.label_at
        and piece.left == run.stretches[run.label_at].left
        and piece.right == run.stretches[run.label_at].right
    })
    and every at, arc in page.arcs {
      pair = arc_feet[at]
      arc.from.x == pair.foot(true).x
        and arc.to.x == pair.foot(false).x
        and arc.pieces.first() is some(first)
        and arc.pieces.last() is some(last)
        and first.line == pair.start.line
        and first.left == pair.start.x
        and last.line == pair.end.line
        and last.right == pair.end.x
    }
}

pub proof fn keep_the_rules(
  page: Layout,
  ground: Ground,
  arc_feet: [Feet],
  relations: [Relation],
  foot_gap: Int,
) {
  require is_shown(page, ground, arc_feet), ground.is_sound(), foot_gap > 0
  require feet.are_fanned_out(arc_feet, relations, ground, foot_gap)
  require every at, pair in arc_feet {
    pair.start <= pair.end and pair.are_on(relations[at], ground)
  }

  require rules.nested_are_below(page.arcs)
  claim rules.ends_are_in_order(page.arcs, relations)
  claim rules.nested_relations_are_below(page.arcs, relations) by {
    prove every i, inner in relations {
      every j, outer in relations {
        if rules.is_nested(inner, outer) {
          rules.is_within(page.arcs[i], page.arcs[j])
            and not rules.is_within(page.arcs[j], page.arcs[i])
        }
      }
    } by {
      nested_is_within(page, ground, arc_feet, relations, i, j)
    }
  }

  claim rules.ends_are_spaced(page, relations, foot_gap) by {
    are_spaced(page, ground, arc_feet, relations, foot_gap)
  }
}

proof fn nested_is_within(
  page: Layout,
  ground: Ground,
  arc_feet: [Feet],
  relations: [Relation],
  inner: Int,
  outer: Int,
) {
  require is_shown(page, ground, arc_feet), ground.is_sound(), arc_feet.size == relations.size
  require every at, pair in arc_feet {
    pair.start <= pair.end and pair.are_on(relations[at], ground)
  }

  require rules.ends_are_in_order(page.arcs, relations)
  require 0 <= inner < relations.size, 0 <= outer < relations.size
  require rules.is_nested(relations[inner], relations[outer])
  claim rules.is_within(page.arcs[inner], page.arcs[outer])
  claim not rules.is_within(page.arcs[outer], page.arcs[inner])

  (start, outer_start) = (first_end(inner, relations), first_end(outer, relations))
  (end, outer_end) = (start.other(), outer_start.other())
  prove if start.token(relations) == outer_start.token(relations) {
    outer_start.x(page.arcs) <= start.x(page.arcs)
  }

  prove if end.token(relations) == outer_end.token(relations) {
    end.x(page.arcs) <= outer_end.x(page.arcs)
  }
}

// The end of an arc between tokens that's on the earlier one.
spec fn first_end(arc: Int, relations: [Relation]) -> End {
  from = End { arc, is_from: true }
  if (from.token(relations) else 0) <= (from.other().token(relations) else 0) {
    from
  } else {
    from.other()
  }
}

pub proof fn enclosed_are_below(
  page: Layout,
  ground: Ground,
  arc_feet: [Feet],
  relations: [Relation],
  spans: [Span],
) {
  require is_shown(page, ground, arc_feet), ground.is_sound(), has_brackets_of(ground, spans)
  require feet.are_in_rank_order(arc_feet, relations, ground)
  require every at, pair in arc_feet {
    pair.start <= pair.end and pair.are_on(relations[at], ground)
  }

  require rules.nested_are_below(page.arcs)
  claim rules.enclosed_relations_are_below(page.arcs, relations, spans)

  prove every i, inner in relations {
    every j, outer in relations {
      if rules.is_enclosed(inner, outer, spans) {
        rules.is_within(page.arcs[i], page.arcs[j])
          and not rules.is_within(page.arcs[j], page.arcs[i])
      }
    }
  } by {
    enclosed_is_within(ground, arc_feet, relations, spans, i, j)
  }
}

proof fn enclosed_is_within(
  ground: Ground,
  arc_feet: [Feet],
  relations: [Relation],
  spans: [Span],
  inner: Int,
  outer: Int,
) {
  require ground.is_sound(), has_brackets_of(ground, spans)
  require feet.are_in_rank_order(arc_feet, relations, ground)
  require every at, pair in arc_feet {
    pair.start <= pair.end and pair.are_on(relations[at], ground)
  }

  require 0 <= inner < relations.size, 0 <= outer < relations.size
  require rules.is_enclosed(relations[inner], relations[outer], spans)
  claim arc_feet[outer].start <= arc_feet[inner].start
    and arc_feet[inner].end <= arc_feet[outer].end
  claim arc_feet[outer].start < arc_feet[inner].start or arc_feet[inner].end < arc_feet[outer].end

  (start, outer_start) = (left_end(inner, relations, spans), left_end(outer, relations, spans))
  (end, outer_end) = (start.other(), outer_start.other())
  prove if start.anchor(relations) == outer_start.anchor(relations) {
    ground.rank_of(outer_start, relations) < ground.rank_of(start, relations)
  }

  prove if end.anchor(relations) == outer_end.anchor(relations) {
    ground.rank_of(end, relations) < ground.rank_of(outer_end, relations)
  }
}

spec fn left_end(arc: Int, relations: [Relation], spans: [Span]) -> End {
  is_from =
    relations.get(arc) is some(relation) and rules.is_before(relation.from, relation.to, spans)
  End { arc, is_from }
}

// The part of each bracket that arcs land on is between the ends of its span.
pub spec fn has_brackets_of(ground: Ground, spans: [Span]) -> Bool {
  ground.brackets.size == spans.size and every at, span in spans {
    run = ground.brackets[at]
    (line, room) = (run.first_line + run.label_at, run.stretches[run.label_at])
    ground.cells.get(span.first) is some(first)
      and ground.cells.get(span.last) is some(last)
      and (Int(first.line), first.left) <= (line, room.left)
      and (line, room.right) <= (Int(last.line), last.right)
  }
}

proof fn are_spaced(
  page: Layout,
  ground: Ground,
  arc_feet: [Feet],
  relations: [Relation],
  foot_gap: Int,
) {
  require is_shown(page, ground, arc_feet), ground.is_sound(), foot_gap > 0
  require feet.are_fanned_out(arc_feet, relations, ground, foot_gap)
  claim rules.ends_are_spaced(page, relations, foot_gap)

  prove every at, token in ground.tokens {
    rules.least_step(token.width, ground.ends_at(ground.middle_of_token(at), relations), foot_gap)
      >= rules.least_step(token.width, rules.crowd_on(at, relations, page), foot_gap)
  } by {
    prove every anchor: Anchor {
      if ground.middle_of(anchor) == ground.middle_of_token(at) {
        rules.is_centered_on(anchor, at, page)
      }
    }
  }
}
