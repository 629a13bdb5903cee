// Carries what's proved of the feet over to the ends of the finished arcs.

import ../../arctags { Anchor, Layout, Relation }
import ../../rules { End }
import ../feet { Feet, Ground }

// The page has everything on the line and at the x that it was given.
pub spec fn is_shown(page: Layout, ground: Ground, arc_feet: [Feet]) -> Bool {
  page.tokens.size == ground.cells.size
    and page.tokens.size == ground.tokens.size
    and page.brackets.size == ground.brackets.size
    and page.arcs.size == arc_feet.size
    and (every at, box in page.tokens {
      rules.has_token(page, ground.cells[at].line, at)
        and box.left == ground.cells[at].left_of(ground.tokens[at])
        and box.right == box.left + ground.tokens[at].width
    })
    and (every at, run in ground.brackets {
      page.brackets[at].pieces.get(page.brackets[at].label_piece) is some(piece)
        and piece.line == run.first_line + run.label_at
        and piece.left == run.stretches[run.label_at].left
        and piece.right == run.stretches[run.label_at].right
    })
    and every at, arc in page.arcs {
      pair = arc_feet[at]
      arc.from.x == pair.foot(true).x
        and arc.to.x == pair.foot(false).x
        and arc.pieces.first() is some(first)
        and arc.pieces.last() is some(last)
        and first.line == pair.start.line
        and first.left == pair.start.x
        and last.line == pair.end.line
        and last.right == pair.end.x
    }
}

pub proof fn keep_the_rules(
  page: Layout,
  ground: Ground,
  arc_feet: [Feet],
  relations: [Relation],
  foot_gap: Int,
) {
  require is_shown(page, ground, arc_feet), ground.is_sound(), foot_gap > 0
  require feet.are_fanned_out(arc_feet, relations, ground, foot_gap)
  require every at, pair in arc_feet {
    pair.start <= pair.end and pair.are_on(relations[at], ground)
  }

  require rules.nested_are_below(page.arcs)
  claim rules.ends_are_in_order(page.arcs, relations)
  claim rules.nested_relations_are_below(page.arcs, relations) by {
    prove every i, inner in relations {
      every j, outer in relations {
        if rules.is_nested(inner, outer) {
          rules.is_within(page.arcs[i], page.arcs[j])
            and not rules.is_within(page.arcs[j], page.arcs[i])
        }
      }
    } by {
      nested_is_within(page, ground, arc_feet, relations, i, j)
    }
  }

  claim rules.ends_are_spaced(page, relations, foot_gap) by {
    are_spaced(page, ground, arc_feet, relations, foot_gap)
  }
}

proof fn nested_is_within(
  page: Layout,
  ground: Ground,
  arc_feet: [Feet],
  relations: [Relation],
  inner: Int,
  outer: Int,
) {
  require is_shown(page, ground, arc_feet), ground.is_sound(), arc_feet.size == relations.size
  require every at, pair in arc_feet {
    pair.start <= pair.end and pair.are_on(relations[at], ground)
  }

  require rules.ends_are_in_order(page.arcs, relations)
  require 0 <= inner < relations.size, 0 <= outer < relations.size
  require rules.is_nested(relations[inner], relations[outer])
  claim rules.is_within(page.arcs[inner], page.arcs[outer])
  claim not rules.is_within(page.arcs[outer], page.arcs[inner])

  (start, outer_start) = (first_end(inner, relations), first_end(outer, relations))
  (end, outer_end) = (start.other(), outer_start.other())
  prove if start.token(relations) == outer_start.token(relations) {
    outer_start.x(page.arcs) <= start.x(page.arcs)
  }

  prove if end.token(relations) == outer_end.token(relations) {
    end.x(page.arcs) <= outer_end.x(page.arcs)
  }
}

// The end of an arc between tokens that's on the earlier one.
spec fn first_end(arc: Int, relations: [Relation]) -> End {
  from = End { arc, is_from: true }
  if (from.token(relations) else 0) <= (from.other().token(relations) else 0) {
    from
  } else {
    from.other()
  }
}

proof fn are_spaced(
  page: Layout,
  ground: Ground,
  arc_feet: [Feet],
  relations: [Relation],
  foot_gap: Int,
) {
  require is_shown(page, ground, arc_feet), ground.is_sound(), foot_gap > 0
  require feet.are_fanned_out(arc_feet, relations, ground, foot_gap)
  claim rules.ends_are_spaced(page, relations, foot_gap)

  prove every at, token in ground.tokens {
    rules.least_step(token.width, ground.ends_at(ground.middle_of_token(at), relations), foot_gap)
      >= rules.least_step(token.width, rules.crowd_on(at, relations, page), foot_gap)
  } by {
    prove every anchor: Anchor {
      if ground.middle_of(anchor) == ground.middle_of_token(at) {
        rules.is_centered_on(anchor, at, page)
      }
    }
  }
}
