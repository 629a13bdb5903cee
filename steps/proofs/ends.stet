// Carries what's proved of the feet over to the ends of the finished arcs.

import ../../arctags { Anchor, Layout, Relation }
import ../../rules { End }
import ../feet { Feet, Ground }

// The page has everything on the line and at the x that it was given.
pub spec fn is_shown(page: Layout, ground: Ground, arc_feet: [Feet]) -> Bool {
  page.tokens.size == ground.cells.size
    and page.tokens.size == ground.tokens.size
    and page.brackets.size == ground.brackets.size
    and page.arcs.size == arc_feet.size
    and (every at, box in page.tokens {
      rules.has_token(page, ground.cells[at].line, at)
        and box.left == ground.cells[at].left_of(ground.tokens[at])
        and box.right == box.left + ground.tokens[at].width
    })
    and (every at, run in ground.brackets {
      page.brackets[at].pieces.get(page.brackets[at].label_piece) is some(piece)
        and piece.line == run.first_line + run.label_at
        and piece.left == run.stretches[run.label_at].left
        and piece.right == run.stretches[run.label_at].right
    })
    and every at, arc in page.arcs {
      pair = arc_feet[at]
      arc.from.x == pair.foot(true).x
        and arc.to.x == pair.foot(false).x
        and arc.pieces.first() is some(first)
        and arc.pieces.last() is some(last)
        and first.line == pair.start.line
        and first.left == pair.start.x
        and last.line == pair.end.line
        and last.right == pair.end.x
    }
}

pub proof fn keep_the_rules(
  page: Layout,
  ground: Ground,
  arc_feet: [Feet],
  relations: [Relation],
  foot_gap: Int,
) {
  require is_shown(page, ground, arc_feet), ground.is_sound(), foot_gap > 0
  require feet.are_fanned_out(arc_feet, relations, ground, foot_gap)
  require every at, pair in arc_feet { pair.are_on(relations[at], ground) }
  claim rules.ends_are_spaced(page, relations, foot_gap)

  prove every at in 0..page.tokens.size {
    ground.ends_at(ground.middle_of_token(at), relations) <= rules.crowd_on(at, relations, page)
  } by {
    prove every anchor: Anchor {
      if ground.middle_of(anchor) == ground.middle_of_token(at) {
        rules.is_centered_on(anchor, at, page)
      }
    }
  }
}
