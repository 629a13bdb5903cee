// Gives each token, bracket and foot its line and its x.

part proofs/across

import ../arctags { Break, Extent, Length, Line, Rect, Relation, Spacing, Span }
import ../rules
import ./feet { Feet, Ground }
import ./joints { Joint, Joints }
import ./marks
import ./phrases
import ./pinches { Pinch }
import ./room { Distance }
import ./runs { Run }
import ./spread
import ./wishes { Wish }
import ./wrap { Cell, Column, Wrapped }

pub data Placed { text: Wrapped, bracket_runs: List<Run>, arc_feet: List<Feet> }

// In a round, the lines are broken and the pinched arcs get what they lack. A passage goes through
// these phases of rounds, in order, for as long as it has a pinched arc.
type Phase =
  | taking_turns  // An arc with only tight gaps waits for the others, since its label may then fit.
  | catching_up   // No arc waits, and a passage where one did has as many rounds again.
  | tight_gaps    // The other arcs have had ample room, which leaves those with only tight gaps.

// Each round is a pass over the whole page, so they're limited. A long passage of cut phrases can
// use them up, but that doesn't affect any other.
const rounds_per_phase = 16

// Words are spread for where the legs would stand with wrapping off. But a foot may be further in
// if a line break cuts its phrase, or changes its fan. So an arc that's then too narrow for its
// label gets what it lacks, and the lines are broken again, which can pinch other arcs. Each round
// weighs the wishes afresh, since a group may no longer fit. An arc over only tight gaps gets all
// of its room this way.
//
// When a passage's rounds run out, its arcs get ample room, for the whole label between the
// anchors. That spreads the words further than they may need, but can't be pinched again.
pub fn place(
  tokens: [Extent],
  spans: [Span],
  relations: [Relation],
  joints: Joints,
  page_width: Length,
  spacing: Spacing,
  rounds: Size = rounds_per_phase,
) -> Placed {
  require joints.by_token.size == tokens.size
  proved require rules.can_be_laid_out(tokens, spans, relations, page_width)
  claim result.is_placing_of(tokens, spans, relations, page_width)
  claim result.text.has_gaps_of(joints.by_token, spacing)
  claim result.text.breaks_at(joints.by_token)
  claim feet.are_fanned_out(result.arc_feet, relations, result.ground(tokens), spacing.foot_gap)
  claim feet.are_in_rank_order(result.arc_feet, relations, result.ground(tokens))
  claim keeps_tight_gaps(result.text.cells, spans, relations, joints.by_token, spacing.tight_gap)
  claim only_spans_have_room(result.text.cells, tokens, spans)
  claim pinches.have_room_for_labels(result.arc_feet, relations, spans)
  claim every run in result.bracket_runs {
    if run.stretches.size == 1 { run.stretches[0].width() >= run.label.width }
  }

  wish_list = wishes.in_turn(spans, relations, joints)
  var columns = spread.spread(tokens, spans, relations, joints, page_width, spacing)
  var delayed = Set<Size>()  // These are the passages where an arc has waited.
  for phase in Phase.all {
    invariant spare_tight_gaps(columns, spans, relations, joints.by_token, spacing.tight_gap)

    for round in 0..rounds {
      invariant spare_tight_gaps(columns, spans, relations, joints.by_token, spacing.tight_gap)

      placed = attempt(columns, wish_list, tokens, spans, relations, joints, page_width, spacing)
      pinched =
        pinches.find(placed.text, placed.arc_feet, spans, relations, joints, spacing.foot_gap)
      if pinched.is_empty() { return placed }

      if phase is :taking_turns {
        turns = pinches.take_turns(pinched, joints)
        delayed.extend(turns.waiting_passages)
        pinches.relieve(edit columns, turns.due, joints)
      } else {
        pinches.relieve(edit columns, pinched, joints)
      }

      if round == rounds - 1 {
        out_of_rounds = pinched.filter(pinch => {
          ends_with_ample_room(phase, is_delayed: delayed.has(pinch.passage(joints)))
        })

        give_ample_room(
          edit columns,
          out_of_rounds,
          spans,
          relations,
          joints,
          may_widen_tight: false,
        )
      }
    }
  }

  // As a last resort, arcs with only tight gaps get ample room too.
  loop {
    invariant spread.have_room_for_tags(columns, spans)
    invariant spare_tight_gaps(columns, spans, relations, joints.by_token, spacing.tight_gap)
    decreases count_without_ample_room(columns, spans, relations)

    placed = attempt(columns, wish_list, tokens, spans, relations, joints, page_width, spacing)
    pinched = pinches.find(placed.text, placed.arc_feet, spans, relations, joints, spacing.foot_gap)
    if pinched.is_empty() { return placed }

    spec before = columns
    proof ample_is_enough(placed, before, tokens, spans, relations, joints, page_width)
    give_ample_room(edit columns, pinched, spans, relations, joints, may_widen_tight: true)
    proof ample_room_stays(before, columns, spans, relations)
  }
}

// Whether a passage that still has a pinched arc in a phase's last round then gets ample room.
table ends_with_ample_room(phase: Phase, is_delayed: Bool) -> Bool {
  :taking_turns | false => true
  :catching_up  | true  => true
  _             | _     => false
}

fn attempt(
  columns: [Column],
  wish_list: [Wish],
  tokens: [Extent],
  spans: [Span],
  relations: [Relation],
  joints: Joints,
  page_width: Length,
  spacing: Spacing,
) -> Placed {
  require joints.by_token.size == tokens.size
  proved require rules.can_be_laid_out(tokens, spans, relations, page_width)
  proved require spread.are_columns_for(columns, tokens, joints.by_token, page_width, spacing)
  proved require wishes.are_asked_for(wish_list, spans, relations, joints)
  claim result.is_placing_of(tokens, spans, relations, page_width)
  claim result.text.has_gaps_of(joints.by_token, spacing) and result.text.is_made_of(columns)
  claim result.text.breaks_at(joints.by_token)
  claim feet.are_fanned_out(result.arc_feet, relations, result.ground(tokens), spacing.foot_gap)
  claim feet.are_in_rank_order(result.arc_feet, relations, result.ground(tokens))

  // Tied tokens, or those of a mark that's kept whole, are parted only if their group would hold a
  // forced break or be wider than the page. This is claimed here and not of lay_out, since a layout
  // doesn't show the gaps that its line breaks took the place of.
  claim wishes.are_kept(wish_list, result.text.cells, columns, joints, page_width)

  is_joined = wishes.grant(wish_list, columns, joints, page_width)
  text = wrap.wrap(columns, joints.by_token, is_joined, page_width)
  proof wishes.whole_groups_keep_wishes(wish_list, text, columns, joints, page_width)
  bracket_runs = marks.bracket_runs(spans, text, page_width)
  ground = Ground { tokens, cells: text.cells, brackets: bracket_runs }
  arc_feet = feet.place(relations, ground, spacing.foot_gap)
  Placed { text, bracket_runs, arc_feet }
}

// Gives ample room to the arcs in each passage that has one of these pinches.
fn give_ample_room(
  edit columns: [Column],
  pinched: [Pinch],
  spans: [Span],
  relations: [Relation],
  joints: Joints,
  may_widen_tight: Bool,
) {
  require columns.size == joints.by_token.size
  proved require phrases.are_given(columns.size, spans, relations)
  claim room.only_gaps_grew(old columns, columns) and room.no_phrase_shrank(old columns, columns)
  claim every at, joint in joints.by_token {
    if joint is :tight_tie and columns[at].gap_before != (old columns)[at].gap_before {
      is_under_tight_arc(at, spans, relations, joints.by_token)
    }
  }

  claim every relation in relations {
    if may_widen_tight and any pinch in pinched { pinch.is_of(relation, spans) } {
      has_ample_room(relation, columns, spans) or is_sure_to_be_cut(relation, spans, joints)
    }
  }

  if pinched.is_empty() { return }

  ample = ample_distances(pinched, columns, spans, relations, joints)
  room.move_all_apart(edit columns, ample, joints.by_token, may_widen_tight)
}

// Returns distances that have room for each label, wherever on its anchors the arc lands. They're
// only for the passages where an arc is pinched, and an arc that's sure to be cut needs none.
fn ample_distances(
  pinched: [Pinch],
  columns: [Column],
  spans: [Span],
  relations: [Relation],
  joints: Joints,
) -> List<Distance> {
  require columns.size == joints.by_token.size
  proved require phrases.are_given(joints.by_token.size, spans, relations)
  claim every distance in result { distance.right.last < joints.by_token.size }
  claim are_ample(result, pinched, columns, spans, relations, joints)
  claim are_for_arcs(result, spans, relations)

  unsettled = Set.of(pinched.map(pinch => pinch.passage(joints)))
  var ample = List<Distance>()
  for relation in relations {
    (left, right) = phrases.facing_tokens(relation, spans) else continue
    if joints.force_apart(left, right) or not unsettled.has(joints.passage_of(left)) { continue }
    ample.push(Distance.leaving(relation.label.width, left, right, columns))
  }

  ample
}
