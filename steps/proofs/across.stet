// Shows that a page never has to be placed a third time.

part of across

proof fn spreading_is_enough(
  placed: Placed,
  columns: [Column],
  tokens: [Extent],
  spans: [Span],
  relations: [Relation],
  page_width: Int,
  foot_gap: Int,
) {
  require placed.is_placing_of(tokens, spans, relations, page_width), foot_gap > 0
  require placed.text.is_made_of(columns)
  require spread.leave_room_for_labels(columns, tokens, spans, relations, foot_gap)
  require feet.are_near_middles(placed.arc_feet, relations, placed.ground(tokens), foot_gap)
  claim have_room_for_labels(placed.arc_feet, relations)

  ground = placed.ground(tokens)
  prove every arc, relation in relations {
    if relation.from is :token(from) and relation.to is :token(to) {
      pair = placed.arc_feet[arc]
      2 * (pair.foot(true).x - ground.middle_of_token(from).1).abs()
          <= spread.widest_fan(from, tokens, spans, relations, foot_gap)
        and 2 * (pair.foot(false).x - ground.middle_of_token(to).1).abs()
          <= spread.widest_fan(to, tokens, spans, relations, foot_gap)
    }
  } by {
    if relation.from is :token(from) and relation.to is :token(to) {
      end_keeps_to_fan(
        End { arc, is_from: true },
        from,
        placed,
        tokens,
        spans,
        relations,
        page_width,
        foot_gap,
      )
      end_keeps_to_fan(
        End { arc, is_from: false },
        to,
        placed,
        tokens,
        spans,
        relations,
        page_width,
        foot_gap,
      )
    }
  }
}

// A fan only has ends that are on or over its token, so it keeps to the room that was left for it.
proof fn end_keeps_to_fan(
  end: End,
  token: Int,
  placed: Placed,
  tokens: [Extent],
  spans: [Span],
  relations: [Relation],
  page_width: Int,
  foot_gap: Int,
) {
  spec ground = placed.ground(tokens)
  spec middle = ground.middle_of_token(token)

  require placed.is_placing_of(tokens, spans, relations, page_width), foot_gap > 0
  require feet.are_near_middles(placed.arc_feet, relations, placed.ground(tokens), foot_gap)
  require end.token(relations) == token

  claim 2 * (placed.arc_feet[end.arc].foot(end.is_from).x - middle.1).abs()
    <= spread.widest_fan(token, tokens, spans, relations, foot_gap)

  prove every anchor: Anchor {
    if ground.middle_of(anchor) == middle { spread.includes(anchor, token, spans) }
  }
}
