// Works out the room that each tag and each arc needs.

part proofs/needs

import ../arctags { Extent, Gap, Length, Relation, Span, max_length }
import ../rules
import ./feet { Ground }
import ./joints { Joints }
import ./marks
import ./phrases { Phrase }
import ./room { Distance, Width }
import ./wrap { Column }

// Returns the widths that brackets need, from the shortest phrase to the longest. Of those of one
// length, the labels' widths come first, and then the fans', each in the order given.
pub fn of_tags(
  token_count: Size,
  spans: [Span],
  relations: [Relation],
  foot_gap: Gap,
  page_width: Length,
) -> List<Width> {
  proved require phrases.are_given(token_count, spans, relations)
  proved require every span in spans { span.label.width <= page_width }
  claim every tag in result {
    tag.phrase.last < token_count and tag.width <= page_width and is_span(tag.phrase, spans)
  }

  claim every span in spans {
    any tag in result { is_for_label(tag, span) }
  }

  fans = fans_of(token_count, spans, relations, foot_gap, page_width)
  var tags = List<Width>()
  tags.reserve(spans.size + fans.size)
  for span in spans {
    phrase = Phrase { first: span.first, last: span.last }
    tags.push(Width { phrase, width: span.label.width })
  }

  for phrase, width in fans { tags.push(Width { phrase, width }) }

  // The sort is stable, so it keeps the order of those of one length.
  tags.sort_by_int(tag => tag.phrase.reach())
  tags
}

// Returns the width of each fan that a bracket can be widened for, with half a foot_gap on each
// side. That leaves out one with an end on a token, which has to stay within the token.
fn fans_of(
  token_count: Size,
  spans: [Span],
  relations: [Relation],
  foot_gap: Gap,
  page_width: Length,
) -> Map<Phrase, Length> {
  proved require phrases.are_given(token_count, spans, relations)
  claim are_among(result, token_count) and are_on_spans(result, spans, page_width)

  var is_landed_on = List.filled(token_count, false)
  for done, relation in relations {
    invariant every earlier in relations[..done] {
      (if earlier.from is :token(from) { is_landed_on[from] })
        and (if earlier.to is :token(to) { is_landed_on[to] })
    }

    if relation.from is :token(at) { is_landed_on[at] = true }
    if relation.to is :token(at) { is_landed_on[at] = true }
  }

  var fans = Map<Phrase, Length>()
  for relation in relations {
    for anchor in [relation.from, relation.to] {
      phrase = phrases.phrase_of(anchor, spans)
      if phrase.first == phrase.last and is_landed_on[phrase.first] { continue }

      // A fan that's wider than the page is squeezed when its feet are placed.
      edit width = fans.get_or_insert(phrase, 0)
      width = min(width + foot_gap, page_width)
    }
  }

  fans
}

// Returns the distances that arcs need, from the shortest arc to the longest, and then in the order
// given. An arc's legs have to hold its label and half a foot_gap on each side, so this tries out
// where they would stand over these columns, with wrapping off.
pub fn of_arcs(
  columns: [Column],
  tokens: [Extent],
  spans: [Span],
  relations: [Relation],
  joints: Joints,
  foot_gap: Gap,
) -> List<Distance> {
  require columns.size == tokens.size, joints.by_token.size == tokens.size
  proved require rules.can_be_laid_out(tokens, spans, relations, max_length)
  proved require every at, column in columns { tokens[at].width <= column.width }
  claim result.size == count_given_room(relations, spans, joints)
  claim every arc in result { arc.right.last < tokens.size }

  text = wrap.wrap(columns, joints.by_token, List.filled(columns.size, false), max_length)
  brackets = marks.bracket_runs(spans, text, max_length)
  ground = Ground { tokens, cells: text.cells, brackets }
  arc_feet = feet.place(relations, ground, foot_gap)
  var arcs = List<Distance>()
  arcs.reserve(relations.size)
  for at, relation in relations {
    invariant arcs.size == count_given_room(relations[..at], spans, joints)

    // Anchors that share a token have no gap between them to widen, so their label may overhang.
    (left, right) = phrases.anchors_apart(relation, spans) else continue

    // An arc that's sure to be cut runs to the page's edge, and gets no room between its anchors.
    if joints.force_apart(left.last, right.first) { continue }

    // Legs that are far out in their fans may hold the label however close the anchors are.
    width = max(relation.label.width + foot_gap + ground.inset(relation, arc_feet[at]), 0)
    arcs.push(Distance { left, right, width })
  }

  // The sort is stable, so it keeps the order of those of one length.
  arcs.sort_by_int(arc => arc.tokens().reach())
  arcs
}
