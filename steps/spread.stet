// Spreads the tokens out, as if on one endless line, until each label has room.
//
// Short things are given room first, since a longer one around them may then need no more.

part proofs/spread

import ../arctags { Extent, Gap, Length, Relation, Spacing, Span }
import ../rules
import ./joints { Joint, Joints }
import ./legs
import ./phrases { Phrase }
import ./room { Distance }
import ./totals { Total }
import ./wrap { Column }

// The arc at an index among the relations, and its anchors in reading order.
type Link { arc: Size, left: Phrase, right: Phrase } where left.last < right.first

// A phrase has to be so wide, or an arc's anchors far enough apart for its label.
type Need = width(Phrase, Length) | distance(Link)

// Each measuring is a pass over the whole text, and the last seldom changes anything.
const max_measurings = 3

// An arc's room depends on where its legs stand in their fans. But anchors share a fan if they have
// the same middle, which depends on that room. So the legs are measured before any arc has room,
// and again after, and the words are spread afresh if they've moved.
pub fn spread(
  tokens: [Extent],
  spans: [Span],
  relations: [Relation],
  joints: Joints,
  page_width: Length,
  spacing: Spacing,
) -> List<Column> {
  require joints.by_token.size == tokens.size
  proved require rules.can_be_laid_out(tokens, spans, relations, page_width)
  claim are_columns_for(result, tokens, joints.by_token, page_width, spacing)
  claim have_room_for_tags(result, spans) and only_spans_are_wider(result, tokens, spans)
  claim every at, joint in joints.by_token {
    if joint is :tight_tie { result[at].gap_before == spacing.tight_gap }
  }

  fans = fans_of(tokens.size, spans, relations, spacing.foot_gap, page_width)
  var needs = needs_of(spans, relations, joints, fans, page_width)
  needs.sort_by_int(turn)
  links = links_by_tokens(needs)

  var distances: List<Total> = List.filled(relations.size, 0)
  var measured = 0
  loop {
    invariant distances.size == relations.size and measured <= max_measurings
    decreases max_measurings - measured

    var columns = unspread(tokens, joints.by_token, spacing)
    meet(edit columns, needs, links, distances, joints.by_token)
    if measured == max_measurings { return columns }

    var needed =
      legs.distances_needed(columns, tokens, spans, relations, joints.by_token, spacing.foot_gap)
    measured += 1

    // Room may undo the very fan that called for it. Such an arc gets the lesser amount, and more
    // later if its label is pinched.
    if measured == max_measurings {
      for at, distance in distances { needed[at] = min(needed[at], distance) }
    }

    if needed == distances { return columns }
    distances = needed
  }
}

fn unspread(tokens: [Extent], joints: [Joint], spacing: Spacing) -> List<Column> {
  require joints.size == tokens.size

  List.filled_by(tokens.size, at => {
    Column { width: tokens[at].width, gap_before: joints[at].least_gap(spacing) }
  })
}

// Widens the columns to meet each need in turn. Nothing shrinks, so a need that was met stays met.
fn meet(edit columns: [Column], needs: [Need], links: [Link], distances: [Total], joints: [Joint]) {
  require joints.size == columns.size
  proved require every need in needs { is_among(need, columns.size, distances.size) }
  proved require every link in links { is_among(:distance(link), columns.size, distances.size) }
  claim room.only_grew(old columns, columns) and every need in needs { is_met(need, columns) }
  claim every at, column in columns {
    column.width == (old columns)[at].width
      or any need in needs { need is :width(_, width) and column.width <= width }
  }

  claim every at, column in columns {
    column.width == (old columns)[at].width or any need in needs { is_width_over(need, at) }
  }

  claim every at, joint in joints {
    if joint is :tight_tie { columns[at].gap_before == (old columns)[at].gap_before }
  }

  var widened = Set<Phrase>()
  for need in needs {
    spec before = columns
    match need {
      :width(phrase, width) => {
        // If a bracket lacks room, the arcs over its own tokens go first, since it can use all of
        // theirs. That's only done once for a phrase, which may have any number of both.
        if phrase.first < phrase.last
            and room.width_up_to(columns[phrase.first..phrase.last + 1], width) < width
            and not widened.has(phrase) {
          for link in links_over(phrase, links) {
            room.move_apart(edit columns, link.distance(distances), joints, may_widen_tight: false)
          }

          widened.add(phrase)
        }

        room.widen_columns(edit columns, phrase, width)
      }
      :distance(link) =>
        room.move_apart(edit columns, link.distance(distances), joints, may_widen_tight: false)
    }

    proof room.phrases_grow(before, columns)
  }
}

// Returns the links of the sorted needs, in the order of their outer tokens.
fn links_by_tokens(needs: [Need]) -> List<Link> {
  claim every link in result { needs.has(:distance(link)) }

  var links = needs.filter_map(need => if need is :distance(link) { link } else { none })
  links.sort_by_int(link => link.left.first)
  links
}

// Returns those of the sorted links that reach over just this phrase.
fn links_over(phrase: Phrase, links: [Link]) -> [Link] {
  claim every link in result { links.has(link) }

  tokens = (phrase.first, phrase.last)
  rest = links[links.partition_point(link => link.outer_tokens() < tokens)..]
  rest[..rest.partition_point(link => link.outer_tokens() == tokens)]
}

fn Link.outer_tokens(self) -> (Size, Size) { (@left.first, @right.last) }

fn Link.distance(self, distances: [Total]) -> Distance {
  require @arc < distances.size

  Distance { left: @left, right: @right, width: distances[@arc] }
}

fn needs_of(
  spans: [Span],
  relations: [Relation],
  joints: Joints,
  fans: Map<Phrase, Length>,
  page_width: Length,
) -> List<Need> {
  proved require every span in spans { span.label.width <= page_width }
  proved require phrases.are_given(phrases.max_token_count, spans, relations)
  proved require are_on_spans(fans, spans, page_width)
  claim every count: Size {
    if phrases.are_given(count, spans, relations) and are_among(fans, count) {
      every need in result { is_among(need, count, relations.size) }
    }
  }

  claim every need in result {
    if need is :width(phrase, width) { width <= page_width and is_span(phrase, spans) }
  }

  claim spans.size <= result.size and every at, span in spans { is_for_tag(result[at], span) }

  var needs = List<Need>()
  for span in spans {
    needs.push(:width(Phrase { first: span.first, last: span.last }, span.label.width))
  }

  for phrase, width in fans { needs.push(:width(phrase, width)) }

  for arc, relation in relations {
    // Anchors that share a token have no gap between them to widen, so their label may overhang.
    (left, right) = phrases.anchors_apart(relation, spans) else continue

    // An arc that's sure to be cut runs to the page's edge, and gets no room between its anchors.
    if joints.force_apart(left.last, right.first) { continue }
    needs.push(:distance(Link { arc, left, right }))
  }

  needs
}

// Returns the width of each fan that a bracket can be widened for, with half a foot_gap on each
// side. That leaves out one with an end on a token, which has to stay within the token.
fn fans_of(
  token_count: Size,
  spans: [Span],
  relations: [Relation],
  foot_gap: Gap,
  page_width: Length,
) -> Map<Phrase, Length> {
  proved require phrases.are_given(token_count, spans, relations)
  claim are_among(result, token_count) and are_on_spans(result, spans, page_width)

  var is_landed_on = List.filled(token_count, false)
  for done, relation in relations {
    invariant every earlier in relations[..done] {
      (if earlier.from is :token(from) { is_landed_on[from] })
        and (if earlier.to is :token(to) { is_landed_on[to] })
    }

    if relation.from is :token(at) { is_landed_on[at] = true }
    if relation.to is :token(at) { is_landed_on[at] = true }
  }

  var fans = Map<Phrase, Length>()
  for relation in relations {
    for anchor in [relation.from, relation.to] {
      phrase = phrases.phrase_of(anchor, spans)
      if phrase.first == phrase.last and is_landed_on[phrase.first] { continue }

      // A fan that's wider than the page is squeezed when its feet are placed.
      edit width = fans.get_or_insert(phrase, 0)
      width = min(width + foot_gap, page_width)
    }
  }

  fans
}

// Orders needs by how many tokens they reach over. A bracket goes before an arc of the same length,
// since its room may move that arc's anchors apart.
fn turn(need: Need) -> Int {
  match need {
    :width(phrase, _) => 2 * (phrase.last - phrase.first)
    :distance(link) => 2 * (link.right.last - link.left.first) + 1
  }
}

// The rest of this file defines the terms that the claims use.

pub spec fn are_columns_for(
  columns: [Column],
  tokens: [Extent],
  joints: [Joint],
  page_width: Int,
  spacing: Spacing,
) -> Bool {
  columns.size == tokens.size and joints.size == tokens.size and every at, column in columns {
    tokens[at].width <= column.width <= page_width
      and column.gap_before >= joints[at].least_gap(spacing)
  }
}

pub spec fn have_room_for_tags(columns: [Column], spans: [Span]) -> Bool {
  every span in spans {
    wrap.width_across(span.first, span.last, columns) >= span.label.width
  }
}

pub spec fn only_spans_are_wider(columns: [Column], tokens: [Extent], spans: [Span]) -> Bool {
  columns.size == tokens.size and every at, column in columns {
    column.width == tokens[at].width or rules.is_in_span(at, spans)
  }
}
