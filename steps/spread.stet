// Spreads the tokens out, as if on one endless line, until each label has room.
//
// Short things are given room first, since a longer one around them may then need no more.

part proofs/spread

import ../arctags { Extent, Gap, Length, Relation, Spacing, Span }
import ../rules
import ./joints { GapKind, Joint, Joints }
import ./legs
import ./phrases { Phrase }
import ./totals { Total }
import ./wrap { Column }

// The arc at an index among the relations, and its anchors in reading order.
type Link { arc: Size, left: Phrase, right: Phrase } where left.last < right.first

// How far apart the middles of two phrases have to be.
pub data Distance { left: Phrase, right: Phrase, width: Total } where left.last < right.first

// A phrase has to be so wide, or an arc's anchors far enough apart for its label.
type Need = width(Phrase, Length) | distance(Link)

// The space that there has to be between two tokens' columns, from edge to edge.
pub data Clearance { left: Size, right: Size, width: Total } where left < right

// Each measuring is a pass over the whole text, and the last seldom changes anything.
const max_measurings = 3

// An arc's room depends on where its legs stand in their fans. But anchors share a fan if they have
// the same middle, which depends on that room. So the legs are measured before any arc has room,
// and again after, and the words are spread afresh if they've moved.
pub fn spread(
  tokens: [Extent],
  spans: [Span],
  relations: [Relation],
  joints: Joints,
  page_width: Length,
  spacing: Spacing,
) -> List<Column> {
  require joints.by_token.size == tokens.size
  proved require rules.can_be_laid_out(tokens, spans, relations, page_width)
  claim are_columns_for(result, tokens, joints.by_token, page_width, spacing)
  claim have_room_for_tags(result, spans) and only_spans_are_wider(result, tokens, spans)
  claim every at, joint in joints.by_token {
    if joint is :tight_tie { result[at].gap_before == spacing.tight_gap }
  }

  fans = fans_of(tokens.size, spans, relations, spacing.foot_gap, page_width)
  var needs = needs_of(spans, relations, joints, fans, page_width)
  needs.sort_by_int(turn)
  links = links_by_tokens(needs)

  var distances: List<Total> = List.filled(relations.size, 0)
  var measured = 0
  loop {
    invariant distances.size == relations.size and measured <= max_measurings
    decreases max_measurings - measured

    var columns = unspread(tokens, joints.by_token, spacing)
    meet(edit columns, needs, links, distances, joints.by_token)
    if measured == max_measurings { return columns }

    var needed =
      legs.distances_needed(columns, tokens, spans, relations, joints.by_token, spacing.foot_gap)
    measured += 1

    // Room may undo the very fan that called for it. Such an arc gets the lesser amount, and more
    // later if its label is pinched.
    if measured == max_measurings {
      for at, distance in distances { needed[at] = min(needed[at], distance) }
    }

    if needed == distances { return columns }
    distances = needed
  }
}

fn unspread(tokens: [Extent], joints: [Joint], spacing: Spacing) -> List<Column> {
  require joints.size == tokens.size

  List.filled_by(tokens.size, at => {
    Column { width: tokens[at].width, gap_before: joints[at].least_gap(spacing) }
  })
}

// Widens the gaps until there's each of the clearances. One that has no ordinary gap gets
// its room from the tight ones, if that's allowed, and otherwise goes without.
pub fn make_room(
  edit columns: [Column],
  clearances: [Clearance],
  joints: [Joint],
  may_widen_tight: Bool,
) {
  require joints.size == columns.size
  proved require every clearance in clearances { clearance.right < columns.size }
  claim only_gaps_grew(old columns, columns)
  claim if may_widen_tight {
    every clearance in clearances { clearance.is_met(columns) }
  }

  claim every at, joint in joints {
    if joint is :tight_tie and columns[at].gap_before != (old columns)[at].gap_before {
      any clearance in clearances { clearance.may_widen(at, joints) }
    }
  }

  claim no_phrase_shrank(old columns, columns) by { phrases_grow(old columns, columns) }

  in_turn = clearances.sorted_by(clearance => clearance.right - clearance.left)
  for done, clearance in in_turn {
    invariant if may_widen_tight {
      every earlier in in_turn[..done] { earlier.is_met(columns) }
    }

    spec before = columns
    prove clearance.has_gap_of(joints[clearance.right].gap_kind(), joints)
    widen_gaps(edit columns, clearance, joints, :ordinary)

    // This does nothing if there was an ordinary gap.
    if may_widen_tight { widen_gaps(edit columns, clearance, joints, :tight) }
    proof clearances_stay_met(before, columns)
  }
}

// Widens the columns to meet each need in turn. Nothing shrinks, so a need that was met stays met.
fn meet(edit columns: [Column], needs: [Need], links: [Link], distances: [Total], joints: [Joint]) {
  require joints.size == columns.size
  proved require every need in needs { is_among(need, columns.size, distances.size) }
  proved require every link in links { is_among(:distance(link), columns.size, distances.size) }
  claim only_grew(old columns, columns) and every need in needs { is_met(need, columns) }
  claim every at, column in columns {
    column.width == (old columns)[at].width
      or any need in needs { need is :width(_, width) and column.width <= width }
  }

  claim every at, column in columns {
    column.width == (old columns)[at].width or any need in needs { is_width_over(need, at) }
  }

  claim every at, joint in joints {
    if joint is :tight_tie { columns[at].gap_before == (old columns)[at].gap_before }
  }

  var widened = Set<Phrase>()
  for need in needs {
    spec before = columns
    match need {
      :width(phrase, width) => {
        // If a bracket lacks room, the arcs over its own tokens go first, since it can use all of
        // theirs. That's only done once for a phrase, which may have any number of both.
        if phrase.first < phrase.last
            and width_up_to(columns[phrase.first..phrase.last + 1], width) < width
            and not widened.has(phrase) {
          for link in links_over(phrase, links) {
            move_apart(edit columns, link.distance(distances), joints, :ordinary)
          }

          widened.add(phrase)
        }

        widen_columns(edit columns, phrase, width)
      }
      :distance(link) => move_apart(edit columns, link.distance(distances), joints, :ordinary)
    }

    proof phrases_grow(before, columns)
  }
}

// Returns the links of the sorted needs, in the order of their outer tokens.
fn links_by_tokens(needs: [Need]) -> List<Link> {
  claim every link in result { needs.has(:distance(link)) }

  var links = needs.filter_map(need => if need is :distance(link) { link } else { none })
  links.sort_by_int(link => link.left.first)
  links
}

// Returns those of the sorted links that reach over just this phrase.
fn links_over(phrase: Phrase, links: [Link]) -> [Link] {
  claim every link in result { links.has(link) }

  tokens = (phrase.first, phrase.last)
  rest = links[links.partition_point(link => link.outer_tokens() < tokens)..]
  rest[..rest.partition_point(link => link.outer_tokens() == tokens)]
}

fn Link.outer_tokens(self) -> (Size, Size) { (@left.first, @right.last) }

fn Link.distance(self, distances: [Total]) -> Distance {
  require @arc < distances.size

  Distance { left: @left, right: @right, width: distances[@arc] }
}

fn needs_of(
  spans: [Span],
  relations: [Relation],
  joints: Joints,
  fans: Map<Phrase, Length>,
  page_width: Length,
) -> List<Need> {
  proved require every span in spans { span.label.width <= page_width }
  proved require phrases.are_given(phrases.max_token_count, spans, relations)
  proved require are_on_spans(fans, spans, page_width)
  claim every count: Size {
    if phrases.are_given(count, spans, relations) and are_among(fans, count) {
      every need in result { is_among(need, count, relations.size) }
    }
  }

  claim every need in result {
    if need is :width(phrase, width) { width <= page_width and is_span(phrase, spans) }
  }

  claim spans.size <= result.size and every at, span in spans { is_for_tag(result[at], span) }

  var needs = List<Need>()
  for span in spans {
    needs.push(:width(Phrase { first: span.first, last: span.last }, span.label.width))
  }

  for phrase, width in fans { needs.push(:width(phrase, width)) }

  for arc, relation in relations {
    // Anchors that share a token have no gap between them to widen, so their label may overhang.
    (left, right) = phrases.anchors_apart(relation, spans) else continue

    // An arc that's sure to be cut runs to the page's edge, and gets no room between its anchors.
    if joints.force_apart(left.last, right.first) { continue }
    needs.push(:distance(Link { arc, left, right }))
  }

  needs
}

// Returns the width of each fan that a bracket can be widened for, with half a foot_gap on each
// side. That leaves out one with an end on a token, which has to stay within the token.
fn fans_of(
  token_count: Size,
  spans: [Span],
  relations: [Relation],
  foot_gap: Gap,
  page_width: Length,
) -> Map<Phrase, Length> {
  proved require phrases.are_given(token_count, spans, relations)
  claim are_among(result, token_count) and are_on_spans(result, spans, page_width)

  var is_landed_on = List.filled(token_count, false)
  for done, relation in relations {
    invariant every earlier in relations[..done] {
      (if earlier.from is :token(from) { is_landed_on[from] })
        and (if earlier.to is :token(to) { is_landed_on[to] })
    }

    if relation.from is :token(at) { is_landed_on[at] = true }
    if relation.to is :token(at) { is_landed_on[at] = true }
  }

  var fans = Map<Phrase, Length>()
  for relation in relations {
    for anchor in [relation.from, relation.to] {
      phrase = phrases.phrase_of(anchor, spans)
      if phrase.first == phrase.last and is_landed_on[phrase.first] { continue }

      // A fan that's wider than the page is squeezed when its feet are placed.
      edit width = fans.get_or_insert(phrase, 0)
      width = min(width + foot_gap, page_width)
    }
  }

  fans
}

// Orders needs by how many tokens they reach over. A bracket goes before an arc of the same length,
// since its room may move that arc's anchors apart.
fn turn(need: Need) -> Int {
  match need {
    :width(phrase, _) => 2 * (phrase.last - phrase.first)
    :distance(link) => 2 * (link.right.last - link.left.first) + 1
  }
}

// Widens any gaps of this kind between two phrases, until their middles are far enough apart.
pub fn move_apart(edit columns: [Column], distance: Distance, joints: [Joint], kind: GapKind) {
  require distance.right.last < columns.size, joints.size == columns.size
  claim only_gaps_grew(old columns, columns)
  claim every at, joint in joints {
    columns[at].gap_before == (old columns)[at].gap_before
      or (joint.gap_kind() == kind and distance.has_gap(at))
  }

  (left, right, needed) = (distance.left, distance.right, distance.width)
  left_half = width_up_to(columns[left.first..left.last + 1], 2 * needed).ceil_div(2)
  right_half = width_up_to(columns[right.first..right.last + 1], 2 * needed) / 2
  width = needed - left_half - right_half
  if width > 0 {
    widen_gaps(edit columns, Clearance { left: left.last, right: right.first, width }, joints, kind)
  }
}

// Widens any gaps of this kind between two tokens evenly, until they have the clearance.
fn widen_gaps(edit columns: [Column], clearance: Clearance, joints: [Joint], kind: GapKind) {
  require clearance.right < columns.size, joints.size == columns.size
  claim only_gaps_grew(old columns, columns)
  claim if clearance.has_gap_of(kind, joints) { clearance.is_met(columns) }
  claim every at, joint in joints {
    if columns[at].gap_before != (old columns)[at].gap_before {
      joint.gap_kind() == kind
        and clearance.left < at <= clearance.right
        and not clearance.is_met(old columns)
    }
  }

  Clearance { left, right, width } = clearance
  ends = columns[left].width + columns[right].width
  missing = ends + width - width_up_to(columns[left..right + 1], ends + width)
  if missing <= 0 { return }

  between = joints[left + 1..right + 1]
  gap_count = between.count(joint => joint.gap_kind() == kind)
  if gap_count == 0 { return }

  var done = 0
  for at, joint in between {
    invariant done == between[..at].count(earlier => earlier.gap_kind() == kind)
    invariant wrap.space_between(left, right, columns)
      == wrap.space_between(left, right, old columns)
        + done * (missing / gap_count)
        + min(done, missing % gap_count)

    if joint.gap_kind() != kind { continue }
    columns[left + 1 + at].gap_before += share(missing, gap_count, done)
    done += 1
  }
}

// Widens a phrase's columns evenly, until they and the gaps between them add up to `needed`.
fn widen_columns(edit columns: [Column], phrase: Phrase, needed: Length) {
  require phrase.last < columns.size
  claim every at, column in old columns {
    column.width <= columns[at].width <= max(column.width, needed)
  }

  claim every at, column in old columns { columns[at].gap_before == column.gap_before }
  claim every at, column in old columns {
    columns[at].width == column.width or phrase.first <= at <= phrase.last
  }

  claim wrap.width_across(phrase.first, phrase.last, columns) >= needed

  Phrase { first, last } = phrase
  missing = needed - width_up_to(columns[first..last + 1], needed)
  if missing <= 0 { return }

  count = last - first + 1
  for at in 0..count {
    invariant wrap.width_across(first, last, columns)
      == wrap.width_across(first, last, old columns)
        + at * (missing / count)
        + min(at, missing % count)

    columns[first + at].width += share(missing, count, at)
  }
}

// Returns the width of the columns and the gaps between them. It stops counting at `enough`, so
// that a span over a whole book costs no more than one over a phrase.
fn width_up_to(columns: [Column], enough: Int) -> Int {
  require columns.size > 0, 0 <= enough <= 2 * totals.max_total
  claim 0 <= result <= enough + totals.max_total + arctags.max_length
  claim result >= enough or every at in 1..columns.size {
    columns[0].width + columns[at].gap_before + columns[columns.size - 1].width <= result
  }

  claim result >= enough or every column in columns { column.width <= result }

  var width = columns[0].width
  for column in columns[1..] {
    if width >= enough { break }
    width += column.gap_before + column.width
  }

  width
}

// Returns one of `count` shares that add up to `total`, and differ by at most 1.
fn share(total: Total, count: Size, at: Size) -> Total {
  require at < count
  claim result <= total

  total / count + if at < total % count { 1 } else { 0 }
}

// The rest of this file defines the terms that the claims use.

pub spec fn are_columns_for(
  columns: [Column],
  tokens: [Extent],
  joints: [Joint],
  page_width: Int,
  spacing: Spacing,
) -> Bool {
  columns.size == tokens.size and joints.size == tokens.size and every at, column in columns {
    tokens[at].width <= column.width <= page_width
      and column.gap_before >= joints[at].least_gap(spacing)
  }
}

pub spec fn have_room_for_tags(columns: [Column], spans: [Span]) -> Bool {
  every span in spans {
    wrap.width_across(span.first, span.last, columns) >= span.label.width
  }
}

pub spec fn only_spans_are_wider(columns: [Column], tokens: [Extent], spans: [Span]) -> Bool {
  columns.size == tokens.size and every at, column in columns {
    column.width == tokens[at].width or rules.is_in_span(at, spans)
  }
}

pub spec fn no_phrase_shrank(before: [Column], after: [Column]) -> Bool {
  every first in 0..before.size {
    every last in first..before.size {
      wrap.width_across(first, last, before) <= wrap.width_across(first, last, after)
    }
  }
}

// The gap before this token is between the two phrases.
pub spec fn Distance.has_gap(self, token: Int) -> Bool { @left.last < token <= @right.first }

pub spec fn Clearance.is_met(self, columns: [Column]) -> Bool {
  wrap.space_between(@left, @right, columns) >= @width
}

pub spec fn Clearance.has_gap_of(self, kind: GapKind, joints: [Joint]) -> Bool {
  any at, joint in joints { @left < at <= @right and joint.gap_kind() == kind }
}

pub spec fn Clearance.may_widen(self, token: Int, joints: [Joint]) -> Bool {
  @left < token <= @right and not @has_gap_of(:ordinary, joints)
}

pub spec fn only_gaps_grew(before: [Column], after: [Column]) -> Bool {
  before.size == after.size and every at, column in before {
    column.width == after[at].width and column.gap_before <= after[at].gap_before
  }
}
