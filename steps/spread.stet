// Spreads the tokens out, as if on one endless line, until each label has room.
//
// Short things are given room first, since a longer one around them may then need no more.

part proofs/spread

import ../arctags { Anchor, Extent, Gap, Length, Relation, Spacing, Span }
import ../rules
import ./totals { Total }
import ./wrap { Column }

// The tokens from first to last, including both.
type Phrase { first: Size, last: Size } where first <= last

// The ends of the arcs that land on a phrase. The width includes half a foot_gap on each side.
type Fan { width: Total = 0, is_on_token: Bool = false }

type Need =
  | width(Phrase, Length)            // The phrase has to be this wide.
  | distance(Phrase, Phrase, Total)  // The middles of two phrases have to be this far apart.

// With may_fans_merge, labels have room even if a token's fan takes in those of all the phrases
// over it.
pub fn columns(
  tokens: [Extent],
  spans: [Span],
  relations: [Relation],
  page_width: Length,
  spacing: Spacing,
  may_fans_merge: Bool,
) -> List<Column> {
  proved require rules.can_be_laid_out(tokens, spans, relations, page_width)
  claim result.size == tokens.size
  claim every at, column in result { tokens[at].width <= column.width <= page_width }
  claim every column in result { column.gap_before >= spacing.word_gap }
  claim if may_fans_merge {
    leave_room_for_labels(result, tokens, spans, relations, spacing.foot_gap)
  }

  var fans = fans_of(tokens, spans, relations, spacing.foot_gap)
  if may_fans_merge {
    merge_fans(edit fans, tokens, spans, relations, spacing.foot_gap)
  }

  var row = tokens.map(token => Column { width: token.width, gap_before: spacing.word_gap })
  meet(edit row, needs_of(spans, relations, fans, page_width))
  row
}

// Widens the row until it meets each need. Nothing shrinks, so a need that was met stays met.
fn meet(edit row: [Column], needs: [Need]) {
  proved require every need in needs { is_among(need, row.size) }
  claim only_grew(old row, row) and every need in needs { is_met(need, row) }
  claim every at, column in row {
    column.width == (old row)[at].width
      or any need in needs { need is :width(_, width) and column.width <= width }
  }

  in_turn = needs.sorted_by(turn)
  for done, need in in_turn {
    invariant only_grew(old row, row) and every earlier in in_turn[..done] { is_met(earlier, row) }

    spec before = row
    match need {
      :width(phrase, width) => widen_columns(edit row[phrase.first..phrase.last + 1], width)
      :distance(left, right, distance) => widen_gaps(edit row, left, right, distance)
    }

    proof needs_stay_met(before, row)
  }
}

fn needs_of(
  spans: [Span],
  relations: [Relation],
  fans: Map<Phrase, Fan>,
  page_width: Length,
) -> List<Need> {
  proved require every span in spans { span.label.width <= page_width }
  proved require are_given(1 << 56, spans, relations), have_fans(relations, fans, spans)
  claim every count: Size {
    if are_given(count, spans, relations) and are_among(fans, count) {
      every need in result { is_among(need, count) }
    }
  }

  claim every need in result {
    if need is :width(_, width) { width <= page_width }
  }

  claim every relation in relations {
    if rules.token_range(relation) is some((first, last)) and first < last {
      any need in result { is_for_label(need, first, last, relation.label.width, fans) }
    }
  }

  var needs = List<Need>()
  for span in spans {
    needs.push(:width(Phrase { first: span.first, last: span.last }, span.label.width))
  }

  // A bracket can be widened for its fan, but a token can't. A fan that's wider than the page is
  // squeezed when its feet are placed.
  for phrase, fan in fans {
    if not fan.is_on_token { needs.push(:width(phrase, min(fan.width, page_width))) }
  }

  for relation in relations {
    from = phrase_of(relation.from, spans)
    to = phrase_of(relation.to, spans)
    (left, right) = if from.first <= to.first { (from, to) } else { (to, from) }

    // Anchors that share a token have no gap between them to widen, so their label may overhang.
    if left.last >= right.first { continue }

    // This leaves half a foot_gap on each side of the label, even if the arc is outermost in both
    // of its fans.
    distance = totals.add((fans[left].width + fans[right].width).ceil_div(2), relation.label.width)
    needs.push(:distance(left, right, distance))
  }

  needs
}

fn fans_of(
  tokens: [Extent],
  spans: [Span],
  relations: [Relation],
  foot_gap: Gap,
) -> Map<Phrase, Fan> {
  proved require are_given(tokens.size, spans, relations)
  claim have_fans(relations, result, spans) and are_among(result, tokens.size)

  var fans = Map<Phrase, Fan>()
  for relation in relations {
    add_end(edit fans, relation.from, tokens, spans, foot_gap)
    add_end(edit fans, relation.to, tokens, spans, foot_gap)
  }

  fans
}

fn add_end(
  edit fans: Map<Phrase, Fan>,
  anchor: Anchor,
  tokens: [Extent],
  spans: [Span],
  foot_gap: Gap,
) {
  proved require is_given(anchor, tokens.size, spans), are_among(fans, tokens.size)
  claim has_fan(fans, anchor, spans) and are_among(fans, tokens.size)
  claim every other: Anchor {
    if has_fan(old fans, other, spans) { has_fan(fans, other, spans) }
  }

  phrase = phrase_of(anchor, spans)
  edit fan = fans.get_or_insert(phrase, Fan {})
  fan.width = totals.add(fan.width, foot_gap)
  if anchor is :token(_) { fan.is_on_token = true }
  if fan.is_on_token {
    fan.width = min(fan.width, tokens[phrase.first].width + foot_gap)
  }
}

// Widens each token's fan to take all the ends on or over it, as far as the token allows.
fn merge_fans(
  edit fans: Map<Phrase, Fan>,
  tokens: [Extent],
  spans: [Span],
  relations: [Relation],
  foot_gap: Gap,
) {
  proved require are_given(tokens.size, spans, relations),
    are_among(fans, tokens.size),
    have_fans(relations, fans, spans)
  claim are_among(fans, tokens.size) and have_fans(relations, fans, spans)
  claim every at in 0..tokens.size {
    word = Phrase { first: at, last: at }
    if (old fans).get(word) is some(before) and before.is_on_token {
      fans.get(word) is some(fan)
        and fan.width == widest_fan(at, tokens, spans, relations, foot_gap)
    }
  }

  counts = count_ends(tokens.size, spans, relations)
  for at, token in tokens {
    edit fan = fans.get(Phrase { first: at, last: at }) else continue
    if fan.is_on_token {
      fan.width = Int(min(i128(counts[at]) * foot_gap, token.width + foot_gap))
    }
  }
}

// Returns how many ends of arcs are on each token, or on a span over it.
fn count_ends(token_count: Size, spans: [Span], relations: [Relation]) -> List<Int> {
  proved require are_given(token_count, spans, relations)
  claim result.size == token_count
  claim every at, count in result { count == ends_over(at, spans, relations) }

  // Each end is counted in at its phrase's first token and out after its last.
  var changes = List.filled(token_count + 1, 0)
  for done, relation in relations {
    invariant every change in changes { -2 * done <= change <= 2 * done }
    invariant every at in 0..token_count {
      changes[..at + 1].sum() == ends_over(at, spans, relations[..done])
    }

    count_in(edit changes, phrase_of(relation.from, spans))
    count_in(edit changes, phrase_of(relation.to, spans))
  }

  var counts = List<Int>(), count = 0
  for at in 0..token_count {
    invariant count == changes[..at].sum()

    count += changes[at]
    counts.push(count)
  }

  counts
}

fn count_in(edit changes: [Int], phrase: Phrase) {
  require phrase.last + 1 < changes.size
  require changes[phrase.first] < Int.max_value(), changes[phrase.last + 1] > Int.min_value()
  claim every at, change in changes { (change - (old changes)[at]).abs() <= 1 }
  claim every at in 0..changes.size {
    changes[..at + 1].sum()
      == (old changes)[..at + 1].sum() + Int(phrase.first <= at <= phrase.last)
  }

  changes[phrase.first] += 1
  changes[phrase.last + 1] -= 1
}

fn phrase_of(anchor: Anchor, spans: [Span]) -> Phrase {
  proved require is_given(anchor, 1 << 56, spans)

  match anchor {
    :token(at) => Phrase { first: at, last: at }
    :span(at) => Phrase { first: spans[at].first, last: spans[at].last }
  }
}

// Orders needs by how many tokens they reach over. An arc goes before a bracket over the same
// tokens, since the room that it makes is all of use to the bracket.
fn turn(need: Need) -> (Int, Int) {
  match need {
    :distance(left, right, _) => (right.last - left.first, 0)
    :width(phrase, _) => (phrase.last - phrase.first, 1)
  }
}

// Widens the gaps between two phrases evenly, until their middles are `needed` apart.
fn widen_gaps(edit row: [Column], left: Phrase, right: Phrase, needed: Total) {
  require left.last < right.first, right.last < row.size
  claim every at, column in old row { row[at].width == column.width }
  claim every at, column in old row { row[at].gap_before >= column.gap_before }
  claim is_met(:distance(left, right, needed), row)

  left_half = width_up_to(row[left.first..left.last + 1], 2 * needed).ceil_div(2)
  right_half = width_up_to(row[right.first..right.last + 1], 2 * needed) / 2
  ends = row[left.last].width + row[right.first].width
  between = width_up_to(row[left.last..right.first + 1], ends + needed) - ends
  missing = needed - (left_half + between + right_half)
  if missing <= 0 { return }

  gap_count = right.first - left.last
  for at in 0..gap_count {
    invariant wrap.distance(left.last, right.first, row)
      == wrap.distance(left.last, right.first, old row)
        + at * (missing / gap_count)
        + min(at, missing % gap_count)

    row[left.last + 1 + at].gap_before += share(missing, gap_count, at)
  }
}

// Widens the columns evenly, until they and the gaps between them add up to `needed`.
fn widen_columns(edit row: [Column], needed: Length) {
  require row.size > 0
  claim every at, column in old row { column.width <= row[at].width <= max(column.width, needed) }
  claim every at, column in old row { row[at].gap_before == column.gap_before }

  missing = needed - width_up_to(row, needed)
  if missing <= 0 { return }
  for at in 0..row.size { row[at].width += share(missing, row.size, at) }
}

// Returns the width of the columns and the gaps between them. It stops counting at `enough`, so
// that a span over a whole book costs no more than one over a phrase.
fn width_up_to(row: [Column], enough: Int) -> Int {
  require row.size > 0, 0 <= enough <= 2 * totals.max_total
  claim 0 <= result <= enough + totals.max_total + arctags.max_length
  claim result >= enough or every at in 1..row.size {
    row[0].width + row[at].gap_before + row[row.size - 1].width <= result
  }

  claim result >= enough or every column in row { column.width <= result }

  var width = row[0].width
  for column in row[1..] {
    if width >= enough { break }
    width += column.gap_before + column.width
  }

  width
}

// Returns one of `count` shares that add up to `total`, and differ by at most 1.
fn share(total: Total, count: Size, at: Size) -> Total {
  require at < count
  claim result <= total

  total / count + if at < total % count { 1 } else { 0 }
}

// The rest of this file defines the terms that the claims use.

// Between any two tokens that an arc joins, there's room for its label and half of each fan.
pub spec fn leave_room_for_labels(
  row: [Column],
  tokens: [Extent],
  spans: [Span],
  relations: [Relation],
  foot_gap: Int,
) -> Bool {
  every relation in relations {
    if rules.token_range(relation) is some((first, last)) and first < last {
      2 * (wrap.distance(first, last, row) - relation.label.width)
        >= widest_fan(first, tokens, spans, relations, foot_gap)
          + widest_fan(last, tokens, spans, relations, foot_gap)
    }
  }
}

// The most room that a token's fan can take, wherever the lines break.
pub spec fn widest_fan(
  token: Int,
  tokens: [Extent],
  spans: [Span],
  relations: [Relation],
  foot_gap: Int,
) -> Int {
  size = tokens.get(token) else return 0
  min(ends_over(token, spans, relations) * foot_gap, size.width + foot_gap)
}

pub spec fn ends_over(token: Int, spans: [Span], relations: [Relation]) -> Int {
  relations.count(relation => includes(relation.from, token, spans))
    + relations.count(relation => includes(relation.to, token, spans))
}

pub spec fn includes(anchor: Anchor, token: Int, spans: [Span]) -> Bool {
  match anchor {
    :token(at) => at == token
    :span(at) => spans.get(at) is some(span) and span.first <= token <= span.last
  }
}
