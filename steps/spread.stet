// Spreads the tokens out, as if on one endless line, until each label has room.
//
// Short things are given room first, since a longer one around them may then need no more.

part proofs/spread

import ../arctags { Extent, Length, Relation, Spacing, Span }
import ../rules
import ./joints { Joint, Joints }
import ./needs
import ./phrases { Phrase }
import ./room { Distance, Width }
import ./wrap { Column }

// Each measuring is a pass over the whole text, and the last seldom changes anything.
const max_measurings = 3

// An arc's room depends on where its legs stand in their fans. But anchors share a fan if they have
// the same middle, which depends on that room. So the legs are measured before any arc has room,
// and again after, and the words are spread afresh if they've moved.
pub fn spread(
  tokens: [Extent],
  spans: [Span],
  relations: [Relation],
  joints: Joints,
  page_width: Length,
  spacing: Spacing,
) -> List<Column> {
  require joints.by_token.size == tokens.size
  proved require rules.can_be_laid_out(tokens, spans, relations, page_width)
  claim are_columns_for(result, tokens, joints.by_token, page_width, spacing)
  claim have_room_for_tags(result, spans) and only_spans_are_wider(result, tokens, spans)
  claim every at, joint in joints.by_token {
    if joint is :tight_tie { result[at].gap_before == spacing.tight_gap }
  }

  tags = needs.of_tags(tokens.size, spans, relations, spacing.foot_gap, page_width)
  var arcs = List<Distance>(), measured = 0
  loop {
    // The next measuring has an entry for each of these arcs.
    invariant arcs.size <= needs.count_given_room(relations, spans, joints)
    decreases max_measurings - measured

    var columns = unspread(tokens, joints.by_token, spacing)
    meet(edit columns, tags, arcs, joints.by_token)
    if measured == max_measurings { return columns }

    var needed = needs.of_arcs(columns, tokens, spans, relations, joints, spacing.foot_gap)
    measured += 1

    // Room may undo the very fan that called for it. Such an arc gets the lesser amount, and more
    // later if its label is pinched. Each measuring lists the same arcs in the same order.
    if measured == max_measurings {
      for at, arc in arcs { needed[at].width = min(needed[at].width, arc.width) }
    }

    if needed == arcs { return columns }
    arcs = needed
  }
}

fn unspread(tokens: [Extent], joints: [Joint], spacing: Spacing) -> List<Column> {
  require joints.size == tokens.size

  List.filled_by(tokens.size, at => {
    Column { width: tokens[at].width, gap_before: joints[at].least_gap(spacing) }
  })
}

// Makes room for the tags and the arcs, which are each listed from the shortest. A tag goes before
// the arcs of its own length, since its room may move their anchors apart. But if it lacks room,
// those over just its own tokens go first, since it can use all of theirs. Nothing shrinks, so a
// need that was met stays met, and meeting it again does nothing.
fn meet(edit columns: [Column], tags: [Width], arcs: [Distance], joints: [Joint]) {
  require joints.size == columns.size
  proved require every tag in tags { tag.phrase.last < columns.size }
  proved require every arc in arcs { arc.right.last < columns.size }
  claim room.only_grew(old columns, columns) and every tag in tags { tag.is_met(columns) }
  claim every at, column in columns {
    column.width == (old columns)[at].width or any tag in tags { column.width <= tag.width }
  }

  claim every at, column in columns {
    column.width == (old columns)[at].width
      or any tag in tags { tag.phrase.first <= at <= tag.phrase.last }
  }

  claim every at, joint in joints {
    if joint is :tight_tie { columns[at].gap_before == (old columns)[at].gap_before }
  }

  var own_arcs = arcs_of_narrow_tags(columns, tags, arcs), done: Size = 0
  for tag in tags {
    invariant every phrase, own in own_arcs {
      every arc in own { arc.right.last == phrase.last }
    }

    spec before = columns
    rest = arcs[done..]
    shorter = rest.find_where(arc => arc.tokens().reach() >= tag.phrase.reach()) else rest.size
    meet_arcs(edit columns, rest[..shorter], joints)
    done += shorter
    proof room.phrases_grow(before, columns)

    if not room.lacks(columns, tag) { continue }
    if own_arcs.swap_remove(tag.phrase) is some(own) { meet_arcs(edit columns, own, joints) }

    room.widen_columns(edit columns, tag)
    proof room.phrases_grow(before, columns)
  }

  spec with_tags = columns
  meet_arcs(edit columns, arcs[done..], joints)
  proof room.phrases_grow(with_tags, columns)
}

// An arc with only tight gaps gets nothing here. It waits to see whether its label is pinched.
fn meet_arcs(edit columns: [Column], arcs: [Distance], joints: [Joint]) {
  require joints.size == columns.size
  proved require every arc in arcs { arc.right.last < columns.size }
  claim room.only_gaps_grew(old columns, columns)
  claim every at, joint in joints {
    if joint is :tight_tie { columns[at].gap_before == (old columns)[at].gap_before }
  }

  for arc in arcs {
    room.move_apart(edit columns, arc, joints, may_widen_tight: false)
  }
}

// For the phrase of each tag that lacks room, returns the arcs that reach over just its tokens.
fn arcs_of_narrow_tags(
  columns: [Column],
  tags: [Width],
  arcs: [Distance],
) -> Map<Phrase, List<Distance>> {
  proved require every tag in tags { tag.phrase.last < columns.size }
  claim every phrase, own in result {
    every arc in own { arc.tokens() == phrase }
  }

  var by_phrase = Map<Phrase, List<Distance>>()
  if arcs.is_empty() { return by_phrase }

  for tag in tags {
    if tag.phrase.reach() > 0 and room.lacks(columns, tag) { by_phrase[tag.phrase] = [] }
  }

  for arc in arcs {
    if edit by_phrase.get(arc.tokens()) is some(own) { own.push(arc) }
  }

  by_phrase
}
