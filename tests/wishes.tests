import arctags { Anchor, Break, Extent, Length, Relation, Span, lay_out }
import random
import ./samples { arc, lefts, lines_of, link, tag, words }

test "a tied token takes the one before it to the next line" {
  tokens = words([60, 60, 60, 10])
  expect lines_of(lay_out(tokens, [], [], 200)) == [(0, 2), (3, 3)]

  page = lay_out(tokens, [], [], 200, breaks: [:tie(3)])
  expect lines_of(page) == [(0, 1), (2, 3)]
  expect page.tokens[3].left == 68
}

test "ties are weighed in reading order, and one that makes too wide a group is denied" {
  page = lay_out(words([40, 80, 80, 80, 40]), [], [], 200, breaks: [:tie(3), :tie(2)])
  expect lines_of(page) == [(0, 0), (1, 2), (3, 4)]
}

test "a group's width includes the room for its labels, but not the gap before it" {
  (tokens, spans) = (words([10, 40, 10]), [tag(2, 2, 52)])
  expect lines_of(lay_out(tokens, spans, [], 100, breaks: [:tie(2)])) == [(0, 0), (1, 2)]
  expect lines_of(lay_out(tokens, spans, [], 99, breaks: [:tie(2)])) == [(0, 1), (2, 2)]
}

test "a group that just fits stays on its line" {
  tokens = words([40, 40, 10])
  expect lines_of(lay_out(tokens, [], [], 106, breaks: [:tie(2)])) == [(0, 2)]
  expect lines_of(lay_out(tokens, [], [], 105, breaks: [:tie(2)])) == [(0, 0), (1, 2)]
}

test "a tie leaves its gap as it was, and one on the first token does nothing" {
  (tokens, relations) = (words([10, 10]), [link(0, 1, 50)])
  width: Length = each(50, 640)
  expect lay_out(tokens, [], relations, width, breaks: [:tie(0), :tie(1)])
    == lay_out(tokens, [], relations, width)
}

test "a span that's kept whole moves to the next line, unless it holds a forced break" {
  (tokens, spans) = (words([130, 30, 30]), [tag(1, 2, 100, keep_whole: true)])
  page = lay_out(tokens, spans, [], 200)
  expect lines_of(page) == [(0, 0), (1, 2)]
  expect page.brackets[0].pieces.map(piece => (piece.left, piece.right)) == [(0, 100)]

  forced = lay_out(tokens, spans, [], 200, breaks: [:line(2)])
  expect lines_of(forced) == [(0, 1), (2, 2)] and forced.brackets[0].pieces.size == 2
}

test "of two spans that can't both be whole, the shorter wins, and then the first" {
  tokens = words([60; 6])
  left = tag(0, 2, 30, keep_whole: true)
  right = tag(2, 4, 30, keep_whole: true)
  shorter = tag(2, 3, 30, keep_whole: true)
  expect lines_of(lay_out(tokens, [left, shorter], [], 200)) == [(0, 1), (2, 4), (5, 5)]
  expect lines_of(lay_out(tokens, [left, right], [], 200)) == [(0, 2), (3, 5)]
  expect lines_of(lay_out(tokens, [right, left], [], 200)) == [(0, 1), (2, 4), (5, 5)]
}

test "a tie beats a span, which beats a relation of its own length" {
  tokens = words([60; 3])
  left = tag(0, 1, 30, keep_whole: true)
  expect lines_of(lay_out(tokens, [left], [], 130, breaks: [:tie(2)])) == [(0, 0), (1, 2)]

  right = tag(1, 2, 30, keep_whole: true)
  relation = link(0, 1, 30, keep_whole: true)
  expect lines_of(lay_out(tokens, [right], [relation], 130)) == [(0, 0), (1, 2)]
}

test "an arc's group takes in a tie, and the room for its label" {
  tokens = words([100, 40, 40, 10])
  relations = [link(1, 2, 80, keep_whole: true)]
  page = lay_out(tokens, [], relations, each(200, 146), breaks: [:tie(3)])
  expect lines_of(page) == [(0, 0), (1, 3)]
  expect lefts(page)[1..] == [0, 88, 136]
  expect lines_of(lay_out(tokens, [], relations, 145, breaks: [:tie(3)]))
    == [(0, 0), (1, 1), (2, 3)]
}

test "a relation's wish covers all of both anchors, however they lie" {
  spans = [tag(1, 2, 0), tag(2, 3, 0), tag(1, 3, 0)]
  (a, b): (Anchor, Anchor) = each(
    (:span(0), :token(3)),
    (:token(1), :span(1)),
    (:span(0), :span(1)),
    (:span(2), :token(2)),
    (:span(2), :span(2)),
  )

  relation = each(arc(a, b, 30, keep_whole: true), arc(b, a, 30, keep_whole: true))
  expect lines_of(lay_out(words([60; 5]), spans, [relation], 200)) == [(0, 0), (1, 3), (4, 4)]
}

test "a wish goes by the final widths, when a pinched label has spread its words" {
  // The short arcs push the long one's end in, which takes its group from 216 wide to 228.
  tokens = words([100, 40, 40, 40, 40])
  relations = [arc(:span(0), :token(4), 120, keep_whole: true)] + List.filled(3, link(1, 2, 0))
  expect lines_of(lay_out(tokens, [tag(1, 3, 20)], relations, 228)) == [(0, 0), (1, 4)]
  expect lines_of(lay_out(tokens, [tag(1, 3, 20)], relations, 227)) == [(0, 2), (3, 4)]
}

test "the lines are those of a plain model" {
  var rng = random.new(u64(each(0..400)))
  has_tight_ties = each(false, true)
  count = 2 + rng.below(24)
  tokens = List.filled_by(count, _ => Extent { width: rng.below(8) * 8, height: 20 })

  // Each word has a tag of its own, whose bracket shows the room that it takes.
  var spans = List.filled_by(count, at => tag(at, at, rng.below(40)))
  var relations = List<Relation>(), breaks = List<Break>()
  for _ in 0..rng.below(2 * count) {
    first = rng.below(count)
    last = min(first + rng.below(6), count - 1)
    keep_whole = rng.below(4) > 0
    match rng.below(12) {
      0 => breaks.push(if rng.below(2) == 0 { :line(first) } else { :paragraph(first) })
      1..=3 if has_tight_ties and rng.below(2) == 0 => breaks.push(:tight_tie(first))
      1..=3 => breaks.push(:tie(first))
      4..=7 => spans.push(tag(first, last, rng.below(100), keep_whole: keep_whole))
      8..=9 => relations.push(link(first, last, rng.below(100), keep_whole: keep_whole))
      else => relations.push(link(last, first, rng.below(100), keep_whole: keep_whole))
    }
  }

  wide = lay_out(tokens, spans, relations, arctags.max_length, breaks: breaks)
  edges = wide.brackets[..count].map(bracket => (bracket.from.x, bracket.to.x))
  page_width: Length = each(104, 200, 400)
  expect lines_of(lay_out(tokens, spans, relations, page_width, breaks: breaks))
    == plain_lines(edges, plain_wishes(spans, relations, breaks), breaks, page_width)
}

// Returns the first and last tokens of each wish, in the order that they're weighed.
fn plain_wishes(spans: [Span], relations: [Relation], breaks: [Break]) -> List<(Int, Int)> {
  var ranked = List<((Int, Int, Int), (Int, Int))>()
  for entry in breaks {
    if entry is :tight_tie(at) and at > 0 { ranked.push(((0, 0, at), (at - 1, at))) }
    if entry is :tie(at) and at > 0 { ranked.push(((0, 1, at), (at - 1, at))) }
  }

  for at, span in spans {
    length = span.last - span.first + 1
    if span.keep_whole { ranked.push(((length, 0, at), (span.first, span.last))) }
  }

  for at, relation in relations {
    (:token(from), :token(to)) = (relation.from, relation.to) else panic("an arc to a span")
    length = (to - from).abs() + 1
    if relation.keep_whole {
      ranked.push(((length, 1, at), (min(from, to), max(from, to))))
    }
  }

  ranked.sorted().map(((_, wish)) => wish)
}

// Returns the first and last tokens of each line, given each token's edges on a wide page.
fn plain_lines(
  edges: [(Int, Int)],
  wishes: [(Int, Int)],
  breaks: [Break],
  page_width: Int,
) -> List<(Int, Int)> {
  var groups: List<(Int, Int)> = List.filled_by(edges.size, at => (Int(at), Int(at)))
  for (from, to) in wishes {
    (first, last) = (groups[from].0, groups[to].1)
    if not can_share_line(first, last, edges, breaks, page_width) { continue }
    for at in first..=last { groups[at] = (first, last) }
  }

  groups.dedup()
  var lines = List<(Int, Int)>()
  for (first, last) in groups {
    if lines.last() is some((start, _)) and can_share_line(start, last, edges, breaks, page_width) {
      lines[lines.size - 1].1 = last
    } else {
      lines.push((first, last))
    }
  }

  lines
}

fn can_share_line(
  first: Int,
  last: Int,
  edges: [(Int, Int)],
  breaks: [Break],
  page_width: Int,
) -> Bool {
  for at in first + 1..=last {
    if breaks.has(:line(at)) or breaks.has(:paragraph(at)) { return false }
  }

  edges[last].1 - edges[first].0 <= page_width
}
