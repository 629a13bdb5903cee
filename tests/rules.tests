// Tries the rules in NOTES.md and README.md on generated pages.

import arctags { Extent, Rect, Relation, Spacing, Span }
import random
import ./documents { Document }
import ./generators {
  DrawnBreak, DrawnRelation, DrawnSpan, Measure, SmallGap, crowd, even_phrases, linked_phrases,
  on_one_line, paragraph, punctuated, with_breaks_and_wishes,
}
import ./layout_checks {
  expect_label_between_legs, expect_no_room_for_fitting_label, expect_rules, is_clear_of_legs,
  places,
}
import ./samples

test "the rules hold on small pages" (
  first: Measure,
  rest: List<Measure>,
  spans: List<DrawnSpan>,
  relations: List<DrawnRelation>,
  spare_width: u8,
  gaps: [SmallGap; 7],
  breaks: List<DrawnBreak>,
) {
  count = rest.size + 1
  var document = Document {
    tokens: [first.extent()] + rest.map(token => token.extent()),
    spans: spans.map(span => {
      (a, b) = (span.one_end % count, span.other_end % count)
      Span { first: min(a, b), last: max(a, b), label: span.label.extent() }
    }),
    relations: relations.map(relation => Relation {
      from: relation.from.among(count, spans.size),
      to: relation.to.among(count, spans.size),
      label: relation.label.extent(),
    }),
    page_width: 40 + Int(spare_width),
    spacing: Spacing {
      word_gap: gaps[0],
      line_gap: gaps[1],
      bracket_gap: gaps[2],
      arc_gap: gaps[3],
      foot_gap: gaps[4],
      paragraph_gap: gaps[5],
      tight_gap: gaps[6],
    },
  }

  expect_rules(document)

  document.breaks = breaks.map(entry => entry.among(count))
  for at, span in spans { document.spans[at].keep_whole = span.keep_whole }
  for at, relation in relations { document.relations[at].keep_whole = relation.keep_whole }
  expect_rules(document)
}

test "the rules hold on pages like real ones" {
  page_width: arctags.Length = each(90, 300, 5000, 100_000)
  expect_rules(paragraph(each(0..40), page_width, span_count: each(0, 15)))
}

test "the rules hold where a few short words have many arcs" {
  expect_rules(crowd(each(0..200), widest_word: each(3, 20), page_width: each(70, 5000)))
}

test "the rules hold where phrases are centered over words" {
  expect_rules(even_phrases(each(0..100), page_width: each(200, 330, 5000)))
}

test "the rules hold where arcs join phrases that line breaks cut" {
  expect_rules(linked_phrases(each(0..100), page_width: each(200, 330, 640)))
}

test "the rules hold whatever the breaks and wishes" {
  seed = each(0..40)
  page_width: arctags.Length = each(200, 640, arctags.max_length)
  document = each(
    paragraph(seed, page_width, span_count: 15),
    even_phrases(seed, page_width),
    linked_phrases(seed, page_width),
  )

  expect_rules(with_breaks_and_wishes(document, seed))
}

test "the tight gap changes nothing on a page with no tight tie" {
  seed = each(0..40)
  var document = with_breaks_and_wishes(linked_phrases(seed, page_width: 330), seed)
  document.breaks.retain(entry => entry is not :tight_tie(_))
  expect Document { ..document, spacing: Spacing { tight_gap: 30 } }.laid_out()
    == document.laid_out()
}

test "a passage is spread and wrapped as it is alone, whatever comes before or after it" {
  seed = each(0..12)
  (tokens, spans, relations) = samples.long_chain()
  var passages: List<Document> = [
    Document { tokens, spans, relations, page_width: 900, spacing: Spacing {} },
    paragraph(seed, page_width: 900, span_count: 15),
    even_phrases(seed, page_width: 900),
    linked_phrases(seed, page_width: 900),
  ]

  passages += passages.map(passage => with_breaks_and_wishes(passage, seed))
  var rng = random.new(u64(seed))
  rng.shuffle(edit passages)

  var whole = copy passages[0]
  for passage in passages[1..] { whole.add_paragraph(passage) }

  page = whole.laid_out()
  expect places(page) == passages.flat_map(passage => places(passage.laid_out()))
  for at, arc in page.arcs { expect_label_between_legs(arc, whole.relations[at], whole) }
}

test "no tight gap is widened for a label that fits once the other arcs have had their room" {
  var tried = 0
  for seed in 0..4500 {
    document = punctuated(seed, page_width: 120 + seed % 200)
    longest = document.longest_arc(relation => document.has_only_tight_gaps(relation)) else continue
    if expect_no_room_for_fitting_label(document, longest, margins: 0) { tried += 1 }
  }

  expect tried > 400
}

test "words aren't spread if every label already fits" {
  var tried = 0
  for seed in 0..1000 {
    // With gaps this wide, an arc's label of no width never needs room.
    var document = on_one_line(seed)
    document.spacing.word_gap = document.spacing.foot_gap
    for edit span in document.spans { span.label.width = 0 }
    for edit relation in document.relations { relation.label.width = 0 }

    // A bracket may still be widened for its fan, which is after the shorter arcs have had room.
    without = document.laid_out()
    if places(without) != places(Document { ..document, relations: [] }.laid_out()) { continue }
    for at, arc in without.arcs {
      room = (arc.to.x - arc.from.x).abs() - document.spacing.foot_gap
      document.relations[at].label.width = max(room, 0)
    }

    expect places(document.laid_out()) == places(without)
    tried += 1
  }

  expect tried > 500
}

test "words aren't spread for the longest mark, if its label already fits" {
  var tried = 0
  for seed in 0..2000 {
    // Where anchors overlap, room can change the fans, and what was needed before that may stay.
    var document = on_one_line(seed).without_overlapping_anchors()
    longest = document.longest_arc(_ => true) else continue
    (first, last) = document.outer_tokens(document.relations[longest])

    // A tag that's just as long has its room first, unless it's over the same tokens.
    start = seed / 4 % (document.tokens.size - (last - first))
    if seed % 3 > 0 {
      document.spans.push(samples.tag(start, start + last - first, 100 * (last - first)))
    }

    is_last = not document.spans.any(span => {
      span.last - span.first > last - first or (span.first, span.last) == (first, last)
    })

    if not is_last { continue }
    if expect_no_room_for_fitting_label(document, longest, margins: document.spacing.foot_gap) {
      tried += 1
    }
  }

  expect tried > 100
}

test "each arc between words has room for its label, and the longest has no more than it lacked" {
  var document = paragraph(each(0..100), page_width: 100_000, span_count: 0)
  document.spacing.foot_gap = each(5, 8)
  longest = document.longest_arc(_ => true) else return
  document.relations[longest].label.width = 5000
  for at, arc in document.laid_out().arcs {
    relation = document.relations[at]
    spare = (arc.to.x - arc.from.x).abs() - relation.label.width - document.spacing.foot_gap
    expect if at == longest { spare == 0 } else { spare >= 0 or relation.from == relation.to }
  }
}

test "a leg passes through an arc's label only if its piece has no clear spot" {
  page = paragraph(each(0..40), page_width: each(300, 5000), span_count: 15).laid_out()
  for arc in page.arcs {
    if is_clear_of_legs(arc.label, page) { continue }
    piece = arc.pieces[arc.label_piece]
    width = arc.label.right - arc.label.left
    for left in piece.left..piece.right - width + 1 {
      expect not is_clear_of_legs(Rect { ..arc.label, left, right: left + width }, page)
    }
  }
}

test "the rules hold at the largest sizes" {
  most: arctags.Gap = arctags.max_length
  huge = Extent { width: each(0, most), height: most }
  expect_rules(Document {
    tokens: [huge, huge, huge],
    spans: [Span { first: 0, last: 2, label: huge }, Span { first: 1, last: 1, label: huge }],
    relations: [
      Relation { from: :token(0), to: :token(2), label: huge },
      Relation { from: :span(1), to: :token(0), label: huge },
      Relation { from: :span(0), to: :span(0), label: huge },
    ],
    page_width: most,
    spacing: Spacing {
      word_gap: most,
      line_gap: most,
      bracket_gap: most,
      arc_gap: most,
      foot_gap: most,
      paragraph_gap: most,
      tight_gap: most,
    },
    breaks: if each(false, true) { [each(:tie(1), :tight_tie(1)), :paragraph(2)] } else { [] },
  })
}
