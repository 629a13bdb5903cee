// Lays out a book's worth of text, and the shapes of input that are hardest to stack.

import arctags { Break, Extent, Layout, Length, Mark, Relation, Span }
import random

const label = Extent { width: 45, height: 14 }

fn link(from: Int, to: Int) -> Relation { Relation { from: :token(from), to: :token(to), label } }

fn words(count: Size) -> List<Extent> {
  var rng = random.new(1)
  List.filled_by(count, _ => Extent { width: 8 + rng.below(70), height: 20 })
}

fn timed(
  name: Str,
  tokens: [Extent],
  spans: [Span],
  links: [Relation],
  width: Length,
  breaks: [Break] = [],
) -> Layout {
  started = Clock.monotonic()
  page = arctags.lay_out(tokens, spans, links, width, breaks: breaks)
  Console.print("{name}: {page.lines.size} lines in {(Clock.monotonic() - started).ms()} ms")
  page
}

fn top_level(page: Layout) -> Int {
  page.arcs.flat_map(arc => arc.pieces.map(piece => Int(piece.level))).max() else 0
}

fn labels_fit(arcs: [Mark]) -> Bool {
  arcs.all(arc => {
    arc.pieces.size > 1 or (arc.to.x - arc.from.x).abs() >= arc.label.right - arc.label.left
  })
}

fn ensure(holds: Bool, what: Str) {
  if not holds { panic("expected {what}") }
}

fn whole_link(from: Int, to: Int) -> Relation { Relation { ..link(from, to), keep_whole: true } }

// Each word has a tag and an arc that are kept whole, and many of the arcs are long.
fn try_wishes(book: [Extent]) {
  (count, last) = (book.size, book.size - 1)
  tags = List.filled_by(count, at => Span { first: at, last: at, label, keep_whole: true })
  parse =
    List.filled_by(count, at => whole_link(at, min(at + if at % 20 == 0 { 500 } else { 2 }, last)))
  breaks = List.filled_by(count / 10, at => {
    if at % 20 == 0 { Break.paragraph(10 * at) } else { Break.tie(10 * at) }
  })

  lines = timed("paragraphs", book, tags, parse, 900, breaks).lines
  ensure(lines.count(line => line.first_token % 200 == 0) == count / 200, "each paragraph")
  ensure(lines.count(line => line.first_token % 10 == 0) == count / 200, "each tie to hold")

  // One group grows from the middle until it fills the page, and the longer arcs are denied.
  nested = List.filled_by(count, at => whole_link(at, last - at))
  ensure(timed("whole nested", book, tags, nested, 20_000_000).lines.size == 3, "three lines")

  ties = List.filled_by(count, at => Break.tie(last - at))
  star = List.filled_by(count, at => whole_link(at, 0))
  ensure(timed("whole star", book, tags, star, 20_000_000, ties).lines.size == 2, "two lines")

  // Each short arc goes under all of the long ones that came before it.
  mixed = List.filled_by(count, at => whole_link(at, if at % 2 == 0 { 0 } else { at - 1 }))
  page = timed("whole mixed", book, tags, mixed, arctags.max_length)
  ensure(top_level(page) == count / 2 - 1, "a level for each long arc")
}

fn try_tight_ties(book: [Extent], parse: [Relation]) {
  // Every fifth token is a comma, and the word before it has an arc over it with a wide label.
  wide = Extent { width: 200, height: 14 }
  commas = List.filled_by(book.size / 5, at => Break.tight_tie(5 * at + 1))
  over = List.filled_by(commas.size, at => Relation { ..link(5 * at, 5 * at + 2), label: wide })
  boxes = timed("commas", book, [], over, 900, commas).tokens
  for at in 1..book.size by 5 {
    ensure(boxes[at].left == boxes[at - 1].right + 1, "a close comma")
  }

  // No arc has an ordinary gap to widen.
  ties = List.filled_by(book.size, at => Break.tight_tie(at))
  ensure(
    labels_fit(timed("all tight", book, [], parse, 900, ties).arcs[..book.size - 1]),
    "labels to fit",
  )

  star = List.filled_by(book.size - 1, at => Relation { ..link(0, at + 1), label: wide })
  ensure(
    labels_fit(timed("tight star", book, [], star, arctags.max_length, ties).arcs),
    "labels to fit",
  )
}

// A chain of phrases runs through all of the paragraphs, and every other one has an arc to its
// comma.
fn try_paragraphs(book: [Extent]) {
  phrases = List.filled_by(book.size / 4, at => Span { first: 4 * at, last: 4 * at + 2, label })
  wide = Extent { width: 150, height: 14 }
  var links = List<Relation>(), breaks = List<Break>()
  for at, phrase in phrases {
    if at % 50 == 0 { breaks.push(:paragraph(phrase.first)) }
    if at > 0 {
      links.push(Relation { from: :span(at - 1), to: :span(at), label: wide })
    }

    if at % 2 == 0 {
      breaks.push(:tight_tie(phrase.last + 1))
      links.push(Relation { from: :span(at), to: :token(phrase.last + 1), label })
    }
  }

  ensure(labels_fit(timed("punctuated", book, phrases, links, 900, breaks).arcs), "labels to fit")

  page = timed("a paragraph to a line", book, phrases, links, arctags.max_length, breaks)
  widest = page.tokens.map(box => box.right).max() else 0
  ensure(page.arcs.all(arc => arc.label.right <= widest), "each label to be by the text")
}

fn main() {
  // Each word has a tag, and an arc to a word nearby.
  count = 500_000
  book = words(count)
  var rng = random.new(2)
  tags = List.filled_by(count, at => Span { first: at, last: at, label })
  parse = List.filled_by(count, at => link(at, min(at + 1 + rng.below(6), count - 1)))
  ensure(top_level(timed("book", book, tags, parse, 900)) < 20, "short arcs to stay low")
  ensure(timed("one line", book, tags, parse, arctags.max_length).lines.size == 1, "one line")
  try_wishes(book)
  try_tight_ties(book, parse)
  try_paragraphs(book)

  // Each phrase is centered over a word and crowds its fan, so the words are spread a second time.
  even = List.filled(150_000, Extent { width: 40, height: 20 })
  phrases = List.filled_by(50_000, at => Span { first: 3 * at, last: 3 * at + 2, label })
  chain = List.filled_by(even.size - 1, at => link(at, at + 1))
  loops = List.filled_by(100_000, at => Relation { from: :span(at / 2), to: :span(at / 2), label })
  ensure(
    labels_fit(timed("phrases", even, phrases, chain + loops, 900).arcs[..chain.size]),
    "labels to fit",
  )

  // Line breaks cut many of these phrases, and making room for their arcs moves the later breaks.
  wide = Extent { width: 120, height: 14 }
  pairs = List.filled_by(count / 2, at => Span { first: 2 * at, last: 2 * at + 1, label })
  between = List.filled_by(pairs.size - 1, at => {
    Relation { from: :span(at), to: :span(at + 1), label: wide }
  })

  ensure(labels_fit(timed("cut phrases", book, pairs, between, 900).arcs), "labels to fit")

  chapter = words(20_000)
  nested = List.filled_by(10_000, at => link(at, 19_999 - at))
  ensure(top_level(timed("nested", chapter, [], nested, 900)) == 9_999, "a level for each arc")

  crossing = List.filled_by(10_000, at => link(at, 10_000 + at))
  page = timed("crossing", chapter, [], crossing, arctags.max_length)
  ensure(top_level(page) == 9_999, "a level for each arc")

  star = List.filled_by(10_000, at => link(0, at + 1))
  ensure(top_level(timed("star", chapter, [], star, 900)) == 9_999, "a level for each arc")
}
