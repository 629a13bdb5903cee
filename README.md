# arctags

This package lays out tags and arrows above wrapped lines of text, as in a grammar lesson or an
annotation tool. You measure the words and the labels. It spreads the words to make room, wraps
them, and tells you where to draw everything.

## Using it

In your own project, run `stet add DIR me/arctags`, where DIR is this folder. Then save this program
as example.stet, and run it with `stet run example.stet`.

```stet
import me/arctags { Extent, Relation, Span }

fn main() {
  // These are the sizes of "Ada", "wrote" and "programs", in pixels or any other whole unit.
  tokens = [
    Extent { width: 30, height: 20 },
    Extent { width: 50, height: 20 },
    Extent { width: 80, height: 20 },
  ]

  label = Extent { width: 48, height: 14 }
  spans = [Span { first: 0, last: 0, label }]
  relations = [
    Relation { from: :token(1), to: :span(0), label },
    Relation { from: :token(1), to: :token(2), label },
  ]

  page = arctags.lay_out(tokens, spans, relations, page_width: 160)
  for line in page.lines { Console.print("a line needs {line.height}") }
  for arc in page.arcs {
    Console.print("label at {arc.label.left},{arc.label.top}")
    for path in arc.paths() {
      Console.print("  draw {path.map(point => "{point.x},{point.y}").join(" ")}")
    }
  }
}
```

The page is too narrow for the last word, so the second arc comes in two parts:

```text
a line needs 64
a line needs 30
label at 28,0
  draw 80,44 80,14 24,14 24,24
label at 100,0
  draw 88,44 88,14 160,14
  draw 0,80 40,80 40,90
```

demo/main.stet draws a whole passage as SVG, and is a good start for a renderer of your own. Build
and run it with `stet run demo/main.stet -- 640 > page.svg`.

## The words that this page uses

```text
        subject          object         <- the labels of two arcs
   +---------------+ +-------------+    <- their horizontal strokes
   |               | |             |    <- their legs
 person            | |             |    <- the label of a span
+------+           | |             |    <- its bracket
  Ada             wrote         programs
```

| Word | What it means |
|-|-|
| token | A word or a punctuation mark, which you give as a width and a height. |
| span, bracket, tag | A span is a range of tokens with a label. It's drawn as a bracket, and the bracket and label together are its tag. |
| relation, arc | A relation is a labeled link from one anchor to another. It's drawn as an arc. |
| anchor | The token or the span that an arc ends on. |
| mark | A bracket or an arc. |
| leg, foot | A leg is one of an arc's two vertical strokes. Its foot, or end, is where it touches the anchor. |
| fan | The ends that would land on the same spot, and so are set side by side around it. |
| piece, cut | A piece is a mark's horizontal stroke on one line. A mark is cut if a line break divides it into several. |
| level | The place of a piece in the stack above its line, where 0 is the lowest. |
| spreading | Moving tokens apart to make room for labels. |
| pinched | An uncut arc is pinched if its legs are too close together for its label. |
| forced break, passage | A forced break is a new line or paragraph that you ask for. Those divide the text into passages. |
| tie | A request to keep a token on the line of the one before. A tight tie also sets it close, as for a comma. |
| tight gap, ordinary gap | The gap before a token with a tight tie is tight. Every other gap between tokens is ordinary. |

## What you give

`lay_out` takes the tokens, the spans, the relations and the page's width. Spans may nest, cross or
coincide. A relation joins tokens, spans or one of each, and may point backward or loop. Sizes go up
to `max_length` (2^31 − 1), and a label's size should include any padding.

A fifth argument, such as `Spacing { word_gap: 12 }`, changes the gaps. Each has to be at least 1,
and the defaults suit text that's about 16 units tall.

| In a `Spacing` | Default | What it is |
|-|-|-|
| `word_gap` | 8 | The least space between two tokens that have no tight tie. |
| `tight_gap` | 1 | The space before a token with a tight tie, in place of `word_gap`. |
| `line_gap` | 16 | The space between two lines. |
| `paragraph_gap` | 32 | The space above a new paragraph, in place of `line_gap`. |
| `bracket_gap` | 6 | The space under each level of brackets. Their ends reach halfway down it. |
| `arc_gap` | 10 | The space under each level of arcs, which has to hold an arrowhead. |
| `foot_gap` | 8 | The space between the ends in a fan. |

A page width of `max_length` turns wrapping off, for any text that's no longer than that. An arc
across a forced break then runs only as far as the widest line, counting its tags' room, or the
width of the widest label if that's more. Its label is placed as on a page of that width.

`lay_out` fails with `:bad_span(i)`, `:bad_relation(i)` or `:bad_break(i)` for a bad index, and with
`:page_too_narrow(needed)` if a token or a label is wider than the page, in that order.

## What you get

| In a `Layout` | What it is |
|-|-|
| `tokens[i]` | The box of token i. x grows to the right and y downward, from the page's corner. |
| `brackets[i]`, `arcs[i]` | The `Mark` for span i or relation i. |
| `mark.paths()` | The points to join, as one path for each line. An arrowhead goes at `mark.to`. |
| `mark.label` | The box of its one label, which stands on top of its stroke. |
| `mark.pieces` | Its horizontal stroke on each line, with that stroke's level. |
| `lines[i]`, `height` | Each line's tokens, top and height, and the height of them all. |

Marks get their room from the shortest to the longest. An arc gets what it lacks between its own
legs, for its label and half a `foot_gap` on each side.

Draw the labels last, on a solid background. A label slides aside for another arc's leg where it
can, but otherwise the leg passes behind it. To have an arc stop at a word's tag, aim it at that
span and not at the token.

## Saying where lines break

```stet
import me/arctags { Break, Extent, Length, Span }

fn main() {
  // These are "Yesterday came Ada Lovelace ." and "She stayed ."
  widths: List<Length> = [90, 40, 30, 80, 5, 30, 60, 5]
  tokens = widths.map(width => Extent { width, height: 20 })

  name = Span { first: 2, last: 3, label: Extent { width: 48, height: 14 }, keep_whole: true }
  breaks: List<Break> = [:tie(4), :paragraph(5), :tie(7)]

  page = arctags.lay_out(tokens, [name], [], page_width: 200, breaks: breaks)
  for line in page.lines {
    Console.print("tokens {line.first_token} to {line.last_token} at {line.top}")
  }
}
```

"Ada" would fit on the first line, but goes with the rest of her name and its full stop:

```text
tokens 0 to 1 at 0
tokens 2 to 4 at 36
tokens 5 to 7 at 108
```

| You give | What it asks |
|-|-|
| `:line(i)` | Token i begins a line. |
| `:paragraph(i)` | The same, with the spacing's `paragraph_gap` above it in place of `line_gap`. |
| `:tie(i)` | Token i stays on the line of the one before, at its usual distance. |
| `:tight_tie(i)` | The same, with the spacing's `tight_gap` before it in place of `word_gap`. |
| `keep_whole` on a span | Its tokens share a line. |
| `keep_whole` on a relation | The tokens of both anchors, and those between, share a line. |

- Breaks may come in any order. On one token, a paragraph beats a line, which beats a tight tie,
  which beats a plain one. A break on the first token does nothing.
- `:line` and `:paragraph` are forced breaks. A mark across one is cut and resumes as at any other
  break, but no gap is widened for an arc that has one between its anchors.
- A passage with no span or arc that reaches outside it has the same lines, and the same x for each
  token, as it has alone.
- Ties and `keep_whole` are wishes, which are granted where they can be and never cause a failure.
  Tight ties are weighed first, then plain ties, each in reading order, and then marks: fewest tokens
  first, then spans before relations, then in the order given.
- A wish joins its tokens into a group, along with each earlier group that has one of them. If that
  group would hold a forced break or be wider than the page, the wish is denied and joins nothing.
  The width includes the room that's made for labels and arc ends. Lines are filled with whole
  groups.

## Setting punctuation close

Give a comma a tight tie. For an opening quote or parenthesis, give one to the word after it.

```stet
import me/arctags { Extent, Length, Relation }

fn main() {
  // These are "Ada , too"
  widths: List<Length> = [40, 5, 40]
  tokens = widths.map(width => Extent { width, height: 20 })
  arc = Relation { from: :token(0), to: :token(2), label: Extent { width: 100, height: 12 } }

  page = arctags.lay_out(tokens, [], [arc], page_width: 640, breaks: [:tight_tie(1)])
  Console.print(page.tokens.map(box => "{box.left}").join(" "))
}
```

This prints `0 41 108`. With a plain tie, the comma would be at 72.

The room for an arc's label is shared evenly among the ordinary gaps between its anchors, so the
comma stays by its word. The limits below say when it doesn't.

## Limits

**Words are further apart than their labels need**
- Room that was needed when it was made stays, even if it's then made needless by a longer mark, a
  changed line break or a tight gap that's widened later. So a gap of either kind that was widened
  for an arc stays wide, even if that room then gets the arc cut.
- A very long passage can be spread more than it needs. Making room for a label moves the line breaks
  after it, which can pinch other arcs, so the lines are broken again in rounds. If that goes on for
  16 rounds or more, each arc in the passage may get room for its whole label between its anchors.
  That can cut a mark that was to be kept whole. It's been seen in a regular chain of phrases of
  2,000 words, and in irregular ones of 10,000. NOTES.md has the details.
- Where anchors overlap, as a word and its phrase do, room or a line break can move an end within its
  fan. An arc there can be left a little wider than its label needs, or without its half `foot_gap`
  on each side, though the label still fits.

**Punctuation stands off from its word**
- If all of the gaps between an arc's anchors are tight, as from a word to its own full stop, they're
  widened when the label doesn't fit between the legs. With tokens of 36 and 12 and a label of 43,
  the gap is 27. To keep the stop close, use a short label.
- Such an arc waits until shorter arcs and those with ordinary gaps have had their room, in case its
  label then fits. It stops waiting after 16 rounds, which can happen in 3,000 words.
- The tight gap comes after a tag's room, so a comma stands off from a word whose tag is wider than
  it is.
- A tag's room is shared among all of its tokens, so a wide tag moves a comma that's inside it.
- A bracket is widened to `foot_gap` for each arc that ends on it, however narrow its label. So many
  arcs to a word's tag move its comma away, or even to the next line.

**The ends of arcs crowd together or coincide**
- Ends crowd together on a narrow word, and padding its width gives them room. For n ends to stand a
  full `foot_gap` apart, it has to be (n − 1) × `foot_gap` wide, and if it's less than n wide, some
  may coincide. Ends on a tag that's centered over the word count toward n.
- A narrow word also crowds the ends on a tag that's centered over it, if an arc ends on the word
  itself. On a word 2 wide with one arc, two arcs to its tag of 60 end at the same point. A hyphen in
  the middle of a compound can do that too.
- Ends only fan out together if their anchors have just the same middle. So a word's legs and its
  phrase's can be close or coincide, and an arc from a word to its own phrase can be one vertical
  line.

**A cut arc resumes with no stroke**
- Lines start at the page's edge and an end may be on a word's corner, so a cut arc can resume as
  just a leg. To show a stroke there, extend cut pieces into a margin of your own.

**The text runs the wrong way**
- Text always runs from left to right. For the other direction, mirror each x.

**A layout is slow**
- Time and memory grow with the number of pieces. Half a million words, each with a tag and an arc,
  take a second or two, whether or not those are kept whole.
- A label looks at each leg that it slides past, which is slow if many long arcs cross on one line
  and their labels don't fit between the legs. On one line of half a million words, each with such
  an arc, that's 3 seconds if the arcs are 5,000 words long, and 50 if they're 100,000.

## What's proved

These hold for every layout that `lay_out` returns. rules.stet defines the terms that its claims use.
The proofs trust the standard library, such as its sorting.

**Words and lines**
- The tokens keep their sizes and their order, and are within the page's width. Each is in exactly
  one line, stands on its bottom, and doesn't rise above its top.
- Neighbors on a line are at least `word_gap` apart, or `tight_gap` if the later one has a tight tie.
- With a tight tie, they're exactly `tight_gap` apart. That isn't proved if either is in a span,
  however small its label, or if they're under an arc that has only tight gaps between its anchors.
- No line is empty. The first is at 0, each other is `line_gap` below the one before (or
  `paragraph_gap`, if it begins a paragraph), and the page's `height` is the bottom of the last.
- A token with a forced break begins a line.
- Tokens with either kind of tie, or those of a mark that's kept whole, are parted only if their
  group would hold a forced break or be wider than the page. That width includes the room that was
  made for labels and arc ends, and nothing proves that all of this room is needed. The claim is on
  the step that breaks the lines, in steps/across.stet.
- Labels and horizontal strokes are within the page's width, and within their line, above all of
  its tokens. Legs stay within their line too.

**Labels**
- No label touches another label, or a token.
- Each bracket and arc has one label, of the size that you gave, standing on one of its pieces. It's
  within that piece's ends, unless it's wider than all of the pieces, and then it covers that one.
- The label of an uncut bracket fits between its ends.
- The label of an uncut arc fits between its legs, whether it joins tokens or spans, unless those
  have a token in common.

**Levels**
- An arc whose pieces start and end within those of a longer arc is lower, on every line that they
  share. So is a bracket within a longer bracket.
- That also holds by token numbers, for spans and for arcs between tokens. A loop on the word where
  another arc ends doesn't count as within it.
- It holds for arcs to spans too, if the inner arc's two anchors share no token, and each end of the
  longer arc is on the same anchor as the inner one's, or on one that's wholly further out.
- Two arcs, or two brackets, that have any x in common on a line are on different levels there.
- Two arcs, or two brackets, that a line break cuts are in the same order on both sides of it.

**Brackets and arcs**
- A bracket has a piece on each line of its span, which is over the whole of the span's tokens on
  that line, and over no part of any other. Its ends come straight down, and stop above the words.
- An arc has a piece on each line from one anchor's to the other's, and runs to the page's edge at
  each break. A piece has no length if its end is right at that edge. A span that's cut counts as
  being on the line that has its label.
- With wrapping off, that edge is the width of the widest line or label, and no cut arc or its label
  reaches beyond it.
- Each end of an arc, `from` and `to`, is on the top edge of its token, or on its span's label or
  bracket. It's straight below that end of the arc's pieces, by at least `arc_gap`.
- The ends on one token are at least `foot_gap` apart if it's (n − 1) × `foot_gap` wide, and don't
  coincide if it's n wide. Here n counts its own ends, and those on tags that are centered over it.
  This doesn't keep them apart from the ends on a tag.
- From the left, a token has its arcs to earlier tokens, nearest first, then its loops, and then
  its arcs to later tokens, farthest first. On a narrow token, neighbors in that order may coincide.
- `paths()` goes from `from` along each piece to `to`, and no stroke in it is slanted.

**Failures**
- `lay_out` fails only for a bad index or for something that's wider than the page, and always for
  those. The span or relation that it names is a bad one, and the width is the least that would do.
  The break that it names is the first bad one. That's reported after bad spans and relations, and
  before a narrow page.
- It always finishes, and has just one way to panic: a running total, such as the page's height,
  passes 2^60. That takes hundreds of millions of sizes near `max_length`, though this figure isn't
  part of the proof. Running out of memory isn't covered.
- `paths()` only panics on a `Mark` with no pieces, which `lay_out` never returns.

## What's only tested

Examples, generated pages and a script of large inputs test the rest:

- Little room is wasted: lines are filled, words are spread only for what needs the room, marks take
  low levels, and a line is no taller than what it holds. The limits above say when a gap can be
  wider.
- A passage is spread and wrapped as it is alone.
- Wishes are weighed in the order above, lines are filled greedily with whole groups, and no gap is
  widened for an arc across a forced break.
- An arc gets only the room that it lacks, shared evenly among the ordinary gaps. Tight gaps are left
  alone under a label that fits once shorter arcs and those with ordinary gaps have had their room,
  unless a very long passage uses up the rounds of spreading.
- A tightly tied token stays close if it or its word is in a span, apart from the tag's room.
- The tight gap changes nothing on a page with no tight tie.
- A label takes the nearest spot to the middle of its piece that's clear of legs, and a cut mark's
  label is on the piece that NOTES.md gives.
- No horizontal stroke passes through a label.
- The ends on a span are spaced as NOTES.md says, and the ends on a token stay around its middle.
- Marks with the same ends are stacked in the order given. NOTES.md has an exception, for arcs
  between anchors that overlap.
- Each problem has the right message, and the demo draws each word and label once.

The script prints its times, but sets no limit on them.

## Working on the package

Start at `lay_out` in arctags.stet, which calls the modules in steps/ in turn. Each step keeps the
terms and lemmas for its claims in steps/proofs/. In tests/, rules.tests tries the rules on generated
pages, and the examples build their input with samples.tests.

To check a change, run `stet prove --thorough`, and then `stet test --thorough --scripts`.
