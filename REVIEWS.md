# Reviews

## 2027-01-08, at 46cfae6

One small bug. Inputs below use the default spacing, tokens 20 high and labels 12 high.

### Bug: a tight gap is widened for a label that fits as it is

README.md says that tight gaps are widened "when the label wouldn't fit between the arc's legs", and
are "left alone under a label that fits as it is", unless the rounds of spreading run out. They
don't run out here. Both inputs have an arc from a span, and a second arc that needs room.

1. A word in three parts, such as "un|lock|able". Tokens of 24, 48 and 48, with tight ties at 1 and
   2, and a span over 0–1 with a label of 36. One arc goes from token 0 to token 1 with a label of
   64, and another from the span to token 2 with a label of 71. The page is 640.
   - **Right:** the tokens start at 0, 60 and 109. That's what a second label of 62 gives, and its
     legs are then 79 apart, which holds 71 with half a `foot_gap` on each side.
   - **Got:** 0, 60 and 126, so token 2 is 18 from token 1 and not 1.
   - On a page of 160 the word should be whole, since it's 157 wide. The tight tie at 2 is denied,
     and the lines are 0–1 and 2.
2. A full stop after a phrase. Tokens of 80, 60, 80, 20, 20, 80 and 5, with a tight tie at 6, and
   spans over 4–5 and 1–3 with labels of 20. One arc goes from the first span to token 6 with a
   label of 50, and another from token 0 to the second span with a label of 120. The page is 180.
   - **Right:** the lines are 0, 1–3 and 4–6, and the full stop starts at 109. That's what a first
     label of 1 gives, and its legs are then 57 apart, which holds 50.
   - **Got:** the same lines, with the full stop at 124, which is 16 from its word.

NOTES.md's account of the rounds allows these answers, so the two files disagree. No claim is broken.

### For the owner to decide

Each of these is a gap that README.md or NOTES.md names, and that could hurt a user.

- **A long text can change the layout of another paragraph.** Take 2,000 tokens, where token i is
  8 + i² mod 66 wide, with a span (label 45) over each pair and an arc (label 120) from each span to
  the next, on a page of 900. End with a paragraph of two tokens of 400, joined by an arc (label 120)
  that's kept whole. The rounds of spreading run out, that gap is widened for the whole label, and
  the arc is cut, though it fits in 808. With 1,000 tokens before it, it's whole. The caller isn't
  told. None of 4,008 texts with mixed phrases, of up to 30,000 words, ran out.
- **An ordinary parse moves punctuation** (the open question in NOTES.md). At the demo's sizes,
  "run ." with an arc labeled "punct" is tokens of 36 and 12 and a label of 43. The full stop stands
  27 from its word, despite its tight tie.
- **A tight gap stays wide for an arc that's then cut.** Tokens of 40, 5 and 5, with tight ties at 1
  and 2 and an arc from 0 to 2 with a label of 100, on a page of 120. Token 1 is 41 from its word, and
  token 2 is alone on the next line.
- **A wide tag moves the comma inside it.** Tokens of 30 and 5, with a tight tie at 1 and a span over
  both with a label of 90, start at 13 and 71.
- **Legs to a word and to its phrase can coincide.** Tokens of 40, 40, 40, 48 and 40, with a span
  over 1–3 (label 30), and arcs (label 20) from token 0 to 2, from token 2 to 4, and from the span to
  token 4. The last two both rise at x = 120, so a reader can't tell which begins where.
- **A cut arc can resume with no stroke.** Tokens of 90, 8 and 40 on a page of 100, with arcs (label
  20) from 0 to 1 and from 1 to 2. The first resumes as a bare leg at x = 0.

### What was tried

All of it was through a caller that added the package as README.md says.

- The ticket's layouts, README.md's three examples, an empty text, zero and largest sizes, extreme
  indexes, and the demo's arguments. The demo's picture wasn't seen, for want of an SVG renderer.
- 60,000 small pages, with many ties and odd spacings, against a separate checker of the tested
  rules: strokes through labels, where labels slide, the label's piece, spare height, the order of
  equal marks, and gaps that nothing needs. Then 400,000 pages with an arc from a phrase to its
  punctuation, which found the bug.
- 20,315 pages with no tight tie, against the code from before tight ties. All were identical,
  including 24 that run out of rounds.
- Books of half a million words took under a second, as did stars, repeated arcs, random long arcs
  and complete graphs, with 90,000 to 260,000 arcs. The one slow input isn't realistic: 100,000
  tightly tied tokens, with as many random arcs whose labels are 10 million wide, took 16 seconds.

## 2027-01-08, at 801e6ee

A second review of the same code, which looked where the first didn't. It found one more small bug.
Inputs use the default spacing, tokens 20 high and labels 12 high, and a page of 640 unless said.

### Bug: words are spread for a label that already fits, which can cut a kept-whole arc

README.md says that "words are spread only for what needs the room", and that NOTES.md says when a
gap can be wider. NOTES.md has no line for these. Unlike the bug above, they have no tight tie.

1. Three tokens of 40. Arcs from 0 to 1 and from 1 to 2 have labels of 20, and an arc from 0 to 2 has
   a label of 96.
   - **Right:** the tokens start at 0, 48 and 96. That's what a long label of 80 gives, and its legs
     are then at 16 and 120, which holds 96 with half a `foot_gap` on each side.
   - **Got:** 0, 56 and 112, with the legs 120 apart.
   - On a page of 136, with the long arc kept whole, there should be one line. The wish is denied,
     the lines are 0–1 and 2, and two arcs are cut.
2. Two tokens of 100, with four arcs from 0 to 1 whose labels are 20, 20, 20 and 120.
   - **Right:** token 1 starts at 108, as it does if the last label is 20. That arc's legs are then
     132 apart.
   - **Got:** 152, so the gap is 52 and not 8.
3. Three tokens of 30, a span over 1–2 with a label of 150, and an arc from token 0 to 1 with a label
   of 50.
   - **Right:** 0, 58 and 137, as with an arc label of 1. The legs are then 58 apart.
   - **Got:** 0, 78 and 157.

No claim is broken, and it's rare in plain parses. Of 10,781 small dependency trees whose labels all
fit unspread, 6 were spread, by at most 6. The ticket says that a call with no tight tie keeps its
layout (rule 15 in NOTES.md), so the owner has to choose between that and README.md's sentence.

### For the owner to decide

README.md or NOTES.md allows each of these, and each could hurt a user.

- **With wrapping off, a label lands a billion units from the text.** README.md offers `max_length`
  as the page width that turns wrapping off. Take four tokens of 40 on that page, with `:line(2)` and
  an arc from 0 to 3 with a label of 50. The text is 88 wide, but the arc runs to x = 2,147,483,647
  and its only label starts at 1,073,741,808. So a tool that shows one sentence to a line loses the
  label of an arc between sentences, with no warning. The demo does it to a "refers to" at that
  width. Laying the example out again on a page of 88 puts the label at 29.
- **The rounds of spreading also run out on irregular text.** The first review saw that only on a
  regular chain. Take one paragraph of random words (9 to 90 wide), in phrases of 1 to 4 words, with
  an arc (label 50 to 130) from each phrase to the next. On a page of 1,200, a kept-whole arc in the
  next paragraph was cut in 3 of 100 texts of 10,000 words, and in 4 of 6 of 30,000. It never was at
  3,000 words, or on a page of 640.
- **Arcs to a tag move its word's comma, even if the tag's label is narrower than the word.** Tokens
  of 30 and 5 with a tight tie, and a span over the word with a label of 20. With 10 arcs to that
  span, as to a name that's often referred to, the comma is 26 from its word. With 80, the word has a
  line to itself, and the comma begins the next.
- **A hyphen crowds the arcs to its compound.** Tokens of 40, 40, 4, 40 and 40, with tight ties at 2
  and 3, and a span over 1–3 (label 60). Arcs (label 20) go from tokens 0 and 4 to the span, and from
  token 3 to the hyphen. They end at x = 89, 91 and 92, though the bracket is 86 wide.

### What was tried

- 100,000 small pages, each laid out again with one thing changed. Reversing every arc moved no
  token, stroke or label. Repeating the text as a second paragraph repeated its layout. Asking to keep
  whole what was already whole never cut it, and keeping every mark whole never parted a tie. A wider
  page, another order of arcs, or forced breaks at the line starts sometimes changed the lines, and
  the smallest cases of each follow from the rules for wishes and room.
- Books of half a million words, wrapped and not: chains of phrases, words in tightly tied parts, and
  text with every gap tight each took under 1.5 seconds. Full phrase trees, with a million spans and
  half a million arcs, took up to 8.
- The tests pass as JavaScript. As Wasm, the test against a plain model ran out of time in the full
  run and passed alone, and no other failed. A test of 50,000 words took under 3 seconds in each.
- The demo's passage at 640, drawn as boxes and strokes from its layout, looks right. The SVG itself
  and its lettering still haven't been seen.
