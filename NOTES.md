# Notes

## Open questions about the spec
- **Should a longer arc give back room when a tight gap under it is then widened?** Arcs with ordinary gaps have their room before any tight gap is widened, and room that was needed when it was made may stay, so here it stays. Take tokens of 36, 12 and 40, with a tight tie at 1, an arc from 0 to 1 with a label of 43, and one from 0 to 2 with a label of 77. They start at 0, 67 and 109, though 87 would do for the last.

## Rules that must always hold
1. No label covers another label, or a word.
2. An arc that's nested within another lies below it, on every line that they share.
3. Arcs that share horizontal space never share a level.
4. An arc that's cut by a line break resumes on every line that it crosses, and its label appears exactly once.
5. Every word appears once, in reading order, and nothing sticks out of the page or out of its line.
6. Every arc touches the word or the tag at each of its ends: a token on the top edge of its box, corners included, and a span on its bracket or its label.
7. A bracket covers just its own words.
8. Legs are vertical, and `paths()` joins them to the ends of a mark's pieces.
9. The label of an uncut bracket fits between its ends. That of an uncut arc fits between its legs, unless its anchors share a token.
10. No two ends coincide on a token that's wide enough for them.
11. No input makes `lay_out` hang, or panic unless its sizes add up to more than 2^60.
12. A token with a forced break (a new line or a new paragraph) always begins a line.
13. Tied tokens, or those of a mark that's kept whole, are parted only if their group would hold a forced break or be wider than the page.
14. Neighbors on a line are at least `word_gap` apart, or at least `tight_gap` if the later one has a tight tie.
15. The tight gap changes nothing on a page with no tight tie.
16. With wrapping off, no cut arc or its label reaches beyond both the widest line and the widest label's width.
17. A passage between forced breaks, with no mark that reaches outside it, is spread and wrapped the same whatever comes before or after it.

## Other rules that a user would notice
- Lines are filled greedily with whole groups, and aligned to the left. A line break moves for a mark only if it asks to be kept whole.
- Of the breaks that name one token, a paragraph beats a line, which beats a tight tie, which beats a plain one. One on the first token does nothing. The space above a new paragraph is `paragraph_gap`, even if that's less than `line_gap`.
- The first break that names no token is refused, after bad spans and relations and before a page that's too narrow.
- Ties and marks to be kept whole are wishes, which never cause a refusal. A relation's wish covers both of its anchors and the tokens between. Tight ties are weighed first, then plain ties, each in reading order, and then marks: fewest tokens first, then spans before relations, then in the order given.
- A granted wish joins its tokens, and each group that shares one of them, into one group. It's denied, and joins nothing, if that group would hold a forced break or be wider than the page. A group's width is its final one, with the room for labels and arc ends, and without the gap before it.
- A plain tie doesn't change the gap before its token, which is widened for an arc like any other.
- A tight tie's gap is `tight_gap`, even if that's more than `word_gap`, and comes after any room for tags. Every other gap is ordinary.
- A span with a forced break inside it still gets room for its label.
- No gap is widened for an arc with a forced break between its anchors. A forced break inside an anchor doesn't count. Any other gap that was widened for an arc stays wide, even if that arc is then cut.
- Tokens of different heights stand on the bottom of their line.
- Of marks of the same length, tags get their room before arcs. But if a tag lacks room, the arcs over just its tokens get theirs first.
- An arc with an ordinary gap gets what it lacks between its own legs, for its label and half a `foot_gap` on each side, even if the label alone would fit. That goes by where the legs would stand with wrapping off.
- Extra room is shared evenly: among a span's words for its label, and among the ordinary gaps between an arc's anchors for its label.
- An arc with only tight gaps between its anchors gets no room at first. If it's then uncut and narrower than its label, it counts as pinched, as below, and those gaps share the room. It waits until no arc between the same two forced breaks is pinched that's shorter or has an ordinary gap. An arc's length counts the tokens of both anchors and those between.
- If a line break, or room that changes a fan, pushes an end in under an uncut arc's label, that arc gets the room that it lacks, and the lines are broken again. Shorter arcs get theirs first, and a longer one only what it lacks after that. An arc that only loses some of its half gaps gets nothing.
- Those rounds are limited for each stretch of text between forced breaks. Arcs wait only in the first 16. If a label is still pinched in round 16, or in round 32 where an arc has waited, each arc there with an ordinary gap gets room for its whole label between its anchors. If one is pinched after round 48, arcs over only tight gaps get that too.
- A label can overhang its stroke if there's no gap to widen (a loop, or anchors that share a token), or if line breaks cut its own mark and leave no piece that's wide enough. It never overhangs the page.
- With wrapping off, the widest label is that of any span or arc on the page. Only cut arcs stop there, so a loop's label can still overhang the widest line.
- A cut mark's label is on the first piece that can hold it and is at least half as wide as the widest, or else on the widest. Arcs land on that piece of a bracket.
- Arcs that land on the same middle fan out by `foot_gap`, or by less if there's no room. A token has room if the ends fit from corner to corner, while a bracket needs half a gap more at each end.
- Ends that coincide share horizontal space, so their arcs take different levels.
- Nesting goes by where arcs land: an arc is nested when both of its feet lie between the other arc's feet, in reading order. For arcs between tokens that's nesting by token numbers, except that a loop on the word where another arc ends stands beside that arc, unless their ends coincide.
- Of brackets over the same words, or arcs between the same anchors, the one that was given first is lowest. But if two anchors overlap and their fans mingle, a later arc can land within an earlier one, and then it's lower.
- A mark's level can change from line to line, but marks that are cut by the same break keep their order across it.
- A span's label stays in the middle if an arc lands on it.
