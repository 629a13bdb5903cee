# Notes

README.md says what the words here mean.

## Rules that must always hold
1. No label covers another label, or a word.
2. An arc that's nested within another lies below it, on every line that they share.
3. Arcs that share horizontal space never share a level.
4. An arc that's cut by a line break resumes on every line that it crosses, and its label appears exactly once.
5. Every word appears once, in reading order, and nothing sticks out of the page or out of its line.
6. Every arc touches the word or the tag at each of its ends: a token on the top edge of its box, corners included, and a span on its bracket or its label.
7. A bracket covers just its own words.
8. Legs are vertical, and `paths()` joins them to the ends of a mark's pieces.
9. The label of an uncut bracket fits between its ends. That of an uncut arc fits between its legs, unless its anchors share a token.
10. No two ends coincide on a token that's wide enough for them.
11. No input makes `lay_out` hang, or panic unless its sizes add up to more than 2^60.
12. A token with a forced break (a new line or a new paragraph) always begins a line.
13. Tied tokens, or those of a mark that's kept whole, are parted only if their group would hold a forced break or be wider than the page.
14. Neighbors on a line are at least `word_gap` apart, or at least `tight_gap` if the later one has a tight tie. `tight_gap` applies nowhere else.
15. With wrapping off, no cut arc or its label reaches beyond both the widest line and the widest label's width.
16. A passage with no mark that reaches outside it is spread and wrapped the same whatever comes before or after it.

## Other rules that a user would notice

### Lines
- Lines are aligned to the left. A line break moves for a mark only if it asks to be kept whole.
- `paragraph_gap` is used even if it's less than `line_gap`, and `tight_gap` even if it's more than `word_gap`.
- A group's width is its final one, after all spreading, and leaves out the gap before it.

### Room for labels
- Of marks of the same length, tags get their room before arcs. But if a tag lacks room, the arcs over just its tokens get theirs first. An arc's length counts the tokens of both anchors and those between.
- A span's words share the room for its label evenly, even if there's a forced break inside it. An arc still gets room if a forced break is only inside one of its anchors.
- An arc with an ordinary gap gets half a `foot_gap` on each side of its label, even if the label alone would fit. That goes by where its legs would stand with wrapping off.
- If a line break, or room that changes a fan, pinches an arc, it gets the room that it lacks and the lines are broken again, which makes one round. Shorter arcs get theirs first, and a longer one only what it lacks after that. An arc that only loses some of its half gaps gets nothing.
- An arc with only tight gaps gets room only when it's pinched, and those gaps share it evenly. In the first 16 rounds, it waits until no arc in its passage is pinched that's shorter or has an ordinary gap.
- If a passage still has a pinched arc in round 16, or in round 32 where an arc has waited, each arc there with an ordinary gap gets room for its whole label between its anchors. If one is pinched after round 48, arcs with only tight gaps get that too.

### Where labels go
- A label can overhang its stroke if there's no gap to widen (a loop, or anchors that share a token), or if line breaks cut its own mark and leave no piece that's wide enough.
- With wrapping off, the widest label is that of any span or arc on the page. Only cut arcs stop there, so a loop's label can still overhang the widest line.
- A cut mark's label is on the first piece that can hold it and is at least half as wide as the widest, or else on the widest. Arcs land on that piece of a bracket.
- A span's label stays in the middle if an arc lands on it.

### Ends and levels
- The ends in a fan are closer than `foot_gap` if there's no room. A token has room if the ends fit from corner to corner, while a bracket needs half a `foot_gap` more at each end.
- Of brackets over the same words, or arcs between the same anchors, the one that was given first is lowest. But if two anchors overlap and their fans mingle, a later arc can land within an earlier one, and then it's lower.
- A loop on the word where another arc ends stands beside that arc, unless their ends coincide. Ends that coincide share horizontal space, so their arcs take different levels.
- A mark's level can change from line to line.
