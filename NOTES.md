# Notes

## Open questions about the spec
- **Should a narrow word also crowd the ends on its tag?** Here it does, if an arc ends on the word and the tag is centered over it. They share one fan, which keeps its order and stays within the word's width. The other choice was to spread the tag's ends over its label, where their arcs would cross the word's. On a word 2 wide with one arc, two arcs to its tag of 60 end at the same point.
- **Should fans with nearly the same middle be merged?** Here they aren't, so a word's legs and its phrase's can be close, or coincide. With words 40, 40 and 48 wide, a span over all three, and arcs from word 0 to word 1 and from word 1 to the span, the second arc is drawn as one vertical line. Merging the fans would part the legs, but move ends away from their anchors' middles.
- **Should a cut arc always have a stroke that can be seen on each line?** Here lines start at the page's edge and an end may be on a word's corner, so a piece can have no length. If a word 8 wide with two ends begins a line, the arc from the line before resumes as just a leg. The other choice is a margin inside the page, which would move every word. For now, a renderer can extend cut pieces into a margin of its own.
- **Should a line break move to keep a label on its stroke?** Here lines are filled greedily, and a cut mark's label may overhang. With words 130, 30 and 30 wide on a page of 200, a tag of 100 on the last two is cut into pieces of 46, and its label reaches over the first word. Breaking earlier would avoid that, and leave shorter lines.

## Rules that must always hold
1. No label covers another label, or a word.
2. An arc that's nested within another lies below it, on every line that they share.
3. Arcs that share horizontal space never share a level.
4. An arc that's cut by a line break resumes on every line that it crosses, and its label appears exactly once.
5. Every word appears once, in reading order, and nothing sticks out of the page or out of its line.
6. Every arc touches the word or the tag at each of its ends: a token on the top edge of its box, corners included, and a span on its bracket or its label.
7. A bracket covers just its own words.
8. Legs are vertical, and `paths()` joins them to the ends of a mark's pieces.
9. The label of an uncut bracket fits between its ends. That of an uncut arc fits between its legs, unless its anchors share a token.
10. No two ends coincide on a token that's wide enough for them.
11. No input makes `lay_out` hang, or panic unless its sizes add up to more than 2^60.

## Other rules that a user would notice
- Lines are filled greedily and aligned to the left. A break may fall inside a span, and a gap that was widened for an arc stays wide even if that arc is then cut.
- Tokens of different heights stand on the bottom of their line.
- Extra room is shared evenly: among a span's words for its label, and among the gaps between an arc's anchors for its label.
- If a line break or another anchor's arcs push an end in under an uncut arc's label, that arc gets the room that it lacks, and the lines are broken again. If some label is still pinched after 15 such rounds, every arc on the page gets room for its whole label between its anchors.
- A label can overhang its stroke if there's no gap to widen (a loop, or anchors that share a token), or if line breaks cut its own mark and leave no piece that's wide enough. It never overhangs the page.
- A cut mark's label is on the first piece that can hold it and is at least half as wide as the widest, or else on the widest. Arcs land on that piece of a bracket.
- Arcs that land on the same middle fan out by `foot_gap`, or by less if there's no room. A token has room if the ends fit from corner to corner, while a bracket needs half a gap more at each end.
- Ends that coincide share horizontal space, so their arcs take different levels.
- Nesting goes by where arcs land: an arc is nested when both of its feet lie between the other arc's feet, in reading order. For arcs between tokens that's nesting by token numbers, except that a loop on the word where another arc ends stands beside that arc, unless their ends coincide.
- Of brackets over the same words, or arcs between the same anchors, the one that was given first is lowest. But if two anchors overlap and their fans mingle, a later arc can land within an earlier one, and then it's lower.
- A mark's level can change from line to line, but marks that are cut by the same break keep their order across it.
- A span's label stays in the middle if an arc lands on it.
