# Notes

## Open questions about the spec
- **When is an arc nested, if it joins spans?** Here, when both of its feet lie between the other arc's feet, in reading order. An arc lands on the middle of a span, so this is the nesting that a reader sees. For arcs between tokens it's the same as nesting by token numbers, except that a loop on the word where another arc ends stands beside that arc.
- **What if a token or a label is wider than the page?** The layout is refused, and the failure gives the width that would do. The other choice was to let it stick out.
- **What are the units?** Whole numbers, so that "no overlap" is exact. A caller who measures in fractions scales them up.

## Rules that must always hold
1. No label covers another label, or a word.
2. An arc that's nested within another lies below it, on every line that they share.
3. Arcs that share horizontal space never share a level.
4. An arc that's cut by a line break resumes on every line that it crosses, and its label appears exactly once.
5. Every word appears once, in reading order, and nothing sticks out of the page or out of its line.
6. An arc starts and ends on the things that it relates, and a bracket covers just its own words.
