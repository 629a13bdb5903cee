// Short ways to write a test's input.

import arctags { Extent, Length }

// Returns tokens of these widths, each 20 tall.
pub fn words(widths: [Length]) -> List<Extent> { widths.map(width => Extent { width, height: 20 }) }
