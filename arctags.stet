// Stacks labeled spans and relation arcs above wrapped lines of tokens.
//
// The caller measures the text and draws the result, so this package knows nothing about fonts. In
// what it returns, x grows to the right and y grows downward, from the page's top left corner.

pub module

import ./steps/wrap { Column }

// With this limit, no page that fits in memory can overflow a coordinate.
pub const max_length = 2_147_483_647

// A distance, in any unit that the caller likes.
pub type Length = Int where 0 <= it <= max_length

// A distance that keeps two things apart.
pub type Gap = Int where 1 <= it <= max_length

// The measured size of a token or a label, with any padding that it should have.
pub data Extent { width: Length, height: Length }

// The defaults suit text that's about 16 units tall.
pub data Spacing {
  word_gap: Gap = 8,   // The least space between two tokens.
  line_gap: Gap = 16,  // The space between two lines.
}

pub data Rect { left: Int, top: Int, right: Int, bottom: Int }

// A line holds the tokens from first_token to last_token, and all that's stacked above them.
pub data Line { first_token: Size, last_token: Size, top: Int, height: Int }

// The tokens are in the order that they were given.
pub data Layout { tokens: List<Rect>, lines: List<Line>, height: Int }

pub type Problem = page_too_narrow(Int)  // It holds the least width that would do.

Problem is Shown {
  fn text(self) -> Text {
    match self {
      :page_too_narrow(needed) => "the page has to be at least {needed} wide"
    }
  }
}

pub fn lay_out(tokens: [Extent], page_width: Length, spacing: Spacing = Spacing {}) -> Layout
    fails Problem {
  needed = tokens.map(token => token.width).max() else 0
  if needed > page_width { fail :page_too_narrow(needed) }

  columns = tokens.map(token => Column { width: token.width, gap_before: spacing.word_gap })
  text = wrap.wrap(columns, page_width)

  var lines = List<Line>(), height = 0
  for row in text.rows {
    top = if lines.is_empty() { 0 } else { height + spacing.line_gap }
    tallest = tokens[row.first..=row.last].map(token => token.height).max() else 0
    lines.push(Line { first_token: row.first, last_token: row.last, top, height: tallest })
    height = top + tallest
  }

  boxes = List.filled_by(tokens.size, at => {
    line = lines[text.cells[at].line]
    text.cells[at].hold(tokens[at], line.top + line.height)
  })

  Layout { tokens: boxes, lines, height }
}
