// The terms and lemmas for the claims in spread.stet.

part of spread

pub spec fn are_columns_for(
  columns: [Column],
  tokens: [Extent],
  joints: [Joint],
  page_width: Int,
  spacing: Spacing,
) -> Bool {
  columns.size == tokens.size and joints.size == tokens.size and every at, column in columns {
    tokens[at].width <= column.width <= page_width
      and column.gap_before >= joints[at].least_gap(spacing)
  }
}

pub spec fn have_room_for_tags(columns: [Column], spans: [Span]) -> Bool {
  every span in spans {
    wrap.width_across(span.first, span.last, columns) >= span.label.width
  }
}

pub spec fn only_spans_are_wider(columns: [Column], tokens: [Extent], spans: [Span]) -> Bool {
  columns.size == tokens.size and every at, column in columns {
    column.width == tokens[at].width or rules.is_in_span(at, spans)
  }
}
