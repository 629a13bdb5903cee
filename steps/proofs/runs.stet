// The terms and lemmas for the claims in runs.stet.

part of runs

pub spec fn Place.pair(self) -> (Int, Int) { (Int(@line), Int(@x)) }

pub spec fn Stretch.has(self, x: Int) -> Bool { @left <= x <= @right }

pub spec fn Run.goes_between(self, first_line: Int, last_line: Int) -> Bool {
  @first_line == first_line and @first_line + @stretches.size - 1 == last_line
}

// The run is on the page, and its label is over its stretch.
pub spec fn Run.is_on_page_under_its_label(self, page_width: Int) -> Bool {
  @label_left + @label.width <= page_width
    and @has_label_over_stretch()
    and every stretch in @stretches { stretch.right <= page_width }
}

pub spec fn Run.has_label_over_stretch(self) -> Bool {
  own = @stretches[@label_at]
  (own.left <= @label_left and @label_left + @label.width <= own.right)
    or (@label_left <= own.left
      and own.right <= @label_left + @label.width
      and every stretch in @stretches { stretch.right - stretch.left < @label.width })
}

// The ends of a stretch's footprint, for claims.
pub spec fn Run.leftmost(self, at: Int) -> Int {
  stretch = @stretches.get(at) else return 0
  if at == @label_at { min(stretch.left, @label_left) } else { stretch.left }
}

pub spec fn Run.rightmost(self, at: Int) -> Int {
  stretch = @stretches.get(at) else return 0
  if at == @label_at { max(stretch.right, @label_left + @label.width) } else { stretch.right }
}
