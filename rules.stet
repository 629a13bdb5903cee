// The terms that lay_out's claims are written in. They look only at the input and the finished
// layout, and are never compiled.

import ./arctags { Mark, Rect }

pub spec fn are_apart(a: Rect, b: Rect) -> Bool {
  a.right < b.left or b.right < a.left or a.bottom < b.top or b.bottom < a.top
}

pub spec fn labels_are_apart(marks: [Mark]) -> Bool {
  every i, a in marks {
    every j, b in marks { i == j or are_apart(a.label, b.label) }
  }
}

pub spec fn labels_miss(marks: [Mark], boxes: [Rect]) -> Bool {
  every mark in marks {
    every box in boxes { are_apart(mark.label, box) }
  }
}

// Two marks with an x in common on some line have different levels there, and different heights.
pub spec fn overlaps_are_stacked(marks: [Mark]) -> Bool {
  every i, a in marks {
    every j, b in marks {
      every p in a.pieces {
        every q in b.pieces {
          if i != j and p.line == q.line and p.left <= q.right and q.left <= p.right {
            p.level != q.level and p.y != q.y
          }
        }
      }
    }
  }
}

pub spec fn nested_are_below(marks: [Mark]) -> Bool {
  every inner in marks {
    every outer in marks {
      if is_within(inner, outer) and not is_within(outer, inner) { is_below(inner, outer) }
    }
  }
}

// In reading order, the inner mark starts no sooner than the outer one and ends no later.
pub spec fn is_within(inner: Mark, outer: Mark) -> Bool {
  inner.pieces.first() is some(start)
    and inner.pieces.last() is some(end)
    and outer.pieces.first() is some(outer_start)
    and outer.pieces.last() is some(outer_end)
    and (outer_start.line, outer_start.left) <= (start.line, start.left)
    and (end.line, end.right) <= (outer_end.line, outer_end.right)
}

pub spec fn is_below(inner: Mark, outer: Mark) -> Bool {
  every p in inner.pieces {
    every q in outer.pieces {
      if p.line == q.line { p.level < q.level and p.y > q.y }
    }
  }
}
