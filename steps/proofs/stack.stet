// The terms and lemmas for the claims in stack.stet.

part of stack

pub spec fn Tier.stacks(self, runs: [Run]) -> Bool {
  @levels.size == runs.size
    and (every i, run in runs { fits_bands(run, @levels[i], @bands) })
    and every i in 0..runs.size {
      every j in 0..runs.size {
        if i != j { are_in_order(runs[i], @levels[i], runs[j], @levels[j]) }
      }
    }
}

pub spec fn fits_bands(run: Run, levels: [Size], bands: [Band]) -> Bool {
  levels.size == run.stretches.size
    and run.first_line + levels.size <= bands.size
    and every at, level in levels { bands[run.first_line + at].has_room(level, run.headroom(at)) }
}

pub spec fn Band.is_raised_by(self, gap: Int) -> Bool {
  every rise in @rises { rise >= gap }
}

// Something this tall can stand on the level, and not reach a higher one or leave the band.
pub spec fn Band.has_room(self, level: Int, headroom: Int) -> Bool {
  0 <= level < @rises.size
    and @rises[level] > 0
    and @rises[level] + headroom <= @height
    and every higher in level + 1..@rises.size { @rises[level] + headroom < @rises[higher] }
}

// On each line that two runs share, they're apart if they have the same level, and the first is
// lower if it ends sooner and the second starts no later on that line. Their order is the same as
// on the line before.
pub spec fn are_in_order(a: Run, a_levels: [Size], b: Run, b_levels: [Size]) -> Bool {
  a_levels.size == a.stretches.size
    and b_levels.size == b.stretches.size
    and every p in 0..a_levels.size {
      every q in 0..b_levels.size {
        if a.first_line + p == b.first_line + q {
          (if a_levels[p] == b_levels[q] {
            a.rightmost(p) < b.leftmost(q) or b.rightmost(q) < a.leftmost(p)
          })
            and (if turn(a) < turn(b) and b.stretches[q].left <= a.stretches[p].left {
              a_levels[p] < b_levels[q]
            })
            and (if p > 0 and q > 0 {
              (a_levels[p - 1] < b_levels[q - 1]) == (a_levels[p] < b_levels[q])
            })
        }
      }
    }
}

spec fn is_shelved(run: Run, levels: [Size], racks: [Rack]) -> Bool {
  levels.size == run.stretches.size
    and run.first_line + levels.size <= racks.size
    and every at, level in levels {
      has_stretch(racks[run.first_line + at].shelves, level, run, at)
    }
}

// The shelf at this level accounts for the stretch.
spec fn has_stretch(shelves: [Shelf], level: Int, run: Run, at: Int) -> Bool {
  0 <= level < shelves.size
    and 0 <= at < run.stretches.size
    and shelves[level].taken_to >= run.rightmost(at)
    and shelves[level].covered_from >= run.stretches[at].left
    and (at + 1 == run.stretches.size or shelves[level].covered_from >= arctags.max_length)
    and shelves[level].headroom >= run.headroom(at)
}

// The level is free for the stretch, and is above each shelf that the stretch has to cover.
spec fn is_open(shelves: [Shelf], level: Int, run: Run, at: Int) -> Bool {
  0 <= level
    and 0 <= at < run.stretches.size
    and (if level < shelves.size { shelves[level].taken_to < run.leftmost(at) })
    and every higher in level..shelves.size {
      shelves[higher].covered_from < run.stretches[at].left
    }
}

spec fn only_grew(before: [Shelf], after: [Shelf]) -> Bool {
  before.size <= after.size and every level, shelf in before {
    after[level].taken_to >= shelf.taken_to
      and after[level].covered_from >= shelf.covered_from
      and after[level].headroom >= shelf.headroom
  }
}
