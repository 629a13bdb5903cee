// Gives each stretch of each run a level.
//
// Runs are taken in the order that they end, so a run comes after all that are nested within it.
// Each level then only has to remember its last stretch, and no two runs are ever compared.

import ./runs { Run }

// One level of one line.
type Shelf {
  taken_to: Int,      // Everything on the shelf ends here or before.
  covered_from: Int,  // A later stretch that starts here or before has to go above this shelf.
  headroom: Int,
}

// The levels of one line. A level's rise is how far it is above the bottom of the band.
pub data Band { rises: List<Int>, height: Int }

// A set of runs that have been stacked. `levels` has an entry for each stretch of each run, and
// `bands` has one for each line.
pub data Tier { levels: List<List<Size>>, bands: List<Band> }

pub fn stack(runs: [Run], line_count: Size, level_gap: Int) -> Tier {
  var levels = List.filled(runs.size, List<Size>())
  var shelves = List.filled(line_count, List<Shelf>())
  for index in List.filled_by(runs.size, index => index).sorted_by(index => turn(runs[index])) {
    levels[index] = shelve(edit shelves, runs[index])
  }

  Tier { levels, bands: shelves.map(line => band_of(line, level_gap)) }
}

// Orders runs by their ends, and puts the shorter one first if they end together.
fn turn(run: Run) -> (Int, Int, Int, Int) {
  end = run.stretches[run.stretches.size - 1].right
  (run.last_line(), end, -run.first_line, -run.stretches[0].left)
}

// Adds a run to the shelves of each line that it's on, and returns its levels.
fn shelve(edit shelves: [List<Shelf>], run: Run) -> List<Size> {
  var levels = List<Size>()
  for at in 0..run.stretches.size {
    levels.push(shelve_stretch(edit shelves[run.first_line + at], run, at))
  }

  levels
}

fn shelve_stretch(edit shelves: List<Shelf>, run: Run, at: Size) -> Size {
  left = run.stretches[at].left
  footprint = run.footprint(at)
  level = lowest_level(shelves, left, footprint.left)

  // Runs that leave a line together come back in the order that they end. They have to leave in
  // that order too, or a reader couldn't tell which is which on a line without their labels.
  covered_from = if at + 1 < run.stretches.size { Int.max_value() } else { left }

  if level == shelves.size {
    shelves.push(Shelf { taken_to: footprint.right, covered_from, headroom: run.headroom(at) })
  } else {
    headroom = max(shelves[level].headroom, run.headroom(at))
    shelves[level] = Shelf { taken_to: footprint.right, covered_from, headroom }
  }

  level
}

// Returns the lowest level that's free, and is above all that a stretch from `left` has to cover.
fn lowest_level(shelves: [Shelf], left: Int, footprint_left: Int) -> Size {
  var lowest: Size = shelves.size
  for level, shelf in reverse shelves {
    if left <= shelf.covered_from { break }
    if shelf.taken_to < footprint_left { lowest = level }
  }

  lowest
}

fn band_of(shelves: [Shelf], level_gap: Int) -> Band {
  var rises = List<Int>(), height = 0
  for shelf in shelves {
    rises.push(height + level_gap)
    height += level_gap + shelf.headroom
  }

  Band { rises, height }
}
