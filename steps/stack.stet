// Gives each stretch of each run a level.
//
// Runs are taken in the order that they end, so a run comes after all that are nested within it.
// Each level then only has to remember its last stretch, and no two runs are ever compared.

part proofs/stack

import ../arctags { Gap, Length }
import ./runs { Run }
import ./totals { Total }

// One level of one line.
type Shelf {
  taken_to: Int,      // Everything on the shelf ends here or before.
  covered_from: Int,  // A later stretch that starts here or before has to go above this shelf.
  headroom: Length,
}

// The shelves of one line. Long arcs can fill a great many, so the lower ones are summed up in
// blocks, and a search skips those that can't have its answer. The shelves above them are loose.
type Rack { shelves: List<Shelf> = [], blocks: List<Block> = [] }
  claim @blocks.size * block_size <= @shelves.size
  claim every level, shelf in @shelves {
    if @blocks.get(level / block_size) is some(block) {
      shelf.covered_from <= block.most_covered_from
    }
  }

type Block { least_taken_to: Int, most_covered_from: Int }

const block_size = 64

// The levels of one line. A level's rise is how far it is above the bottom of the band.
pub data Band { rises: List<Total>, height: Total }

// A set of runs that have been stacked. `levels` has an entry for each stretch of each run, and
// `bands` has one for each line.
pub data Tier { levels: List<List<Size>>, bands: List<Band> }

pub fn stack(runs: [Run], line_count: Size, level_gap: Gap) -> Tier {
  proved require every run in runs { run.last_line() < line_count }
  claim result.bands.size == line_count and result.stacks(runs)
  claim every band in result.bands { band.is_raised_by(level_gap) }

  var levels = List.filled(runs.size, List<Size>())
  var racks = List.filled(line_count, Rack {})
  order = List.filled_by(runs.size, index => index).sorted_by(index => turn(runs[index]))
  for done, index in order {
    invariant every i in order[..done] { is_shelved(runs[i], levels[i], racks) }
    invariant every i in order[..done] {
      every j in order[..done] {
        if i != j { are_in_order(runs[i], levels[i], runs[j], levels[j]) }
      }
    }

    levels[index] = shelve(edit racks, runs[index])
  }

  Tier { levels, bands: racks.map(rack => band_of(rack.shelves, level_gap)) }
}

// Orders runs by their ends, and puts the shorter one first if they end together.
fn turn(run: Run) -> (Int, Int, Int, Int) {
  end = run.stretches[run.stretches.size - 1].right
  (run.last_line(), end, -run.first_line, -run.stretches[0].left)
}

// Adds a run to the shelves of each line that it's on, and returns its levels.
fn shelve(edit racks: [Rack], run: Run) -> List<Size> {
  require run.last_line() < racks.size
  claim is_shelved(run, result, racks)
  claim every line in 0..racks.size { only_grew((old racks)[line].shelves, racks[line].shelves) }
  claim every at in 0..run.stretches.size {
    is_open((old racks)[run.first_line + at].shelves, result[at], run, at)
  }

  var levels = List<Size>()
  for at in 0..run.stretches.size {
    levels.push(racks[run.first_line + at].shelve_stretch(run, at))
  }

  levels
}

fn Rack.shelve_stretch(edit self, run: Run, at: Size) -> Size {
  require at < run.stretches.size
  claim is_open(old @shelves, result, run, at) and has_stretch(@shelves, result, run, at)
  claim only_grew(old @shelves, @shelves)

  left = run.stretches[at].left
  footprint = run.footprint(at)

  // A stretch that has to cover the top shelf needs no search, so nested runs don't pay for blocks.
  if @shelves.last() is some(top) and top.covered_from < left { @add_blocks() }
  level = @lowest_level(left, footprint.left)

  // Runs that leave a line together come back in the order that they end. They have to leave in
  // that order too, or a reader couldn't tell which is which on a line without their labels.
  covered_from = if at + 1 < run.stretches.size { Int.max_value() } else { left }

  if level == @shelves.size {
    @shelves.push(Shelf { taken_to: footprint.right, covered_from, headroom: run.headroom(at) })
  } else {
    headroom = max(@shelves[level].headroom, run.headroom(at))
    @shelves[level] = Shelf { taken_to: footprint.right, covered_from, headroom }
  }

  block = level / block_size
  if block < @blocks.size { @blocks[block] = summary_of(block, @shelves) }
  level
}

fn Rack.add_blocks(edit self) {
  claim @shelves == old @shelves

  for block in @blocks.size..@shelves.size / block_size {
    @blocks.push(summary_of(block, @shelves))
  }
}

fn summary_of(block: Size, shelves: [Shelf]) -> Block {
  require block < shelves.size / block_size
  claim every level, shelf in shelves {
    if level / block_size == block { shelf.covered_from <= result.most_covered_from }
  }

  var least_taken_to = Int.max_value(), most_covered_from = Int.min_value()
  for shelf in shelves[block * block_size..(block + 1) * block_size] {
    least_taken_to = min(least_taken_to, shelf.taken_to)
    most_covered_from = max(most_covered_from, shelf.covered_from)
  }

  Block { least_taken_to, most_covered_from }
}

// Returns what lowest_level would for all of the shelves.
fn Rack.lowest_level(self, left: Int, footprint_left: Int) -> Size {
  claim result == @shelves.size
    or (result < @shelves.size and @shelves[result].taken_to < footprint_left)
  claim every level in result..@shelves.size { @shelves[level].covered_from < left }

  // The blocks only matter if the stretch can go under the loose shelves that are above them.
  loose = @blocks.size * block_size
  if loose > 0 and @shelves[loose..].find_last_where(shelf => left <= shelf.covered_from) is none {
    covered = @blocks.find_last_where(block => left <= block.most_covered_from)
    for block in (covered else 0)..@blocks.size {
      if @blocks[block].least_taken_to >= footprint_left { continue }
      start = block * block_size
      level = lowest_level(@shelves[start..start + block_size], left, footprint_left)
      if level < block_size { return start + level }
    }
  }

  loose + lowest_level(@shelves[loose..], left, footprint_left)
}

// Returns the lowest level that's free, and is above all that a stretch from `left` has to cover.
fn lowest_level(shelves: [Shelf], left: Int, footprint_left: Int) -> Size {
  claim result == shelves.size
    or (result < shelves.size and shelves[result].taken_to < footprint_left)
  claim every level in result..shelves.size { shelves[level].covered_from < left }

  var lowest: Size = shelves.size
  for level, shelf in reverse shelves {
    if left <= shelf.covered_from { break }
    if shelf.taken_to < footprint_left { lowest = level }
  }

  lowest
}

fn band_of(shelves: [Shelf], level_gap: Gap) -> Band {
  claim result.rises.size == shelves.size and result.is_raised_by(level_gap)
  claim every level, shelf in shelves { result.has_room(level, shelf.headroom) }

  var rises = List<Total>(), height: Total = 0
  for shelf in shelves {
    rise = totals.add(height, level_gap)
    rises.push(rise)
    height = totals.add(rise, shelf.headroom)
  }

  Band { rises, height }
}
