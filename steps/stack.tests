import random
import ../arctags { Extent }
import ./runs { Place }

// Returns a run on a page that's 100 wide. A position's hundreds are its line.
fn run_of(start: Size, end: Size, label: Extent = Extent { width: 0, height: 0 }) -> Run {
  from = Place { line: start / 100, x: start % 100 }
  runs.cut(from, Place { line: end / 100, x: end % 100 }, label, [100, 100, 100], 100)
}

fn levels_of(ends: [(Size, Size)]) -> List<List<Size>> {
  stack(ends.map(((start, end)) => run_of(start, end)), 3, 5).levels
}

test "runs that are apart share a level, and those that touch don't" {
  expect levels_of([(0, 10), (11, 20)]) == [[0], [0]]
  expect levels_of([(0, 10), (10, 20)]) == [[0], [1]]
}

test "a nested run is lower, whichever is given first" {
  expect levels_of([(0, 50), (10, 40), (10, 20), (30, 40)]) == [[2], [1], [0], [0]]
}

test "a run stays above what it contains, even if a lower level is free" {
  expect levels_of([(0, 30), (20, 50), (40, 60), (35, 70)]) == [[0], [1], [0], [2]]
  expect levels_of([(0, 22), (20, 50), (25, 45), (24, 60)]) == [[0], [1], [0], [2]]
}

test "a chain of crossing runs takes two levels, and doesn't climb" {
  expect levels_of([(0, 15), (10, 25), (20, 35), (30, 45)]) == [[0], [1], [0], [1]]
}

test "a cut run is only as high as each line needs" {
  expect levels_of([(10, 250), (20, 30), (210, 240), (220, 230)]) == [[1, 0, 2], [0], [1], [0]]
}

test "runs keep their order across a line break" {
  expect levels_of([(10, 120), (20, 30), (50, 140)]) == [[1, 0], [0], [2, 1]]
}

test "labels that would touch are put on different levels" {
  wide = Extent { width: 30, height: 10 }
  expect stack([run_of(20, 30, wide), run_of(50, 60, wide)], 1, 5).levels == [[0], [1]]
  expect stack([run_of(20, 30, wide), run_of(51, 61, wide)], 1, 5).levels == [[0], [0]]
}

test "a level is as tall as its tallest label on that line" {
  short = Extent { width: 4, height: 10 }
  tall = Extent { width: 4, height: 25 }
  tier = stack([run_of(10, 20, tall), run_of(30, 40, short), run_of(0, 150, short)], 3, 5)
  expect tier.bands == [
    Band { rises: [5, 35], height: 45 },
    Band { rises: [5], height: 5 },
    Band { rises: [], height: 0 },
  ]
}

test "skipping blocks finds the level that a search of every shelf would" {
  var rng = random.new(u64(each(0..10)))
  longest = each(500, 2000)
  drawn = List.filled_by(1000, _ => {
    left = rng.below(2000)
    right = left + rng.below(if rng.below(3) == 0 { 10 } else { longest })
    label = Extent { width: rng.below(40), height: 10 }
    runs.cut(Place { line: 0, x: left }, Place { line: 0, x: right }, label, [4000], 4000)
  })

  var rack = Rack {}
  for run in drawn.sorted_by(turn) {
    expected = lowest_level(rack.shelves, run.stretches[0].left, run.footprint(0).left)
    expect rack.shelve_stretch(run, 0) == expected
  }

  expect rack.blocks.size > 0
}
