// Cuts a run on a page that's 100 wide, whose first lines end at 90 and 80.
fn cut_sample(start: (Size, Int), end: (Size, Int), label_width: u8) -> Run {
  label = Extent { width: label_width, height: 10 }
  cut(
    Place { line: start.0, x: start.1 },
    Place { line: end.0, x: end.1 },
    label,
    [90, 80, 70],
    100,
  )
}

test "a run on one line has its label in the middle" {
  run = cut_sample((1, 10), (1, 50), 20)
  expect run.first_line == 1 and run.stretches == [Stretch { left: 10, right: 50 }]
  expect run.label_at == 0 and run.label_left == 20
}

test "a run resumes on each line that it crosses" {
  expect cut_sample((0, 60), (2, 15), 20).stretches == [
    Stretch { left: 60, right: 90 },
    Stretch { left: 0, right: 80 },
    Stretch { left: 0, right: 15 },
  ]
}

test "the label goes on the first stretch with room, or else on the widest" {
  expect cut_sample((0, 40), (2, 15), 50).label_at == 0
  expect cut_sample((0, 40), (2, 15), 51).label_at == 1
  expect cut_sample((0, 80), (1, 15), 31).label_at == 1
  expect cut_sample((0, 70), (1, 15), 31).label_at == 0
}

test "the label skips a stretch that's less than half as wide as the widest" {
  expect cut_sample((0, 50), (1, 80), 5).label_at == 0
  expect cut_sample((0, 51), (1, 80), 5).label_at == 1
}

test "a label that overhangs stays on the page, and adds to the footprint" {
  expect cut_sample((0, 40), (0, 50), 30).footprint(0) == Stretch { left: 30, right: 60 }
  expect cut_sample((0, 2), (0, 8), 30).footprint(0) == Stretch { left: 0, right: 30 }
  expect cut_sample((0, 85), (1, 2), 40).footprint(0) == Stretch { left: 60, right: 100 }
  expect cut_sample((0, 85), (1, 2), 40).footprint(1) == Stretch { left: 0, right: 2 }
}
