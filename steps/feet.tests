import ./runs

const no_label = Extent { width: 0, height: 0 }

// The middles of these are at 20, 120 and 220 on the first line, and 20 on the second.
const cells: List<Cell> = [
  Cell { line: 0, left: 0, right: 40 },
  Cell { line: 0, left: 100, right: 140 },
  Cell { line: 0, left: 200, right: 240 },
  Cell { line: 1, left: 0, right: 40 },
]

// Each one fills its cell.
const tokens = List.filled(4, Extent { width: 40, height: 20 })

// Returns the x of each arc's start and end.
fn xs(ends: [(Int, Int)], foot_gap: Gap = 8) -> List<(Int, Int)> {
  relations =
    ends.map(((from, to)) => Relation { from: :token(from), to: :token(to), label: no_label })
  place(relations, Ground { tokens, cells, brackets: [] }, foot_gap)
    .map(arc => (arc.start.x, arc.end.x))
}

test "a lone arc lands on the middles, whichever way it points" {
  expect xs([each((0, 1), (1, 0))]) == [(20, 120)]
}

test "arcs that meet at a word keep apart" {
  expect xs([(1, 2), (0, 1)]) == [(124, 220), (20, 116)]
}

test "a shorter arc is inside a longer one that shares its word" {
  expect xs([(0, 1), (0, 3), (0, 2)]) == [(28, 120), (12, 20), (20, 220)]
  expect xs([(2, 0), (2, 1)]) == [(20, 224), (120, 216)]
}

test "arcs between the same words are nested, and so are loops" {
  expect xs([(0, 1), (1, 0)]) == [(24, 116), (16, 124)]
  expect xs([(1, 1), (1, 1)]) == [(116, 124), (108, 132)]
  expect xs([(1, 2), (1, 1), (0, 1)]) == [(132, 220), (116, 124), (20, 108)]
}

test "a fan is squeezed to stay on its word" {
  expect xs([(0, 1), (0, 2)], foot_gap: 500) == [(30, 120), (10, 220)]
}

test "a fan may reach a word's corners, but not a bracket's" {
  expect xs([(0, 0)], foot_gap: 40) == [(0, 40)]

  bracket = runs.cut(Place { line: 0, x: 0 }, Place { line: 0, x: 40 }, no_label, [240], 240)
  on_span = Relation { from: :span(0), to: :span(0), label: no_label }
  arc = place([on_span], Ground { tokens, cells, brackets: [bracket] }, 40)[0]
  expect (arc.start.x, arc.end.x) == (10, 30)
}

test "a span and a word with the same middle share a fan" {
  bracket = runs.cut(Place { line: 0, x: 0 }, Place { line: 0, x: 240 }, no_label, [240], 240)
  relations = [
    Relation { from: :span(0), to: :token(3), label: no_label },
    Relation { from: :token(1), to: :token(2), label: no_label },
  ]

  expect place(relations, Ground { tokens, cells, brackets: [bracket] }, 8).map(arc => arc.start.x)
    == [116, 124]
}

test "an arc that fanning turns around still starts on the left" {
  bracket = runs.cut(Place { line: 0, x: 2 }, Place { line: 0, x: 240 }, no_label, [240], 240)
  relations = [
    Relation { from: :token(1), to: :span(0), label: no_label },
    Relation { from: :token(0), to: :token(1), label: no_label },
  ]

  arc = place(relations, Ground { tokens, cells, brackets: [bracket] }, 8)[0]
  expect (arc.start.x, arc.end.x, arc.is_backward) == (121, 124, true)
}

test "a fan that can't be centered exactly leans to the left" {
  expect xs([(0, 0)], foot_gap: 5) == [(17, 22)]
}

test "a bracket's fan is squeezed unless it leaves half a gap at each end" {
  bracket = runs.cut(Place { line: 0, x: 0 }, Place { line: 0, x: 40 }, no_label, [240], 240)
  on_span = Relation { from: :span(0), to: :span(0), label: no_label }
  arc = place([on_span], Ground { tokens, cells, brackets: [bracket] }, each(20, 22, 38))[0]
  expect (arc.start.x, arc.end.x) == (10, 30)
}
