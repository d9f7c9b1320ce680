import ./sample_answers { disguised_roots, reduced }

type Square = Int where 0 <= it <= 8

test "roots are ranked as their squares are, and ties stay in the order given" (
  squares: List<Square>,
) {
  var groups = List<List<Size>>()
  for square in 0..=8 {
    var group = List<Size>()
    for at, other in squares {
      if other == square { group.push(at) }
    }

    if not group.is_empty() { groups.push(group) }
  }

  expect rank(disguised_roots(squares), forever) == Ranking { groups, unplaced: [] }
}

test "an answer that wasn't reduced is placed only where bounds show that it goes" {
  given = [answers.read("√(5 + 2√6)"), reduced("√10"), reduced("√2 + √3"), answers.read("22/7")]

  expect rank(given, forever) == Ranking { groups: [[3], [2], [1]], unplaced: [0] }
}

test "an answer that may have no value isn't placed, even if it comes first" {
  no_value = answers.read("√2/0")
  expect rank([no_value], forever) == Ranking { groups: [], unplaced: [0] }

  given = [no_value, answers.read("√3"), answers.read("√2")]
  expect rank(given, forever) == Ranking { groups: [[2], [1]], unplaced: [0] }
}
