fn answer_for(text: Str, is_reduced: Bool = true) -> Answer {
  var answer = answers.read(text)
  if is_reduced {
    answer.try_to_reduce(shows_working: false, time_limit: forever)
  }

  answer
}

type Square = Int where 0 <= it <= 8

test "roots are ranked as their squares are, and ties stay in the order given" (
  squares: List<Square>,
) {
  // Each is √square, in one of two disguises.
  given = List.filled_by(squares.size, at => {
    answer_for(if at % 2 == 0 { "√{squares[at] * 4}/2" } else { "√{squares[at] * 3}/√3" })
  })

  var groups = List<List<Size>>()
  for square in 0..=8 {
    var group = List<Size>()
    for at, other in squares {
      if other == square { group.push(at) }
    }

    if not group.is_empty() { groups.push(group) }
  }

  expect rank(given, forever) == Ranking { groups, unplaced: [] }
}

test "an answer that wasn't reduced is placed only where bounds show that it goes" {
  given = [
    answer_for("√(5 + 2√6)", is_reduced: false),
    answer_for("√10"),
    answer_for("√2 + √3"),
    answer_for("22/7", is_reduced: false),
  ]

  expect rank(given, forever) == Ranking { groups: [[3], [2], [1]], unplaced: [0] }
}

test "an answer that may have no value isn't placed, even if it comes first" {
  no_value = answer_for("√2/0", is_reduced: false)
  expect rank([no_value], forever) == Ranking { groups: [], unplaced: [0] }

  given = [no_value, answer_for("√3", is_reduced: false), answer_for("√2", is_reduced: false)]
  expect rank(given, forever) == Ranking { groups: [[2], [1]], unplaced: [0] }
}
