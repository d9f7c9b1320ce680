import ./sample_answers { disguised_roots, reduced }

// Names each answer by its position, and returns the name that each is the same as, or a dash.
fn matches_of(given: [Answer]) -> Text {
  var mistakes = Mistakes(), found = ""
  for at, answer in given {
    found.add(mistakes.first_equal_to(answer, forever) else "-")
    mistakes.add("{at}", Frozen.of(answer))
  }

  found
}

type Square = Int where 0 <= it <= 5

test "each answer is matched with the first that equals it" (squares: List<Square>) {
  expected = List.filled_by(squares.size, at => {
    if squares[..at].find(squares[at]) is some(first) { "{first}" } else { "-" }
  })

  expect matches_of(disguised_roots(squares)) == expected.join("")
}

test "a square factor that wasn't found doesn't keep equal answers apart" {
  (hidden, plain) = (reduced("√(1000003^2 * 1000033)"), reduced("1000003√1000033"))
  other = reduced("√(1000003^2 * 1000037)")
  expect matches_of([other, hidden, plain, plain, hidden]) == "--111"
  expect matches_of([other, plain, hidden, plain, hidden]) == "--111"
}

test "an answer that wasn't reduced matches none" {
  expect matches_of([answers.read("√8"), reduced("√8"), answers.read("√8"), reduced("2√2")])
    == "---1"
}
