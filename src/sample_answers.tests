// Answers for the tests of ordering and marking. One that isn't reduced comes from
// `answers.read`.
import ./answers { Answer }

pub fn reduced(text: Str) -> Answer {
  answers.read_all([text], shows_working: false, time_limit: forever)[0]
}

// Returns the root of each square, in one of two disguises by turns.
pub fn disguised_roots(squares: [Int]) -> List<Answer> {
  List.filled_by(squares.size, at => {
    reduced(if at % 2 == 0 { "√{squares[at] * 4}/2" } else { "√{squares[at] * 3}/√3" })
  })
}
