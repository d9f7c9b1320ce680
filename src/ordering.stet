// Puts answers in order of size.
import ./answers { Answer }
import ./comparing { Relation }

// Both hold positions in the list of answers. Each group's answers are equal, and are less than the
// next group's. `unplaced` has those with a comparison that was undecided.
pub data Ranking { groups: List<List<Size>>, unplaced: List<Size> }

pub fn rank(given: [Answer], time_limit: Duration) -> Ranking {
  var ranking = Ranking { groups: [], unplaced: [] }

  // Reduced answers go first, so that one which can't be compared doesn't keep the others out.
  for is_reduced in [true, false] {
    for at, answer in given {
      if (answer.reduction is not none) != is_reduced { continue }
      ranking.place(at, other => comparing.relation(answer, given[other], time_limit))
    }
  }

  ranking
}

// `relation_to` says how the new answer compares with the one at another position.
fn Ranking.place(edit self, at: Size, relation_to: fn(Size) -> Relation) {
  var low = 0, high = @groups.size
  while low < high {
    middle = (low + high) / 2
    match relation_to(@groups[middle][0]) {
      :less => high = middle
      :greater => low = middle + 1
      :equal => return @groups[middle].push(at)
      :undecided => return @unplaced.push(at)
    }
  }

  @groups.insert(low, [at])
}
