// Puts answers in order of size.
import ./answers { Answer }
import ./comparing
import ./effort
import ./estimates
import ./reals/algebra

// Both hold positions in the list of answers. Each group's answers are equal, and are less than the
// next group's. `unplaced` has those with a comparison that was undecided, or that may have no
// value.
pub data Ranking { groups: List<List<Size>>, unplaced: List<Size> }

// How many times the answer at this position is listed.
pub spec fn Ranking.times_listed(self, at: Size) -> Int {
  @groups.sum(group => group.count_of(at)) + @unplaced.count_of(at)
}

// A group's answers all have a value, and it's the same one.
pub spec fn is_group(group: [Size], given: [Answer]) -> Bool {
  group.size > 0
    and (every at in group { at < given.size })
    and (every at in group { given[at].expression.has_value() })
    and every at in group { given[at].real() == given[group[0]].real() }
}

// Each group is less than every later one.
pub spec fn ascend(groups: [List<Size>], given: [Answer]) -> Bool {
  (every group in groups { is_group(group, given) }) and every later in 0..groups.size {
    every earlier in 0..later {
      given[groups[earlier][0]].real().is_below(given[groups[later][0]].real())
    }
  }
}

pub fn rank(given: [Answer], time_limit: Duration) -> Ranking {
  claim every at: Size {
    result.times_listed(at) == if at < given.size { 1 } else { 0 }
  }

  claim ascend(result.groups, given)
  claim result.unplaced.is_empty()
    or comparing.relation returned :undecided
    or is_known_to_have_value returned false

  var ranking = Ranking { groups: [], unplaced: [] }

  // Reduced answers go first, so that one which can't be compared doesn't keep the others out.
  ranking.place_each(given, are_reduced: true, time_limit: time_limit)
  ranking.place_each(given, are_reduced: false, time_limit: time_limit)
  ranking
}

fn Ranking.place_each(edit self, given: [Answer], are_reduced: Bool, time_limit: Duration) {
  proved require ascend(@groups, given)
  claim ascend(@groups, given)
  claim every other: Size {
    is_placed = other < given.size and (given[other].reduction is not none) == are_reduced
    @times_listed(other) == (old self).times_listed(other) + if is_placed { 1 } else { 0 }
  }

  for at, answer in given {
    // The groups stay in order.
    invariant ascend(@groups, given)

    // Each answer that has been placed is listed once more than it was.
    invariant every other: Size {
      is_placed = other < at and (given[other].reduction is not none) == are_reduced
      @times_listed(other) == (old self).times_listed(other) + if is_placed { 1 } else { 0 }
    }

    if (answer.reduction is not none) == are_reduced { @place(at, given, time_limit) }
  }
}

fn Ranking.place(edit self, at: Size, given: [Answer], time_limit: Duration) {
  require at < given.size
  proved require ascend(@groups, given)
  claim ascend(@groups, given)
  claim every other: Size {
    @times_listed(other) == (old self).times_listed(other) + if other == at { 1 } else { 0 }
  }

  // An answer is only left out on its own account, and never because an earlier one was.
  claim @unplaced == old @unplaced
    or comparing.relation(first: given[at]) returned :undecided
    or is_known_to_have_value(answer: given[at]) returned false

  // A comparison that's decided shows that both have a value, but the first answer meets none.
  if @groups.is_empty() and not is_known_to_have_value(given[at], time_limit) {
    return @unplaced.push(at)
  }

  var low = 0, high = @groups.size
  while low < high {
    invariant every below in 0..low { given[@groups[below][0]].real().is_below(given[at].real()) }
    invariant every above in high..@groups.size {
      given[at].real().is_below(given[@groups[above][0]].real())
    }

    middle = (low + high) / 2
    match comparing.relation(given[at], given[@groups[middle][0]], time_limit) {
      :less => {
        prove every above in middle + 1..@groups.size {
          given[at].real().is_below(given[@groups[above][0]].real())
        } by {
          algebra.below_chains(
            given[at].real(),
            given[@groups[middle][0]].real(),
            given[@groups[above][0]].real(),
          )
        }

        high = middle
      }
      :greater => {
        // The earlier groups are below the middle one, which is below this answer.
        prove every below in 0..middle {
          given[@groups[below][0]].real().is_below(given[at].real())
        } by {
          // This mirrors the case above.
          algebra.below_chains(
            given[@groups[below][0]].real(),
            given[@groups[middle][0]].real(),
            given[at].real(),
          )
        }

        low = middle + 1
      }
      :equal => return @groups[middle].push(at)
      :undecided => return @unplaced.push(at)
    }
  }

  @groups.insert(low, [at])
}

fn is_known_to_have_value(answer: Answer, time_limit: Duration) -> Bool {
  claim if result { answer.expression.has_value() } else { answer.reduction is none }

  if answer.reduction is not none { return true }
  effort.attempt(time_limit, () => estimates.shows_value(answer.expression)) else false
}
