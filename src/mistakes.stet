// Remembers a class's wrong answers, to say who gave the same one first.
import ./answers { Answer }
import ./comparing
import ./effort

pub data Mistake { name: Text, answer: Frozen<Answer> }

// Equal values have one standard form, unless it may hide a square factor. So an answer is only
// compared with the few that could equal it, and not with every earlier one in a large class.
pub type Mistakes {
  pub readonly all: List<Mistake> = [],
  // These two hold positions in `all`.
  by_form: Map<Text, List<Size>> = Map(),
  may_hide_square: List<Size> = [],
}

pub fn Mistakes.new() -> Mistakes { Mistakes {} }

// An answer that wasn't reduced is never shown equal to another, so it isn't kept.
pub fn Mistakes.add(edit self, name: Str, answer: Frozen<Answer>) {
  form = answer.reduction?.form else return
  if form.may_hide_square {
    @may_hide_square.push(@all.size)
  } else {
    @by_form.get_or_insert(form.text, []).push(@all.size)
  }

  @all.push(Mistake { name, answer })
}

// Returns the name on the first one that's shown equal to `answer`.
pub fn Mistakes.first_equal_to(self, answer: Answer, time_limit: Duration) -> Text? {
  claim if result is some(name) {
    any earlier in @all {
      earlier.name == name and earlier.answer.real() == answer.real()
    }
  }

  for at in @candidates_for(answer) {
    earlier = @all[at]
    relation = effort.contain(() => comparing.relation(answer, earlier.answer, time_limit))
    if relation is some(:equal) { return earlier.name }
  }

  none
}

fn Mistakes.candidates_for(self, answer: Answer) -> List<Size> {
  form = answer.reduction?.form else return []
  if form.may_hide_square { return List.filled_by(@all.size, at => at) }
  (@may_hide_square + (@by_form.get(form.text) else [])).sorted()
}
