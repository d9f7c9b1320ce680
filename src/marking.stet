// Marks one student's answer. Nothing here can see another student's.
import unicode
import ./answers { Answer }
import ./comparing

pub type Verdict =
  | right
  | wrong(answer: Answer, is_too_small: Bool)
  | no_value(reason: Text)
  | unreadable(reason: Text)
  | undecided
  | blank

// A step that wasn't shown equal to the key. Unless it `is_wrong`, it has to be checked by hand.
pub data Slip { step_number: Int, is_wrong: Bool }

// `slip` is the first one, and is none unless there are several steps.
pub data Mark { verdict: Verdict, slip: Slip? }

pub fn steps_of(written: Str) -> List<Str> {
  written.split('=').map(step => unicode.trim(step)).filter(step => not step.is_empty())
}

pub fn mark(steps: [Str], key: Answer, time_limit: Duration) -> Mark {
  last = steps.last() else return Mark { verdict: :blank, slip: none }
  verdict = check(last, key, time_limit)
  if steps.size == 1 { return Mark { verdict, slip: none } }

  for at, step in steps[..steps.size - 1] {
    if slip_in(check(step, key, time_limit), at + 1) is some(slip) { return Mark { verdict, slip } }
  }

  Mark { verdict, slip: slip_in(verdict, steps.size) }
}

fn slip_in(verdict: Verdict, step_number: Int) -> Slip? {
  match verdict {
    :right => none
    :wrong(_, _) | :no_value(_) => Slip { step_number, is_wrong: true }
    :unreadable(_) | :undecided | :blank => Slip { step_number, is_wrong: false }
  }
}

fn check(step: Str, key: Answer, time_limit: Duration) -> Verdict {
  given = answers.read_all([step], shows_working: false, time_limit: time_limit) catch e {
    return match e {
      :unreadable(_, reason) => :unreadable(reason)
      :no_value(_, reason) => :no_value(reason)
    }
  }

  match comparing.relation(given[0], key, time_limit) {
    :equal => :right
    :less => :wrong(given[0], is_too_small: true)
    :greater => :wrong(given[0], is_too_small: false)
    :undecided => :undecided
  }
}
