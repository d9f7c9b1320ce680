// Marks one student's answer. Nothing here can see another student's.
import unicode
import ./answers { Answer, Refusal }
import ./comparing { Relation }
import ./effort
import ./simplicity { Reason }

pub type Verdict =
  | right
  | not_simplified(Reason)
  | wrong(answer: Answer, is_too_small: Bool)
  | no_value(reason: Text)
  | unreadable(reason: Text)
  | undecided
  | blank

// A step that wasn't shown equal to the key. Unless it `is_wrong`, it has to be checked by hand.
pub data Slip { step_number: Int, is_wrong: Bool }

// `slip` is the first one, and is none unless there are several steps.
pub data Mark { verdict: Verdict, slip: Slip? }

pub fn steps_of(written: Str) -> List<Str> {
  written.split('=').map(step => unicode.trim(step)).filter(step => not step.is_empty())
}

pub fn mark(steps: [Str], key: Answer, time_limit: Duration) -> Mark {
  last = steps.last() else return Mark { verdict: :blank, slip: none }
  finding = check(last, key, time_limit)
  verdict = verdict_on(finding, time_limit)
  if steps.size == 1 { return Mark { verdict, slip: none } }

  for at, step in steps[..steps.size - 1] {
    if slip_in(check(step, key, time_limit), at + 1) is some(slip) { return Mark { verdict, slip } }
  }

  Mark { verdict, slip: slip_in(finding, steps.size) }
}

// How one step stands to the key.
type Finding = compared(Answer, Relation) | refused(Refusal)

fn check(step: Str, key: Answer, time_limit: Duration) -> Finding {
  given = answers.read_all([step], shows_working: false, time_limit: time_limit) catch e {
    return :refused(e)
  }

  :compared(given[0], comparing.relation(given[0], key, time_limit))
}

fn verdict_on(last: Finding, time_limit: Duration) -> Verdict {
  match last {
    :compared(answer, :equal) => {
      search = effort.attempt(time_limit, () => simplicity.first_reason(answer.expression))
        else return :undecided
      if search is some(reason) { :not_simplified(reason) } else { :right }
    }
    :compared(answer, :less) => :wrong(answer, is_too_small: true)
    :compared(answer, :greater) => :wrong(answer, is_too_small: false)
    :compared(_, :undecided) => :undecided
    :refused(:no_value(_, reason)) => :no_value(reason)
    :refused(:unreadable(_, reason)) => :unreadable(reason)
  }
}

fn slip_in(finding: Finding, step_number: Int) -> Slip? {
  match finding {
    :compared(_, :equal) => none
    :compared(_, :less | :greater) | :refused(:no_value(_, _)) => Slip {
      step_number,
      is_wrong: true,
    }
    :compared(_, :undecided) | :refused(:unreadable(_, _)) => Slip { step_number, is_wrong: false }
  }
}
