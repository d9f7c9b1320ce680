// Marks one student's answer. Nothing here can see another student's.
import unicode
import ./answers { Answer, Refusal }
import ./comparing { Relation }
import ./effort
import ./expression { Expression }
import ./simplicity { Reason }

pub type Verdict =
  | right
  | not_simplified(Reason)
  | wrong(answer: Frozen<Answer>, is_too_small: Bool)
  | no_value(reason: Text)
  | unreadable(reason: Text)
  | undecided
  | blank

// A step that wasn't shown equal to the key. Unless it `is_wrong`, it has to be checked by hand.
pub data Slip { step_number: Int, is_wrong: Bool }

// `slip` is the first one, and is none unless there are several steps.
pub data Mark { verdict: Verdict, slip: Slip? }

pub fn steps_of(written: Str) -> List<Str> {
  written.split('=').map(step => unicode.trim(step)).filter(step => not step.is_empty())
}

pub fn mark(steps: [Str], key: Answer, time_limit: Duration) -> Mark {
  last = steps.last() else return Mark { verdict: :blank, slip: none }
  finding = check(last, key, time_limit)
  verdict = verdict_on(finding, time_limit)
  if steps.size == 1 { return Mark { verdict, slip: none } }

  for at, step in steps[..steps.size - 1] {
    if slip_in(check(step, key, time_limit), at + 1) is some(slip) { return Mark { verdict, slip } }
  }

  Mark { verdict, slip: slip_in(finding, steps.size) }
}

// How one step stands to the key. It's `stopped` if the work ended before there was a comparison.
type Finding = compared(Frozen<Answer>, Relation) | refused(Refusal) | stopped

fn check(step: Str, key: Answer, time_limit: Duration) -> Finding {
  effort.contain(() => read_and_compare(step, key, time_limit) catch e { :refused(e) })
    else :stopped
}

fn read_and_compare(step: Str, key: Answer, time_limit: Duration) -> Finding {
  // A line can be far longer than an argument, so even reading it needs a limit.
  var answer = effort.attempt(time_limit, () => read(step, key)) else return :stopped
  answer.try_to_reduce(shows_working: false, time_limit: time_limit)
  relation = comparing.relation(answer, key, time_limit)
  :compared(Frozen.of(answer), relation)
}

// A standard form writes √√2 as √(√2), so the key's can be twice as deep as any that's usually
// read.
fn read(step: Str, key: Answer) -> Answer {
  is_standard_form = key.reduction is some(reduction) and step == reduction.form.text
  answers.read(step, expression.usual_depth_limit * if is_standard_form { 2 } else { 1 })
}

fn verdict_on(last: Finding, time_limit: Duration) -> Verdict {
  match last {
    :compared(answer, :equal) =>
      effort.contain(() => verdict_on_equal(answer.expression, time_limit)) else :undecided
    :compared(answer, :less) => :wrong(answer, is_too_small: true)
    :compared(answer, :greater) => :wrong(answer, is_too_small: false)
    :compared(_, :undecided) | :stopped => :undecided
    :refused(:no_value(_, reason)) => :no_value(reason)
    :refused(:unreadable(_, reason)) => :unreadable(reason)
  }
}

fn verdict_on_equal(step: Expression, time_limit: Duration) -> Verdict {
  search = effort.attempt(time_limit, () => simplicity.first_reason(step)) else return :undecided
  if search is some(reason) { :not_simplified(reason) } else { :right }
}

fn slip_in(finding: Finding, step_number: Int) -> Slip? {
  match finding {
    :compared(_, :equal) => none
    :compared(_, :less | :greater) | :refused(:no_value(_, _)) => Slip {
      step_number,
      is_wrong: true,
    }
    :compared(_, :undecided) | :refused(:unreadable(_, _)) | :stopped => Slip {
      step_number,
      is_wrong: false,
    }
  }
}
