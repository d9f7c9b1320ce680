// Marks one student's answer. Nothing here can see another student's.
import unicode
import ./answers { Answer, Refusal }
import ./comparing { Relation }
import ./effort
import ./expression { Expression }
import ./simplicity { Reason }

pub type Verdict =
  | right
  | not_simplified(Reason)
  | wrong(answer: Frozen<Answer>, is_too_small: Bool)
  | no_value(reason: Text)
  | unreadable(reason: Text)
  | colon(step_number: Int)
  | undecided
  | blank

// A step that wasn't shown equal to the key. Unless it `is_wrong`, it has to be checked by hand.
pub data Slip { step_number: Int, is_wrong: Bool }

// `slip` is the first one, and is none unless there are several steps.
pub data Mark { verdict: Verdict, slip: Slip? }

// The claims are about a step's text, and what `read` makes of it.
spec fn expression_in(step: Str, key: Answer) -> Expression? {
  read(step, key).expression catch _ { return none }
}

pub spec fn is_right(step: Str, key: Answer) -> Bool {
  expression_in(step, key) is some(given)
    and given.has_value()
    and key.expression.has_value()
    and given.real() == key.real()
}

pub spec fn is_wrong(step: Str, key: Answer) -> Bool {
  expression_in(step, key) is some(given) and (not given.has_value() or given.real() != key.real())
}

// Returns true if the verdict is true of an answer's last step.
pub spec fn Verdict.holds(self, last: Str, key: Answer) -> Bool {
  match self {
    :right | :not_simplified(_) => is_right(last, key)
    :wrong(answer, is_too_small) => is_wrong(last, key)
      and expression_in(last, key) == some(answer.expression)
      and answer.expression.has_value()
      and key.expression.has_value()
      and if is_too_small {
        answer.real().is_below(key.real())
      } else {
        key.real().is_below(answer.real())
      }
    :no_value(_) => expression_in(last, key) is some(given) and not given.has_value()
    :unreadable(_) => expression_in(last, key) is none
    :undecided => true
    :blank | :colon(_) => false
  }
}

pub fn steps_of(written: Str) -> List<Str> {
  written.split('=').map(step => unicode.trim(step)).filter(step => not step.is_empty())
}

pub fn mark(steps: [Str], key: Answer, time_limit: Duration) -> Mark {
  // What follows a colon may be another student's answer, so none of the steps is marked.
  claim (result.verdict is :colon(_)) == any step in steps { step.has(':') }
  claim if result.verdict is :colon(number) {
    steps.find_where(step => step.has(':')) == some(number - 1) and result.slip is none
  } else if steps.last() is some(last) {
    result.verdict.holds(last, key)
  } else {
    result.verdict is :blank
  }

  // Every step before the slip is right, and a slip is only called wrong if it is.
  claim if result.slip is some(slip) {
    steps.size > 1
      and 1 <= slip.step_number <= steps.size
      and (every at in 0..slip.step_number - 1 { is_right(steps[at], key) })
      and if slip.is_wrong { is_wrong(steps[slip.step_number - 1], key) }
  } else {
    steps.size <= 1 or result.verdict is :colon(_) or every step in steps { is_right(step, key) }
  }

  // No wrong step is passed over. Each step before the one that's called wrong, or each of them if
  // none is, was checked and couldn't be shown wrong.
  claim if steps.size > 1 and result.verdict is not :colon(_) {
    every at in 0..steps.size {
      result.slip is some(slip) and slip.is_wrong and at + 1 >= slip.step_number
        or any check(step) returned found { step == steps[at] and not found.shows_wrong() }
    }
  }

  if steps.find_where(step => step.has(':')) is some(at) {
    return Mark { verdict: :colon(at + 1), slip: none }
  }

  last = steps.last() else return Mark { verdict: :blank, slip: none }
  finding = check(last, key, time_limit)
  verdict = verdict_on(finding, time_limit)
  if steps.size == 1 { return Mark { verdict, slip: none } }

  for at, step in steps[..steps.size - 1] {
    invariant every done in 0..at { is_right(steps[done], key) }

    if slip_in(check(step, key, time_limit), at + 1) is some(slip) { return Mark { verdict, slip } }
  }

  Mark { verdict, slip: slip_in(finding, steps.size) }
}

// How one step stands to the key. It's `stopped` if the work ended before there was a comparison.
type Finding = compared(Frozen<Answer>, Relation) | refused(Refusal) | stopped

spec fn Finding.holds(self, step: Str, key: Answer) -> Bool {
  match self {
    :compared(_, :undecided) | :stopped => true
    :compared(answer, relation) => expression_in(step, key) == some(answer.expression)
      and answer.expression.has_value()
      and key.expression.has_value()
      and relation.holds(answer.real(), key.real())
    :refused(:no_value(_, _)) => expression_in(step, key) is some(given) and not given.has_value()
    :refused(:unreadable(_, _)) => expression_in(step, key) is none
  }
}

spec fn Finding.shows_wrong(self) -> Bool {
  self is :compared(_, :less | :greater) | :refused(:no_value(_, _))
}

fn check(step: Str, key: Answer, time_limit: Duration) -> Finding {
  claim result.holds(step, key)

  effort.contain(() => read_and_compare(step, key, time_limit) catch e { :refused(e) })
    else :stopped
}

fn read_and_compare(step: Str, key: Answer, time_limit: Duration) -> Finding {
  claim if succeeds { result.holds(step, key) }
  claim if fails Refusal(refusal) { Finding.refused(refusal).holds(step, key) }

  // A line can be far longer than an argument, so even reading it needs a limit.
  var answer = effort.attempt(time_limit, () => read(step, key)) else return :stopped
  answer.try_to_reduce(shows_working: false, time_limit: time_limit)
  relation = comparing.relation(answer, key, time_limit)
  :compared(Frozen.of(answer), relation)
}

// A standard form writes √√2 as √(√2), so the key's can be twice as deep as any that's usually
// read.
fn read(step: Str, key: Answer) -> Answer {
  is_standard_form = key.reduction is some(reduction) and step == reduction.form.text
  answers.read(step, expression.usual_depth_limit * if is_standard_form { 2 } else { 1 })
}

fn verdict_on(last: Finding, time_limit: Duration) -> Verdict {
  claim every step: Str, key: Answer {
    if last.holds(step, key) { result.holds(step, key) }
  }

  match last {
    :compared(answer, :equal) =>
      effort.contain(() => verdict_on_equal(answer.expression, time_limit)) else :undecided
    :compared(answer, :less) => :wrong(answer, is_too_small: true)
    :compared(answer, :greater) => :wrong(answer, is_too_small: false)
    :compared(_, :undecided) | :stopped => :undecided
    :refused(:no_value(_, reason)) => :no_value(reason)
    :refused(:unreadable(_, reason)) => :unreadable(reason)
  }
}

fn verdict_on_equal(step: Expression, time_limit: Duration) -> Verdict {
  claim result is :right | :not_simplified(_) | :undecided

  search = effort.attempt(time_limit, () => simplicity.first_reason(step)) else return :undecided
  if search is some(reason) { :not_simplified(reason) } else { :right }
}

fn slip_in(finding: Finding, step_number: Int) -> Slip? {
  match finding {
    :compared(_, :equal) => none
    :compared(_, :less | :greater) | :refused(:no_value(_, _)) => Slip {
      step_number,
      is_wrong: true,
    }
    :compared(_, :undecided) | :refused(:unreadable(_, _)) | :stopped => Slip {
      step_number,
      is_wrong: false,
    }
  }
}
