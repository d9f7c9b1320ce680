// Marks one student's answer. Nothing here can see another student's.
import ./answers { Answer, Refusal }
import ./comparing { Relation }
import ./effort
import ./expression { Expression }
import ./simplicity { Reason }

pub type Verdict =
  | right
  | not_simplified(Reason)
  | wrong(answer: Frozen<Answer>, is_too_small: Bool)
  | no_value(reason: Text)
  | unreadable(reason: Text)
  | colon(step_number: Int)
  | undecided
  | blank

// Steps count from 1, and none is named unless there are several. `wrong_step` is the first that
// was shown wrong, and `step_to_check` the first before it that was shown neither right nor wrong.
pub data Mark { verdict: Verdict, step_to_check: Int? = none, wrong_step: Int? = none }

// The claims are about a step's text, and what `read` makes of it.
spec fn expression_in(step: Str, key: Answer) -> Expression? {
  read(step, key).expression catch _ { return none }
}

pub spec fn is_right(step: Str, key: Answer) -> Bool {
  expression_in(step, key) is some(given)
    and given.has_value()
    and key.expression.has_value()
    and given.real() == key.real()
}

pub spec fn is_wrong(step: Str, key: Answer) -> Bool {
  expression_in(step, key) is some(given) and (not given.has_value() or given.real() != key.real())
}

// Returns true if the verdict is true of an answer's last step.
pub spec fn Verdict.holds(self, last: Str, key: Answer) -> Bool {
  match self {
    :right | :not_simplified(_) => is_right(last, key)
    :wrong(answer, is_too_small) => is_wrong(last, key)
      and expression_in(last, key) == some(answer.expression)
      and answer.expression.has_value()
      and key.expression.has_value()
      and if is_too_small {
        answer.real().is_below(key.real())
      } else {
        key.real().is_below(answer.real())
      }
    :no_value(_) => expression_in(last, key) is some(given) and not given.has_value()
    :unreadable(_) => expression_in(last, key) is none
    :undecided => true
    :blank | :colon(_) => false
  }
}

pub fn mark(steps: [Str], key: Answer, time_limit: Duration) -> Mark {
  // What follows a colon may be another student's answer, so none of the steps is marked.
  claim (result.verdict is :colon(_)) == any step in steps { step.has(':') }
  claim if result.verdict is :colon(number) {
    steps.find_where(step => step.has(':')) == some(number - 1)
  } else if steps.last() is some(last) {
    result.verdict.holds(last, key)
  } else {
    result.verdict is :blank
  }

  spec names_steps = steps.size > 1 and result.verdict is not :colon(_)
  spec wrong_number = result.wrong_step else steps.size + 1
  claim names_steps or result.step_to_check is none and result.wrong_step is none
  claim if result.step_to_check is some(number) { 1 <= number < wrong_number }
  claim if result.wrong_step is some(number) {
    1 <= number <= steps.size and is_wrong(steps[number - 1], key)
  }

  // Every step before the first that's named is right, and they all are if none is named.
  claim if names_steps {
    every at in 0..(result.step_to_check else wrong_number) - 1 { is_right(steps[at], key) }
  }

  // No wrong step is passed over. Each step before the one that's called wrong, or each of them if
  // none is, was checked and couldn't be shown wrong.
  claim if names_steps {
    every at in 0..wrong_number - 1 {
      any check(step) returned found { step == steps[at] and not found.shows_wrong() }
    }
  }

  // A student who's marked wrong is always told where.
  claim if names_steps and result.verdict is :wrong(_, _) | :no_value(_) {
    result.wrong_step is not none
  }

  if steps.find_where(step => step.has(':')) is some(at) { return Mark { verdict: :colon(at + 1) } }

  last = steps.last() else return Mark { verdict: :blank }
  on_last = check(last, key, time_limit)
  verdict = verdict_on(on_last, time_limit)
  if steps.size == 1 { return Mark { verdict } }

  var step_to_check: Int? = none
  for at, step in steps {
    invariant at < steps.size or not on_last.shows_wrong()
    invariant if step_to_check is some(number) { 1 <= number <= at }
    invariant every done in 0..(step_to_check else at + 1) - 1 { is_right(steps[done], key) }
    invariant every done in 0..at {
      any check(checked) returned found { checked == steps[done] and not found.shows_wrong() }
    }

    finding = if at == steps.size - 1 { on_last } else { check(step, key, time_limit) }
    if finding is :compared(_, :less | :greater) | :refused(:no_value(_, _)) {
      return Mark { verdict, step_to_check, wrong_step: at + 1 }
    }

    if step_to_check is none and finding is not :compared(_, :equal) { step_to_check = at + 1 }
  }

  Mark { verdict, step_to_check }
}

// How one step stands to the key. It's `stopped` if the work ended before there was a comparison.
type Finding = compared(Frozen<Answer>, Relation) | refused(Refusal) | stopped

spec fn Finding.holds(self, step: Str, key: Answer) -> Bool {
  match self {
    :compared(_, :undecided) | :stopped => true
    :compared(answer, relation) => expression_in(step, key) == some(answer.expression)
      and answer.expression.has_value()
      and key.expression.has_value()
      and relation.holds(answer.real(), key.real())
    :refused(:no_value(_, _)) => expression_in(step, key) is some(given) and not given.has_value()
    :refused(:unreadable(_, _)) => expression_in(step, key) is none
  }
}

spec fn Finding.shows_wrong(self) -> Bool {
  self is :compared(_, :less | :greater) | :refused(:no_value(_, _))
}

fn check(step: Str, key: Answer, time_limit: Duration) -> Finding {
  claim result.holds(step, key)
  claim if result.shows_wrong() { is_wrong(step, key) }

  effort.contain(() => read_and_compare(step, key, time_limit) catch e { :refused(e) })
    else :stopped
}

fn read_and_compare(step: Str, key: Answer, time_limit: Duration) -> Finding {
  claim if succeeds { result.holds(step, key) }
  claim if fails Refusal(refusal) { Finding.refused(refusal).holds(step, key) }

  // A line can be far longer than an argument, so even reading it needs a limit.
  var answer = effort.attempt(time_limit, () => read(step, key)) else return :stopped
  answer.try_to_reduce(shows_working: false, time_limit: time_limit)
  relation = comparing.relation(answer, key, time_limit)
  :compared(Frozen.of(answer), relation)
}

// A standard form writes √√2 as √(√2), so the key's can be twice as deep as any that's usually
// read.
fn read(step: Str, key: Answer) -> Answer {
  is_standard_form = key.reduction is some(reduction)
    and expression.with_plain_spaces_and_minuses(step) == reduction.form.text
  answers.read(step, expression.usual_depth_limit * if is_standard_form { 2 } else { 1 })
}

fn verdict_on(last: Finding, time_limit: Duration) -> Verdict {
  claim every step: Str, key: Answer {
    if last.holds(step, key) { result.holds(step, key) }
  }

  claim if result is :wrong(_, _) | :no_value(_) { last.shows_wrong() }

  match last {
    :compared(answer, :equal) =>
      effort.contain(() => verdict_on_equal(answer.expression, time_limit)) else :undecided
    :compared(answer, :less) => :wrong(answer, is_too_small: true)
    :compared(answer, :greater) => :wrong(answer, is_too_small: false)
    :compared(_, :undecided) | :stopped => :undecided
    :refused(:no_value(_, reason)) => :no_value(reason)
    :refused(:unreadable(_, reason)) => :unreadable(reason)
  }
}

fn verdict_on_equal(step: Expression, time_limit: Duration) -> Verdict {
  claim result is :right | :not_simplified(_) | :undecided

  search = effort.attempt(time_limit, () => simplicity.first_reason(step)) else return :undecided
  if search is some(reason) { :not_simplified(reason) } else { :right }
}
