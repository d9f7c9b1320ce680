// An answer is an expression that somebody gave, with its standard form.
import ./effort
import ./evaluation
import ./expression { Expression }
import ./form { Form }
import ./reals/real { Real }
import ./roots
import ./working { Step, Working }

// `reduction` is none until it's been reduced, which may take too long. Until then, it isn't known
// to have a value.
pub type Answer {
  pub readonly written: Text,
  pub readonly expression: Expression,
  pub readonly reduction: Reduction?,
}
  claim @reduction is none or @expression.has_value()

pub spec fn Answer.real(self) -> Real { @expression.real() }

pub data Reduction { form: Form, steps: List<Step> }

// The message is the reason, after a few words that name the expression.
pub type Refusal = unreadable(message: Text, reason: Text) | no_value(message: Text, reason: Text)

// Reads every text before it works on any, so that a typing mistake is reported at once.
pub fn read_all(texts: [Text], shows_working: Bool, time_limit: Duration) -> List<Answer> {
  var answers = texts.map(text => read(text))
  for edit answer in answers { answer.try_to_reduce(shows_working, time_limit) }

  answers
}

pub fn read(text: Str, depth_limit: Size = expression.usual_depth_limit) -> Answer {
  parsed = expression.parse(text, depth_limit) catch e {
    fail Refusal.unreadable("can't read \"{text}\" at column {e.column}: {e.message}", e.message)
  }

  Answer { written: text.words().list().join(" "), expression: parsed, reduction: none }
}

pub fn Answer.try_to_reduce(edit self, shows_working: Bool, time_limit: Duration) {
  claim @expression == old @expression
  claim if fails { not @expression.has_value() }

  @reduction = effort.attempt(time_limit, () => reduce(@expression, shows_working)) catch e {
    fail Refusal.no_value("{@written} has no value: {e}", "{e}")
  }
}

pub fn reduce(parsed: Expression, shows_working: Bool) -> Reduction {
  claim succeeds == parsed.has_value()

  roots.with_roots((edit known) => {
    var working = Working(is_wanted: shows_working)
    value = evaluation.evaluate(parsed, edit known, edit working)
    Reduction { form: form.of(value), steps: working.all_steps() }
  })
}
