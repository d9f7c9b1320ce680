// An answer is an expression that somebody gave, with its standard form.
import ./effort
import ./evaluation
import ./expression { Expression }
import ./form { Form }
import ./reals/real { Real }
import ./roots
import ./working { Step, Working }

// `reduction` is none if it took too long.
pub data Answer { written: Text, expression: Expression, reduction: Reduction? }

pub spec fn Answer.real(self) -> Real { @expression.real() }

pub data Reduction { form: Form, steps: List<Step> }

// Each holds a message for the user.
pub type Refusal = unreadable(Text) | no_value(Text)

// Reads every text before it works on any, so that a typing mistake is reported at once.
pub fn read_all(texts: [Text], shows_working: Bool, time_limit: Duration) -> List<Answer> {
  expressions = texts.map(text => read(text))
  var answers = List<Answer>()
  for at, parsed in expressions {
    written = texts[at].words().list().join(" ")
    reduction = effort.attempt(time_limit, () => reduce(parsed, shows_working)) catch e {
      fail Refusal.no_value("{written} has no value: {e}")
    }

    answers.push(Answer { written, expression: parsed, reduction })
  }

  answers
}

fn read(text: Str) -> Expression {
  expression.parse(text) catch e {
    fail Refusal.unreadable("can't read \"{text}\" at column {e.column}: {e.message}")
  }
}

pub fn reduce(parsed: Expression, shows_working: Bool) -> Reduction {
  claim succeeds == parsed.has_value()

  roots.with_roots((edit known) => {
    var working = Working(is_wanted: shows_working)
    value = evaluation.evaluate(parsed, edit known, edit working)
    Reduction { form: form.of(value), steps: working.all_steps() }
  })
}
