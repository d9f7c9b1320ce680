// An answer is an expression that somebody gave, with its standard form.
import ./evaluation
import ./expression { Expression }
import ./form { Form }
import ./roots
import ./working { Step, Working }

pub data Answer { written: Text, expression: Expression, form: Form, steps: List<Step> }

// Each holds a message for the user.
pub type Refusal = unreadable(Text) | no_value(Text)

// Reads every text before it works on any, so that a typing mistake is reported at once.
pub fn read_all(texts: [Text], shows_working: Bool) -> List<Answer> {
  expressions = texts.map(text => read(text))
  List.filled_by(texts.size, at => reduce(texts[at], expressions[at], shows_working))
}

fn read(text: Str) -> Expression {
  expression.parse(text) catch e {
    fail Refusal.unreadable("can't read \"{text}\" at column {e.column}: {e.message}")
  }
}

fn reduce(text: Str, parsed: Expression, shows_working: Bool) -> Answer {
  written = text.words().list().join(" ")
  roots.with_roots((edit known) => {
    var working = Working(is_wanted: shows_working)
    value = evaluation.evaluate(parsed, edit known, edit working)
    Answer { written, expression: parsed, form: form.of(value), steps: working.all_steps() }
  }) catch e {
    fail Refusal.no_value("{written} has no value: {e}")
  }
}
