// Words what each command prints.
import ./answers { Answer }

pub data Report { lines: List<Text> }

const hidden_square_note =
  "  note: a number under a root is too large to factor, and may still have a square factor"

pub fn simplified(answer: Answer, is_quiet: Bool) -> Report {
  if is_quiet { return Report { lines: [answer.form.text] } }
  var lines: List<Text> = [answer.written]
  for step in answer.steps { lines.push("  {step.reason}: {step.chain}") }
  if answer.form.may_hide_square { lines.push(hidden_square_note) }
  lines.push("= {answer.form.text}")
  Report { lines }
}
