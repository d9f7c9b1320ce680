// Words what each command prints.
import ./answers { Answer }

pub data Report { lines: List<Text> }

const hidden_square_note =
  "  note: a number under a root is too large to factor, and may still have a square factor"

pub fn simplified(answer: Answer) -> Report {
  var lines: List<Text> = [answer.written]
  if answer.form.may_hide_square { lines.push(hidden_square_note) }
  lines.push("= {answer.form.text}")
  Report { lines }
}
