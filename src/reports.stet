// Words what each command prints.
import ./answers { Answer }
import ./comparing { Verdict }

pub data Report { lines: List<Text> }

const hidden_square_note =
  "  note: a number under a root is too large to factor, and may still have a square factor"

pub fn simplified(answer: Answer, is_quiet: Bool) -> Report {
  Report { lines: if is_quiet { [answer.form.text] } else { working_of(answer) } }
}

fn working_of(answer: Answer) -> List<Text> {
  var lines: List<Text> = [answer.written]
  for step in answer.steps { lines.push("  {step.reason}: {step.chain}") }
  if answer.form.may_hide_square { lines.push(hidden_square_note) }
  lines.push("= {answer.form.text}")
  lines
}

pub fn compared(first: Answer, second: Answer, verdict: Verdict, is_quiet: Bool) -> Report {
  relation = verdict.relation()
  if is_quiet { return Report { lines: [relation.name] } }

  var lines = List<Text>()
  for answer in [first, second] { lines.append(working_of(answer) + [""]) }
  lines.append(evidence_for(verdict))
  lines.push("{relation.name}: {first.written} {relation.symbol} {second.written}")
  Report { lines }
}

fn evidence_for(verdict: Verdict) -> List<Text> {
  symbol = verdict.relation().symbol
  match verdict {
    :cancels => ["first - second = 0"]
    :apart(gap) => [
      "exact lower and upper bounds show that first {symbol} {gap.between} {symbol} second",
    ]
    :squared(squaring) => {
      var lines: List<Text> = ["first - second = {squaring.difference}"]
      for round in squaring.rounds {
        lines.push("  make both sides positive: {round.sides.0} {symbol} {round.sides.1}")
        lines.push("  square them: {round.squares.0} {symbol} {round.squares.1}")
      }

      lines.push("  the sign is plain: {squaring.last_difference} {symbol} 0")
      lines
    }
  }
}
