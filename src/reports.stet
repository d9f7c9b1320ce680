// Words what each command prints.
import ./answers { Answer }
import ./class { Entry }
import ./comparing { Comparison }
import ./marking { Mark, Verdict }
import ./ordering { Ranking }

pub data Report { lines: List<Text>, is_settled: Bool }

const unreduced_note = "  left as it is: reducing it ran out of time (see --time-limit) or memory"

const hidden_square_note =
  "  note: a number under a root is too large to factor, and may still have a square factor"

// Returns the standard form, or if there's none, the expression as it was written.
fn best_form(answer: Answer) -> Text {
  if answer.reduction is some(reduction) { reduction.form.text } else { answer.written }
}

pub fn simplified(answer: Answer, is_quiet: Bool) -> Report {
  Report {
    lines: if is_quiet { [best_form(answer)] } else { working_of(answer) },
    is_settled: answer.reduction is not none,
  }
}

fn working_of(answer: Answer) -> List<Text> {
  reduction = answer.reduction else return [answer.written, unreduced_note]
  var lines: List<Text> = [answer.written]
  for step in reduction.steps { lines.push("  {step.reason}: {step.chain}") }
  if reduction.form.may_hide_square { lines.push(hidden_square_note) }
  lines.push("= {reduction.form.text}")
  lines
}

pub fn compared(first: Answer, second: Answer, comparison: Comparison, is_quiet: Bool) -> Report {
  relation = comparison.relation()
  is_settled = relation != :undecided
  if is_quiet { return Report { lines: [relation.name], is_settled } }

  var lines = List<Text>()
  for answer in [first, second] { lines.append(working_of(answer) + [""]) }
  lines.append(evidence_for(comparison))
  lines.push("{relation.name}: {first.written} {relation.symbol} {second.written}")
  Report { lines, is_settled }
}

fn evidence_for(comparison: Comparison) -> List<Text> {
  symbol = comparison.relation().symbol
  match comparison {
    :cancels => ["first - second = 0"]
    :undecided => [
      "the algebra couldn't be finished, and bounds found no gap, so they may be equal",
    ]
    :apart(gap) => [
      "exact lower and upper bounds show that first {symbol} {gap.between} {symbol} second",
    ]
    :squared(squaring) => {
      var lines: List<Text> = ["first - second = {squaring.difference}"]
      for round in squaring.rounds {
        lines.push("  make both sides positive: {round.sides.0} {symbol} {round.sides.1}")
        lines.push("  square them: {round.squares.0} {symbol} {round.squares.1}")
      }

      lines.push("  the sign is plain: {squaring.last_difference} {symbol} 0")
      lines
    }
  }
}

// Each size gets a line, with the answers of that size and then their standard form.
pub fn ordered(given: [Answer], ranking: Ranking, is_quiet: Bool) -> Report {
  var lines = List<Text>()
  for group in ranking.groups {
    var names = group.map(at => given[at].written)
    first = given[group[0]]
    if not is_quiet { names.push_unique(best_form(first)) }
    lines.push("{if lines.is_empty() { " " } else { "<" }} {names.join(" = ")}")
    if not is_quiet and first.reduction is some(reduction) and reduction.form.may_hide_square {
      lines.push(hidden_square_note)
    }
  }

  for at in ranking.unplaced { lines.push("? {given[at].written}") }
  if not ranking.unplaced.is_empty() and not is_quiet {
    lines.push(
      "undecided: each line with a ? couldn't be placed, and may equal another or have no value"
    )
  }

  Report { lines, is_settled: ranking.unplaced.is_empty() }
}

// The counts in the last line of the marks.
table Tally      | label: Str {
  right          | "right"
  not_simplified | "not simplified"
  wrong          | "wrong"
  blank          | "blank"
  check_by_hand  | "check by hand"
}

fn tally_of(entry: Entry) -> Tally {
  :student(_, mark, _) = entry else return :check_by_hand
  match mark.verdict {
    :right => :right
    :not_simplified(_) => :not_simplified
    :wrong(_, _) | :no_value(_) => :wrong
    :blank => :blank
    :unreadable(_) | :colon(_) | :undecided => :check_by_hand
  }
}

fn needs_checking(entry: Entry) -> Bool {
  tally_of(entry) == :check_by_hand
    or entry is :student(_, mark, _) and mark.step_to_check is not none
}

pub fn marked(entries: [Entry], is_quiet: Bool) -> Report {
  var lines: List<Text> = if is_quiet { [] } else { entries.map(entry => line_for(entry)) }
  counts =
    Tally.all.map(tally => "{tally.label} {entries.count(entry => tally_of(entry) == tally)}")
  lines.push(counts.join(", "))
  Report { lines, is_settled: not entries.any(entry => needs_checking(entry)) }
}

fn line_for(entry: Entry) -> Text {
  match entry {
    :unreadable(line_number) => "line {line_number}: unreadable"
    :student(name, mark, same_as) => {
      likeness = if same_as is some(other) { ", same as {other}" } else { "" }
      "{name}: {words_for(mark.verdict)}{likeness}{remarks_on(mark)}"
    }
  }
}

fn remarks_on(mark: Mark) -> Text {
  var remarks = ""
  if mark.step_to_check is some(number) { remarks.add("; check step {number}") }
  if mark.wrong_step is some(number) { remarks.add("; step {number} is wrong") }
  remarks
}

fn words_for(verdict: Verdict) -> Text {
  match verdict {
    :right => "right"
    :not_simplified(reason) => "right, not simplified: {reason.words}"
    :wrong(_, is_too_small) => if is_too_small { "wrong, too small" } else { "wrong, too large" }
    :no_value(reason) => "no value: {reason}"
    :unreadable(reason) => "unreadable: {reason}"
    :colon(step_number) => "unreadable: a colon in step {step_number}"
    :undecided => "undecided"
    :blank => "blank"
  }
}
