import ./layout { steps_of }
import ./sample_answers { reduced }

fn marked(written: Str, key: Str) -> Mark { mark(steps_of(written), reduced(key), forever) }

expect marked("= =", "1") == Mark { verdict: :blank }

test "the last step gives the verdict, and the first to check and first wrong are named" {
  kinds: List<Text> = ["2", "1", "1/0", "x"]
  picks = [each(0..4), each(0..4), each(0..4)]
  found = marked(picks.map(pick => kinds[pick]).join(" = "), "√4")
  expect marked(kinds[picks[2]], "√4") == Mark { verdict: found.verdict }
  wrong = picks.find_where(pick => pick is 1 | 2)
  expect found.wrong_step == wrong.map(at => at + 1)
  expect found.step_to_check == picks[..wrong else 3].find(3).map(at => at + 1)
}

test "a key that wasn't reduced makes no step right, and none wrong without a gap" {
  key = answers.read("√(5 + 2√6)")
  expect mark(["√2 + √3", "3"], key, forever)
    is Mark { verdict: :wrong(_, true), step_to_check: some(1), wrong_step: some(2) }
  expect mark(["√(5 + 2√6)"], key, forever) == Mark { verdict: :undecided }
}

// Comparing two such towers takes minutes, so that part is left to slow/deep_key.sh.
test "the standard form of the deepest key is read, though nothing else that deep is" {
  set_time_limit(120s)
  key = reduced("(1 - {"√".repeat(498)}2)/3")
  standard = "(1 - {"√(".repeat(497)}√2{")".repeat(497)})/3"
  expect key.reduction?.form.text == standard
  expect verdict_on_equal(read(standard, key).expression, forever) == :right
  for (space, minus) in [("\u{a0}", "-"), (" ", "−"), (" ", "–")] {
    retyped = standard.replace(" ", space).replace("-", minus)
    expect read(retyped, key).expression == read(standard, key).expression
  }

  expect read("0 + {standard}", key) fails Refusal.unreadable(_, "it's nested too deeply")
}
