// Words the steps that lead to a standard form, and leaves out those that change nothing.
import ./form
import ./fraction { Fraction }
import ./number { Number }

// `chain` is expressions with " = " between them.
pub data Step { reason: Text, chain: Text }

// Wording a step can take longer than the step does, so none is worded unless `is_wanted`.
pub type Working { is_wanted: Bool, steps: Set<Step> = Set() }

pub data Addend { is_subtracted: Bool, value: Number }

pub fn Working.new(is_wanted: Bool) -> Working { Working { is_wanted } }

pub fn Working.all_steps(self) -> List<Step> { @steps.keys() }

fn Working.add(edit self, reason: Str, take expressions: List<Text>) {
  expressions.dedup()
  if expressions.size > 1 { @steps.add(Step { reason, chain: expressions.join(" = ") }) }
}

pub fn Working.note_sum(edit self, addends: [Addend], total: Number) {
  if not @is_wanted { return }
  result_text = form.text(total)
  has_like_terms = addends.sum(addend => addend.value.terms().size) > total.terms().size
  if not has_like_terms and not result_text.has('/') { return }

  var sum = ""
  for at, addend in addends {
    if at > 0 {
      sum.add(if addend.is_subtracted { " - " } else { " + " })
    }

    if at == 0 and addend.is_subtracted { sum.add("-") }
    text = form.text(addend.value)
    is_plain =
      at == 0 and not addend.is_subtracted or not is_sum(text) and not text.starts_with("-")
    sum.add(if is_plain { text } else { "({text})" })
  }

  @add(if has_like_terms { "collect like terms" } else { "use one denominator" }, [
    sum,
    result_text,
  ])
}

pub fn Working.note_product(edit self, a: Number, b: Number, product: Number) {
  if not @is_wanted { return }
  (left, right, text) = (as_left(a), as_right(b), form.text(product))
  is_just_joined = right.starts_with("√") and text == "{left}{right}"
  if not is_just_joined { @add("multiply", ["{left} × {right}", text]) }
}

pub fn Working.note_power(edit self, base: Number, exponent: Int, power: Number) {
  if not @is_wanted { return }
  text = form.text(base)
  enclosed = if is_digits(text) { text } else { "({text})" }
  value = if exponent < 0 { "1/{as_divisor(power)}" } else { form.text(power) }
  @add("take the power", ["{enclosed}^{exponent}", value])
}

// top / bottom
pub data Quotient { top: Number, bottom: Number }

fn Quotient.written(self) -> Text { "{as_left(@top)}/{as_divisor(@bottom)}" }

pub fn Working.note_partner(edit self, before: Quotient, partner: Number, after: Quotient) {
  if not @is_wanted { return }
  @add("multiply top and bottom by {form.text(partner)}", [before.written(), after.written()])
}

pub fn Working.note_division(edit self, quotient: Quotient, value: Number) {
  if not @is_wanted or quotient.bottom.equals(Number.from_int(1)) { return }
  @add("divide", [quotient.written(), form.text(value)])
}

pub fn Working.note_root(edit self, radicand: Number, root: Number) {
  if not @is_wanted { return }
  (inside, value) = (form.text(radicand), form.text(root))
  written = if is_digits(inside) { "√{inside}" } else { "√({inside})" }
  if root.depth() <= radicand.depth() {
    reason = if root.depth() == 0 { "take the root" } else { "unnest, to the nonnegative root" }
    square = if is_digits(value) { "√({value}²)" } else { "√(({value})²)" }
    @add(reason, [written, square, value])
  } else if radicand is :fraction(fraction) {
    @note_root_of_fraction(written, fraction, root)
  } else {
    @steps.add(Step { reason: "doesn't unnest", chain: written })
    @add("pull out the square factor", [written, value])
  }
}

fn Working.note_root_of_fraction(edit self, written: Str, radicand: Fraction, root: Number) {
  value = form.text(root)
  if not radicand.is_whole() {
    cleared = "√{radicand.top.mul(radicand.bottom)}/{radicand.bottom}"
    @add("clear the denominator under the root", [written, cleared, value])
  } else if written != value {
    factored = "√({root.content()}² × {form.text(root.primitive().squared())})"
    @add("pull out the square factor", [written, factored, value])
  }
}

fn is_digits(text: Str) -> Bool { text.bytes.all(byte => byte.is_digit()) }

// Returns true if a standard form has a + or a - between terms, outside any brackets.
fn is_sum(text: Str) -> Bool {
  var depth = 0
  for byte in text.bytes {
    match byte {
      '(' => depth += 1
      ')' => depth -= 1
      ' ' if depth == 0 => return true
      else => {}
    }
  }

  false
}

// These three write a number for each place beside × or /, in brackets if it needs them there.
fn as_left(value: Number) -> Text {
  text = form.text(value)
  if is_sum(text) or text.has('/') { "({text})" } else { text }
}

fn as_right(value: Number) -> Text {
  text = as_left(value)
  if text.starts_with("-") { "({text})" } else { text }
}

fn as_divisor(value: Number) -> Text {
  text = as_right(value)
  is_one_piece = is_digits(text) or text.starts_with("√") or text.starts_with("(")
  if is_one_piece { text } else { "({text})" }
}
