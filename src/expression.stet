// Reads an expression as it was typed, without working anything out.
import big { Integer }
import scan { Scanner }
import system
import unicode
import ./fraction { Fraction }
import ./reals/real { Real, whole }

pub type Expression =
  | number(value: Fraction, is_decimal: Bool)
  | negative(Expression)
  | sum(List<Expression>)
  | product(first: Expression, rest: List<Factor>)
  | power(base: Expression, exponent: Int)
  | root(Expression)

pub data Factor { is_divisor: Bool, value: Expression }

// What an expression means. The claims on evaluating and comparing are all in these terms.
pub spec fn Expression.real(self) -> Real {
  match self {
    :number(value, _) => value.real()
    :negative(inner) => inner.real().negated()
    :sum(terms) => sum_of(terms, terms.size)
    :product(first, rest) => first.real().times(product_of(rest, rest.size))
    :power(base, exponent) => if exponent < 0 {
      base.real().power(-exponent).reciprocal()
    } else {
      base.real().power(exponent)
    }
    :root(inner) => inner.real().root()
  }
}

pub spec fn Factor.real(self) -> Real {
  if @is_divisor { @value.real().reciprocal() } else { @value.real() }
}

// These two are about the first `count` items.
pub spec fn sum_of(terms: [Expression], count: Int) -> Real {
  if not 0 < count <= terms.size { return whole(0) }
  sum_of(terms, count - 1).plus(terms[count - 1].real())
}

pub spec fn product_of(factors: [Factor], count: Int) -> Real {
  if not 0 < count <= factors.size { return whole(1) }
  product_of(factors, count - 1).times(factors[count - 1].real())
}

// `real` only means something if this is true.
pub spec fn Expression.has_value(self) -> Bool {
  match self {
    :number(_, _) => true
    :negative(inner) => inner.has_value()
    :sum(terms) => every term in terms { term.has_value() }
    :product(first, rest) => first.has_value() and every factor in rest {
      factor.value.has_value() and not (factor.is_divisor and factor.value.real() == whole(0))
    }
    :power(base, exponent) => base.has_value() and (exponent > 0 or base.real() != whole(0))
    :root(inner) => inner.has_value() and whole(0).is_at_most(inner.real())
  }
}

// Returns true if the expression itself, or anything inside it, passes the test.
pub fn Expression.has_part(self, passes: fn(Expression) -> Bool) -> Bool {
  passes(self) or match self {
    :number(_, _) => false
    :negative(inner) | :power(inner, _) | :root(inner) => inner.has_part(passes)
    :sum(terms) => terms.any(term => term.has_part(passes))
    :product(first, rest) =>
      first.has_part(passes) or rest.any(factor => factor.value.has_part(passes))
  }
}

pub data Unreadable { column: Int, message: Text }

const digits = ascii_set("0123456789")

// This keeps the stack from overflowing. A number, and each bracket and root around it, is a level.
pub const usual_depth_limit = 500

pub fn parse(text: Str, depth_limit: Size = usual_depth_limit) -> Expression {
  plain = with_plain_spaces_and_minuses(text)
  var input = scan.new(plain)
  parse_all(edit input, depth_limit) catch e {
    fail Unreadable { column: plain[..e.offset].char_count() + 1, message: e.message }
  }
}

// Each character stays in its column.
pub fn with_plain_spaces_and_minuses(text: Str) -> Text {
  var plain = ""
  for char in text.chars {
    plain.push_char(match char {
      '−' | '\u{2013}' => '-'  // The second is an en dash.
      _ if char.is_space() and unicode.category(char) == :space_separator => ' '
      else => char
    })
  }

  plain
}

fn parse_all(edit input: Scanner, depth_limit: Size) -> Expression {
  expression = parse_sum(edit input, depth_limit)
  match input.skip_to_token() {
    none => expression
    some(')') => fail input.error("this bracket was never opened")
    some(_) => fail input.error("expected +, -, * or /")
  }
}

fn eat_any(edit input: Scanner, spellings: [Str]) -> Bool {
  for spelling in spellings {
    if input.eat_token(spelling) { return true }
  }

  false
}

fn parse_sum(edit input: Scanner, levels_left: Size) -> Expression {
  var terms: List<Expression> = [parse_product(edit input, levels_left)]
  loop {
    if input.eat_token("+") {
      terms.push(parse_product(edit input, levels_left))
    } else if input.eat_token("-") {
      terms.push(:negative(parse_product(edit input, levels_left)))
    } else {
      return if terms.size == 1 { terms.remove(0) } else { :sum(terms) }
    }
  }
}

// Returns true if what comes next is multiplied with no sign, as the root is in 2√3. A number
// isn't, since 2 1/2 could be meant as two and a half.
fn is_at_implied_factor(edit input: Scanner) -> Bool {
  _ = input.skip_to_token()
  ["(", "√", "sqrt"].any(start => input.rest.starts_with(start))
}

fn parse_product(edit input: Scanner, levels_left: Size) -> Expression {
  first = parse_signed(edit input, levels_left)
  var rest = List<Factor>()
  loop {
    is_divisor = eat_any(edit input, ["/", "÷"])
    if not is_divisor and not eat_any(edit input, ["*", "×", "·"]) {
      if not is_at_implied_factor(edit input) { break }
      if rest.last() is some(previous) and previous.is_divisor {
        fail input.error("use brackets to show whether this is in the denominator")
      }
    }

    rest.push(Factor { is_divisor, value: parse_signed(edit input, levels_left) })
  }

  if rest.is_empty() { first } else { :product(first, rest) }
}

fn parse_signed(edit input: Scanner, levels_left: Size) -> Expression {
  var is_negative = false
  loop {
    if input.eat_token("-") {
      is_negative = not is_negative
    } else if not input.eat_token("+") {
      break
    }
  }

  value = parse_power(edit input, levels_left)
  if is_negative { :negative(value) } else { value }
}

fn parse_power(edit input: Scanner, levels_left: Size) -> Expression {
  base = parse_atom(edit input, levels_left)
  if input.eat_token("²") { return :power(base, 2) }
  if input.eat_token("³") { return :power(base, 3) }
  if not eat_any(edit input, ["^", "**"]) { return base }

  has_bracket = input.eat_token("(")
  is_negative = input.eat_token("-")
  written = input.eat_word(digits)
  if written.is_empty() or input.rest.starts_with(".") or has_bracket and not input.eat_token(")") {
    fail input.error("an exponent has to be a whole number")
  }

  size = written.to_int() else fail input.error("this exponent is too large")
  :power(base, if is_negative { -size } else { size })
}

fn parse_atom(edit input: Scanner, levels_left: Size) -> Expression {
  if levels_left == 0 { fail input.error("it's nested too deeply") }

  if eat_any(edit input, ["√", "sqrt"]) { return :root(parse_atom(edit input, levels_left - 1)) }
  if not input.eat_token("(") { return parse_number(edit input) }

  inside = parse_sum(edit input, levels_left - 1)
  if not input.eat_token(")") { fail input.error("expected +, -, *, / or a closing bracket") }
  inside
}

// A decimal stands for its exact value, so 0.33 is 33/100.
fn parse_number(edit input: Scanner) -> Expression {
  whole = input.eat_word(digits)
  has_point = input.eat(".")
  places = input.eat_while(digits)
  if has_point and places.is_empty() { fail input.error("expected a digit after the point") }

  top = Integer.parse_decimal("{whole}{places}", system.no_limit)
    else fail input.error("expected a number, a bracket, √ or sqrt")
  :number(Fraction(top, Integer.from_int(10).pow(places.size)), is_decimal: has_point)
}
