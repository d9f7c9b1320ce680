// Writes every operation in brackets, to show how the text was grouped.
fn bracketed(expression: Expression) -> Text {
  match expression {
    :number(value, _) => "{value}"
    :negative(inner) => "(-{bracketed(inner)})"
    :sum(terms) => "({terms.map(term => bracketed(term)).join(" + ")})"
    :product(first, rest) => {
      others = rest.map(factor => {
        "{if factor.is_divisor { " / " } else { " * " }}{bracketed(factor.value)}"
      })

      "({bracketed(first)}{others.join("")})"
    }
    :power(base, exponent) => "({bracketed(base)}^{exponent})"
    :root(inner) => "(√{bracketed(inner)})"
  }
}

fn grouped(text: Str) -> Text {
  bracketed(parse(text)) catch e { "column {e.column}: {e.message}" }
}

test "operations group as they do in school" {
  expect grouped("1 - 2*3 + 4") == "(1 + (-(2 * 3)) + 4)"
  expect grouped("8/4/2*3") == "(8 / 4 / 2 * 3)"
  expect grouped("-2^2") == "(-(2^2))"
  expect grouped("2^-1 + 2**(-3)") == "((2^-1) + (2^-3))"
  expect grouped("1 - -+-2") == "(1 + (-2))"
  expect grouped("2√3(1 + √2)/4") == "(2 * (√3) * (1 + (√2)) / 4)"
}

test "a root covers just the number, bracket or root that follows it" {
  expect grouped("√3/2") == "((√3) / 2)"
  expect grouped("sqrt 2 sqrt(3)") == "((√2) * (√3))"
  expect grouped("√√2²") == "((√(√2))^2)"
}

test "decimals are exact, and printed signs are read" {
  expect grouped(" 0.250 + .5 + 007 ") == "(1/4 + 1/2 + 7)"
  expect grouped("−1 × 2 ÷ 3 · 4³") == "((-1) * 2 / 3 * (4^3))"
}

test "what could be read in two ways is refused" {
  expect grouped("1/2√3") == "column 4: use brackets to show whether this is in the denominator"
  expect grouped("2 1/2") == "column 3: expected +, -, * or /"
  expect grouped("2^3^2") == "column 4: expected +, -, * or /"
}

test "a mistake is reported with its column" {
  expect grouped("") == "column 1: expected a number, a bracket, √ or sqrt"
  expect grouped("√2 + x") == "column 6: expected a number, a bracket, √ or sqrt"
  expect grouped("(1 + 2") == "column 7: expected +, -, *, / or a closing bracket"
  expect grouped("1)") == "column 2: this bracket was never opened"
  expect grouped("1.") == "column 3: expected a digit after the point"
  expect grouped("2^(1/2)") == "column 5: an exponent has to be a whole number"
  expect grouped("2^0.5") == "column 4: an exponent has to be a whole number"
  expect grouped("2^99999999999999999999") == "column 23: this exponent is too large"
  expect grouped("(".repeat(2000)) == "column 501: it's nested too deeply"
}

// These are all of category Zs.
const spaces: List<Text> = [
  " ",
  "\u{a0}",
  "\u{1680}",
  "\u{2000}",
  "\u{2001}",
  "\u{2002}",
  "\u{2003}",
  "\u{2004}",
  "\u{2005}",
  "\u{2006}",
  "\u{2007}",
  "\u{2008}",
  "\u{2009}",
  "\u{200a}",
  "\u{202f}",
  "\u{205f}",
  "\u{3000}",
]

type Token = Int where 0 <= it < 12

test "text is read alike with any space or minus sign, even if it's refused" (picks: List<Token>) {
  tokens: List<Text> = [" ", "-", "2", " - 3", "1 ", ".", "√", "sqrt ", "(", ")", "/", "^"]
  drawn = picks.map(pick => tokens[pick]).join("")
  (space, minus) = (each(spaces), each("−", "–"))
  for plain in [drawn, " - 2 ^ ( - 1 ) - √ 3 ( 1 - - 2 ) / - 4 ", "2 1/2", "1/2 √3"] {
    expect grouped(plain.replace(" ", space).replace("-", minus)) == grouped(plain)
  }
}

test "other dashes and invisible characters are refused" {
  other = each("—", "‐", "\u{b}", "\u{85}", "\u{200b}", "\u{2028}", "\u{2029}", "\u{feff}")
  expect grouped("3{other}+ 2") == "column 2: expected +, -, * or /"
}

test "any text is either read or refused" (text: Text) { _ = grouped(text) }
