// Writes a number in standard form: a sum of whole multiples of roots, over one whole denominator.
//
// No root has a square factor, or could be unnested, or is a multiple of another by anything less
// deep. All but a term's whole multiple goes under one root sign, so (1 + √2)√(2 + √2) is
// √(10 + 7√2). That leaves just one way to write each number.
import big { Integer }
import ./fraction { Fraction }
import ./number { Number, Term }
import ./squares

pub data Form {
  text: Text,
  // A number under a root was too large to be sure that it has no square factor left.
  may_hide_square: Bool,
}

// coefficient × √radicand, or at depth 0, just the coefficient.
data Piece { coefficient: Fraction, depth: Int, radicand: Text, may_hide_square: Bool }

pub fn of(value: Number) -> Form {
  pieces = pieces_of(value)
  Form { text: write(pieces), may_hide_square: pieces.any(piece => piece.may_hide_square) }
}

pub fn text(value: Number) -> Text { of(value).text }

// Returns a single term without its sign and its coefficient, such as √6 for -2√6/3.
pub fn bare_root(term: Number) -> Number {
  [piece] = pieces_of(term) else panic("it's a single term")
  term.times(:fraction(piece.coefficient.reciprocal()))
}

// Returns the pieces in order of depth, and then of the radicand's length and text, which for whole
// numbers is their size. The first positive one goes in front, to give √2 - 1 and not -1 + √2.
fn pieces_of(value: Number) -> List<Piece> {
  var pieces = value.terms().map(term => piece_of(term))
  pieces.sort_by(piece => (piece.depth, piece.radicand.size, piece.radicand[..]))
  if pieces.find_where(piece => not piece.coefficient.top.negative) is some(at) {
    first = pieces.remove(at)
    pieces.insert(0, first)
  }

  pieces
}

fn piece_of(term: Term) -> Piece {
  var radicand = Number.from_int(1)
  for root in term.roots { radicand = radicand.times(root.radicand) }
  (:fraction(coefficient), :fraction(whole)) =
    (term.factor, radicand) else return nested_piece(term, radicand)

  match term.roots.first()?.depth else 0 {
    0 => Piece { coefficient, depth: 0, radicand: "", may_hide_square: false }
    1 => {
      may_hide_square = term.roots.any(root => {
        root.radicand is :fraction(part) and squares.may_hide_square(part.top)
      })

      Piece { coefficient, depth: 1, radicand: "{whole}", may_hide_square }
    }
    else => panic("a product of nested roots is nested")
  }
}

// Moves the factor under the root, and then the square part of the coefficients' common measure
// out.
fn nested_piece(term: Term, radicand: Number) -> Piece {
  var inner = pieces_of(term.factor.primitive().squared().times(radicand))
  measure = fraction.measure_of(inner, piece => piece.coefficient)
  (top, bottom) = (squares.split(measure.top), squares.split(measure.bottom))
  pulled_out = Fraction(top.outside, bottom.outside.mul(bottom.inside()))
  scale = pulled_out.times(pulled_out).reciprocal()
  for edit piece in inner { piece.coefficient = piece.coefficient.times(scale) }

  size = term.factor.content().times(pulled_out)
  Piece {
    coefficient: if term.factor.sign() < 0 { size.negated() } else { size },
    depth: term.roots[0].depth,
    radicand: "({write(inner)})",
    may_hide_square: squares.may_hide_square(top.rest)
      or squares.may_hide_square(bottom.rest)
      or inner.any(piece => piece.may_hide_square),
  }
}

fn write(pieces: [Piece]) -> Text {
  if pieces.is_empty() { return "0" }
  denominator = Fraction.whole(fraction.measure_of(pieces, piece => piece.coefficient).bottom)
  var sum = ""
  for at, piece in pieces {
    multiple = piece.coefficient.times(denominator).top
    if at > 0 {
      sum.add(if multiple.negative { " - " } else { " + " })
    } else if multiple.negative {
      sum.add("-")
    }

    if piece.depth == 0 or multiple.magnitude.to_u64() != 1 { sum.add("{multiple.magnitude}") }
    if piece.depth > 0 { sum.add("√{piece.radicand}") }
  }

  if denominator.top == Integer.from_int(1) { return sum }
  if pieces.size == 1 { "{sum}/{denominator}" } else { "({sum})/{denominator}" }
}
