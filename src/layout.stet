// Joins working that runs over several lines, so that it's marked just as it would be on one.

// `number` is where it begins in the file, counting from 1.
pub data Line { number: Int, bytes: List<u8> }

// Drops the blank lines, and adds each that begins with a single = to any answer above it.
pub fn join(take lines: List<List<u8>>) -> List<Line> {
  // A student's own line, or one that can't be read, never disappears into the answer above it.
  claim every at in 0..(old lines).size {
    if kind_of((old lines)[at]) is :named | :nameless { has_start_at(result, at) }
  }

  // A line that begins with a single = stands by itself exactly when it has no answer to carry on.
  claim every at in 0..(old lines).size {
    if kind_of((old lines)[at]) is :continuation {
      has_start_at(result, at) == not has_answer_above(old lines, at)
    }
  }

  var joined = List<Line>(), is_in_answer = false
  for at, bytes in take lines {
    invariant is_in_answer == has_answer_above(old lines, at)
    invariant every line in joined { line.number <= at }

    kind = kind_of(bytes)
    if kind == :blank { continue }
    if kind == :continuation and is_in_answer {
      joined[joined.size - 1].bytes.append(bytes)
    } else {
      joined.push(Line { number: at + 1, bytes })
      is_in_answer = kind == :named
    }
  }

  joined
}

spec fn has_start_at(joined: [Line], at: Int) -> Bool {
  any line in joined { line.number == at + 1 }
}

spec fn has_answer_above(lines: [List<u8>], at: Int) -> Bool {
  0 < at <= lines.size and match kind_of(lines[at - 1]) {
    :named => true
    :nameless => false
    :blank | :continuation => has_answer_above(lines, at - 1)
  }
}

type Kind = blank | continuation | named | nameless

// This works on bytes, so that invalid UTF-8 doesn't split one student's answer in two.
fn kind_of(line: [u8]) -> Kind {
  var start = 0
  while line.decode_char(start) is some((char, size)) and char.is_space() { start += size }

  match line[start..] {
    [] => :blank
    ['=', '=', ..] => :nameless  // a heading, such as == Set: B ==
    ['=', ..] => :continuation
    [':', ..] => :nameless
    else => if line.has(':') { :named } else { :nameless }
  }
}
