// Joins working that runs over several lines, so that it's marked just as it would be on one.

// `number` is where it begins in the file, counting from 1.
pub data Line { number: Int, bytes: List<u8> }

// Drops the blank lines, and adds each that begins with = to the answer above it, if there is one.
pub fn join(take lines: List<List<u8>>) -> List<Line> {
  var joined = List<Line>(), is_in_answer = false
  for at, bytes in take lines {
    kind = kind_of(bytes)
    if kind == :blank { continue }
    if kind == :continuation and is_in_answer {
      joined[joined.size - 1].bytes.append(bytes)
    } else {
      joined.push(Line { number: at + 1, bytes })
      is_in_answer = kind == :named
    }
  }

  joined
}

type Kind = blank | continuation | named | nameless

// This works on bytes, so that invalid UTF-8 doesn't split one student's answer in two.
fn kind_of(line: [u8]) -> Kind {
  var start = 0
  while line.decode_char(start) is some((char, size)) and char.is_space() { start += size }

  match line[start..] {
    [] => :blank
    ['=', ..] => :continuation
    [':', ..] => :nameless
    else => if line.has(':') { :named } else { :nameless }
  }
}
