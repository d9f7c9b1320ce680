// The format of a class's file. `read_lines` splits it into lines, `join` gathers each student's
// lines into a passage, and `Passage.student` cuts that into a name and steps.
//
// Lines stay as bytes until then, so that invalid UTF-8 doesn't split one student's answer in two.
import io
import unicode

// Each line comes without its LF, CR LF or CR, and the first without a byte-order mark.
pub fn read_lines(take file: io.Reader) -> List<List<u8>> {
  var lines = List<List<u8>>()
  file.each_line(up_to_lf => {
    for line in up_to_lf.split('\r') { lines.push(line) }
  })

  lines
}

type Kind =
  | blank
  | named(colon_at: Size)  // Ann: √50
  | continuation           // = 5√2
  | heading                // == Set: B ==
  | nameless               // it has no colon, or nothing before its colon

fn kind_of(line: [u8]) -> Kind {
  var start = 0
  while line.decode_char(start) is some((char, size)) and char.is_space() { start += size }

  match line[start..] {
    [] => :blank
    ['=', '=', ..] => :heading
    ['=', ..] => :continuation
    [':', ..] => :nameless
    else => if line.find(':') is some(at) { :named(at) } else { :nameless }
  }
}

// A student's lines, joined as if they had been one, or else a line that's part of no answer.
// `line_number` counts from 1, and it and `kind` are those of the first line.
pub type Passage { pub readonly line_number: Int, kind: Kind, bytes: List<u8> }

// Drops the blank lines, and adds each that begins with a single = to any answer above it.
pub fn join(take lines: List<List<u8>>) -> List<Passage> {
  // A student's own line, or one that can't be read, never disappears into the answer above it.
  claim every at in 0..(old lines).size {
    if kind_of((old lines)[at]) is :named(_) | :heading | :nameless { has_start_at(result, at) }
  }

  // A line that begins with a single = stands by itself exactly when it has no answer to carry on.
  claim every at in 0..(old lines).size {
    if kind_of((old lines)[at]) is :continuation {
      has_start_at(result, at) == not has_answer_above(old lines, at)
    }
  }

  var joined = List<Passage>(), is_in_answer = false
  for at, bytes in take lines {
    invariant is_in_answer == has_answer_above(old lines, at)
    invariant every passage in joined { passage.line_number <= at }

    kind = kind_of(bytes)
    if kind == :blank { continue }
    if kind == :continuation and is_in_answer {
      joined[joined.size - 1].bytes.append(bytes)
    } else {
      joined.push(Passage { line_number: at + 1, kind, bytes })
      is_in_answer = kind is :named(_)
    }
  }

  joined
}

spec fn has_start_at(joined: [Passage], at: Int) -> Bool {
  any passage in joined { passage.line_number == at + 1 }
}

spec fn has_answer_above(lines: [List<u8>], at: Int) -> Bool {
  0 < at <= lines.size and match kind_of(lines[at - 1]) {
    :named(_) => true
    :heading | :nameless => false
    :blank | :continuation => has_answer_above(lines, at - 1)
  }
}

pub data Student { name: Str, steps: List<Str> }

// Returns none if the passage isn't a student's, or has invalid UTF-8.
pub fn Passage.student(self) -> Student? {
  :named(colon_at) = @kind else return none
  text = try @bytes.utf8()
  Student { name: unicode.trim(text[..colon_at]), steps: steps_of(text[colon_at + 1..]) }
}

// A colon stays in its step, where marking.mark looks for it.
pub fn steps_of(written: Str) -> List<Str> {
  written.split('=').map(step => unicode.trim(step)).filter(step => not step.is_empty())
}
