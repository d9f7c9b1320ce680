import unicode
import ./sample_answers { reduced }

fn entries_of(lines: [List<u8>]) -> List<Entry> { mark_all(lines, reduced("√12"), forever) }

fn marks_of(lines: [List<u8>]) -> List<Mark> {
  entries_of(lines).filter_map(entry => {
    if entry is :student(_, found, _) { found } else { none }
  })
}

test "no line changes the marks of other students" (bytes: List<u8>, text: Text) {
  others: List<List<u8>> = [copy "Ann: 3 = √12".bytes, copy "Bo: 2√3".bytes, copy "Cy: 3".bytes]
  line = each(bytes, concat(["Di: {text}"]), concat(["Di: 3 = {text} = 3"]), concat(["=", bytes]))
  found = marks_of(others + [line] + others)
  expect found.last_items(3) == marks_of(others)

  trimmed = unicode.trim(line.utf8_lossy())
  is_part_of_cy = trimmed.starts_with("=") and not trimmed.starts_with("==")
  if is_part_of_cy {
    expect found == marks_of(others[..2]) + marks_of([others[2] + line]) + marks_of(others)
  } else {
    expect found.first_items(3) == marks_of(others)
  }
}

// What comes before a step. All but the first move it to a new line.
table Break  | text: Str {
  same_line  | " = "
  new_line   | "\n="
  indented   | "\n \t\u{a0}\u{3000}= "
  after_gap  | "\n\n \u{a0}\n  = "
  after_sign | " =\n= "
}

type Step = right | untidy | wrong | no_value | colon | empty | not_utf8

fn Step.bytes(self) -> List<u8> {
  match self {
    :right => concat(["2√3"])
    :untidy => concat(["√12"])
    :wrong => concat(["3"])
    :no_value => concat(["1/0"])
    :colon => concat(["Bo: 2√3"])
    :empty => []
    :not_utf8 => [0xd7]
  }
}

data Student { first: Step, rest: Working }
type Working = List<(Break, Step)> where it.size <= 4
type Students = List<Student> where it.size <= 4

test "an answer gets the same verdict on several lines as on one" (students: Students) {
  // Blank lines pad `single`, so that each name has the same line number in both.
  var several = List<u8>(), single = List<u8>()
  for at, student in students {
    start = concat(["s{at}:", student.first.bytes()])
    several.extend(start)
    single.extend(start)
    for (gap, step) in student.rest {
      several.append(concat([gap.text, step.bytes()]))
      single.append(concat(["=", step.bytes()]))
    }

    several.push('\n')
    while single.count(byte => byte == '\n') < several.count(byte => byte == '\n') {
      single.push('\n')
    }
  }

  found = entries_in(several)
  expect found == entries_in(single) and found.size == students.size
}

fn entries_in(file: [u8]) -> List<Entry> { entries_of(file.split('\n').map(line => copy line)) }

type Position = Int where 0 <= it <= 5

test "a heading changes no mark, and isn't a student" (at: Position, text: Text, bytes: List<u8>) {
  lines = ["Ann: 3", "= 2√3", "", "Bo:", "Cy: 3"].map(line => copy line.bytes)
  indent = each("", " \t\u{a0}\u{3000}")
  title = each(bytes, concat([text]), concat(["= 2 ==="]), concat([" Di: 2√3"]))
  found = entries_of(lines[..at] + [concat([indent, "==", title])] + lines[at..])
  expect found.has(:unreadable(at + 1))
  expect found == entries_of(lines[..at] + [concat(["Question 2"])] + lines[at..])
}
