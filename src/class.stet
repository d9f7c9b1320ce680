// Marks a whole class, from a line NAME: ANSWER for each student.
import unicode
import ./answers { Answer }
import ./marking { Mark }

pub type Entry = unreadable(line_number: Int) | student(name: Text, mark: Mark)

// Returns an entry for each line that isn't blank.
pub fn mark(lines: [List<u8>], key: Answer, time_limit: Duration) -> List<Entry> {
  var entries = List<Entry>()
  for at, line in lines {
    if line.utf8() is some(text) and unicode.trim(text).is_empty() { continue }
    (name, written) = name_and_answer(line) else {
      entries.push(:unreadable(at + 1))
      continue
    }

    entries.push(:student(name, marking.mark(marking.steps_of(written), key, time_limit)))
  }

  entries
}

fn name_and_answer(line: [u8]) -> (Str, Str)? {
  (before, after) = (try line.utf8()).cut(':')
  name = unicode.trim(before)
  if name.is_empty() { none } else { (name, try after) }
}
