// Marks a whole class, and says who gave the same wrong answer.
import ./answers { Answer }
import ./layout
import ./marking { Mark }
import ./mistakes { Mistakes }

pub type Entry = unreadable(line_number: Int) | student(name: Text, mark: Mark, same_as: Text?)

// Returns an entry for each student, and for each other line that isn't blank.
pub fn mark_all(take lines: List<List<u8>>, key: Answer, time_limit: Duration) -> List<Entry> {
  var entries = List<Entry>(), mistakes = Mistakes()
  for passage in layout.join(lines) {
    student = passage.student() else {
      entries.push(:unreadable(passage.line_number))
      continue
    }

    name = printable(student.name)
    found = marking.mark(student.steps, key, time_limit)
    var same_as: Text? = none
    if found.verdict is :wrong(answer, _) {
      same_as = mistakes.first_equal_to(answer, time_limit)
      mistakes.add(name, answer)
    }

    entries.push(:student(name, found, same_as))
  }

  entries
}

// On a terminal, a control character in one name could rub out another student's verdict.
fn printable(name: Str) -> Text {
  var shown = ""
  for char in name.chars {
    is_control = char != '\t' and Int(char) is 0..=0x1f | 0x7f..=0x9f
    shown.push_char(if is_control { '\u{fffd}' } else { char })
  }

  shown
}
