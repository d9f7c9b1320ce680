fn marks_of(lines: [List<u8>]) -> List<Mark> {
  key = answers.read_all(["√12"], shows_working: false, time_limit: forever)
  mark(lines, key[0], forever).filter_map(entry => {
    if entry is :student(_, found, _) { found } else { none }
  })
}

test "no line changes the marks of those around it" (bytes: List<u8>, text: Text) {
  others: List<List<u8>> = [copy "Ann: 3 = √12".bytes, copy "Bo: 2√3".bytes, copy "Cy: 3".bytes]
  line = each(bytes, concat(["Di: {text}"]), concat(["Di: 3 = {text} = 3"]))
  found = marks_of(others + [line] + others)
  expect found.first_items(3) == marks_of(others) and found.last_items(3) == marks_of(others)
}
