test kind_of {
  " \t\u{a0}"     => :blank
  " Ann Lee: 1:2" => :named(8)
  "A = B: 1"      => :named(5)
  "\u{3000}= 1:2" => :continuation
  "= = 1"         => :continuation
  " == Set: B ==" => :heading
  "Question 4"    => :nameless
  "\u{a0}: 1"     => :nameless
}

expect steps_of("= 1 + 1 = \u{a0} == 2 =") == ["1 + 1", "2"]

test "a student always has a name, whatever their line begins with" (text: Text) {
  start = each("", " \t", "\u{85}\u{a0}\u{2028}", "\u{feff}", "=", " ==")
  for passage in join([concat(["{start}:1"]), concat(["{start}{text}:1"])]) {
    if passage.student() is some(student) {
      expect not student.name.is_empty() and not student.name.starts_with("=")
    }
  }
}
