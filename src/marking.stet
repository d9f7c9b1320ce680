// Marks one student's answer. Nothing here can see another student's.
import ./answers { Answer }
import ./comparing

pub type Verdict =
  | right
  | wrong(is_too_small: Bool)
  | no_value(reason: Text)
  | unreadable(reason: Text)
  | undecided
  | blank

pub fn mark(written: Str, key: Answer, time_limit: Duration) -> Verdict {
  if written.is_empty() { return :blank }

  given = answers.read_all([written], shows_working: false, time_limit: time_limit) catch e {
    return match e {
      :unreadable(_, reason) => :unreadable(reason)
      :no_value(_, reason) => :no_value(reason)
    }
  }

  match comparing.relation(given[0], key, time_limit) {
    :equal => :right
    :less => :wrong(is_too_small: true)
    :greater => :wrong(is_too_small: false)
    :undecided => :undecided
  }
}
