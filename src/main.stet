// The surd command: reads the command line, prints the report and chooses the exit code.
import cli
import io
import system
import ./answers
import ./class
import ./comparing
import ./layout
import ./ordering
import ./reports { Report }

// Simplifies and compares expressions with square roots, exactly. Write a root as √2 or sqrt(2).
data Options {
  quiet: Bool,                  // print the result without the working
  time_limit: TimeLimit = 10s,  // how long to try to reduce or compare, each time
  command: Command,
}

type TimeLimit = Duration where it > 0s, "has to be more than 0s"

type Command =
  | simplify(expression: cli.AnyText)                 // print the standard form
  | compare(first: cli.AnyText, second: cli.AnyText)  // say whether two are equal, or which is less
  | order(expressions: Expressions)                   // list them from least to greatest
  | mark(key: cli.AnyText, file: cli.FileOrDash)      // mark each line NAME: ANSWER against the key

type Expressions = List<cli.AnyText> where it.size > 0

Options is cli.Cli { quiet as "-q --quiet", command as "COMMAND" }

const exit_no_value: u8 = 1
const exit_unreadable: u8 = 2
const exit_unsettled: u8 = 3
const exit_output_lost: u8 = 4

fn run(options: Options) -> Report {
  Options { quiet, time_limit, command } = options
  match command {
    :simplify(expression) => {
      given =
        answers.read_all([expression.text()], shows_working: not quiet, time_limit: time_limit)
      reports.simplified(given[0], quiet)
    }
    :compare(first, second) => {
      texts = [first.text(), second.text()]
      given = answers.read_all(texts, shows_working: not quiet, time_limit: time_limit)
      reports.compared(given[0], given[1], comparing.compare(given[0], given[1], time_limit), quiet)
    }
    :order(expressions) => {
      texts = expressions.map(expression => expression.text())
      given = answers.read_all(texts, shows_working: false, time_limit: time_limit)
      reports.ordered(given, ordering.rank(given, time_limit), quiet)
    }
    :mark(key, file) => {
      given = answers.read_all([key.text()], shows_working: false, time_limit: time_limit)
      lines = layout.read_lines(io.reader_or_stdin(file.path()))
      reports.marked(class.mark_all(lines, given[0], time_limit), quiet)
    }
  }
}

fn complain(exit_code: u8, message: Str) -> u8 {
  io.report(exit_code, "surd: {system.unquoted_line(message)}")
}

fn print_report(report: Report) -> u8 {
  io.with_stdout(print => {
    for line in report.lines { print("{line}\n") }
  }) catch e {
    return complain(exit_output_lost, "the output is incomplete: {e}")
  }

  if report.is_settled { 0 } else { exit_unsettled }
}

fn main() -> u8 {
  // The library would print the help itself, but has its own exit code for lost output.
  options = cli.read<Options>("surd", prints_help: false) catch e {
    if e.reason is not :help { return cli.report(e) }
    return print_report(Report { lines: e.help.map(line => "{line}"), is_settled: true })
  }

  report = run(options) catch e {
    return match e {
      answers.Refusal(:unreadable(message, _)) => complain(exit_unreadable, message)
      answers.Refusal(:no_value(message, _)) => complain(exit_no_value, message)
      io.Error(error) => complain(exit_unreadable, "can't read {error}")
    }
  }

  print_report(report)
}
