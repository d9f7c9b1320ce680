// The surd command: reads the command line, prints the report and chooses the exit code.
import cli
import io
import system
import ./answers
import ./comparing
import ./reports { Report }

// Simplifies and compares expressions with square roots, exactly. Write a root as √2 or sqrt(2).
data Options {
  quiet: Bool,  // print the result without the working
  command: Command,
}

type Command =
  | simplify(expression: cli.AnyText)                 // print the standard form
  | compare(first: cli.AnyText, second: cli.AnyText)  // say whether two are equal, or which is less

Options is cli.Cli { quiet as "-q --quiet", command as "COMMAND" }

const exit_no_value: u8 = 1
const exit_unreadable: u8 = 2
const exit_output_lost: u8 = 4

fn run(options: Options) -> Report {
  match options.command {
    :simplify(expression) => {
      given = answers.read_all([expression.text()], shows_working: not options.quiet)
      reports.simplified(given[0], options.quiet)
    }
    :compare(first, second) => {
      given = answers.read_all([first.text(), second.text()], shows_working: not options.quiet)
      verdict = comparing.by_algebra(given[0], given[1])
      reports.compared(given[0], given[1], verdict, options.quiet)
    }
  }
}

fn complain(exit_code: u8, message: Str) -> u8 {
  io.report(exit_code, "surd: {system.unquoted_line(message)}")
}

fn main() -> u8 {
  options = cli.read<Options>("surd") catch e { return cli.report(e) }
  report = run(options) catch e {
    return match e {
      :unreadable(message) => complain(exit_unreadable, message)
      :no_value(message) => complain(exit_no_value, message)
    }
  }

  io.with_stdout(print => {
    for line in report.lines { print("{line}\n") }
  }) catch e {
    return complain(exit_output_lost, "the output is incomplete: {e}")
  }

  0
}
