// The command itself: reads a quiz, and prints what guessing would score on it.
import cli
import io
import system
import ./limit { Limit }
import ./quiz { Quiz }
import ./report { Style }

// Works out what guessing would score on a quiz, and suggests a pass mark.
data Options {
  file: cli.File?,  // the quiz, which is otherwise read from standard input
  // how often guessing may pass, as in 1% or "1 in 20", in place of the quiz's limit
  limit: Limit?,
  exact: Bool,   // print exact fractions, and not rounded percentages
  habits: Bool,  // also find a pass mark that's safe from students who guess by habit
}

Options is cli.Cli { file as "QUIZ", limit as "--limit CHANCE" }

// Prints the message on standard error, with any control characters escaped, and returns the code.
fn report_error(exit_code: u8, message: Str) -> u8 {
  io.report(exit_code, "guessing: {system.unquoted_line(message)}")
}

fn main() -> u8 {
  options = cli.read<Options>("guessing") catch e { return cli.report(e) }
  input = io.reader_or_stdin(options.file?.path()).read_all() catch e {
    return report_error(2, "{e}")
  }

  written = quiz.read(input) catch mistake { return report_error(1, "{mistake}") }

  chosen = Quiz { ..written, limit: options.limit else written.limit }
  style: Style = if options.exact { :exact } else { :rounded }
  output = (if options.habits {
    report.write_with_habits(chosen, style)
  } else {
    report.write(chosen, style)
  }) catch mistake {
    return report_error(1, "{mistake}")
  }

  io.with_stdout(add => add(output)) catch e {
    return report_error(3, "the output is incomplete: {e}")
  }

  0
}
