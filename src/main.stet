// The `rounds` command. Only this module reads the clock and the files.
import cli
import io
import system
import ./commands { Options }
import ./directory { Directory }
import ./publishers_file
import ./reports

// The files can't be used as they are. The message says what to mend.
data BadFile { message: Text }

fn load_directory() -> Directory {
  text = io.read_text("publishers.txt")
  publishers_file.parse(text) catch e {
    fail BadFile { message: "publishers.txt, line {e.line}: {e.message}" }
  }
}

fn run(options: Options) -> Text {
  directory = load_directory()
  match options.command {
    :editors => reports.editors(directory)
  }
}

fn report_error(exit_code: u8, message: Str) -> u8 {
  io.report(exit_code, "rounds: {system.unquoted_line(message)}")
}

fn main() -> u8 {
  options = cli.read<Options>("rounds") catch e { return cli.report(e) }
  output = run(options) catch e {
    return match e {
      BadFile(problem) => report_error(2, problem.message)
      io.Error(problem) => report_error(2, "{problem.unquoted()}")
    }
  }

  io.with_stdout(add => add(output)) catch e {
    return report_error(3, "the output is incomplete: {e}")
  }

  0
}
