// The `rounds` command. Only this module reads the clock and the files.
import cli
import io
import system
import time { Date }
import zone
import ./actions
import ./book { Refusal }
import ./commands { Command, Options }
import ./directory { Directory, UnknownEditor }
import ./publishers_file
import ./records { Records, UnknownBook }

// A command saves in one update. Until that's done, it prints nothing but errors and help.
claim never uses files except [io.read_text, io.update, zone.local, system.time_zone]
claim never uses Stdout except [io.with_stdout, cli.read, cli.report]
claim before io.update(_, _) { not io.update called }
claim before io.with_stdout(_) { io.update returned _ }

// The files can't be used as they are. The message says what to mend.
data BadFile { message: Text }

fn load_directory() -> Directory {
  text = io.read_text("publishers.txt")
  publishers_file.parse(text) catch e {
    fail BadFile { message: "publishers.txt, line {e.line}: {e.message}" }
  }
}

fn load_records(contents: [u8]?, directory: Directory) -> Records {
  saved = contents else return Records {}
  loaded = records.decode(saved) catch e {
    fail BadFile { message: "records.json is damaged: {e.message}" }
  }

  // If an id could be changed or dropped, so could the memory of what its editor has declined.
  for id, book in loaded.books {
    for editor, _ in book.submissions {
      if directory.editors.has(editor) { continue }
      fail BadFile {
        message: "{id} was sent to {editor}, who isn't in publishers.txt. Keep her id, and list her "
          + "below `former editors:` if she has left",
      }
    }
  }

  loaded
}

// Returns what to print. Any change has been saved by then, and a refused command saves nothing.
fn run(command: Command) -> Text {
  today = local_date()
  directory = load_directory()
  var output = ""
  io.update("records.json", contents => {
    var current = load_records(contents, directory)
    output = actions.perform(edit current, directory, today, command)
    current.encode().into_bytes()
  })

  output
}

fn local_date() -> Date { zone.local(system.time_zone()).to_local(Clock.now()).date }

fn report_error(exit_code: u8, message: Str) -> u8 {
  io.report(exit_code, "rounds: {system.unquoted_line(message)}")
}

fn main() -> u8 {
  options = cli.read<Options>("rounds") catch e { return cli.report(e) }
  output = run(options.command) catch e {
    return match e {
      actions.Refused(problem) => report_error(1, problem.message)
      Refusal(refusal) => report_error(1, refusal.message())
      UnknownBook(book) => report_error(1, "there's no book called {book.name}")
      UnknownEditor(editor) =>
        report_error(1, "there's no editor called {editor.id} in publishers.txt")
      zone.UnknownZone(problem) => report_error(2, "{problem}")
      BadFile(problem) => report_error(2, problem.message)
      io.Error(problem) => report_error(2, "{problem.unquoted()}")
    }
  }

  io.with_stdout(add => add(output)) catch e {
    return report_error(3, "the output is incomplete: {e}")
  }

  0
}
