import cli
import io
import system
import ./report
import ./saved

// Compares where a job's threads run with where its memory lives, and recommends a placement for
// its next launch.
type Command =
  | report(file: cli.FileOrDash)  // report on saved readings

Command is cli.Cli

fn main() -> u8 {
  command = cli.read<Command>("farside") catch e { return cli.report(e) }
  match command {
    :report(file) => report_saved(file.path())
  }
}

fn report_saved(file: Path?) -> u8 {
  loaded = saved.load(file) catch e {
    return match e {
      io.Error(error) => complain("{error}")
      saved.Damaged(damage) => complain("line {damage.line_number}: {damage.reason}")
    }
  }

  if loaded.is_cut_short {
    Log.line("farside: the last reading is incomplete, and was left out")
  }

  print(report.text(loaded.history))
}

fn print(text: Str) -> u8 {
  io.with_stdout(add => add(text)) catch e { return complain("the report was lost: {e}") }
  0
}

fn complain(message: Str) -> u8 { io.report(1, "farside: {system.unquoted_line(message)}") }
