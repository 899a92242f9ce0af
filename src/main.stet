import cli
import io
import system
import ./ids { Id }
import ./kernel/reads
import ./readings
import ./regions
import ./report
import ./saved
import ./watch

// The only file that's ever written is a new one for the readings.
claim never uses files except [files.read, io.create_new, io.File.add, io.File.sync, io.sync_parent]
claim never uses network
claim never uses programs

// Compares where a job's threads run with where its memory lives, and recommends a placement for
// its next launch.
type Command =
  | watch(pid: Id, WatchOptions)                 // watch a live process, and report on it
  | report(file: cli.FileOrDash, ReportOptions)  // report on saved readings

data WatchOptions {
  tree: Bool,            // also watch all its descendants, and place them together
  duration: Span = 10s,  // how long to watch, unless the process ends or you press Ctrl-C
  interval: Span = 1s,   // how long to wait between readings
  save: cli.File?,       // also save the readings in this new file
  layout: cli.File?,     // read the layout from this copy of /sys/devices/system
}

data ReportOptions {
  process: Id?,   // report on just this process, as far as its findings
  from: Offset?,  // report on the readings from this far into the watch
}

type Span = Duration where it > 0s, "must be longer than 0s"
type Offset = Duration where it >= 0s, "can't be less than 0s"

Command is cli.Cli

WatchOptions is cli.Cli {
  duration as "--for TIME"
  interval as "--every TIME"
  layout as "--layout FOLDER"
}

ReportOptions is cli.Cli { process as "--process PID", from as "--from TIME" }

fn main() -> u8 {
  command = cli.read<Command>("farside") catch e { return cli.report(e) }
  match command {
    :watch(pid, options) => report_live(pid, options)
    :report(file, options) => report_saved(file.path(), options)
  }
}

fn report_live(pid: Id, options: WatchOptions) -> u8 {
  schedule = watch.Schedule { duration: options.duration, interval: options.interval }
  system_folder: Path = options.layout?.path() else "/sys/devices/system"
  save_to = options.save?.path()
  watched = watch.run(pid, options.tree, schedule, system_folder, save_to) catch e {
    return match e {
      watch.NotRunning(_) => complain("no process {pid} is running with memory of its own")
      reads.Unexpected(unexpected) => complain("can't make sense of {unexpected.file}")
      io.Error(error) => complain("{error}")
      readings.Problem(problem) => complain(problem.message)
      regions.Problem(problem) => complain(problem.message)
    }
  }

  print(report.of(watched))
}

fn report_saved(file: Path?, options: ReportOptions) -> u8 {
  claim never uses files except [files.read]

  from_ms = (options.from?.micros() else 0).ceil_div(1000)
  loaded = saved.load(file, from_ms) catch e {
    return match e {
      io.Error(error) => complain("{error}")
      saved.Damaged(damage) => complain("line {damage.line_number}: {damage.reason}")
    }
  }

  if loaded.is_cut_short {
    Log.line("farside: the last reading is incomplete, and was left out")
  }

  window = loaded.watched.window()
  if window.is_empty() {
    return complain("there's no reading that far into the watch")
  }

  beginning = if options.from is none { "" } else { report.beginning(window) }
  pid = options.process else return print(beginning + report.of(loaded.watched))
  alone = loaded.watched.history_of(pid) else return complain("the readings have no process {pid}")
  print(beginning + report.as_far_as_findings(alone))
}

fn print(text: Str) -> u8 {
  io.with_stdout(add => add(text)) catch e { return complain("the report was lost: {e}") }
  0
}

fn complain(message: Str) -> u8 { io.report(1, "farside: {system.unquoted_line(message)}") }
