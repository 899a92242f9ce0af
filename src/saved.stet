// Files of readings.
import io
import json
import ./readings
import ./regions
import ./watched { Watched }

pub data Damaged { line_number: Int, reason: Text }

pub data Loaded { watched: Watched, is_cut_short: Bool }

// Reads standard input if there's no file. The window begins `from_ms` into the watch.
pub fn load(file: Path?, from_ms: Size) -> Loaded {
  var input = io.reader_or_stdin(file), line_number = 1
  {
    job = readings.parse_job(input.read_line() else fail Ended {})
    line_number += 1
    first = readings.parse_for(job, input.read_line() else fail Ended {})
    var seen = Watched(job, first, from_ms)
    loop {
      began = input.position()
      line = input.read_until('\n') else break
      line_number += 1
      next = readings.parse_for(job, line) catch json.Error(e) {
        // A watch that was killed may have left half a line, and the rest is still worth having.
        is_ended = input.position() > began + line.size
        if is_ended or is_json(line) { fail e }
        return Loaded { watched: seen, is_cut_short: true }
      }

      seen.add(next)
    }

    Loaded { watched: seen, is_cut_short: false }
  } catch e {
    reason: Text = match e {
      io.Error(error) => fail error
      Ended(_) => "the file ends before its first reading"
      json.Error(error) => "not what `farside watch --save` writes: {error}"
      readings.Problem(problem) => problem.message
      regions.Problem(problem) => problem.message
    }

    fail Damaged { line_number, reason }
  }
}

data Ended {}

fn is_json(line: [u8]) -> Bool {
  _ = json.parse(line) catch _ { return false }
  true
}
