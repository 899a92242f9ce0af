import server/scenarios { CommandResult, run_command }
import ./main { ranks, refusal, saved_lines, with_file }
import ./report
import ./reports/expected { expected_report }
import ./testing/builders { job, machine, region, tree_job, tree_reading }
import ./testing/random_process { draw_process }
import ./testing/server_jobs { launcher, solver }

test "a job that's saved gets the report that it had before" (seed: u64) with scenarios {
  made = draw_process(seed)
  lines = [job(made.layout).line()] + made.readings().map(taken => taken.line())
  with_file(lines.join(""), () => {
    expect run_command("report in") == CommandResult { stdout: report.of_process(made.history()) }
  })
}

test "half a line at the end is left out, with a warning" with scenarios {
  contents = saved_lines().join("")
  with_file(contents[..contents.size - 40], () => {
    result = run_command("report in")
    expect result.exit_code == 0 and result.stdout.contains("2 readings over 1.0 s")
    expect result.stderr == "farside: the last reading is incomplete, and was left out\n"
  })
}

test "a whole last line that's damaged isn't passed off as one that was cut short" with scenarios {
  lines = saved_lines()
  with_file(lines[..3].join("") + lines[3].replace("threads\"", "threads"), () => {
    result = run_command("report in")
    expect result.exit_code == 1 and result.stderr.starts_with("farside: line 4: not what")
  })
}

test "a last line is left out if it was cut anywhere, and refused if it then ends" (at: u16)
    with scenarios {
  lines = saved_lines()
  start = lines[..3].join("")
  part = lines[3][..1 + Int(at) % (lines[3].size - 2)]
  with_file("", () => {
    cut = run_command("report -", input: start + part)
    expect cut.exit_code == 0 and cut.stdout == run_command("report -", input: start).stdout
    expect run_command("report -", input: start + part + each("\n", "\r\n")).exit_code == 1
  })
}

test "other damage is refused, with its line" with scenarios {
  lines = saved_lines()
  start = lines[0] + lines[1]
  with_file("", () => {
    expect run_command("report in") == refusal("line 1: the file ends before its first reading")
    expect run_command("report -", input: start + lines[3] + lines[2])
      == refusal("line 4: the reading is earlier than the one before it")
    expect run_command("report -", input: start + lines[2].replace("N0", "N7"))
      == refusal("line 3: a region has pages on a node that isn't in the layout")

    for rest in ["\{\n" + lines[2], "\{}\n"] {
      result = run_command("report -", input: start + rest)
      expect result.exit_code == 1 and result.stdout == ""
      expect result.stderr.starts_with("farside: line 3: not what `farside watch --save` writes")
    }
  })
}

test "a tree's file may be cut short, but not damaged" with scenarios {
  whole = ranks.utf8_lossy()
  with_file("", () => {
    cut = run_command("report -", input: whole[..whole.size - 40])
    expect cut.exit_code == 0 and cut.stdout.starts_with("mpirun (pid 100): 1 reading over 0.0 s")
    expect cut.stderr == "farside: the last reading is incomplete, and was left out\n"
    expect run_command("report -", input: whole.replace(`"pid":102`, `"pid":101`))
      == refusal("line 2: the reading has two processes with one pid")
    expect run_command("report -", input: whole + saved_lines()[3]).stderr
      .starts_with("farside: line 4: not what `farside watch --save` writes")
  })
}

test "a tree on one node gets its rows from the readings that are whole" with scenarios {
  one_node = machine([16])
  lines = [tree_job(one_node).line()] + List.filled_by(4, second => {
    workers = [0, 1].map(rank => solver(101 + rank, [rank], second * 100, [region([3])], rank))
    tree_reading(one_node, second, [launcher("mpirun")] + workers).line()
  })

  whole = lines.join("")
  with_file(whole[..whole.size - 40], () => {
    expect run_command("report in") == CommandResult {
      stdout: expected_report("one_node_cut_short"),
      stderr: "farside: the last reading is incomplete, and was left out\n",
    }
  })
}
