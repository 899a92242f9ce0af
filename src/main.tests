// These tests run the real main on a simulated machine. So do those in saved.tests, watch.tests and
// reports/from.tests, which share the helpers here.
import sim
import server/scenarios { CommandResult, run_command, write_file }
import ./reports/expected { expected_report }
import ./testing/builders { job, reading, region, thread, two_nodes }
import ./testing/kernel_files { process_files, system_files }

const startup: [u8] = embed "../examples/startup.jsonl"
const wandered: [u8] = embed "../examples/wandered.jsonl"
const interleaved: [u8] = embed "../examples/interleaved.jsonl"
pub const ranks: [u8] = embed "../examples/ranks.jsonl"

pub fn saved_lines() -> List<Text> {
  [job(two_nodes).line()] + List.filled_by(3, second => {
    seen = [thread(100, 0, second * 100), thread(101, 4, second * 100)]
    reading(two_nodes, second, seen, [region([8, 0])]).line()
  })
}

pub fn with_file(contents: Str, scene: fn()) {
  scenarios.run(main, autostart: false, files: [("in", contents)], scene)
}

pub fn with_live_job(scene: fn()) {
  // The reports give the length of the watch, which slow reads would add to.
  sim.set_max_delay(0ms)
  scenarios.run(main, autostart: false, () => {
    for (path, contents) in system_files() + process_files() { write_file(path, contents) }
    scene()
  })
}

pub fn refusal(message: Str) -> CommandResult {
  CommandResult { exit_code: 1, stderr: "farside: {message}\n" }
}

test "saved readings come from a file or standard input" with scenarios {
  contents = saved_lines().join("")
  with_file(contents, () => {
    result = run_command("report in")
    expect result.exit_code == 0 and result.stderr == ""
    expect result.stdout.starts_with("solver (pid 100): 3 readings over 2.0 s")
    expect run_command("report -", input: contents) == result
  })
}

fn mistakes_and_commands(readings: [u8]) -> List<Text> {
  lines = run_command("report -", input: readings).stdout.lines()
  lines
    .filter(line => line.contains("MISTAKE") or line.contains("numactl"))
    .map(line => copy line.trim())
}

test "each example gets its diagnosis and its recommendation" with scenarios {
  with_file("", () => {
    expect mistakes_and_commands(startup) == [
      "MISTAKE: memory looks claimed by one startup thread",
      "numactl --cpunodebind=0-1 --interleave=0-1 COMMAND",
    ]
    expect mistakes_and_commands(wandered)
      == ["MISTAKE: 2 threads wandered away", "numactl --cpunodebind=0 --membind=0 COMMAND"]
    expect mistakes_and_commands(interleaved) == []
    expect run_command("report -", input: interleaved).stdout.contains("deliberate interleaving")
  })
}

test "a missing file, a wrong command and help" with scenarios {
  with_file("", () => {
    expect run_command("report x") == refusal(`"x": no such file or folder`)
    expect run_command("guess").exit_code == 2
    expect run_command("--help").stdout.contains("usage")
  })
}

test "the ranks of a saved tree are placed together" with scenarios {
  with_file("", () => {
    expect run_command("report -", input: ranks)
      == CommandResult { stdout: expected_report("ranks") }
  })
}

test "one process of a tree gets its own report, as far as its findings" with scenarios {
  with_file("", () => {
    expect run_command("report - --process 103", input: ranks)
      == CommandResult { stdout: expected_report("ranks_process_103") }

    expect run_command("report - --process 105", input: ranks)
      == refusal("the readings have no process 105")
  })
}

test "so does the process in a file that has just one" with scenarios {
  with_file(saved_lines().join(""), () => {
    expect run_command("report in --process 100").stdout
      == run_command("report in").stdout.cut_text("\nPlacements\n").0
    expect run_command("report in --process 101") == refusal("the readings have no process 101")
  })
}
