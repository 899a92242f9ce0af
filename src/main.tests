// These tests run the real main on a simulated machine.
import server/scenarios { CommandResult, run_command }
import ./samples { follow, job, machine, reading, region, thread }

const two = machine([16, 16])

fn saved_lines() -> List<Text> {
  [job(two).line()] + List.filled_by(3, second => {
    seen = [thread(100, 0, second * 100), thread(101, 4, second * 100)]
    reading(two, second, seen, [region([8, 0])]).line()
  })
}

fn with_file(contents: Str, scene: fn()) {
  scenarios.run(main, autostart: false, files: [("in", contents)], scene)
}

fn refusal(message: Str) -> CommandResult {
  CommandResult { exit_code: 1, stderr: "farside: {message}\n" }
}

test "saved readings come from a file or standard input" with scenarios {
  contents = saved_lines().join("")
  with_file(contents, () => {
    result = run_command("report in")
    expect result.exit_code == 0 and result.stderr == ""
    expect result.stdout.starts_with("solver (pid 100): 3 readings over 2.0 s")
    expect run_command("report -", input: contents) == result
  })
}

test "half a line at the end is left out, with a warning" with scenarios {
  contents = saved_lines().join("")
  with_file(contents[..contents.size - 40], () => {
    result = run_command("report in")
    expect result.exit_code == 0 and result.stdout.contains("2 readings over 1.0 s")
    expect result.stderr == "farside: the last reading is incomplete, and was left out\n"
  })
}

test "other damage is refused, with its line" with scenarios {
  lines = saved_lines()
  start = lines[0] + lines[1]
  with_file("", () => {
    expect run_command("report in") == refusal("line 1: the file ends before its first reading")
    expect run_command("report -", input: start + lines[3] + lines[2])
      == refusal("line 4: the reading is earlier than the one before it")
    expect run_command("report -", input: start + lines[2].replace("N0", "N7"))
      == refusal("line 3: a region has pages on a node that isn't in the layout")

    for rest in ["\{\n" + lines[2], "\{}\n"] {
      result = run_command("report -", input: start + rest)
      expect result.exit_code == 1 and result.stdout == ""
      expect result.stderr.starts_with("farside: line 3: not what `farside watch --save` writes")
    }
  })
}

test "a missing file, a wrong command and help" with scenarios {
  with_file("", () => {
    expect run_command("report x") == refusal(`"x": no such file or folder`)
    expect run_command("guess").exit_code == 2
    expect run_command("--help").stdout.contains("usage")
  })
}
