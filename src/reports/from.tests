// Reports with `--from`, on saved jobs that have a startup.
import server/scenarios { run_command }
import ../ids { Id }
import ../main { refusal, with_file }
import ../readings { Job, ProcessReading }
import ../testing/builders { job, region, tree_job, tree_reading }
import ../testing/random_process { draw_process }
import ../testing/random_tree { draw_tree }
import ../testing/server_jobs { launcher, saved_sim, server, sim_reading, solver, stack }
import ./expected { expected_report }

// Half of the threads move to node 1 between seconds 2 and 3, and stay there.
fn settling() -> Text {
  saved_sim(List.filled_by(6, second => {
    cpus = List.filled_by(8, at => Id(if second < 3 { at % 4 } else { at }))
    sim_reading(second, cpus, _ => second * 100, [region([5, 5]), stack(0)])
  }))
}

// All four threads move to node 1 at second 2, and leave the memory behind.
fn leaving() -> Text {
  saved_sim(List.filled_by(7, second => {
    cpus = List.filled_by(4, at => Id(if second < 2 { at } else { at + 4 }))
    sim_reading(second, cpus, _ => second * 100, [region([8, 0]), stack(0)])
  }))
}

// One thread fills the memory, and the others start at second 2.
fn filling() -> Text {
  saved_sim(List.filled_by(5, second => {
    cpus = List.filled_by(if second < 2 { 1 } else { 8 }, at => Id(at))
    numa_maps = [region([min(2 + second * 4, 10), 0]), stack(0)]
    sim_reading(second, cpus, at => (if at == 0 { second } else { second - 2 }) * 100, numa_maps)
  }))
}

// A script runs a mesher, and then two ranks from second 2.
fn meshing() -> Text {
  lines = List.filled_by(6, second => {
    children: List<ProcessReading> = if second < 2 {
      [solver(101, [0, 1, 2, 3], second * 100, [region([6, 0])])]
    } else {
      [
        solver(102, [0, 1, 2, 3], (second - 2) * 100, [region([10, 0])], rank: 0),
        solver(103, [4, 5, 6, 7], (second - 2) * 100, [region([0, 10])], rank: 1),
      ]
    }

    tree_reading(server, second, [launcher("run.sh", mib: 512)] + children).line()
  })

  Job { ..tree_job(server), name: "run.sh" }.line() + lines.join("")
}

// `rest` begins with the time.
fn report_from(contents: Str, rest: Str) -> Text {
  result = run_command("report - --from {rest}", input: contents)
  expect result.exit_code == 0 and result.stderr == ""
  result.stdout
}

test "threads that settled before --from haven't wandered" with scenarios {
  with_file("", () => {
    expect report_from(settling(), "3s") == expected_report("settling_from_3s")

    expect report_from(settling(), "0s") == expected_report("settling_from_0s")
  })
}

test "threads that left before --from aren't said to have left before the watch" with scenarios {
  with_file("", () => {
    expect report_from(leaving(), "3s") == expected_report("leaving_from_3s")
  })
}

test "growth before --from isn't evidence" with scenarios {
  with_file("", () => {
    expect report_from(filling(), "1500ms") == expected_report("filling_from_1500ms")
  })
}

test "the last reading alone shows no work" with scenarios {
  with_file("", () => {
    expect report_from(settling(), "5s") == expected_report("settling_from_5s")
  })
}

test "a mesher that ended before --from leaves a plan for ranks" with scenarios {
  with_file("", () => {
    expect report_from(meshing(), "2s") == expected_report("meshing_from_2s")

    expect report_from(meshing(), "3s --process 103")
      == expected_report("meshing_from_3s_process_103")
  })
}

test "--from needs a reading, and --process needs a process that's in one" with scenarios {
  with_file(each(settling(), meshing()), () => {
    for rest in ["1m", "5000001us", "1m --process 100", "300000000h"] {
      expect run_command("report in --from {rest}")
        == refusal("there's no reading that far into the watch")
    }

    expect run_command("report in --from 2s --process 101")
      == refusal("the readings have no process 101")
  })
}

test "--from is timed from the beginning of the watch, even for a later process" with scenarios {
  with_file("", () => {
    expect report_from(meshing(), "1s --process 102")
      .starts_with("From 1.0 s into the watch\nsolver (pid 102): 4 readings over 3.0 s")
  })
}

test "--from takes a time, and only for a report" with scenarios {
  with_file(settling(), () => {
    for rest in ["", "3", "soon", "-1s"] {
      result = run_command("report in --from {rest}")
      expect result.exit_code == 2 and result.stdout == ""
    }

    expect run_command("watch 100 --from 1s").exit_code == 2
  })
}

test "damage is refused as before, on either side of --from" with scenarios {
  (whole, damaged) = each(("N0=9", "N7=9"), (`"cpu":0`, `"cpu":99`), ("spare", "spar"))
  var lines = each(settling(), meshing()).lines().map(line => "{line}\n")
  at = each(2, 4, 5)
  lines[at] = lines[at].replace(whole, damaged)
  with_file(lines.join(""), () => {
    before = run_command("report in")
    expect before.exit_code == 1 and before.stderr.starts_with("farside: line {at + 1}: ")
    for time in ["3s", "1m"] { expect run_command("report in --from {time}") == before }
  })
}

test "--from 0s only adds a line" (seed: u64) with scenarios {
  made = draw_process(seed)
  tree = draw_tree(seed)
  alone = job(made.layout).line() + made.readings().map(taken => taken.line()).join("")
  together = tree_job(tree.layout).line() + tree.readings().map(taken => taken.line()).join("")
  with_file("", () => {
    for (contents, rest) in [(alone, ""), (together, ""), (together, " --process 102")] {
      expect report_from(contents, "0s{rest}")
        == "From 0.0 s into the watch\n" + run_command("report -{rest}", input: contents).stdout
    }
  })
}
