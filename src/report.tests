import random
import ./ids { Id }
import ./layout { HugePool, Layout, Spare }
import ./readings { Reading }
import ./testing/builders {
  all_cpus, follow, gib, id_set, machine, nodes_3_and_8, process, reading, region, thread,
  two_nodes, watch, watch_tree,
}
import ./testing/random_process { Area, RandomProcess, draw_process, on_node }
import ./threads { Thread }

fn report(layout: Layout, numa_maps: [Text], before: [Id], after: [Id]) -> Text {
  of_process(watch(layout, numa_maps, [copy before, copy after]))
}

test "placements are compared, and one is recommended" {
  expect report(two_nodes, [region([8, 0])], all_cpus, all_cpus).cut_text("\nPlacements\n").1 == """
                             Threads on  Memory on  Private  Shared  Load
      As it runs now         0-1         0             15.0    15.0  2.00
      Bound to one node      0           0             10.0    10.0  2.00  has 4 of the 8 cores needed
      Interleaved            0-1         0-1           15.0    15.0  1.00  <- recommended
      Threads fill own data  0-1         0-1           10.0    15.0  1.00  needs a change to the code

      Private is the mean distance to memory if each thread keeps to its own data, and Shared if
      all threads use all of it. Local memory is 10. A load above 1 asks more of one node's
      memory than its own cores could. These are estimates, so time the next run.

    Next launch
      Interleave the memory over the nodes that run the threads, to share the load:

        numactl --cpunodebind=0-1 --interleave=0-1 COMMAND

      At its fullest, it would use:
        node 0  4.0 GiB  of  16.0 GiB
        node 1  4.0 GiB  of  16.0 GiB

      If the threads keep to their own data, a change to the code would do better: pin them, and
      have each one be the first to write its own part.

    """
}

test "each kind of placement has its command" {
  expect report(two_nodes, [region([0, 8])], [0, 4], [0, 4])
    .contains("numactl --cpunodebind=1 --membind=1 COMMAND")
  expect report(two_nodes, [region([4, 15])], [0], [0])
    .contains("numactl --cpunodebind=1 --preferred=1 COMMAND")
  expect report(two_nodes, [region([4, 4])], all_cpus, all_cpus.reversed())
    .contains("OMP_PROC_BIND=spread OMP_PLACES=cores numactl --cpunodebind=0-1 COMMAND")
  expect report(two_nodes, [region([4, 4])], all_cpus, all_cpus).ends_with("is clearly better.\n")
}

test "a command has the kernel's numbers for the nodes" {
  var nodes = two_nodes.nodes
  nodes[1].id = 8
  expect report(Layout { nodes }, ["7f00 default N8=999999 kernelpagesize_kB=4"], [0, 4], [0, 4])
    .contains("numactl --cpunodebind=8 --membind=8 COMMAND")
}

test "so does the remark that a node has no room" {
  numa_maps: List<Text> = ["7f00 default huge N3=9 kernelpagesize_kB=1048576"]
  lines = report(nodes_3_and_8(), numa_maps, [0], [0]).lines()
  expect lines.any(line => line.contains("As it runs now") and line.ends_with("no room on node 3"))
}

test "memory isn't interleaved over a node that has none, or that's closed to the job" {
  (middle_size, allowed) = each((0, "0-2"), (16, "0,2"))
  layout = machine([16, middle_size, 32])
  history = follow(layout, List.filled_by(2, second => {
    seen = List.filled_by(12, cpu => thread(cpu, cpu, second * 100))
    Reading { ..reading(layout, second, seen, [region([8, 0, 0])]), allowed_nodes: id_set(allowed) }
  }))

  expect of_process(history).contains("""
        numactl --cpunodebind=0-2 --interleave=0,2 COMMAND

      At its fullest, it would use:
        node 0  4.0 GiB  of  16.0 GiB
        node 2  4.0 GiB  of  32.0 GiB

    """)
}

test "the next launch has room for the fullest reading, though the job then shrank a little" {
  sizes: List<List<Int>> = [[8, 8], [8, 7]]
  history = follow(two_nodes, List.filled_by(2, at => {
    reading(two_nodes, at, [thread(1, 0, at * 100)], [region(sizes[at])])
  }))

  expect of_process(history).ends_with("""
        numactl --cpunodebind=0 --preferred=0 COMMAND

      At its fullest, it would use:
        node 0   15.7 GiB  of  16.0 GiB
        node 1  327.7 MiB  of  16.0 GiB

    """)
}

test "a peak that the watch missed is mentioned" {
  history = follow(two_nodes, List.filled_by(2, at => {
    Reading { ..reading(two_nodes, at, [thread(1, 4, at)], [region([8, 0])]), high_water: 10 * gib }
  }))

  expect of_process(history).ends_with(
    "2.0 GiB above anything in the readings, it would use:\n    node 0  10.0 GiB  of  16.0 GiB\n"
  )
}

test "so is room for huge pages that the fullest reading lacks" {
  pool = HugePool { page_size: gib, bytes: 2 * gib, free: 2 * gib }
  spare = List.filled(2, Spare { free: 6 * gib, file_cache: 0, huge_pools: [pool] })
  history = follow(two_nodes, [
    reading(two_nodes, 0, [thread(1, 4, 0)], ["7e00 default huge N0=2 kernelpagesize_kB=1048576"]),
    Reading { ..reading(two_nodes, 1, [thread(1, 4, 100)], [region([8, 0])]), spare },
  ])

  expect of_process(history).ends_with(
    "10.0 GiB  of  16.0 GiB\n  That allows 2.0 GiB for memory from other times, or that could be in two places.\n"
  )
}

// Each phase has the job's regions, how many of its threads work, and for how many readings. The
// threads are pinned to the nodes in turn.
fn in_phases(phases: [(List<Text>, Size, Size)]) -> Text {
  layout = machine([1024, 1024])
  var taken = List<Reading>()
  var threads = all_cpus.map(at => {
    Thread { ..thread(at, at % 2 * 4 + at / 2, 0, is_pinned: true), is_running: false }
  })

  for (numa_maps, working, count) in phases {
    for _ in 0..count {
      for at in 0..working { threads[at].ticks += 100 }
      taken.push(reading(layout, taken.size, threads, numa_maps))
    }
  }

  of_process(follow(layout, taken))
}

test "a buffer that was freed before the workers started isn't blamed, or remedied" {
  written = in_phases([([region([20, 0])], 1, 3), ([region([8, 8])], 8, 60)])
  expect not written.contains("MISTAKE") and written.contains("Launch it as before")
}

test "nor is one that the results are gathered in" {
  written = in_phases([([region([4, 4])], 8, 60), ([region([20, 4])], 1, 3)])
  expect not written.contains("MISTAKE") and written.contains("Launch it as before")
}

test "nor does a brief peak hide a mistake" {
  written = in_phases([([region([10, 10])], 1, 3), ([region([16, 0])], 8, 60)])
  expect written.contains("MISTAKE: memory looks claimed") and written.contains("--interleave=0-1")
}

type Share = Int where 1 <= it <= 8
type Workers = Int where 2 <= it <= 8

test "a brief peak under one thread changes nothing from the regions to the command" (
  sizes: [Share; 2],
  times_as_large: [Share; 2],
  workers: Workers,
) {
  (is_before, is_after) = each((true, false), (false, true), (true, true))
  usual = region([sizes[0] * 4, sizes[1]], each("default", "interleave:0-1", "bind:1"))
  buffer = region(times_as_large.map(times => times * (sizes[0] + 2)), "default", "7a00")
  reports = [false, true].map(has_peak => {
    written = in_phases([
      (if has_peak and is_before { [usual, buffer] } else { [usual] }, 1, 3),
      ([usual], workers, 60),
      (if has_peak and is_after { [usual, buffer] } else { [usual] }, 1, 3),
    ])

    judged = written.cut_text("Largest regions").1 else panic("there are regions")
    copy judged.cut_text("At its fullest").0
  })

  expect reports[1] == reports[0]
}

test "sometimes there's nothing to recommend" {
  expect report(machine([16]), [region([8])], [0], [0]).ends_with("so all memory is local.\n")
  expect report(two_nodes, [region([8, 0])], [], []).ends_with("until the job is seen at work.\n")
  expect report(two_nodes, [region([20, 20])], [0], [0]).ends_with("so none is recommended.\n")
}

type Gib = Int where 0 <= it <= 9
type Cpu = Int where 0 <= it <= 11

table Policy | text: Str {
  none_set   | "default"
  local      | "local"
  bound      | "bind:1"
  striped    | "interleave:0-2"
}

data DrawnRegion { policy: Policy, sizes: [Gib; 3], is_stack: Bool }

test "any job gets a report, and a mistake needs memory that was first touched" (
  sizes: [Gib; 3],
  steps: List<(List<DrawnRegion>, List<Cpu>)>,
  are_pinned: Bool,
) {
  layout = machine(sizes.map(size => Int(size) * 4))
  taken = List.filled_by(steps.size, second => {
    (drawn, cpus) = steps[second]
    numa_maps = drawn.map(one => {
      region(one.sizes.map(size => Int(size)), one.policy.text)
        + if one.is_stack { " stack" } else { "" }
    })

    seen = List.filled_by(cpus.size, at => thread(at, cpus[at], second * 100, are_pinned))
    reading(layout, second, seen, numa_maps)
  })

  written = of_process(follow(layout, [reading(layout, 0, [], [])] + taken))
  expect not written.contains("NaN")
  if steps.all(step => step.0.all(one => one.policy is :bound | :striped)) {
    expect not written.contains("MISTAKE")
  }
}

const job_count = 300

fn made_up_jobs() -> List<RandomProcess> {
  List.filled_by(job_count, seed => draw_process(u64(seed)))
}

fn with_page_size(job: RandomProcess, ordinary_size: Int) -> RandomProcess {
  areas = job.areas.map(seen => seen.map(area => {
    Area { ..area, page_size: if area.is_huge() { area.page_size } else { ordinary_size } }
  }))

  RandomProcess { ..job, areas }
}

test "the same bytes in pages of another size change nothing but the column of page sizes" {
  for job in made_up_jobs() {
    usual = of_process(with_page_size(job, 4096).history())
    expect of_process(job.history()).replace(" 8 KiB ", " 4 KiB ") == usual
    expect of_process(with_page_size(job, 8192).history()).replace(" 8 KiB ", " 4 KiB ") == usual
  }
}

test "no finding lists an interleaved region, or counts it in a pile" {
  var piles = 0
  for job in made_up_jobs() {
    history = job.history()
    written = findings.text(history, diagnosis.of(history)).words().list().join(" ")
    for area in job.areas[0] {
      if area.policy.starts_with("interleave") { expect not written.contains(area.address) }
    }

    pile = written.cut_text(" of the memory that goes wherever")
    if pile.1 is none { continue }
    piles += 1
    expect job.areas.any(seen => job.layout.all().any(node => {
      touched = on_node(seen, node, area => {
        is_own = not area.is_file or area.copied_bytes * 2 > area.bytes.sum()
        is_own and job.policy_of(area) is "default" | "local"
      })

      pile.0.contains("Node {job.layout.nodes[node].id} has {wording.size(touched)},")
    }))
  }

  expect piles >= 10
}

// Returns true if the line says where this thread ran, and nothing more.
fn is_a_move(line: Str, name: Str) -> Bool {
  line.words()
      .list()
      .map(word => if word[0].is_digit() { "N" } else { word })
      .join(" ")
      .replace("nodes", "node")
    == "thread N ({name}) left node N and did N of its work on node N"
}

test "all that's ever said of a particular thread is where it ran" {
  var moves = 0
  for job in made_up_jobs() {
    renamed = job.threads.map(seen => {
      seen.map(each_thread => Thread { ..each_thread, id: 9999 - each_thread.id, name: "worker" })
    })

    usual = of_process(job.history()).lines()
    other = of_process(RandomProcess { ..job, threads: renamed }.history()).lines()
    expect usual.filter(line => not is_a_move(line, "solver"))
      == other.filter(line => not is_a_move(line, "worker"))
    moves += usual.count(line => is_a_move(line, "solver"))
  }

  expect moves >= 10
}

// One thread works on node 0 throughout, and the report begins at the second reading.
fn report_after_startup(at_startup: [Text], later: [Text]) -> Text {
  taken = List.filled_by(3, at => {
    reading(two_nodes, at, [thread(1, 0, at * 100)], if at == 0 { at_startup } else { later })
  })

  of_process(follow(two_nodes, taken, from_ms: 1000))
}

test "memory from before the window isn't shown, but the next launch has room for it" {
  written = report_after_startup([region([10, 10], address: "7e0000000000")], [region([0, 4])])
  expect written.starts_with("solver (pid 100): 2 readings over 1.0 s, with up to 1 busy thread\n")
  expect written.contains("4.0 GiB  4 KiB  default  100% on 1") and not written.contains("7e00")
  expect written.contains("no room on node") and not written.contains("--membind")
}

test "interleaving that was only seen before the window isn't called a mistake" {
  written = report_after_startup([region([0, 8], "interleave:1")], [region([0, 8])])
  expect written.contains("Note: deliberate interleaving") and not written.contains("MISTAKE")
  expect report_after_startup([region([0, 8])], [region([0, 8])]).contains("MISTAKE")
}

test "a job that has no memory left in the window gets no recommendation" {
  expect report_after_startup([region([8, 0])], []).contains("There's no recommendation")
}

// Returns the job's readings, in which threads may rest, be missed, or come and go unseen.
fn unsteady(made: RandomProcess, seed: u64) -> List<Reading> {
  var rng = random.new(seed), taken = made.readings(), ticks = 0
  for edit one in taken {
    ticks += rng.below(2000)
    one.ticks = if rng.chance(0.8) { ticks } else { none }
    one.threads = one.threads.filter_map(seen => {
      if rng.chance(0.1) { return none }
      Thread {
        ..seen,
        is_running: rng.chance(0.7),
        started: if rng.chance(0.2) { ticks } else { 7 },
      }
    })
  }

  taken
}

test "however much work was done before the window, and wherever, the report is the same" (
  seed: u64,
) {
  made = draw_process(seed)
  for from in 1..made.areas.size {
    var taken = unsteady(made, seed)
    expected = of_process(follow(made.layout, taken, from * 1000))

    // The threads that the earlier readings saw have done more, and have done it on one CPU.
    earlier =
      Set.of(taken[..=from].flat_map(one => one.threads).map(seen => (seen.id, seen.started)))
    for at, edit one in taken {
      more = min(at, from) * 5000
      one.ticks = one.ticks.map(ticks => Size(ticks + more * 20))
      for edit seen in one.threads {
        if earlier.has((seen.id, seen.started)) { seen.ticks += more }
        if at < from {
          seen = Thread { ..seen, cpu: 0, is_running: true, allowed_cpus: id_set("0") }
        }
      }
    }

    expect of_process(follow(made.layout, taken, from * 1000)) == expected
  }
}

test "as far as its findings, it's the report of a watch that began with the window" (seed: u64) {
  _ = compare_with_later_watch(draw_process(seed))
}

test "so it is, in other words, for threads that wandered before the window" {
  expect made_up_jobs().count(made => compare_with_later_watch(made)) >= 1
}

// Returns true if any of the job's reports had to be reworded.
fn compare_with_later_watch(made: RandomProcess) -> Bool {
  var is_reworded = false
  for from in 1..made.areas.size {
    taken = made.readings()
    later = taken[from..].map(one => Reading { ..one, after_ms: one.after_ms - from * 1000 })
    written = as_far_as_findings(follow(made.layout, taken, from * 1000))
    expected = as_far_as_findings(follow(made.layout, later))
    if not expected.contains("before the watch began") {
      expect written == expected
      continue
    }

    is_reworded = true

    // Other words make the lines break in other places.
    expect unwrapped(written)
      == unwrapped(expected)
        .replace("before the watch began", "before this report begins")
        .replace("watching from launch would", "a report without --from may")
  }

  is_reworded
}

fn unwrapped(written: Str) -> Text { written.replace("\n    ", " ") }

test "a report only speaks of the watch if it has all of that process's readings" {
  (first, from_ms) = (each<Size>(0..3), each<Size>(0, 1, 1000, 1001, 2000, 3000))
  family = watch_tree(two_nodes, 5, second => {
    worker = process(101, [4], second * 100, [region([8, 0])])
    [process(100, [], 0, [])] + if second >= first { [worker] } else { [] }
  }, from_ms)

  for written in [of_family(family), as_far_as_findings(family.members[1].history)] {
    is_whole = from_ms <= first * 1000
    expect written.contains("watch") == is_whole and written.contains("--from") != is_whole
  }
}
