// The files in the owner's cases for `report --from`.
import ./ids { Id }
import ./readings { Job, ProcessReading, Reading }
import ./testing/builders { gib, job, reading, region, thread, tree_job, tree_reading }
import ./testing/server_jobs { launcher, server, solver, stack }
import ./threads { Thread }

fn file_of(taken: [Reading]) -> Text {
  Job { ..job(server), name: "sim" }.line() + taken.map(one => one.line()).join("")
}

fn sim_reading(second: Size, cpus: [Id], ticks: fn(Size) -> Size, sizes: [Int]) -> Reading {
  seen = List.filled_by(cpus.size, at => {
    Thread { ..thread(100 + at, cpus[at], ticks(at)), name: "sim" }
  })

  Reading {
    ..reading(server, second, seen, [region(sizes), stack(0)]),
    high_water: sizes.sum() * gib + 9 * 4096,
  }
}

// Half of the threads move to node 1 between seconds 2 and 3, and stay there.
pub fn settling() -> Text {
  file_of(List.filled_by(6, second => {
    cpus = List.filled_by(8, at => Id(if second < 3 { at % 4 } else { at }))
    sim_reading(second, cpus, _ => second * 100, [5, 5])
  }))
}

// All four threads move to node 1 at second 2, and leave the memory behind.
pub fn leaving() -> Text {
  file_of(List.filled_by(7, second => {
    cpus = List.filled_by(4, at => Id(if second < 2 { at } else { at + 4 }))
    sim_reading(second, cpus, _ => second * 100, [8, 0])
  }))
}

// One thread fills the memory, and the others start at second 2.
pub fn filling() -> Text {
  file_of(List.filled_by(5, second => {
    cpus = List.filled_by(if second < 2 { 1 } else { 8 }, at => Id(at))
    size = min(2 + second * 4, 10)
    sim_reading(second, cpus, at => (if at == 0 { second } else { second - 2 }) * 100, [size, 0])
  }))
}

// A script runs a mesher, and then two ranks from second 2.
pub fn meshing() -> Text {
  lines = List.filled_by(6, second => {
    children: List<ProcessReading> = if second < 2 {
      [solver(101, [0, 1, 2, 3], second * 100, [region([6, 0])])]
    } else {
      [
        solver(102, [0, 1, 2, 3], (second - 2) * 100, [region([10, 0])], rank: 0),
        solver(103, [4, 5, 6, 7], (second - 2) * 100, [region([0, 10])], rank: 1),
      ]
    }

    tree_reading(server, second, [launcher("run.sh", mib: 512)] + children).line()
  })

  Job { ..tree_job(server), name: "run.sh" }.line() + lines.join("")
}
