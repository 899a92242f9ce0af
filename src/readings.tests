import ./testing/builders { job, machine, reading, region, thread, tree_job }

test "a job and a reading read back from their lines" (name: Text) {
  watched = Job { ..job(machine([8, 8])), name }
  expect watched.line().lines().size == 1
  expect parse_job(watched.line()) == watched

  taken = reading(watched.layout, 3, [Thread { ..thread(100, 5, 40), name }], [region([1, 2])])
  expect taken.line().lines().size == 1
  expect parse_reading(taken.line()) == taken
}

test "any reading reads back from its line" (taken: Reading) {
  expect taken.line().lines().size == 1
  expect parse_reading(taken.line()) == taken
}

test "so do the largest numbers" {
  most = regions.max_bytes - 1
  taken = Reading { ..reading(machine([8]), 3, [thread(100, 0, most)], []), high_water: most }
  expect parse_reading(taken.line()) == taken
}

test "a saved layout is checked as it's read" {
  line = job(machine([8, 8])).line()
  expect parse_job(line.replace("[10,20]", "[10]")) fails json.Error { .. }
  expect parse_job(line.replace("4-7", "3-7")) fails json.Error { .. }
  expect parse_job(line.replace("4-7", "7-4")) fails json.Error { .. }
}

test "any reading of a tree reads back from its line" (taken: TreeReading) {
  expect taken.line().lines().size == 1
  expect parse_tree_reading(taken.line()) == taken
}

test "only a tree's first line says that it's one" {
  expect tree_job(machine([8])).line().ends_with(`]},"tree":true}` + "\n")
  expect not job(machine([8])).line().contains("tree")
}
