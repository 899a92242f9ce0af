import ./samples { job, machine, reading, region, thread }

test "a job and a reading read back from their lines" (name: Text) {
  watched = Job { ..job(machine([8, 8])), name }
  expect watched.line().lines().size == 1
  expect parse_job(watched.line()) == watched

  taken = reading(watched.layout, 3, [Thread { ..thread(100, 5, 40), name }], [region([1, 2])])
  expect taken.line().lines().size == 1
  expect parse_reading(taken.line()) == taken
}

test "a saved layout is checked as it's read" {
  line = job(machine([8, 8])).line()
  expect parse_job(line.replace("[10,20]", "[10]")) fails json.Error { .. }
  expect parse_job(line.replace("4-7", "3-7")) fails json.Error { .. }
  expect parse_job(line.replace("4-7", "7-4")) fails json.Error { .. }
}
