const status = "Name:\tsolver\nVmHWM:\t    1752 kB\nCpus_allowed:\tf\nCpus_allowed_list:\t0-3\n"

fn stat(name: Str, state: Str) -> Text {
  "2046 ({name}) {state} 2036 2036 1420 0 -1 4194304 99 0 0 0 700 42 5 6 20 0 1 0 8138 3133440 413 "
    + "18446744073709551615 94557027090432 94557027110313 140725313706912 0 0 0 0 0 0 0 0 0 17 3 "
    + "0 0 0 0 0 94557027126320 94557027127936 94557288169472 140725313710612 0 0 0 0\n"
}

test "a thread is read from its files, whatever it calls itself" {
  name = each("solver", "", "a b", ") S 1 (", "two\nlines")
  expect parse(stat(name, "R"), status) == Thread {
    id: 2046,
    started: 8138,
    name,
    is_running: true,
    cpu: 3,
    ticks: 742,
    allowed_cpus: ids.of([0, 1, 2, 3]),
  }
}

test "a sleeping thread isn't running, and a zombie isn't a thread" {
  expect parse(stat("solver", "S"), status)?.is_running == false
  expect parse(stat("solver", "Z"), status) is none
}

test "files that lack a field are refused" {
  expect parse(each("", "1 (a)", "1 (a) R 1 2 3"), status) fails Malformed {}
  expect parse(stat("solver", "R"), "") fails Malformed {}
}

test "a size in status is in kilobytes" {
  expect status_bytes(status, "VmHWM") == 1_794_048
  expect status_bytes(status, "VmSwap") is none
}

test "a process's summary has its parent" {
  expect summary(stat(") S 1 (", "Z"))
    == Summary { pid: 2046, parent: 2036, name: ") S 1 (", started: 8138, ticks: 742 }
}
