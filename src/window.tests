fn of_times(from_ms: Size, times: [Size]) -> (Int, Int, Int) {
  var window = Window(from_ms)
  for after_ms in times { window.note(after_ms) }
  (window.readings, window.first_ms, window.span_ms())
}

expect of_times(1000, [0, 1000, 1000, 2500]) == (3, 1000, 1500)
expect of_times(1001, [0, 1000, 1000, 2500]) == (1, 2500, 0)
expect of_times(2501, [0, 1000, 1000, 2500]) == (0, 0, 0)
expect of_times(0, [500, 2500]) == (2, 500, 2500)
expect of_times(1, [500, 2500]) == (2, 500, 2000)
