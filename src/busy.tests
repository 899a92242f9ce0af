// How many cores a process needs.
import random
import ./readings { ProcessReading }
import ./testing/builders { region, thread, watch_tree }
import ./testing/server_jobs { server, solver }
import ./threads { Thread }

// Threads that work side by side, each for this much of the time, in each of these spans of ticks.
data Team { size: Size, percent: Size, spans: List<(Int, Int)> = [], is_pool: Bool }

fn Team.states_at(self, now: Int, edit rng: random.Rng) -> List<(Size, Bool)> {
  used = @spans.sum(((from, to)) => now.clamp(from, to) - from) * @percent / 100
  is_at_work = @spans.any(((from, to)) => from <= now < to)
  List.filled_by(@size, _ => (Size(used), is_at_work and rng.below(100) < @percent))
}

// Returns the busy threads that a watch of these teams finds. A team's threads are started when it
// first has work, unless it's a pool.
fn busy_in(teams: [Team], ticks: Int, edit rng: random.Rng) -> Size {
  var taken = List<ProcessReading>()
  for second in 0..=ticks / 100 {
    var seen = List<Thread>()
    for number, team in teams {
      if not team.is_pool and not team.spans.any(span => span.0 <= second * 100) { continue }
      for at, (used, is_running) in team.states_at(second * 100, edit rng) {
        seen.push(Thread { ..thread(1000 * number + at, 0, used), is_running })
      }
    }

    taken.push(ProcessReading {
      ..solver(101, [], 0, [region([1, 0])]),
      ticks: seen.sum(one => one.ticks),
      threads: seen,
    })
  }

  watch_tree(server, taken.size, second => [taken[second]]).members[0].history.busy.most()
}

fn draw_team(edit rng: random.Rng, size: Size) -> Team {
  Team {
    size,
    percent: if rng.chance(0.5) { 100 } else { Size(rng.between(40, 100)) },
    is_pool: rng.chance(0.5),
  }
}

test "a process has as many busy threads as ever work side by side, however it hands over or pauses" {
  for seed in 0..2000 {
    var rng = random.new(u64(seed)), now = 0
    var teams = List.filled_by(3, _ => draw_team(edit rng, rng.between(1, 6)))
    for _ in 0..rng.between(1, 4) {
      end = now + rng.between(200, 400)
      teams[rng.below(3)].spans.push((now, end))
      now = end + if rng.chance(0.5) { rng.between(1, 400) } else { 0 }
    }

    largest = teams.filter(team => not team.spans.is_empty()).map(team => team.size).max() else 0
    throughout = Team { ..draw_team(edit rng, rng.below(2)), spans: [(0, now)] }
    pollers = Team { size: rng.below(9), percent: 1, spans: [(0, now)], is_pool: true }
    expect busy_in(teams + [throughout, pollers], now, edit rng) == largest + throughout.size
  }
}

test "rounding doesn't make a job seem to need more cores" {
  expect [(404, 1000), (440, 1000), (460, 1000), (2, 1)].map(((used, ms)) => cores_for(used, ms))
    == [4, 4, 5, 1]
}

// Returns the count for threads that used these ticks in one second, and in the second before.
fn count_busy(ticks: [Int]) -> Size {
  count(ticks.map(used => Effort { used, before: used, is_running: true }))
}

fn count(efforts: [Effort]) -> Size { counts(efforts, 0, 1000).sharing_work() }

test "helpers only need cores when they add up" {
  expect count_busy([]) == 0
  expect count_busy([100, 98, 50, 1, 2]) == 3
  expect count_busy([100] + List.filled(60, 5)) == 4
}

test "a thread counts beside those that it started if it still runs, or can't have stopped first" {
  workers = List.filled(4, Effort { used: 50, before: 0, is_running: true })
  for (used, is_running, expected) in [
    (50, false, 4),
    (62, false, 4),
    (63, false, 5),
    (50, true, 5),
  ] {
    expect count([Effort { used, before: 100, is_running }] + workers) == expected
  }
}

// Each interval has the ticks that each thread used in it.
fn most_in(intervals: [List<Size>], elapsed_ms: Size) -> Size {
  var busy = Busy()
  for ticks in intervals {
    efforts = ticks.map(used => Effort { used, before: none, is_running: false })
    busy.add(counts(efforts, ticks.sum(), elapsed_ms))
  }

  busy.most()
}

test "a pause doesn't count, even if it comes first or the readings are close together" {
  expect most_in([[0, 1, 1], [100, 1, 1]], 1000) == 1
  expect most_in([[10, 0, 0], [10, 1, 1], [0, 1, 1]], 100) == 1
}

test "light threads count where the process works hardest, and elsewhere from a tenth of a core" {
  expect most_in([[5, 5, 5], [1, 0, 0]], 1000) == 3
  expect most_in([[100, 0, 0], [10, 10, 10]], 1000) == 3
  expect most_in([[100, 0, 0], [9, 9, 9]], 1000) == 1
}
