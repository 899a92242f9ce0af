// These tests compare a job whose regions change their policies with one that kept each policy for
// as long as NOTES.md says that it counts.
import random
import ./diagnosis
import ./history { History }
import ./layout { Layout }
import ./report
import ./testing/builders { follow, machine, reading, thread }

const node_ids: List<Int> = [0, 2, 5]

table Setting | text: Str                 | interleaved_over: List<Int> {
  unset       | "default"                 | []
  local       | "local"                   | []
  bound       | "bind:0,2"                | []
  pair        | "interleave:0,2"          | [0, 2]
  single      | "interleave:5"            | [5]
  flagged     | "interleave=static:0,2,5" | [0, 2, 5]
  weighted    | "weighted interleave:2,5" | [2, 5]
  with_absent | "interleave:0-2"          | [0, 1, 2]
}

// The percentages of a region on each node, many of them at or just below 90% of an equal share.
const spreads: List<List<Int>> = [
  [0, 0, 0],
  [100, 0, 0],
  [0, 10, 90],
  [0, 11, 89],
  [50, 50, 0],
  [45, 45, 10],
  [56, 44, 0],
  [30, 30, 40],
  [40, 31, 29],
  [0, 45, 55],
]

data Array { address: Text, setting: Setting, percents: List<Int> }

// Returns the arrays at each reading. Any of them may be missing, or have no pages.
fn draw(seed: u64) -> List<List<Array>> {
  var rng = random.new(seed)
  List.filled_by(rng.between(2, 5), _ => {
    ["7a", "7b", "7c"].filter(_ => rng.chance(0.8)).map(address => Array {
      address,
      setting: if rng.chance(0.4) { :unset } else { Setting.all[rng.below(Setting.all.size)] },
      percents: spreads[rng.below(spreads.size)],
    })
  })
}

// Returns the setting that the array counts as having, after these earlier readings.
fn counted_setting(array: Array, earlier: [List<Array>]) -> Setting {
  if array.setting is not :unset | :local { return array.setting }
  latest = earlier
      .flat_map(arrays => arrays)
      .last_where(other => {
        other.address == array.address and not other.setting.interleaved_over.is_empty()
      })?.setting
    else return array.setting

  is_even = latest.interleaved_over.all(id => {
    percent = if node_ids.find(id) is some(at) { array.percents[at] } else { 0 }
    percent * latest.interleaved_over.size >= 90
  })

  if is_even { latest } else { array.setting }
}

fn line(array: Array) -> Text {
  var written = "{array.address} {array.setting.text}"
  if array.percents.sum() == 0 { return written }
  for at, percent in array.percents {
    if percent > 0 { written.add(" N{node_ids[at]}={percent << 14}") }
  }

  written + " kernelpagesize_kB=4"
}

// Three threads move on to the next node at each reading.
fn watch_arrays(steps: [List<Array>]) -> History {
  var nodes = machine([32, 32, 32]).nodes
  for at, id in node_ids { nodes[at].id = id }
  layout = Layout { nodes }
  follow(layout, List.filled_by(steps.size, second => {
    seen = List.filled_by(3, at => thread(at, (at + second) % 3 * 4, second * 100))
    reading(layout, second, seen, steps[second].map(array => line(array)))
  }))
}

test "a region that was seen interleaved counts as such just while it's evenly spread" {
  var changed = 0
  for seed in 0..1000 {
    steps = draw(u64(seed))

    // Each reading has addresses of its own here, so that the program has nothing to recall.
    as_if = List.filled_by(steps.size, at => steps[at].map(array => Array {
      address: "{array.address}0000{at}",
      setting: counted_setting(array, steps[..at]),
      percents: array.percents,
    }))

    var expected = report.of_process(watch_arrays(as_if))
    for at in 0..steps.size { expected = expected.replace("0000{at}", "00000") }

    seen =
      steps.map(arrays => arrays.map(array => Array { ..array, address: "{array.address}00000" }))
    expect report.of_process(watch_arrays(seen)) == expected
    if as_if.flat_map(arrays => arrays.map(array => array.setting))
        != steps.flat_map(arrays => arrays.map(array => array.setting)) {
      changed += 1
    }
  }

  expect changed >= 100
}

test "evenly spread memory that was seen interleaved is no mistake, whatever came between" (
  seed: u64,
) {
  first = Array { address: "7a", setting: :pair, percents: each([0, 0, 0], [50, 50, 0]) }
  between = draw(seed).map(arrays => arrays.filter(array => {
    array.address != first.address or array.setting.interleaved_over.is_empty()
  }))

  last = Array { address: "7a", setting: each(Setting.unset, :local), percents: [45, 55, 0] }
  history = watch_arrays([[first]] + between + [[]] + List.filled(40, [last]))
  expect not diagnosis.of(history).has_mistake()
}
