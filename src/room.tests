import ./layout { HugePool }
import ./readings { TreeReading }
import ./testing/builders { follow_tree, gib, machine, process }

// The kernel keeps 2 GiB of this.
const one = machine([100])

// Returns a reading of processes that each have a region with these fields and this many GiB.
fn taken(second: Size, regions: [(Str, Int)], spare: Spare) -> TreeReading {
  processes = List.filled_by(regions.size, at => {
    (fields, size) = regions[at]
    process(100 + at, [], 0, ["7f00 default {fields} N0={size} kernelpagesize_kB=1048576"])
  })

  TreeReading { after_ms: second * 1000, spare: [spare], processes }
}

fn spare(free: Int, file_cache: Int = 0) -> Spare {
  Spare { free: free * gib, file_cache: file_cache * gib }
}

fn room_in_gib(readings: [TreeReading]) -> i128 {
  follow_tree(one, readings).room[0].ordinary / gib
}

test "every process's memory is given back, but only its share of what several map" {
  expect room_in_gib([taken(0, [("anon=6", 6), ("anon=9", 9)], spare(10))]) == 23
  expect room_in_gib([taken(0, [("mapmax=3", 6), ("mapmax=3", 6)], spare(10))]) == 12
}

test "a cached file is room once, even on a node that's full" {
  mapped: List<(Str, Int)> = [("file=/mesh mapmax=5", 1), ("file=/mesh mapmax=5", 1), ("anon=6", 6)]
  expect room_in_gib([taken(0, mapped, spare(10, file_cache: 1))]) == 15
  expect room_in_gib([taken(0, mapped, spare(0, file_cache: 1))]) == 7
}

test "so is a deleted file, even if it could be in a tmpfs beside other programs' cached files" {
  scratch = (`file=/tmp/a\040(deleted)`, 6)
  for (file_cache, room) in [(0, 14), (6, 14), (9, 17)] {
    expect room_in_gib([taken(0, [scratch], spare(10, file_cache))]) == room
  }

  expect room_in_gib([taken(0, [scratch, ("file=/mesh", 4)], spare(10, file_cache: 4))]) == 18
}

test "room is never more than the node holds" {
  expect room_in_gib([taken(0, [("anon=60", 60), ("anon=60", 60)], spare(10))]) == 100
}

test "huge pages are given back to their own pool" {
  huge_pools = [HugePool { page_size: gib, bytes: 9 * gib, free: gib }]
  seen = taken(0, [("huge mapmax=2", 4), ("huge", 3)], Spare { ..spare(10), huge_pools })
  room = follow_tree(one, [seen]).room[0]
  expect (room.ordinary, room.of(:huge(gib)), room.of(:huge(2 << 20))) == (8 * gib, 6 * gib, 0)
}

test "room is that of the last reading in which the whole job was fullest" {
  expect room_in_gib([
    taken(0, [("anon=9", 9)], spare(10)),
    taken(1, [("anon=5", 5), ("anon=5", 5)], spare(20)),
    taken(2, [("anon=6", 6), ("anon=4", 4)], spare(30)),
    taken(3, [("file=/mesh", 8), ("file=/mesh", 8)], spare(50)),
  ]) == 38
}
