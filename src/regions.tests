fn one(line: Str) -> Region {
  parse([line], [0, 1]).first() else panic("the line has pages")
}

fn with_fields(fields: Str) -> Region { one("7f00 {fields} N0=4 kernelpagesize_kB=4") }

test "a region is read from its line" {
  expect one("55aef7c28000 default heap anon=7 dirty=7 active=0 N0=4 N1=3 kernelpagesize_kB=4")
    == Region {
      address: "55aef7c28000",
      label: "heap",
      policy: Policy { mode: :first_touch, text: "default" },
      backing: :anonymous,
      page_size: 4096,
      pages: [4, 3],
    }
}

test "each region's pages count at its own size" {
  found = parse(
    [
      "1000 default anon=3 N0=1 N1=2 kernelpagesize_kB=4",
      "2000 default anon=5 N1=5 kernelpagesize_kB=64",
      `3000 default file=/anon_hugepage\040(deleted) huge anon=3 N0=3 kernelpagesize_kB=2048`,
      "4000 bind:1 file=/mnt/huge/grid huge dirty=2 N1=2 kernelpagesize_kB=1048576",
    ],
    [0, 1],
  )

  expect found.map(region => region.bytes()) == [12_288, 327_680, 6_291_456, 2_147_483_648]
  expect bytes_by_node(found, 2) == [4096 + 6_291_456, 8192 + 327_680 + 2_147_483_648]
}

test "any counts and page sizes add up" (rows: List<(u16, u16, u16)>) {
  var lines = List<Text>(), expected: List<Int> = [0, 0]
  for (first, second, size) in rows {
    kilobytes = Int(size) + 1
    lines.push("7f00 default N0={first} N8={second} kernelpagesize_kB={kilobytes}")
    expected[0] += kilobytes * 1024 * first
    expected[1] += kilobytes * 1024 * second
  }

  expect bytes_by_node(parse(lines, [0, 8]), 2) == expected
}

test "an address may be in the top half of the address space" {
  expect one("fff8000100000000 default N0=4 kernelpagesize_kB=8").bytes() == 32_768
}

test "a region with no pages is left out" {
  expect parse(["7f00 default", "7f01 interleave:0-1 file=/lib/libm.so"], [0, 1]) == []
}

test "every policy that the kernel prints" {
  cases: List<(Str, Mode)> = [
    ("default", :first_touch),
    ("local", :first_touch),
    ("interleave:0-1", :interleaved),
    ("interleave=static:0,1", :interleaved),
    ("weighted interleave:0-1", :interleaved),
    ("weighted interleave=relative:0-1", :interleaved),
    ("bind:0", :directed),
    ("bind=static|balancing:0-1", :directed),
    ("prefer:1", :directed),
    ("prefer (many):0-1", :directed),
    ("unknown", :directed),
  ]

  for (text, mode) in cases { expect with_fields(text).policy == Policy { mode, text } }
}

test "a policy follows the threads if it leaves the kernel a choice of nodes" {
  for text in ["local", "bind:0-1", "bind=static:0,2", "prefer (many):0-1"] {
    expect with_fields(copy text).policy.follows_threads()
  }

  for text in ["bind:1", "bind=static|balancing:10", "prefer:1", "interleave:0-1"] {
    expect not with_fields(copy text).policy.follows_threads()
  }
}

test "the job's own memory is told from the file cache" {
  expect with_fields("default file=/data/mesh mapped=4").backing == :file_cache
  expect with_fields("default file=/bin/solver anon=2 mapped=4").backing == :file_cache
  expect with_fields("default file=/bin/solver anon=3 mapped=4").backing == :anonymous
  expect with_fields(`default file=/dev/zero\040(deleted) dirty=4`).backing == :anonymous
  expect with_fields("default file=/dev/shm/grid dirty=4").backing == :anonymous
  expect with_fields("default file=/mnt/huge/grid huge dirty=4").backing == :huge_pool
}

test "a file's written pages aren't among its cached ones" {
  for written in 0..=4 {
    expect with_fields("default file=/bin/solver anon={written}").cached_pages == 4 - written
  }

  expect with_fields("default file=/data/mesh mapped=4").cached_pages == 4
  expect with_fields("default file=/dev/shm/grid dirty=4").cached_pages == 0
}

test "a deleted file is the job's own, and only its unwritten pages can be in a node's cache" {
  for (fields, deleted_pages) in [
    (`file=/tmp/grid\040(deleted) dirty=4`, 4),
    (`file=/lib/libm.so\040(deleted) anon=1`, 3),
    (`file=/dev/shm/grid\040(deleted)`, 0),
    (`file=/memfd:grid\040(deleted)`, 0),
  ] {
    region = with_fields("default {fields}")
    expect region.backing == :anonymous and region.cached_pages == 0
    expect region.deleted_pages == deleted_pages
  }

  expect with_fields(`default file=/runs\040(deleted)/mesh`).backing == :file_cache
}

test "a file's name isn't taken for fields" {
  region = with_fields(`default file=/tmp/a\040huge\040stack\040N1\0759`)
  expect region.label == "/tmp/a huge stack N1=9"
  expect region.pages == [4, 0] and region.backing == :file_cache
  expect launch_policy([`7f00 bind:1 file=/tmp/a\040stack`]).text == "default"
}

test "nor is what follows a space that the kernel doesn't escape" {
  name = "/runs/a{each("\r", "\u{b}", "\u{c}")}{each("huge", "stack")}"
  region = with_fields("bind:1 file={name}")
  expect region.label == name and region.backing == :file_cache
  expect launch_policy(["7f00 bind:1 file={name}"]).text == "default"
}

test "a file's name is shown with its equals signs" {
  expect with_fields(`default file=/runs/Re\075100/mesh`).label == "/runs/Re=100/mesh"
}

test "the launch's policy is the stack's, whether or not that has pages" {
  stack = "7ffc prefer (many):0-1 stack" + each("", " anon=4 N0=4 kernelpagesize_kB=4")
  expect launch_policy(["7f00 bind:1", stack, "7fff default"]).text == "prefer (many):0-1"
}

test "a line that can't be trusted is refused" {
  expect one("7f00 default N0=4") fails Problem.no_page_size
  expect one("7f00 default N2=4 kernelpagesize_kB=4") fails Problem.unknown_node
  expect one("7f00 default N0=4 kernelpagesize_kB=0") fails Problem.malformed
  expect one("7f00 default N0=-4 kernelpagesize_kB=4") fails Problem.malformed
  expect one("7f00 default N0=4 N0=4 kernelpagesize_kB=4") fails Problem.malformed
  expect one("default N0=4 kernelpagesize_kB=4") fails Problem.malformed
  expect one("7f00 default N0=70000000000000000 kernelpagesize_kB=4") fails Problem.too_large

  half = "7f00 default N0=40000000 kernelpagesize_kB=1048576"
  expect parse([half, half], [0]) fails Problem.too_large
}
