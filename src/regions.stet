// The regions of a process's memory, as the lines of /proc/PID/numa_maps describe them.
//
// Throughout the program, a list "by node" has one item for each node of the layout, in the
// layout's order. The kernel's own numbers for nodes may have gaps, so they aren't used as indexes.
part proofs/regions

import ./ids { IdSet }

// No Linux process can address more than this.
pub const max_bytes = 1 << 56

pub type ByteCount = Int where 0 <= it <= max_bytes
pub type PageSize = Int where 1 <= it <= max_bytes
type Sharers = Int where it >= 1

// How the kernel chooses a node for a region's new pages.
pub type Mode =
  | first_touch  // the node of whichever thread touches the page first
  | interleaved  // several nodes in turn, because somebody asked for that
  | directed     // any other policy that somebody asked for, such as bind or prefer

// `text` is the kernel's wording, such as "bind:0-1".
pub data Policy { mode: Mode, text: Text }

// Returns true if the node that a page gets depends on where the thread that touches it is. Of
// several nodes to bind to or prefer, the kernel takes the nearest.
pub fn Policy.follows_threads(self) -> Bool {
  @mode == :first_touch or (@mode == :directed and (@text.has('-') or @text.has(',')))
}

// Returns the kernel's numbers for the nodes that the policy names, if it has a list of them.
pub fn Policy.nodes(self) -> IdSet? { ids.parse(try @text.cut(':').1) }

pub type Backing =
  | anonymous  // the job's own memory, including the shared memory and deleted files that it maps
  | huge_pool  // the job's own memory, from a pool of reserved huge pages
  // a file's pages, which stay where they were first read, from one launch to the next
  | file_cache

// Pages of one kind compete for the same room. A node reserves a pool for each size of huge page.
pub type PageKind = ordinary | huge(PageSize)

// Returns the bytes that can't be split between nodes.
pub fn PageKind.unit(self) -> PageSize {
  match self {
    :ordinary => 1
    :huge(page_size) => page_size
  }
}

pub data Region {
  address: Text,
  label: Text,
  policy: Policy,
  backing: Backing,
  page_size: PageSize,
  pages: List<Size>,        // by node
  cached_pages: Size = 0,   // those that are a file's, and not the job's own copies of them
  deleted_pages: Size = 0,  // those that are a deleted file's, which the node may count as cached
  sharers: Sharers = 1,     // the most processes that map any one of the pages
} where cached_pages <= pages.sum(count => i128(count))

pub table Problem | message: Str {
  malformed       | "a line of numa_maps is malformed"
  no_page_size    | "a region has pages but no page size, which Linux reports from version 4.0"
  unknown_node    | "a region has pages on a node that isn't in the layout"
  too_large       | "the regions hold more memory than a process can address"
}

pub fn Region.bytes_on(self, node: Size) -> Int { @pages[node] * @page_size }

// The kernel doesn't say which of a region's nodes have its cached pages, so this is the most that
// could be there.
pub fn Region.cached_on(self, node: Size) -> Int { min(@cached_pages, @pages[node]) * @page_size }

// The same for a deleted file's pages.
pub fn Region.deleted_on(self, node: Size) -> Int { min(@deleted_pages, @pages[node]) * @page_size }

pub fn Region.bytes(self) -> Int {
  claim result == @pages.sum() * @page_size

  @pages.sum(count => Int(count)) * @page_size
}

pub fn Region.page_kind(self) -> PageKind {
  if @backing == :huge_pool { :huge(@page_size) } else { :ordinary }
}

// Only this memory can be a mistake, or evidence of one.
pub fn Region.is_placed_by_first_touch(self) -> Bool {
  @policy.mode == :first_touch and @backing != :file_cache
}

// Adds up the regions' memory on each node.
pub fn bytes_by_node(regions: [Region], node_count: Size) -> List<Int> {
  require regions.all(region => region.pages.size == node_count)
  claim result.size == node_count
  claim every node in 0..node_count {
    result[node] == regions.sum(region => (region.pages.get(node) else 0) * region.page_size)
  }

  claim result.sum() == total_bytes(regions)

  proof nodes_add_up(regions, node_count)
  List.filled_by(node_count, node => regions.sum(region => region.bytes_on(node)))
}

pub spec fn total_bytes(regions: [Region]) -> Int {
  claim result >= 0

  regions.sum(region => region.pages.sum() * region.page_size)
}

pub spec fn total_on(regions: [Region], node: Int) -> Int {
  claim result >= 0

  regions.sum(region => (region.pages.get(node) else 0) * region.page_size)
}

// Reads the lines of numa_maps, and leaves out the regions that have no pages in memory.
// `node_ids` has the kernel's number for each node.
pub fn parse(lines: [Text], node_ids: [Int]) -> List<Region> {
  var regions = List<Region>(), total: ByteCount = 0
  for line in lines {
    region = parse_line(line, node_ids) else continue
    for count in region.pages {
      total = ByteCount.of(i128(count) * region.page_size + total) else fail Problem.too_large
    }

    regions.push(region)
  }

  regions
}

// Returns what numactl, or whatever started the job, gave it as a policy. A region without one of
// its own shows the process's, and nobody gives the stack one. Its line is there even without
// pages.
pub fn launch_policy(lines: [Text]) -> Policy {
  policy_of(lines.last_where(line => line.split(' ').has("stack")) else "")
}

pub fn policy_of(line: Str) -> Policy { cut_policy(line.cut(' ').1 else "default").0 }

fn parse_line(line: Str, node_ids: [Int]) -> Region? {
  (address, some(after_address)) = line.cut(' ') else fail Problem.malformed
  if address.is_empty() or address.bytes.any(digit => digit.to_digit(16) is none) {
    fail Problem.malformed
  }

  (policy, rest) = cut_policy(after_address)

  var pages = List.filled(node_ids.size, Size(0)), sharers: Sharers = 1
  for field in rest.split(' ') {
    (name, some(value)) = field.cut('=') else continue
    if name == "mapmax" and value.parse_digits(10) is some(count) and count > 1 { sharers = count }
    id = name.strip_prefix("N")?.parse_digits(10) else continue
    node = node_ids.find_where(known => known == id) else fail Problem.unknown_node
    if pages[node] > 0 { fail Problem.malformed }
    pages[node] = parse_count(value)
  }

  if pages.all(count => count == 0) { return none }

  // A guess of 4 kB would be wrong by a factor of 512 for a region of huge pages.
  kilobytes = parse_count(value_of(rest, "kernelpagesize_kB") else fail Problem.no_page_size)
  page_size = PageSize.of(i128(kilobytes) * 1024) else fail Problem.malformed

  (backing, cached_pages, deleted_pages) = backing_of(rest, pages)
  Region {
    address,
    label: label_of(rest),
    policy,
    backing,
    page_size,
    pages,
    cached_pages,
    deleted_pages,
    sharers,
  }
}

// Splits the policy from the fields after it. Two of the kernel's policies have a space in their
// names: "weighted interleave" and "prefer (many)".
fn cut_policy(text: Str) -> (Policy, Str) {
  var end = text.find_or_end(' ')
  if text.starts_with("weighted ") or text.starts_with("prefer (") {
    end += 1 + text[end + 1..].find_or_end(' ')
  }

  wording = text[..end]
  (Policy { mode: mode_of(wording.cut(':').0.cut('=').0), text: wording }, text[end..])
}

pub const interleaving_names: List<Text> = ["interleave", "weighted interleave"]

fn mode_of(name: Str) -> Mode {
  if name is "default" | "local" { return :first_touch }
  if interleaving_names.any(known => known == name) { :interleaved } else { :directed }
}

fn value_of(fields: Str, name: Str) -> Str? {
  for field in fields.split(' ') {
    if field.cut('=') is (key, some(value)) and key == name { return value }
  }

  none
}

fn parse_count(digits: Str) -> Size {
  Size.of(digits.parse_digits(10) else fail Problem.malformed) else fail Problem.too_large
}

fn label_of(fields: Str) -> Text {
  // The kernel escapes these in a file's name, so that the name can't be taken for other fields. It
  // leaves a carriage return as it is, so only a space ends a field.
  if value_of(fields, "file") is some(path) {
    return path.replace(`\040`, " ").replace(`\075`, "=")
  }

  ["heap", "stack"].first_where(flag => fields.split(' ').has(flag)) else "anonymous"
}

// The kernel shows shared memory as files with these names.
const shared_memory_prefixes: List<Text> = ["/dev/zero", "/dev/shm/", "/SYSV", "/memfd:"]

// Also returns how many of the pages are a cached file's, and how many a deleted file's.
fn backing_of(fields: Str, pages: [Size]) -> (Backing, Size, Size) {
  own_pages = parse_count(value_of(fields, "anon") else "0")
  if fields.split(' ').has("huge") { return (:huge_pool, 0, 0) }
  path = value_of(fields, "file") else return (:anonymous, 0, 0)
  if shared_memory_prefixes.any(prefix => path.starts_with(prefix)) { return (:anonymous, 0, 0) }

  // A page of a private mapping becomes the job's own when it's written.
  all_pages = Size.of(pages.sum(count => i128(count))) else fail Problem.too_large
  file_pages = Size(max(all_pages - own_pages, 0))

  // A deleted file ends with the job, and the next launch makes it again.
  if path.ends_with(`\040(deleted)`) { return (:anonymous, 0, file_pages) }

  // The kernel doesn't say which nodes have the written pages, so the region goes with the
  // majority.
  (if file_pages < own_pages { :anonymous } else { :file_cache }, file_pages, 0)
}
