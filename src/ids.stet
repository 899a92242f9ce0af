// Sets of CPU or node numbers, in the kernel's list notation, such as "0-15,32-47".

pub type Id = Int where 0 <= it <= 0x7fff_ffff

pub data Range { first: Id, last: Id } where first <= last

// The ranges aren't expanded, so a damaged list can't use up memory.
pub data IdSet { ranges: List<Range> }

pub fn IdSet.has(self, id: Int) -> Bool { @ranges.any(range => range.first <= id <= range.last) }

pub fn IdSet.is_empty(self) -> Bool { @ranges.is_empty() }

pub fn IdSet.size(self) -> Int { merged(@ranges).sum(range => range.last - range.first + 1) }

pub fn IdSet.overlaps(self, other: IdSet) -> Bool {
  @ranges.any(ours => {
    other.ranges.any(theirs => ours.first <= theirs.last and theirs.first <= ours.last)
  })
}

pub fn IdSet.intersection(self, other: IdSet) -> IdSet {
  common = @ranges.flat_map(ours => other.ranges.filter_map(theirs => {
    (first, last) = (max(ours.first, theirs.first), min(ours.last, theirs.last))
    if first <= last { Range { first, last } } else { none }
  }))

  IdSet { ranges: merged(common) }
}

pub fn union(sets: [IdSet]) -> IdSet { IdSet { ranges: merged(sets.flat_map(set => set.ranges)) } }

pub fn of(ids: [Id]) -> IdSet {
  claim every id: Id { result.has(id) == ids.has(id) }

  var ranges = List<Range>()
  sorted = ids.sorted()
  for at, id in sorted {
    invariant every other in sorted[..at] {
      any range in ranges { range.first <= other <= range.last }
    }

    if ranges.last() is some(top) and id <= top.last + 1 {
      ranges[ranges.size - 1] = Range { first: top.first, last: id }
    } else {
      ranges.push(Range { first: id, last: id })
    }
  }

  IdSet { ranges }
}

// Returns the same numbers in order, in as few ranges as can hold them.
fn merged(ranges: [Range]) -> List<Range> {
  var joined = List<Range>()
  for range in ranges.sorted_by(range => range.first) {
    if joined.last() is some(top) and range.first <= top.last + 1 {
      joined[joined.size - 1] = Range { first: top.first, last: max(top.last, range.last) }
    } else {
      joined.push(range)
    }
  }

  joined
}

pub fn parse(text: Str) -> IdSet? {
  var ranges = List<Range>()
  if text.is_empty() { return IdSet { ranges } }

  for part in text.split(',') {
    (low, high) = part.cut('-')
    first = try parse_id(low)
    last = try parse_id(high else low)
    if last < first { return none }
    ranges.push(Range { first, last })
  }

  IdSet { ranges }
}

pub fn parse_id(digits: Str) -> Id? { Id.of(try digits.parse_digits(10)) }

fn Range.text(self) -> Text {
  if @first == @last { "{@first}" } else { "{@first}-{@last}" }
}

pub IdSet is Shown {
  fn text(self) -> Text { @ranges.map(range => range.text()).join(",") }
}

pub IdSet is FromText {
  misfit = "must be a list such as 0-3,8"
  fn read(text: Str) -> IdSet? { parse(text) }
}
