// Bytes on one node, for each kind of page. Any number of processes may add to them, so they're
// wide.
import ./regions { PageKind, PageSize }

pub data Amounts { ordinary: i128 = 0, huge: Map<PageSize, i128> = Map() }

pub spec fn Amounts.has_no_negatives(self) -> Bool {
  @ordinary >= 0 and every _, bytes in @huge { bytes >= 0 }
}

pub fn Amounts.of(self, kind: PageKind) -> i128 {
  match kind {
    :ordinary => @ordinary
    :huge(page_size) => @huge.get(page_size) else 0
  }
}

pub fn Amounts.total(self) -> i128 { @ordinary + @huge.values().sum() }

pub fn Amounts.add(edit self, kind: PageKind, bytes: i128) {
  match kind {
    :ordinary => @ordinary += bytes
    :huge(page_size) => @huge.get_or_insert(page_size, 0) += bytes
  }
}

pub fn Amounts.plus(self, other: Amounts) -> Amounts {
  var huge = @huge
  for page_size, bytes in other.huge { huge.get_or_insert(page_size, 0) += bytes }
  Amounts { ordinary: @ordinary + other.ordinary, huge }
}

// Returns how far each kind is above the other's, or 0 where it isn't.
pub fn Amounts.beyond(self, other: Amounts) -> Amounts {
  Amounts {
    ordinary: max(@ordinary - other.ordinary, 0),
    huge: Map.of_pairs(
      @huge.map((page_size, bytes) => (page_size, max(bytes - other.of(:huge(page_size)), 0)))
    ),
  }
}

// Keeps the most of each kind.
pub fn Amounts.raise_to(edit self, other: Amounts) {
  claim if (old self).has_no_negatives() { @has_no_negatives() }

  @ordinary = max(@ordinary, other.ordinary)
  for page_size, bytes in other.huge {
    edit most = @huge.get_or_insert(page_size, 0)
    most = max(most, bytes)
  }
}

pub fn Amounts.fits_in(self, room: Amounts) -> Bool {
  @ordinary <= room.ordinary and @huge.all((page_size, bytes) => bytes <= room.of(:huge(page_size)))
}
