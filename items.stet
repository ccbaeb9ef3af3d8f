// The view through which a caller reads the list.

import ./backlog { Backlog }

// Some items, oldest first. It borrows them, so making one and reading from it copy nothing.
pub type Items<T: Owned> {
  // The items are the last `size` of those in these two.
  backlog: read Backlog<T>,
  newer: [T],
  pub readonly size: Size,
} where size <= backlog.size() + newer.size

internal fn Items.of(backlog: Backlog<T>, newer: [T]) -> Items<T> {
  claim identical(result.in_order(), backlog.in_order() + newer)

  Items { backlog, newer, size: backlog.size() + newer.size }
}

pub fn Items.is_empty(self) -> Bool { @size == 0 }

// Returns the item at this place, where the oldest is at 0, or none if there's no such place.
pub fn Items.get(self, place: Int) -> read T? {
  claim never allocates
  claim (result is not none) == (0 <= place < @size)
  claim if result is some(item) { identical(item, @in_order()[place]) }

  if not 0 <= place < @size { return none }
  at = @newer.size - (@size - place)
  if at >= 0 { @newer[at] } else { @backlog.at(@backlog.size() + at) }
}

pub fn Items.last(self) -> read T? { @get(@size - 1) }

// Lends them all as one slice, if they lie side by side, as they always do before the first take.
pub fn Items.as_slice(self) -> [T]? {
  claim never allocates
  claim if result is some(all) { identical(all, @in_order()) }

  if @size <= @newer.size { @newer.last_items(@size) } else { none }
}

// Returns a copy of them all.
pub fn Items.list<T: Owned + Copy>(self) -> List<T> {
  claim identical(result[..], @in_order())

  var all = List<T>()
  all.reserve_exact(@size)
  for place in @backlog.size() + @newer.size - @size..@backlog.size() {
    all.push(@backlog.at(place))
  }

  all.extend(@newer.last_items(@size))
  all
}

pub Items<T> is Iterator {
  fn next(edit self) -> read T? {
    claim never allocates
    claim (result is not none) == (old @size > 0) and @size == max(old @size - 1, 0)
    claim if result is some(item) { identical([item] + @in_order(), (old self).in_order()) }

    before = self
    if @size > 0 { @size -= 1 }
    before.get(0)
  }
}

pub spec fn Items.in_order(self) -> [T] {
  claim result.size == @size

  all = @backlog.in_order() + @newer
  all[all.size - @size..]
}
