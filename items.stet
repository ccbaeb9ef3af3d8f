// The view through which a caller reads the list.

// Some items, oldest first. It borrows them, so making one and reading from it copy nothing.
pub type Items<T: Owned> { listed: [T], pub readonly size: Size } where size == listed.size

internal fn Items.of(listed: [T]) -> Items<T> {
  claim identical(result.in_order(), listed)

  Items { listed, size: listed.size }
}

pub fn Items.is_empty(self) -> Bool { @size == 0 }

// Returns the item at this place, where the oldest is at 0, or none if there's no such place.
pub fn Items.get(self, place: Int) -> read T? {
  claim identical(result, @in_order().get(place))

  @listed.get(place)
}

pub fn Items.last(self) -> read T? { @get(@size - 1) }

// Returns a copy of them all.
pub fn Items.list<T: Owned + Copy>(self) -> List<T> {
  claim identical(result[..], @in_order())

  copy @listed
}

pub Items<T> is Iterator {
  fn next(edit self) -> read T? {
    if @size == 0 { return none }
    listed = @listed
    self = Items.of(listed[1..])
    listed[0]
  }
}

pub spec fn Items.in_order(self) -> [T] { @listed }
