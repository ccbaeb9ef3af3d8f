// A queue that's filled all at once, and then gives up its items from the oldest.

// A list can only drop its last slot cheaply. So each item that's taken has the last one moved into
// its slot, and once half have gone the rest are in reverse order, ready to come off the end.
pub type Backlog<T: Owned> {
  slots: List<T>,
  // How many slots at the front hold items that were moved there. Those are the newest, reversed.
  turned: Size,
  // How many items there were when `slots` last got its memory.
  room: Size,
} where turned <= slots.size

// Takes over a list's memory, so its time doesn't depend on the list's length.
pub fn Backlog.of(take items: List<T>) -> Backlog<T> {
  claim result.size() == old items.size
  claim identical(result.in_order(), old items[..])

  Backlog { room: items.size, slots: items, turned: 0 }
}

pub fn Backlog.size(self) -> Size { @slots.size }

// Returns the item at this place, where the oldest is at 0.
pub fn Backlog.at(self, place: Size) -> read T {
  require place < @size()

  claim identical(result, @in_order()[place])

  @slots[if place < @size() - @turned { @turned + place } else { @size() - 1 - place }]
}

// Removes the oldest items and returns them. They're moved, so the backlog keeps nothing they own.
pub fn Backlog.take_oldest(edit self, count: Size) -> List<T> {
  require count <= @size()

  claim @size() == (old self).size() - count and result.size == count
  claim identical(result + @in_order(), (old self).in_order())

  // All of them are wanted and they're still in order, so none has to move.
  if count == @size() and @turned == 0 { return @slots.take() }

  var oldest = List<T>()
  oldest.reserve_exact(count)
  for _ in 0..count {
    oldest.push(@slots.swap_remove(min(@turned, @slots.size - 1)))
    @turned = min(@turned + 1, @slots.size)
  }

  // Shrinking moves the items that are left, so it waits until twice as many have been taken.
  if @size() <= @room / 3 {
    @slots.shrink_to_fit()
    @room = @size()
  }

  oldest
}

pub spec fn Backlog.in_order(self) -> [T] { @slots[@turned..] + @slots[..@turned].reversed() }
