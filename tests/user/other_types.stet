// Uses every call on a user's own types and tests.

must not panic

import local/stitch { Options, Stitched }

data Post { words: Text, likes: Int }

fn use_every_call<T: Owned + Copy>(batch: List<T>, same: pure fn(T, T) -> Bool) {
  options = Options { min_overlap: 1 }
  var joined = stitch.join([batch, batch], options, same)
  joined.add(batch, same)

  var added = Stitched<T>.new(options)
  added.add(joined.items().list(), same)
  added.add(batch, same)
  Console.print("{added.items().size} {added.seams}")

  oldest = joined.take_oldest(Int.max_value())
  joined.add(batch, same)
  Console.print("{oldest.size} taken, {joined.items().size} left")

  items = added.items()
  var count = items.as_slice()?.size else 0
  for place, _ in items {
    if items.get(place) is not none and count > 0 { count -= 1 }
  }

  if count > 0 or items.last() is none { Console.print("an item couldn't be read") }
}

fn look_back() {
  options = Options { min_overlap: 2, look_back: 10 }
  var feed = stitch.join<Int>([[1, 2, 3], []], options, (a, b) => a == b)
  feed.add([1, 2], (a, b) => a == b)
  Console.print("{feed.items().size} {feed.seams}")
}

fn main() {
  use_every_call<Int>([1, 2, 3], (a, b) => a == b)
  use_every_call<F64>([1.0, 5.0], (a, b) => (a - b).abs() <= 0.5)
  use_every_call<Text>(["a", "a"], (a, b) => b.starts_with(a))
  use_every_call<Post>([Post { words: "hi", likes: 0 }], (a, b) => a.words == b.words)
  look_back()
}
