// Simulates polling a feed whose entries are numbered from 0, for the tests in this folder.
import stitch { Options, Stitched }

// Only the value is compared, so a lost entry can't hide behind another that has the same value.
pub data Entry { id: Int, value: Int }

// What an ignored edge shows in place of its entry.
pub const garbled = Entry { id: -1, value: -1 }

// The ids that a poll covers, counting its ignored edges.
pub data Poll { start: Int, end: Int }

pub fn Poll.size(self) -> Int { @end - @start }

pub fn Poll.ids(self) -> List<Int> { List.filled_by(@size(), i => @start + i) }

pub fn Poll.reliable_ids(self, options: Options) -> List<Int> {
  @ids().filter(id => @start + options.ignored_head <= id < @end - options.ignored_tail)
}

// Adds the polls one at a time, reading each reliable entry's value by its id.
pub fn stitch_polls(
  polls: [Poll],
  options: Options,
  value_of: fn(Int) -> Int,
  same: pure fn(Int, Int) -> Bool,
) -> Stitched<Entry> {
  var stitched = Stitched<Entry>.new(options)
  for poll in polls {
    var batch = List.filled(poll.size(), garbled)
    for id in poll.reliable_ids(options) {
      batch[id - poll.start] = Entry { id, value: value_of(id) }
    }

    stitched.add(batch, (a, b) => same(a.value, b.value))
  }

  stitched
}

// Polls a feed in which each entry's value is its id.
pub fn stitch_distinct(polls: [Poll], options: Options) -> Stitched<Entry> {
  stitch_polls(polls, options, id => id, (a, b) => a == b)
}
