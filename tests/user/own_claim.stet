// Proves the package's promises for a user's own type and test, as README.md says to.
import local/stitch { Options, Stitched }

data Post { id: Int, likes: Int }

fn join_posts(batches: [List<Post>], options: Options) -> Stitched<Post> {
  claim result.is_stitching_of(batches, options, (a, b) => a.id == b.id)

  stitch.join(batches, options, (a, b) => a.id == b.id)
}

fn add_posts(edit feed: Stitched<Post>, earlier: [List<Post>], next: List<Post>, options: Options) {
  proved require feed.is_stitching_of(earlier, options, (a, b) => a.id == b.id)

  claim feed.is_stitching_of(earlier + [next], options, (a, b) => a.id == b.id)

  feed.add(next, (a, b) => a.id == b.id)
}

fn main() {
  options = Options { min_overlap: 1 }
  batches: List<List<Post>> = [[Post { id: 1, likes: 0 }]]
  var feed = join_posts(batches, options)
  add_posts(edit feed, batches, [Post { id: 1, likes: 7 }], options)
  Console.print("{feed.seams}")
}
