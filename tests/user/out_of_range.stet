// Reads a minimum and a count from its arguments, and says how far it gets with them.
import local/stitch { Options }

fn main() {
  [min_overlap, count] = Env.args().filter_map(arg => arg.to_int()) else panic("give two numbers")

  Log.line("making the options")
  options = Options { min_overlap }
  Log.line("joining")
  var feed = stitch.join<Int>([[1, 2, 3]], options, (a, b) => a == b)
  Log.line("taking")
  _ = feed.take_oldest(count)
  Log.line("done")
}
