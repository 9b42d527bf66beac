// The check of test/flood.stet, for every request that adds nothing.
import ../test/flood { Repeat }

fn main() {
  for repeat in Repeat.all {
    for script_count in [1, 50, 999] { flood.check_any_flood(repeat, script_count) }
  }
}
