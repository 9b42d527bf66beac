// The check of test/worst_case.stet, for every way to fill the board.
import ../test/driver { Memory }
import ../test/worst_case { Filling }

fn main() {
  for memory in [Memory.small, Memory.medium] {
    for filling in Filling.all { worst_case.check(memory, filling) }
  }
}
