// The check of test/fullest_board.stet, for every way to fill the board.
import ../test/driver { Memory }
import ../test/fullest_board { Filling }

fn main() {
  for memory in [Memory.small, Memory.medium] {
    for filling in Filling.all { fullest_board.check(memory, filling) }
  }
}
