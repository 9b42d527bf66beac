// The checks of test/full_board.stet, with more memory.
import ../test/driver { Memory }
import ../test/full_board
import ../test/samples { longest_title }

fn main() {
  for memory in [Memory.medium, Memory.large] {
    full_board.check_with_pages(memory)
    full_board.check_many_reasons(memory, longest_title)
  }
}
