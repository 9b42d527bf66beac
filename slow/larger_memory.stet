// The checks of test/full_board.stet, with more memory.
import ../test/filling { Memory }
import ../test/full_board

fn main() {
  for memory in [Memory.medium, Memory.large] {
    full_board.check_with_pages(memory)
    full_board.check_many_reasons(memory, full_board.long_title)
  }
}
