// The checks of test/capacity.stet, with more memory.
import ../test/capacity
import ../test/driver { Memory }
import ../test/samples { longest_title }

fn main() {
  for memory in [Memory.medium, Memory.large] {
    capacity.check_with_pages(memory)
    capacity.check_many_reasons(memory, longest_title)
  }
}
