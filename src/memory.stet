// Keeps enough memory free for a full board to clear a component.
//
// The store takes data until 75% of the memory limit is in use. From there on the runtime stops a
// request that needs more than about 1.5% of the limit, even one that only removes rows. A clearing
// has to be one change, and the largest needs about 5 MiB, so the board stops taking data sooner.
import error
import serving

const store_percent = 75
const room_for_clearing = 8 << 20
const page_size = 4_096

// A change can't ask this, so ask just before it.
pub fn is_full() -> Bool {
  serving.lasts_past(store_percent, room_for_clearing / page_size)
}

// The same refusal as the store's own.
pub fn no_room() -> error.Error {
  error.from_cause(507, "the rest of the memory is kept for clearing", :no_memory)
}
