// Shares out the memory, so that a full board still answers.
//
// A request may only use what's left below 75% of the memory limit. So the board stops taking data
// sooner than that, and keeps room for the open pages and for one request of the largest size.
import error
import runtime
import serving
import system
import server/http { Request, Response, SignedIn }
import server/saved_state
import ./state { database, State }

const usable_percent = 75
const block_size = 4_096

// The server lets streams have 3/8 of the memory limit, so this gives it 3 pages for each 2 MiB.
pub const budget_for_page = 256 << 10

// A page really takes up to 80 KiB, if its request has the largest headers.
fn room_for_pages(limit: Int) -> Int { limit / 8 }

// The least is for a clearing, a list of notices or a login, and the most for the largest timeline.
fn room_for_request(limit: Int) -> Int { (limit / 8).clamp(10 << 20, 32 << 20) }

// The most JSON that a reply may have. Making and sending it takes a little over twice its size.
pub fn max_reply_size() -> Int {
  limit = runtime.read(:memory_limit) else return system.no_limit
  room_for_request(limit) / 5 * 2
}

// How much of an open connection the runtime counts as long-lived, along with the data.
const connection_size = 10 << 10

fn is_full() -> Bool {
  limit = runtime.read(:memory_limit) else return serving.lasts_past(usable_percent, 0)
  kept = room_for_request(limit) + room_for_pages(limit)
  if not is_short_of(kept) { return false }

  // Pages have room of their own, so opening them doesn't make the board any fuller.
  connections = runtime.read(:handles_open) else 0
  is_short_of(kept - min(connections * connection_size, room_for_pages(limit) / 4))
}

fn is_short_of(bytes: Int) -> Bool { serving.lasts_past(usable_percent, bytes / block_size) }

// The same refusal as the store's own.
pub fn no_room() -> error.Error {
  error.from_cause(507, "the rest of the memory is kept for answering requests", :no_memory)
}

// Makes a script's change, if there's room for what it adds.
pub inline fn write(
  request: Request,
  script: SignedIn<Text>,
  change: saved_state.Edit<State, Response>,
) -> Response {
  was_full = is_full()  // A change can't ask this.
  database.write(request, script, (state, tx) => {
    before = copy state
    response = change(edit state, edit tx)
    if response.status >= 400 { return response }
    if was_full and state.has_grown(before) { fail no_room() }
    response
  })
}
