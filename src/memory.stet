// Shares out the memory, so that a full board still answers.
//
// A request may only use what's left below 75% of the memory limit. So the board stops taking data
// sooner than that, and keeps room for the open pages, for one request of the largest size, and for
// the Idempotency-Keys of changes that add no notice. Other changes' keys count as data.
import error
import runtime
import serving
import system
import server/http { Request, Response, SignedIn }
import server/saved_state
import ./state { database, State }

const usable_percent = 75
const block_size = 4_096

// The server lets streams have 3/8 of the memory limit, so this gives it 3 pages for each 2 MiB.
pub const budget_for_page = 256 << 10

// A page that's waiting, or has been turned away, takes memory too. The server would allow 8
// connections for each MiB.
pub fn max_connections() -> http.PositiveCount? {
  limit = try runtime.read(:memory_limit)
  http.PositiveCount.of(5 * (limit >> 20))
}

// A page really takes about 35 KiB. The rest is for large headers, or for those other connections.
fn room_for_pages(limit: Int) -> Int { limit / 7 }

// The least is for a clearing, a list of notices or a login, and the most for the largest timeline.
fn room_for_request(limit: Int) -> Int { (limit / 9).clamp(10 << 20, 29 << 20) }

fn room_for_keys(limit: Int) -> Int { limit / 20 }

// The most JSON that a reply may have. Making and sending it takes a little over twice its size.
pub fn max_reply_size() -> Int {
  limit = runtime.read(:memory_limit) else return system.no_limit
  (room_for_request(limit) - (1 << 20)) / 7 * 3
}

// How much of an open connection the runtime counts as long-lived, along with the data.
const connection_size = 12 << 10

fn is_full() -> Bool {
  limit = runtime.read(:memory_limit) else return serving.lasts_past(usable_percent, 0)
  kept = room_for_request(limit) + room_for_pages(limit) + room_for_keys(limit)
  if not is_short_of(kept) { return false }

  // What pages and keys use of their own room doesn't make the board any fuller. The keys get half
  // as much again, for what a flood of requests leaves behind.
  connections = runtime.read(:handles_open) else 0
  by_pages = min(connections * connection_size, room_for_pages(limit) / 5)
  by_keys = min(database.state().key_ledger.total(Clock.now()) / 2 * 3, room_for_keys(limit))
  is_short_of(kept - by_pages - by_keys)
}

fn is_short_of(bytes: Int) -> Bool { serving.lasts_past(usable_percent, bytes / block_size) }

// The same refusal as the store's own.
pub fn no_room() -> error.Error {
  error.from_cause(507, "the rest of the memory is kept for answering requests", :no_memory)
}

fn too_many_keys() -> error.Error {
  refusal = error.new(429, "too many Idempotency-Keys are in use", code: "too_many")
  error.with_retry_after(refusal, 1h)  // The ledger only forgets on the hour.
}

// Large replies that are kept for repeats take room from the data. The server library stops keeping
// them at 50% of the limit, but the board is about full by then.
const large_reply = 2_000
const percent_for_large_replies = 33

// A little more than the bytes that the server library keeps for a key.
fn key_size(kept_reply_size: Int) -> Int { 320 + kept_reply_size / 4 * 5 }

// Makes a script's change, if there's room for what it adds and for its Idempotency-Key. A repeat
// is answered before either is asked.
pub inline fn write(
  request: Request,
  script: SignedIn<Text>,
  change: saved_state.Edit<State, Response>,
) -> Response {
  // A change can't ask these.
  was_full = is_full()
  keeps_large_reply = not serving.lasts_past(percent_for_large_replies, 0)
  memory_limit = runtime.read(:memory_limit)
  has_key = request.header("idempotency-key") is not none

  database.write(request, script, (state, tx) => {
    before = copy state
    reply = change(edit state, edit tx)
    if reply.status >= 400 { return reply }
    if was_full and state.has_grown(before) { fail no_room() }
    if not has_key { return reply }

    var kept_size = reply.bytes()?.size else 0
    if kept_size > large_reply and not keeps_large_reply {
      tx.mark_response_secret()  // A repeat then gets already_done.
      kept_size = 0
    }

    adds_notices = state.notices.size() > before.notices.size()
    if not adds_notices and memory_limit is some(limit) {
      // Requests that change nothing only get half, so they can't keep out those that do.
      is_change = state.last_revision != before.last_revision
      room = if is_change { room_for_keys(limit) } else { room_for_keys(limit) / 2 }
      if not state.key_ledger.try_add(tx.user_id, key_size(kept_size), room, tx.now) {
        fail too_many_keys()
      }
    }

    reply
  })
}
