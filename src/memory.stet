// Shares out the memory, so that a full board still answers. It refuses a script's change in three
// ways:
// - `write` answers 507 if the board `is_full` and its data `has_grown`.
// - `check_reasons` answers 507 if a job `outgrows` the largest reply, even on a board with room.
// - `write` answers 429 if there's no room for the request's Idempotency-Key.
//
// A request may only use what's left below 75% of the memory limit. So the board stops taking data
// sooner than that, and keeps room for the open pages, for one request of the largest size, and for
// the Idempotency-Keys of changes that add no notice. Those of other changes count as data.
import error
import json
import runtime
import serving
import system
import server/http { Request, Response, SignedIn }
import server/saved_state
import ./job { Job, Window }
import ./state { database, max_notices, State }

const usable_percent = 75
const block_size = 4_096

// The server lets streams have 3/8 of the memory limit, so this gives it 3 pages for each 2 MiB.
pub const budget_for_page = 256 << 10

// A page that's waiting, or has been turned away, takes memory too. The server would allow 8
// connections for each MiB.
pub fn max_connections() -> http.PositiveCount? {
  limit = try runtime.read(:memory_limit)
  http.PositiveCount.of(5 * (limit >> 20))
}

// A page really takes about 35 KiB. The rest is for large headers, or for those other connections.
fn room_for_pages(limit: Int) -> Int { limit / 7 }

// The least is for a clearing, a list of notices or a login, and the most for the largest timeline.
fn room_for_request(limit: Int) -> Int { (limit / 9).clamp(10 << 20, 29 << 20) }

fn room_for_idempotency_keys(limit: Int) -> Int { limit / 20 }

// How much of an open connection the runtime counts as long-lived, along with the data.
const connection_size = 12 << 10

fn is_full() -> Bool {
  limit = runtime.read(:memory_limit) else return serving.lasts_past(usable_percent, 0)
  kept = room_for_request(limit) + room_for_pages(limit) + room_for_idempotency_keys(limit)
  if not is_short_of(kept) { return false }

  // What pages and Idempotency-Keys use of their own room doesn't make the board any fuller. The
  // latter get half as much again, for what a flood of requests leaves behind.
  connections = runtime.read(:handles_open) else 0
  by_pages = min(connections * connection_size, room_for_pages(limit) / 5)
  by_idempotency_keys = min(
    database.state().idempotency_ledger.total(Clock.now()) / 2 * 3,
    room_for_idempotency_keys(limit),
  )
  is_short_of(kept - by_pages - by_idempotency_keys)
}

fn is_short_of(bytes: Int) -> Bool { serving.lasts_past(usable_percent, bytes / block_size) }

const component_size = 130  // The most bytes that a row of `State.revisions` takes.
const window_size = 180     // Roughly the bytes of a window's rows, apart from the names in them.

// A window is stored three times with its component's name: in the job, as a notice, and in
// `State.job_of`, which also has the job's name.
fn stored_size(name: Str, job: Job) -> Int {
  job.title.size + job.windows.sum(window => window_size + 3 * window.component.size + name.size)
}

// Whether the data takes more memory than it did. A job that has moved may have added components.
fn has_grown(before: State, after: State) -> Bool {
  for_components = component_size * max(after.revisions.size() - before.revisions.size(), 0)
  after.notices.size() > before.notices.size()
    or not after.jobs.all_changes(before.jobs, (name, was, saved) => {
      job = saved else return true
      earlier = was else return false
      stored_size(name, job) + for_components <= stored_size(name, earlier)
    })
}

// The most JSON that a reply may have. Making and sending it takes a little over twice its size.
pub fn max_reply_size() -> Int {
  limit = runtime.read(:memory_limit) else return system.no_limit
  (room_for_request(limit) - (1 << 20)) / 7 * 3
}

// Refuses a job with these windows if it has made a timeline too large to send.
pub fn check_reasons(before: State, after: State, windows: [Window], max_reply_size: Int) {
  for component in Set.of(windows.map(it => it.component)) {
    if outgrows(before, after, component, max_reply_size) { fail no_room() }
  }
}

// The most JSON that a piece takes, a reason apart from its job and title, and those two.
const piece_size = 102
const reason_size = 120
const max_job_and_title_size = 100 + 802

// Whether a change has made the component's reasons larger, and so large that its timeline could
// have more JSON than `max_size`. That leaves room for the most pieces, which any post may add to.
pub fn outgrows(before: State, after: State, component: Str, max_size: Int) -> Bool {
  room = max_size - 2 * max_notices * piece_size

  // Most are too few to be worth measuring.
  count = after.job_of.count_under(component)
  if count * (reason_size + max_job_and_title_size) <= room { return false }
  size = size_of_reasons(after, component)
  size > room and size > size_of_reasons(before, component)
}

fn size_of_reasons(state: State, component: Str) -> Int {
  var counts = Map<Text, Int>()
  for row in state.job_of.all().under(component) { counts.increment(row.value()) }

  var size = 0
  for job, count in counts {
    title = state.jobs.read(job, it => json.quote(it.title)) else panic("a notice's job is stored")
    size += count * (reason_size + job.size + title.size)
  }

  size
}

// The same refusal as the store's own.
fn no_room() -> error.Error {
  error.from_cause(507, "the rest of the memory is kept for answering requests", :no_memory)
}

fn too_many_idempotency_keys() -> error.Error {
  refusal = error.new(429, "too many Idempotency-Keys are in use", code: "too_many")
  error.with_retry_after(refusal, 1h)  // The ledger only forgets on the hour.
}

// Large replies that are kept for repeats take room from the data. The server library stops keeping
// them at 50% of the limit, but the board is about full by then.
const large_reply = 2_000
const percent_for_large_replies = 33

// A little more than the bytes that the server library keeps for an Idempotency-Key.
fn idempotency_key_size(kept_reply_size: Int) -> Int { 320 + kept_reply_size / 4 * 5 }

// Makes a script's change, if there's room for what it adds and for its Idempotency-Key. A repeat
// is answered before either is asked.
pub inline fn write(
  request: Request,
  script: SignedIn<Text>,
  change: saved_state.Edit<State, Response>,
) -> Response {
  // A change can't ask these.
  was_full = is_full()
  keeps_large_reply = not serving.lasts_past(percent_for_large_replies, 0)
  memory_limit = runtime.read(:memory_limit)
  has_idempotency_key = request.header("idempotency-key") is not none

  database.write(request, script, (state, tx) => {
    before = copy state
    reply = change(edit state, edit tx)
    if reply.status >= 400 { return reply }
    if was_full and has_grown(before, state) { fail no_room() }
    if not has_idempotency_key { return reply }

    var kept_size = reply.bytes()?.size else 0
    if kept_size > large_reply and not keeps_large_reply {
      tx.mark_response_secret()  // A repeat then gets already_done.
      kept_size = 0
    }

    adds_notices = state.notices.size() > before.notices.size()
    if not adds_notices and memory_limit is some(limit) {
      // Requests that change nothing only get half, so they can't keep out those that do.
      is_change = state.last_revision != before.last_revision
      room = if is_change {
        room_for_idempotency_keys(limit)
      } else {
        room_for_idempotency_keys(limit) / 2
      }

      if not state.idempotency_ledger.try_add(
        tx.user_id,
        idempotency_key_size(kept_size),
        room,
        tx.now,
      ) {
        fail too_many_idempotency_keys()
      }
    }

    reply
  })
}
