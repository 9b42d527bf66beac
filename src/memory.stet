// Shares out the memory, so that a full board still answers. It refuses a script's change in three
// ways:
// - `write` answers 507 if the board `is_full` and its data `has_grown`.
// - `check_reasons` answers 507 if a job `outgrows` the largest reply, even on a board with room.
// - `write` answers 429 if it can't `charge` the request's Idempotency-Key to its room.
//
// A request may only use what's left below 75% of the memory limit. So the board stops taking data
// sooner than that, and keeps room for the open pages, for one request of the largest size, and for
// the Idempotency-Keys of changes that add no notice. Those of other changes count as data.
//
// Sizes here are in bytes, and `limit` is the memory limit.
import error
import json
import runtime
import serving
import system
import server/http { Request, Response, SignedIn }
import server/saved_state { Tx }
import ./idempotency_ledger { IdempotencyLedger }
import ./job { Job, Window }
import ./state { database, max_notices, State }

// Makes a script's change, if there's room for what it adds and for its Idempotency-Key. A repeat
// is answered before either is asked.
pub inline fn write(
  request: Request,
  script: SignedIn<Text>,
  change: saved_state.Edit<State, Response>,
) -> Response {
  // A change can't ask these.
  was_full = is_full()
  max_kept_size = max_kept_reply_size()
  limit = runtime.read(:memory_limit)
  has_idempotency_key = request.header("idempotency-key") is not none

  database.write(request, script, (state, tx) => {
    before = copy state
    reply = change(edit state, edit tx)
    if reply.status >= 400 { return reply }
    if was_full and has_grown(before, state) { fail no_room() }
    if has_idempotency_key {
      kept_size = keep_for_repeats(edit tx, reply, max_kept_size)
      if room_to_charge(before, state, limit) is some(room) {
        charge(edit state.idempotency_ledger, tx, kept_size, room)
      }
    }

    reply
  })
}

// The same refusal as the store's own.
fn no_room() -> error.Error {
  error.from_cause(507, "the rest of the memory is kept for answering requests", :no_memory)
}

// ---- The rooms that are kept free of data ----

data Ratio { numerator: Int, denominator: Int }

fn Ratio.new(numerator: Int, denominator: Int) -> Ratio { Ratio { numerator, denominator } }
fn Ratio.of(self, size: Int) -> Int { size / @denominator * @numerator }

// The server lets streams have 3/8 of the memory limit, so this gives it 3 pages for each 2 MiB.
pub const budget_for_page = 256 << 10

// A page that's waiting, or has been turned away, takes memory too. The server would allow 8.
const connections_per_mib = 5

pub fn max_connections() -> http.PositiveCount? {
  limit = try runtime.read(:memory_limit)
  http.PositiveCount.of(connections_per_mib * (limit >> 20))
}

// A page really takes about 35 KiB. The rest is for large headers, or for those other connections.
const share_for_pages = Ratio(1, 7)
const share_for_request = Ratio(1, 9)
const share_for_idempotency_keys = Ratio(1, 20)

const min_room_for_request = 10 << 20  // enough for a clearing, a list of notices or a login
const max_room_for_request = 29 << 20  // enough for the largest timeline

fn room_for_pages(limit: Int) -> Int { share_for_pages.of(limit) }
fn room_for_idempotency_keys(limit: Int) -> Int { share_for_idempotency_keys.of(limit) }

fn room_for_request(limit: Int) -> Int {
  share_for_request.of(limit).clamp(min_room_for_request, max_room_for_request)
}

// ---- Whether the board is full ----

const usable_percent = 75
const block_size = 4_096  // The unit that `serving.lasts_past` takes.

fn is_full() -> Bool {
  limit = runtime.read(:memory_limit) else return serving.lasts_past(usable_percent, 0)
  kept = room_for_request(limit) + room_for_pages(limit) + room_for_idempotency_keys(limit)
  if not is_short_of(kept) { return false }

  // The runtime counts what pages and Idempotency-Keys use along with the data. That comes out of
  // their own rooms, so it doesn't make the board any fuller.
  is_short_of(kept - used_by_pages(limit) - used_by_idempotency_keys(limit))
}

fn is_short_of(size: Int) -> Bool { serving.lasts_past(usable_percent, size / block_size) }

// How much of an open connection the runtime counts as long-lived, as it does the data.
const connection_size = 12 << 10

// The part of the pages' room that can be long-lived. It covers `connection_size` for every page
// that's allowed, and over half as many connections again. The pages need the rest while they're
// open, so a crowd of other connections mustn't hand it to the data.
const long_lived_part_of_pages = Ratio(1, 5)

fn used_by_pages(limit: Int) -> Int {
  connections = runtime.read(:handles_open) else 0
  min(connections * connection_size, long_lived_part_of_pages.of(room_for_pages(limit)))
}

// A flood of requests leaves more behind than the ledger counts.
const used_per_charged_byte = Ratio(3, 2)

fn used_by_idempotency_keys(limit: Int) -> Int {
  charged = database.state().idempotency_ledger.total(Clock.now())
  min(used_per_charged_byte.of(charged), room_for_idempotency_keys(limit))
}

// ---- Whether a change adds to the data ----

const component_size = 130  // The most that a row of `State.revisions` takes.
const window_size = 180     // Roughly what a window's rows take, apart from the names in them.

// A job that has moved may have added components.
fn has_grown(before: State, after: State) -> Bool {
  for_components = component_size * max(after.revisions.size() - before.revisions.size(), 0)
  has_more_notices(before, after) or not after.jobs.all_changes(before.jobs, (name, was, saved) => {
    job = saved else return true
    earlier = was else return false
    stored_size(name, job) + for_components <= stored_size(name, earlier)
  })
}

fn has_more_notices(before: State, after: State) -> Bool {
  after.notices.size() > before.notices.size()
}

// A window is stored three times with its component's name: in the job, as a notice, and in
// `State.job_of`, which also has the job's name.
fn stored_size(name: Str, job: Job) -> Int {
  job.title.size + job.windows.sum(window => window_size + 3 * window.component.size + name.size)
}

// ---- Whether a timeline can still be sent ----

const request_overhead = 1 << 20  // What a request takes besides its reply.

// Making and sending a reply takes a little over twice the size of its JSON.
const json_per_byte_of_room = Ratio(3, 7)

// The most JSON that a reply may have. A change can't ask this.
pub fn max_reply_size() -> Int {
  limit = runtime.read(:memory_limit) else return system.no_limit
  json_per_byte_of_room.of(room_for_request(limit) - request_overhead)
}

// Refuses a job with these windows if it has made a timeline too large to send.
pub fn check_reasons(before: State, after: State, windows: [Window], max_size: Int) {
  for component in Set.of(windows.map(it => it.component)) {
    if outgrows(before, after, component, max_size) { fail no_room() }
  }
}

// The most JSON that a piece takes, a reason apart from its job and title, and those two.
const piece_size = 102
const reason_size = 120
const max_job_and_title_size = 100 + 802

const max_pieces = 2 * max_notices  // A piece begins only where a notice starts or ends.

// Whether a change has made the component's reasons larger, and so large that its timeline could
// have more JSON than `max_size`. That leaves room for the most pieces, which any post may add to.
pub fn outgrows(before: State, after: State, component: Str, max_size: Int) -> Bool {
  room = max_size - max_pieces * piece_size

  // Most are too few to be worth measuring.
  count = after.job_of.count_under(component)
  if count * (reason_size + max_job_and_title_size) <= room { return false }
  size = size_of_reasons(after, component)
  size > room and size > size_of_reasons(before, component)
}

fn size_of_reasons(state: State, component: Str) -> Int {
  var counts = Map<Text, Int>()
  for row in state.job_of.all().under(component) { counts.increment(row.value()) }

  var size = 0
  for job, count in counts {
    title = state.jobs.read(job, it => json.quote(it.title)) else panic("a notice's job is stored")
    size += count * (reason_size + job.size + title.size)
  }

  size
}

// ---- What's kept for an Idempotency-Key, and whether there's room for it ----

// Large replies that are kept for repeats take room from the data. The server library stops keeping
// them at 50% of the limit, but the board is about full by then.
const max_small_reply_size = 2_000
const percent_for_large_replies = 33

fn max_kept_reply_size() -> Int {
  is_short = serving.lasts_past(percent_for_large_replies, 0)
  if is_short { max_small_reply_size } else { system.no_limit }
}

// Returns the size of what's kept. If the reply is too large, a repeat gets already_done instead.
fn keep_for_repeats(edit tx: Tx, reply: Response, max_size: Int) -> Int {
  size = reply.bytes()?.size else 0
  if size <= max_size { return size }
  tx.mark_response_secret()
  0
}

// Requests that change nothing get only part of the room, so they can't keep out those that do.
const share_for_unchanged = Ratio(1, 2)

// The room that a change's Idempotency-Key has to fit in. Returns none if it counts as data, or if
// memory isn't limited.
fn room_to_charge(before: State, after: State, limit: Int?) -> Int? {
  if has_more_notices(before, after) { return none }
  room = room_for_idempotency_keys(try limit)
  if after.last_revision == before.last_revision { share_for_unchanged.of(room) } else { room }
}

// Together, a little more than the server library keeps for an Idempotency-Key and its reply.
const idempotency_key_size = 320
const charge_per_reply_byte = Ratio(5, 4)

fn charge(edit ledger: IdempotencyLedger, tx: Tx, kept_reply_size: Int, room: Int) {
  size = idempotency_key_size + charge_per_reply_byte.of(kept_reply_size)
  if not ledger.try_add(tx.user_id, size, room, tx.now) {
    refusal = error.new(429, "too many Idempotency-Keys are in use", code: "too_many")
    fail error.with_retry_after(refusal, 1h)  // The ledger only forgets on the hour.
  }
}
