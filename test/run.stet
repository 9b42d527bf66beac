// Runs the built board, for what a simulation can't show: the largest timeline within the limits on
// a request, a full memory, a real disk, real password hashes, and a real signal.
import exec
import json { Json }
import settings
import tasks
import web
import ./driver { Key, bearer_of, log_in, start_board, status_of }

data Window is Json { start: Moment, end: Moment, impact: Text }
data Reason { job: Text, title: Text, start: Moment }
data Timeline is Json { pieces: List<Window>, reasons: List<Reason> }
data JobWindow { component: Text, start: Moment, end: Moment, impact: Text }
data Job is Json { title: Text, windows: List<JobWindow> }
data NoticeList is Json { notices: List<Window> }
data Clearing is Json { before: Moment }
data Cleared is Json { withdrawn: Int }

const first_password: Setting = "a long password"
const changed_password: Setting = "a changed long phrase"
const most_notices = 10_000
const last_minute = 2 * most_notices - 1

fn window(from_minute: Int, to_minute: Int, impact: Str) -> Window {
  Window { start: Moment.epoch() + 1m * from_minute, end: Moment.epoch() + 1m * to_minute, impact }
}

fn post(script: web.Client, notice: Window, component: Str = "db") -> u16? {
  request = web.Request { method: "POST", body: :json(json.encode(notice)) }
  status_of(script, "/components/{component}/notices", request)
}

// One long notice with an outage in every other minute makes the most pieces that there can be.
fn fill(script: web.Client) {
  statuses = tasks.map_index(most_notices - 1, max_tasks: 64, i => {
    minute = 2 * (most_notices - i) - 3
    post(script, window(minute, minute + 1, "outage"))
  })

  if not statuses.all(status => status == 201) { panic("a notice was refused") }

  // Several callers race for the last place.
  racers = tasks.map_index(16, _ => post(script, window(0, last_minute, "degraded")))
  if racers.count(status => status == 201) != 1 or racers.count(status => status == 409) != 15 {
    panic("the last place didn't go to just one caller")
  }

  if post(script, window(0, 1, "outage")) != 409 { panic("a notice over the limit was accepted") }
}

fn check_timeline(timeline: Timeline) {
  expected = List.filled_by(last_minute, minute => {
    window(minute, minute + 1, if minute % 2 == 0 { "degraded" } else { "outage" })
  })

  if timeline.pieces != expected { panic("the timeline is wrong") }
}

fn check_first_event(reader: web.Client) {
  var call = reader.open("/events", web.Request {}, time_limit: 60s), received = List<u8>()
  while not received.contains("event: changed") {
    var chunk = List<u8>()
    if not call.next(edit chunk) { panic("the stream ended") }
    received.extend(chunk)
  }
}

fn check_drain(board: exec.Child, reader: web.Client) {
  _ = Exec.signal(board, :term, false)
  while status_of(reader, "/readyz") == 200 {}
  if status_of(reader, "/readyz") != 503 {
    panic("the board left without failing its readiness check")
  }

  check_timeline(reader.get_json<Timeline>("/components/db/timeline"))

  // A second signal changes nothing. This waits for the exit.
  if exec.stop(board, :term, 30s) is not :exited(0) { panic("the board didn't stop cleanly") }
}

const longest_title = "🔧".repeat(200)

fn longest_name(number: Int) -> Text { number.zero_pad(100) }

// A job of the largest size. Its windows take turns with those of the 49 jobs around it.
fn job_body(number: Int, component_for: fn(Int) -> Text) -> Text {
  windows = List.filled_by(200, i => {
    minute = 50 * i + number % 50
    Window { start, end, impact } = window(minute, minute + 1, "partial_outage")
    JobWindow { component: component_for(i), start, end, impact }
  })

  json.encode(Job { title: longest_title, windows })
}

fn put_job(script: web.Client, number: Int, component_for: fn(Int) -> Text) -> u16? {
  body = job_body(number, component_for)
  status_of(script, "/jobs/{longest_name(number)}", web.Request {
    method: "PUT",
    body: :json(body),
  })
}

fn cancel_job(script: web.Client, number: Int) -> u16? {
  status_of(script, "/jobs/{longest_name(number)}", web.Request { method: "DELETE" })
}

// More jobs race for one component than it has room for.
fn check_most_reasons(script: web.Client, reader: web.Client) {
  component = longest_name(0)
  statuses = tasks.map_index(60, max_tasks: 16, number => put_job(script, number, _ => component))
  if statuses.count(status => status == 201) != 50
      or statuses.count(status => status == 409) != 10 {
    panic("the room didn't go to just 50 jobs")
  }

  var expected = List<Reason>()
  for number, status in statuses {
    if status != 201 { continue }
    for i in 0..200 {
      start = Moment.epoch() + 1m * (50 * i + number % 50)
      expected.push(Reason { job: longest_name(number), title: longest_title, start })
    }
  }

  expected.sort_by(reason => reason.start)
  if reader.get_json<Timeline>("/components/{component}/timeline").reasons != expected {
    panic("the reasons are wrong")
  }
}

// Puts a large job, and repeats that. The reply is only kept while there is plenty of memory.
fn check_large_repeat(script: web.Client, number: Int, is_memory_short: Bool) {
  path: Url = "/jobs/{longest_name(number)}"
  (key, body) = ("{number}", job_body(number, i => longest_name(i + 1)))
  request = web.Request { method: "PUT", headers: [("idempotency-key", key)], body: :json(body) }
  if status_of(script, path, request) != if is_memory_short { 200 } else { 201 } {
    panic("a job was refused")
  }

  :response(repeat) = script.send(path, request) else panic("a repeat got no reply")
  is_right = if is_memory_short {
    repeat.status == 409 and repeat.body.contains("already_done")
  } else {
    repeat.status == 201
  }

  if not is_right { panic("a repeat got {repeat.status}") }
  if cancel_job(script, number) != 204 { panic("a job that was already done wasn't there") }
  if status_of(script, path, request) != repeat.status or status_of(script, path) != 404 {
    panic("a repeat brought a cancelled job back")
  }
}

// Every job has a window on each of 200 components, so cancelling one also saves 200 revisions.
fn check_full_memory(script: web.Client) {
  var number = 100
  loop {
    status = put_job(script, number, i => longest_name(i + 1))
    if status == 507 { break }
    if status != 201 { panic("a job was refused while there was room") }
    number += 1
  }

  if status_of(script, "/jobs/{longest_name(number)}") != 404 { panic("a refused job was saved") }
  if cancel_job(script, 100) != 204 { panic("a full board didn't cancel a job") }
  listed = script.get_json<NoticeList>("/components/{longest_name(1)}/notices")
  if listed.notices.size != number - 101 { panic("the notices aren't the jobs' windows") }
}

const cleared_component = "z".repeat(100)

// Prepares the largest clearing, which takes the most notices that the longest name can have.
fn fill_with_past(script: web.Client) {
  statuses = tasks.map_index(most_notices, max_tasks: 64, minute => {
    post(script, window(minute, minute + 1, "outage"), cleared_component)
  })

  if not statuses.all(status => status == 201) { panic("a notice was refused") }
}

// Grown to the largest size, these jobs would take more than the room that's kept for clearing.
const small_jobs: List<Int> = List.filled_by(200, i => 20_000 + i)

fn put_small_jobs(script: web.Client) {
  Window { start, end, impact } = window(0, 1, "outage")
  windows = [JobWindow { component: "cache", start, end, impact }]
  body = json.encode(Job { title: "Upgrade", windows })
  for number in small_jobs {
    request = web.Request { method: "PUT", body: :json(body) }
    if status_of(script, "/jobs/{longest_name(number)}", request) != 201 {
      panic("a job was refused while there was room")
    }
  }
}

fn check_clearing_when_full(script: web.Client) {
  // Growing jobs, and then posts, take up whatever room is left.
  statuses = small_jobs.map(job => put_job(script, job, i => longest_name(i + 1)))
  if not statuses.has(507) or not statuses.all(status => status == 200 or status == 507) {
    panic("a full board didn't stop jobs from growing")
  }

  var number = 0
  loop {
    status = post(script, window(0, 1, "outage"), longest_name(1_000 + number))
    if status == 507 { break }
    if status != 201 { panic("a notice was refused while there was room") }
    number += 1
  }

  if put_job(script, 101, i => longest_name(200 - i)) != 200 { panic("a job couldn't move") }

  body = json.encode(Clearing { before: Clock.now() })
  for (component, count) in [("unused", 0), (cleared_component[..], most_notices)] {
    cleared = script.post_json<Cleared>("/components/{component}/clear", body)
    if cleared.withdrawn != count { panic("a full board didn't clear a component") }
  }
}

fn main() {
  url = settings.url("URL") else panic("URL isn't set")
  var board = start_board(first_password)
  reader = web.Client { site: web.site(url), timeout: 60s }
  admin = bearer_of(log_in(reader, first_password).token, url)
  script = bearer_of(admin.post_json<Key>("/keys", `{"label":"test"}`).key, url)
  fill(script)

  _ = exec.stop(board, :kill, 0s)
  board = start_board(first_password)
  if status_of(admin, "/keys") != 200 { panic("a restart ended the admin's session") }

  _ = exec.stop(board, :kill, 0s)
  board = start_board(changed_password)
  if status_of(admin, "/keys") != 401 { panic("a session outlasted its password") }
  _ = log_in(reader, changed_password)
  if script.get_json<NoticeList>("/components/db/notices").notices.size != most_notices {
    panic("a notice is lost")
  }

  check_first_event(reader)
  check_drain(board, reader)

  board = start_board(changed_password, memory: "256M")
  check_most_reasons(script, reader)
  fill_with_past(script)
  put_small_jobs(script)
  check_large_repeat(script, 10_000, is_memory_short: false)
  check_full_memory(script)
  check_clearing_when_full(script)
  _ = exec.stop(board, :kill, 0s)

  // With less memory, it's as full as earlier releases let it get.
  board = start_board(changed_password, memory: "176M")
  if post(script, window(0, 1, "outage"), "cache") != 507 { panic("an overfull board took more") }
  check_large_repeat(script, 102, is_memory_short: true)
  _ = exec.stop(board, :kill, 0s)

  board = start_board(changed_password)
  listed = script.get_json<NoticeList>("/components/{cleared_component}/notices")
  if not listed.notices.is_empty() { panic("a cleared notice came back") }
  _ = exec.stop(board, :kill, 0s)
}
