// Runs the built board, for what a simulation can't show: the largest timeline within the limits on
// a request, a real disk, real password hashes, and a real signal.
import exec
import json { Json }
import settings
import tasks
import web

data Session is Json { token: Text }
data Key is Json { key: Text }
data Window is Json { start: Moment, end: Moment, impact: Text }
data Timeline is Json { pieces: List<Window> }
data NoticeList is Json { notices: List<Window> }

const first_password: Setting = "a long password"
const changed_password: Setting = "a changed long phrase"
const most_notices = 10_000
const last_minute = 2 * most_notices - 1

fn start_board(password: Setting) -> exec.Child {
  program = settings.program("PROGRAM") else panic("PROGRAM isn't set")
  options = exec.Start {
    output: :pipe,
    settings: [
      exec.EnvVar { name: "ADMIN_NAME", value: "ann" },
      exec.EnvVar { name: "ADMIN_PASSWORD", value: password },
      exec.EnvVar { name: "STET_LINGER", value: "5s" },
    ],
    overrides: exec.any_environment(),
  }

  :started(board) = exec.start(program, options) else panic("the board didn't start")
  if Exec.stream(board, :output)?.next() is none { panic("the board didn't start") }
  board
}

fn bearer_of(token: Str, url: Url) -> web.Client {
  web.Client { site: web.site(url), timeout: 60s, auth: web.bearer_from_secret(token, url) }
}

fn log_in(reader: web.Client, password: Str) -> Session {
  login = json.object().put("name", "ann").put("password", password).finish()
  reader.post_json<Session>("/login", login)
}

fn window(from_minute: Int, to_minute: Int, impact: Str) -> Window {
  Window { start: Moment.epoch() + 1m * from_minute, end: Moment.epoch() + 1m * to_minute, impact }
}

// Returns none if there's no reply.
fn status_of(api: web.Client, path: Url, request: web.Request = web.Request {}) -> u16? {
  :response(response) = api.send(path, request) else return none
  response.status
}

fn post(script: web.Client, notice: Window) -> u16? {
  body = json.encode(notice)
  status_of(script, "/components/db/notices", web.Request { method: "POST", body: :json(body) })
}

// One long notice with an outage in every other minute makes the most pieces that there can be.
fn fill(script: web.Client) {
  statuses = tasks.map_index(most_notices - 1, max_tasks: 64, i => {
    minute = 2 * (most_notices - i) - 3
    post(script, window(minute, minute + 1, "outage"))
  })

  if not statuses.all(status => status == 201) { panic("a notice was refused") }

  // Several callers race for the last place.
  racers = tasks.map_index(16, _ => post(script, window(0, last_minute, "degraded")))
  if racers.count(status => status == 201) != 1 or racers.count(status => status == 409) != 15 {
    panic("the last place didn't go to just one caller")
  }

  if post(script, window(0, 1, "outage")) != 409 { panic("a notice over the limit was accepted") }
}

fn check_timeline(timeline: Timeline) {
  expected = List.filled_by(last_minute, minute => {
    window(minute, minute + 1, if minute % 2 == 0 { "degraded" } else { "outage" })
  })

  if timeline.pieces != expected { panic("the timeline is wrong") }
}

fn check_first_event(reader: web.Client) {
  var call = reader.open("/events", web.Request {}, time_limit: 60s), received = List<u8>()
  while not received.contains("event: changed") {
    var chunk = List<u8>()
    if not call.next(edit chunk) { panic("the stream ended") }
    received.extend(chunk)
  }
}

fn check_drain(board: exec.Child, reader: web.Client) {
  _ = Exec.signal(board, :term, false)
  while status_of(reader, "/readyz") == 200 {}
  if status_of(reader, "/readyz") != 503 {
    panic("the board left without failing its readiness check")
  }

  check_timeline(reader.get_json<Timeline>("/components/db/timeline"))

  // A second signal changes nothing. This waits for the exit.
  if exec.stop(board, :term, 30s) is not :exited(0) { panic("the board didn't stop cleanly") }
}

fn main() {
  url = settings.url("URL") else panic("URL isn't set")
  var board = start_board(first_password)
  reader = web.Client { site: web.site(url), timeout: 60s }
  admin = bearer_of(log_in(reader, first_password).token, url)
  script = bearer_of(admin.post_json<Key>("/keys", `{"label":"test"}`).key, url)
  fill(script)

  _ = exec.stop(board, :kill, 0s)
  board = start_board(first_password)
  if status_of(admin, "/keys") != 200 { panic("a restart ended the admin's session") }

  _ = exec.stop(board, :kill, 0s)
  board = start_board(changed_password)
  if status_of(admin, "/keys") != 401 { panic("a session outlasted its password") }
  _ = log_in(reader, changed_password)
  if script.get_json<NoticeList>("/components/db/notices").notices.size != most_notices {
    panic("a notice is lost")
  }

  check_first_event(reader)
  check_drain(board, reader)
}
