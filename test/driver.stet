// Starts the built board and calls it, for the scripts.
part filling

import exec
import io
import json { Json }
import settings
import system
import tasks
import web
import ./samples {
  Cleared, Clearing, Job, Notice, NoticeList, Timeline, filler, full_clearing, max_notices, notice,
}

const first_password: Setting = "a long password"

// A value of STET_MEMORY, with the pages to try and the fewest jobs that must fit.
pub table Memory | setting: Setting | pages: Int | jobs: Int {
  small          | "128M"           | 380        | 900
  medium         | "256M"           | 760        | 2_000
  large          | "1G"             | 3_000      | 8_800
}

// A running board, as each kind of caller sees it.
pub data Board { url: Url, reader: web.Client, admin: web.Client, script: web.Client }

// Runs `check` on an empty board that has one API key.
pub fn with_empty_board<E>(memory: Memory, check: fn(Board, edit exec.Child) fails E) {
  url = settings.url("URL") else panic("URL isn't set")
  var process = start_board(memory.setting)
  admin = log_in(url, first_password)
  reader = web.Client { site: web.site(url), timeout: 60s }
  check(Board { url, reader, admin, script: new_script(admin, url) }, edit process)
  _ = exec.stop(process, :kill, 0s)
  io.remove_tree("data")
}

pub fn start_board(memory: Setting, password: Setting = first_password) -> exec.Child {
  program = settings.program("PROGRAM") else panic("PROGRAM isn't set")
  options = exec.Start {
    output: :pipe,
    settings: [
      exec.EnvVar { name: "ADMIN_NAME", value: "ann" },
      exec.EnvVar { name: "ADMIN_PASSWORD", value: password },
      exec.EnvVar { name: "STET_BEHIND_PROXY", value: "http" },
      exec.EnvVar { name: "HOSTS", value: "127.0.0.1" },
      exec.EnvVar { name: "STET_LINGER", value: "5s" },
      exec.EnvVar { name: "STET_MEMORY", value: memory },
    ],
    overrides: exec.any_environment(),
  }

  :started(process) = exec.start(program, options) else panic("the board didn't start")
  if Exec.stream(process, :output)?.next() is none { panic("the board didn't start") }
  process
}

// Kills the board, and starts it again on the same data.
pub fn restart(edit process: exec.Child, memory: Setting, password: Setting = first_password) {
  _ = exec.stop(process, :kill, 0s)
  process = start_board(memory, password)
}

data Session is Json { token: Text }
data ApiKey is Json { id: Text, key: Text }

fn bearer_of(token: Str, url: Url) -> web.Client {
  web.Client { site: web.site(url), timeout: 60s, auth: web.bearer_from_secret(token, url) }
}

// Returns the admin, in a new session.
pub fn log_in(url: Url, password: Str) -> web.Client {
  login = json.object().put("name", "ann").put("password", password).finish()
  stranger = web.Client { site: web.site(url), timeout: 60s }
  bearer_of(stranger.post_json<Session>("/login", login).token, url)
}

fn new_api_key(admin: web.Client) -> ApiKey { admin.post_json<ApiKey>("/keys", `{"label":"test"}`) }

fn new_script(admin: web.Client, url: Url) -> web.Client { bearer_of(new_api_key(admin).key, url) }

// The same board, as a script with a new API key sees it.
pub fn Board.with_new_script(self) -> Board { Board { ..self, script: new_script(@admin, @url) } }

// Returns none if there's no reply.
pub fn status_of(caller: web.Client, path: Url, method: Str = "GET") -> u16? {
  :response(response) = caller.send(path, web.Request { method }) else return none
  response.status
}

// Sends JSON as the script. Returns none if there's no reply.
pub fn Board.send(self, method: Str, path: Url, body: Str, idempotency_key: Str?) -> web.Response? {
  var headers = List<(Str, Str)>()
  if idempotency_key is some(given) { headers.push(("idempotency-key", given)) }
  request = web.Request { method, headers, body: :json(body) }
  :response(response) = @script.send(path, request) else return none
  response
}

pub fn Board.post(self, component: Str, posted: Notice, idempotency_key: Str? = none) -> u16? {
  @send("POST", "/components/{component}/notices", json.encode(posted), idempotency_key)?.status
}

pub fn Board.put(self, name: Str, job: Job, idempotency_key: Str? = none) -> u16? {
  @send("PUT", "/jobs/{name}", json.encode(job), idempotency_key)?.status
}

// Returns how many notices it withdrew.
pub fn Board.clear(self, component: Str, clearing: Clearing) -> Int {
  @script.post_json<Cleared>("/components/{component}/clear", json.encode(clearing)).withdrawn
}

pub fn Board.cancel(self, name: Str) -> u16? { status_of(@script, "/jobs/{name}", "DELETE") }

pub fn Board.lacks_job(self, name: Str) -> Bool { status_of(@script, "/jobs/{name}") == 404 }

pub fn Board.count_notices(self, component: Str) -> Int {
  @script.get_json<NoticeList>("/components/{component}/notices").notices.size
}

// The list of components as it's sent, which has their revisions.
pub fn Board.revisions(self) -> List<u8> { @reader.get("/components").body }

pub fn Board.timeline(self, component: Str) -> Timeline {
  @reader.get_json<Timeline>("/components/{component}/timeline")
}
