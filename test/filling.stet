// Fills the built board's memory in various ways, for the scripts.
import exec
import io
import json { Json }
import settings
import system
import tasks
import time
import web
import ./driver { Key, bearer_of, log_in, start_board, status_of }

pub const password: Setting = "a long password"

// A value of STET_MEMORY, with the pages to try and the fewest jobs that must fit.
pub table Memory | setting: Setting | pages: Int | jobs: Int {
  small          | "128M"           | 380        | 900
  medium         | "256M"           | 760        | 2_000
  large          | "1G"             | 3_000      | 8_800
}

pub data Board { url: Url, reader: web.Client, admin: web.Client, script: web.Client }

// Runs `check` on an empty board that has one key.
pub fn with_empty_board<E>(memory: Memory, check: fn(Board, edit exec.Child) fails E) {
  url = settings.url("URL") else panic("URL isn't set")
  var process = start_board(password, memory.setting)
  reader = web.Client { site: web.site(url), timeout: 60s }
  admin = bearer_of(log_in(reader, password).token, url)
  check(Board { url, reader, admin, script: new_script(admin, url) }, edit process)
  _ = exec.stop(process, :kill, 0s)
  io.remove_tree("data")
}

pub fn new_script(admin: web.Client, url: Url) -> web.Client {
  bearer_of(admin.post_json<Key>("/keys", `{"label":"test"}`).key, url)
}

pub data Notice is Json { start: Moment, end: Moment, impact: Text }
pub data Window { component: Text, start: Moment, end: Moment, impact: Text }
pub data Job is Json { title: Text, windows: List<Window> }

// The ticket's window `i`, which touches no other.
pub fn notice(i: Int, impact: Str = "degraded") -> Notice {
  start = (time.parse("2026-03-02T00:00:00Z") else panic("it's a time")) + 2m * i
  Notice { start, end: start + 1m, impact }
}

pub fn Notice.on(self, component: Str) -> Window {
  Window { component, start: @start, end: @end, impact: @impact }
}

// Returns the status, or none if there's no reply.
pub fn send(script: web.Client, method: Str, path: Url, body: Str, key: Str? = none) -> u16? {
  var headers = List<(Str, Str)>()
  if key is some(given) { headers.push(("idempotency-key", given)) }
  status_of(script, path, web.Request { method, headers, body: :json(body) })
}

pub fn Board.post(self, component: Str, posted: Notice, key: Str? = none) -> u16? {
  send(@script, "POST", "/components/{component}/notices", json.encode(posted), key)
}

pub fn Board.put(self, name: Str, job: Job) -> u16? {
  send(@script, "PUT", "/jobs/{name}", json.encode(job))
}

// Gives a component the most notices that it may have.
pub fn Board.load(self, component: Str) {
  statuses = tasks.map_index(10_000, max_tasks: 64, i => @post(component, notice(i)))
  if not statuses.all(status => status == 201) { panic("a notice was refused") }
}

// Makes requests 0, 1 and so on, a few at a time, until one gets 507 or `limit` have been made.
// Returns how many were accepted before that.
pub fn until_full(limit: Int = system.no_limit, request: concurrent fn(Int) -> u16?) -> Int {
  var count = 0
  while count < limit {
    first = count
    for reply in tasks.map_index(min(32, limit - first), i => request(first + i)) {
      status = reply else panic("a request got no reply")
      if status == 507 { return count }
      if status != 200 and status != 201 { panic("a request got {status} while there was room") }
      count += 1
    }
  }

  count
}

pub fn filler(number: Int) -> Job {
  Job { title: "T", windows: List.filled_by(200, i => notice(i).on("c{number / 40}-{i % 20}")) }
}

// Returns how many jobs it took.
pub fn Board.fill(self) -> Int { until_full(number => @put("j{number}", filler(number))) }

// Tries to open this many pages, 50 from each address, and returns those that got 200. Their
// requests have `padding` more bytes in a header.
pub fn Board.open_pages(self, count: Int, padding: Int = 0) -> List<web.Call> {
  filler = "x".repeat(padding)
  var pages = List<web.Call>()
  for i in 0..count {
    address = "203.0.113.{i / 50 + 1}"
    request = web.Request {
      headers: [("x-forwarded-for", address), ("x-padding", filler)],
      timeout: if i < count / 2 { 60s } else { 2s },  // One that finds no room would wait 30 s.
    }

    pages.push(@reader.open("/events", request) catch _ { break })
  }

  pages
}

data Reason { job: Text }
data Timeline is Json { pieces: List<Notice>, reasons: List<Reason> }
data NoticeList is Json { notices: List<Notice> }
data Cleared is Json { withdrawn: Int }
data NewKey is Json { id: Text }

// Returns the reply's body.
pub fn Board.check_timeline(self, component: Str, pieces: Int, reasons: Int) -> List<u8> {
  body = @reader.get("/components/{component}/timeline").body
  timeline = json.decode<Timeline>(body)
  if timeline.pieces.size != pieces or timeline.reasons.size != reasons {
    panic("the timeline is wrong")
  }

  body
}

pub fn Board.check_list(self, component: Str) {
  listed = @script.get_json<NoticeList>("/components/{component}/notices")
  if listed.notices.size != 10_000 { panic("the list is wrong") }
}

pub const clearing = `{"before":"2026-04-01T00:00:00Z"}`

pub fn Board.check_clearing(self, component: Str) {
  cleared = @script.post_json<Cleared>("/components/{component}/clear", clearing)
  if cleared.withdrawn != 10_000 { panic("the clearing is wrong") }
}

pub fn Board.check_admin(self) {
  admin = bearer_of(log_in(@reader, password).token, @url)
  key = admin.post_json<NewKey>("/keys", `{"label":"leaked"}`)
  if status_of(admin, "/keys/{key.id}", web.Request { method: "DELETE" }) != 204 {
    panic("the admin couldn't revoke a key")
  }
}
