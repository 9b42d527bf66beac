// Runs the built board, for what a simulation can't show: the largest timeline within the limits on
// a request, a full memory, a real disk, real password hashes, and a real signal.
import exec
import json
import tasks
import web
import ./driver {
  Board, Memory, log_in, restart, start_board, status_of, until_full, with_empty_board,
}
import ./samples {
  Clearing, Job, Reason, at_minute, longest_name, longest_title, max_notices, max_windows, notice,
  notice_between,
}

const changed_password: Setting = "a changed long phrase"
const last_minute = 2 * max_notices - 1

// One long notice with an outage in every other minute makes the most pieces that there can be.
fn post_most_pieces(board: Board) {
  statuses = tasks.map_index(max_notices - 1, max_tasks: 64, i => {
    minute = 2 * (max_notices - i) - 3
    board.post("db", notice_between(minute, minute + 1, "outage"))
  })

  if not statuses.all(status => status == 201) { panic("a notice was refused") }

  // Several callers race for the last place.
  racers = tasks.map_index(16, _ => board.post("db", notice_between(0, last_minute, "degraded")))
  if racers.count(status => status == 201) != 1 or racers.count(status => status == 409) != 15 {
    panic("the last place didn't go to just one caller")
  }

  if board.post("db", notice(0, "outage")) != 409 { panic("a notice over the limit was accepted") }
}

fn check_pieces(board: Board) {
  expected = List.filled_by(last_minute, minute => {
    notice_between(minute, minute + 1, if minute % 2 == 0 { "degraded" } else { "outage" })
  })

  if board.timeline("db").pieces != expected { panic("the timeline is wrong") }
}

fn check_first_event(board: Board) {
  var call = board.reader.open("/events", web.Request {}, time_limit: 60s), received = List<u8>()
  while not received.contains("event: changed") {
    var chunk = List<u8>()
    if not call.next(edit chunk) { panic("the stream ended") }
    received.extend(chunk)
  }
}

fn check_drain(board: Board, process: exec.Child) {
  _ = Exec.signal(process, :term, false)
  while status_of(board.reader, "/readyz") == 200 {}
  if status_of(board.reader, "/readyz") != 503 {
    panic("the board left without failing its readiness check")
  }

  check_pieces(board)

  // A second signal changes nothing. This waits for the exit.
  if exec.stop(process, :term, 30s) is not :exited(0) { panic("the board didn't stop cleanly") }
}

// A job of the largest size. Its windows take turns with those of the 49 jobs around it.
fn largest_job(number: Int, component_for: fn(Int) -> Text) -> Job {
  windows = List.filled_by(max_windows, i => {
    minute = 50 * i + number % 50
    notice_between(minute, minute + 1, "partial_outage").on(component_for(i))
  })

  Job { title: longest_title, windows }
}

fn put_job(board: Board, number: Int, component_for: fn(Int) -> Text) -> u16? {
  board.put(longest_name(number), largest_job(number, component_for))
}

// More jobs race for one component than it has room for.
fn check_most_reasons(board: Board) {
  component = longest_name(0)
  statuses = tasks.map_index(60, max_tasks: 16, number => put_job(board, number, _ => component))
  if statuses.count(status => status == 201) != 50
      or statuses.count(status => status == 409) != 10 {
    panic("the room didn't go to just 50 jobs")
  }

  var expected = List<Reason>()
  for number, status in statuses {
    if status != 201 { continue }
    for i in 0..max_windows {
      start = at_minute(50 * i + number % 50)
      expected.push(Reason { job: longest_name(number), title: longest_title, start })
    }
  }

  expected.sort_by(reason => reason.start)
  if board.timeline(component).reasons != expected { panic("the reasons are wrong") }
}

// Puts a large job, and repeats that. The reply is only kept while there is plenty of memory.
fn check_large_repeat(board: Board, number: Int, is_memory_short: Bool) {
  (name, job) = (longest_name(number), largest_job(number, i => longest_name(i + 1)))
  if board.put(name, job, "{number}") != if is_memory_short { 200 } else { 201 } {
    panic("a job was refused")
  }

  repeat = board.send("PUT", "/jobs/{name}", json.encode(job), "{number}")
    else panic("a repeat got no reply")

  is_right = if is_memory_short {
    repeat.status == 409 and repeat.body.contains("already_done")
  } else {
    repeat.status == 201
  }

  if not is_right { panic("a repeat got {repeat.status}") }
  if board.cancel(name) != 204 { panic("a job that was already done wasn't there") }
  if board.put(name, job, "{number}") != repeat.status or not board.lacks_job(name) {
    panic("a repeat brought a cancelled job back")
  }
}

// Every job has a window on each of 200 components, so cancelling one also saves 200 revisions.
fn check_full_memory(board: Board) {
  jobs = until_full(at_once: 1, number => put_job(board, 100 + number, i => longest_name(i + 1)))
  if not board.lacks_job(longest_name(100 + jobs)) { panic("a refused job was saved") }
  if board.cancel(longest_name(100)) != 204 { panic("a full board didn't cancel a job") }
  if board.count_notices(longest_name(1)) != jobs - 1 {
    panic("the notices aren't the jobs' windows")
  }
}

const cleared_component = "z".repeat(100)

// Grown to the largest size, these jobs would take more than the room that's kept for clearing.
const small_jobs: List<Int> = List.filled_by(200, i => 20_000 + i)

fn put_small_jobs(board: Board) {
  job = Job { title: "Upgrade", windows: [notice(0, "outage").on("cache")] }
  for number in small_jobs {
    if board.put(longest_name(number), job) != 201 {
      panic("a job was refused while there was room")
    }
  }
}

fn check_clearing_when_full(board: Board) {
  // Growing jobs, and then posts, take up whatever room is left.
  statuses = small_jobs.map(job => put_job(board, job, i => longest_name(i + 1)))
  if not statuses.has(507) or not statuses.all(status => status == 200 or status == 507) {
    panic("a full board didn't stop jobs from growing")
  }

  _ = until_full(at_once: 1, i => board.post(longest_name(1_000 + i), notice(0, "outage")))
  if put_job(board, 101, i => longest_name(200 - i)) != 200 { panic("a job couldn't move") }

  clearing = Clearing { before: Clock.now() }
  for (component, count) in [("unused", 0), (cleared_component[..], max_notices)] {
    if board.clear(component, clearing) != count { panic("a full board didn't clear a component") }
  }
}

fn main() {
  with_empty_board(:large, (board, process) => {
    post_most_pieces(board)

    restart(edit process, Memory.large.setting)
    if status_of(board.admin, "/keys") != 200 { panic("a restart ended the admin's session") }

    restart(edit process, Memory.large.setting, changed_password)
    if status_of(board.admin, "/keys") != 401 { panic("a session outlasted its password") }
    _ = log_in(board.url, changed_password)
    board.check_list("db")
    check_first_event(board)
    check_drain(board, process)

    process = start_board(Memory.medium.setting, changed_password)
    check_most_reasons(board)
    board.fill_component(cleared_component)
    put_small_jobs(board)
    check_large_repeat(board, 10_000, is_memory_short: false)
    check_full_memory(board)
    check_clearing_when_full(board)

    // With less memory, it's as full as earlier releases let it get.
    restart(edit process, "176M", changed_password)
    if board.post("cache", notice(0, "outage")) != 507 { panic("an overfull board took more") }
    check_large_repeat(board, 102, is_memory_short: true)

    restart(edit process, Memory.large.setting, changed_password)
    if board.count_notices(cleared_component) != 0 { panic("a cleared notice came back") }
  })
}
