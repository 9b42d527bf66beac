// Requests that add nothing, each with a new Idempotency-Key, don't keep outages off the board.
import json
import tasks
import web
import ./driver { Board, Memory, restart, until_full, with_empty_board }
import ./samples { Job, filler, full_clearing, notice }

fn weekly(title: Str) -> Job {
  Job { title, windows: List.filled_by(10, i => notice(i).on("svc{i}")) }
}

// Makes requests 1 to `count`, with the scripts in turn.
fn flood(scripts: [Board], count: Int, request: concurrent fn(Board, Int) -> u16?) {
  statuses = tasks.map_index(count, max_tasks: 32, i => request(scripts[i % scripts.size], i + 1))
  if not statuses.all(status => status == 200 or status == 429) { panic("a repeat failed") }
}

fn check_outage(board: Board, idempotency_key: Str?) {
  if board.post("gateway", notice(0, "outage"), idempotency_key) != 201 {
    panic("an outage was refused")
  }
}

fn check_unchanged_job() {
  with_empty_board(:small, (board, process) => {
    scripts = List.filled_by(50, _ => board.with_new_script())
    board.fill_component("db")
    job = weekly("Weekly")
    if scripts[0].put("weekly", job, "0") != 201 { panic("the job was refused") }
    flood(scripts, 49_999, (script, i) => script.put("weekly", job, "{i}"))
    check_outage(board, "outage")
    check_outage(board, none)
    board.check_list("db")
    board.check_clearing("db")

    if board.put("weekly", weekly("Renamed")) != 200 { panic("a new title was refused") }
    restart(edit process, Memory.small.setting)
    if scripts[0].put("weekly", job, "0") != 201
        or board.script.get_json<Job>("/jobs/weekly").title != "Renamed" {
      panic("an Idempotency-Key was forgotten")
    }

    check_outage(board, none)
  })
}

// Puts the weekly job, and returns the whole reply.
fn send_weekly(board: Board, idempotency_key: Str) -> web.Response {
  board.send("PUT", "/jobs/weekly", json.encode(weekly("Weekly")), idempotency_key)
    else panic("a job got no reply")
}

// One script sends an unchanged job until there's no room for its Idempotency-Keys.
fn check_running_out_of_room() {
  with_empty_board(:small, (board, process) => {
    if board.put("weekly", weekly("Weekly")) != 201 { panic("the job was refused") }
    revisions = board.revisions()
    first = send_weekly(board, "0")
    var reply = copy first, accepted = 0
    while reply.status == 200 and accepted <= 800 {
      accepted += 1
      reply = send_weekly(board, "{accepted}")
    }

    if not (600 <= accepted <= 800) { panic("{accepted} Idempotency-Keys fitted") }
    if reply.status != 429
        or reply.json().at("error").text() != "too_many"
        or reply.header("retry-after") != "3600" {
      panic("the refusal is wrong")
    }

    restart(edit process, Memory.small.setting)
    if send_weekly(board, "after").status != 429 { panic("a restart made more room") }
    repeat = send_weekly(board, "0")
    if repeat.status != 200 or repeat.body != first.body { panic("a repeat got another reply") }
    if board.put("weekly", weekly("Weekly")) != 200 {
      panic("a job that needs no room was refused")
    }

    if board.revisions() != revisions { panic("an unchanged job got a new revision") }
    if board.put("weekly", weekly("Renamed"), "renamed") != 200 { panic("a new title was refused") }
  })
}

// The requests that can be sent for ever without adding anything.
pub type Repeat = small_job | large_job | new_title | moved_window | empty_clearing

fn send_clearing(script: Board, component: Str, idempotency_key: Str) -> u16? {
  body = json.encode(full_clearing())
  script.send("POST", "/components/{component}/clear", body, idempotency_key)?.status
}

fn send_repeat(script: Board, repeat: Repeat, i: Int) -> u16? {
  job = match repeat {
    :small_job => weekly("Weekly")
    :large_job => filler(0)
    :new_title => weekly("{i}".repeat(1 + i % 3))
    :moved_window => Job { title: "Weekly", windows: [notice(i).on("svc0")] }
    :empty_clearing => return send_clearing(script, "unused", "{i}")
  }

  script.put("repeated", job, "{i}")
}

// The board starts with the fewest jobs that must fit, which leaves it little room.
pub fn check_any_flood(repeat: Repeat, script_count: Int) {
  with_empty_board(:small, (board, _) => {
    scripts = List.filled_by(script_count, _ => board.with_new_script())
    board.fill_component("db")
    jobs = until_full(limit: Memory.small.jobs, i => board.put("j{i}", filler(i)))
    if jobs != Memory.small.jobs or board.put("own", weekly("Weekly")) != 201 {
      panic("too few jobs fit")
    }

    _ = send_repeat(scripts[0], repeat, 0)
    count = if repeat == :large_job { 2_000 } else { 40_000 }
    flood(scripts, count, (script, i) => send_repeat(script, repeat, i))
    pages = board.open_pages(Memory.small.pages)

    // Another script announces an outage in each way, and clears.
    check_outage(board, "outage")
    check_outage(board, none)
    outage = Job { title: "Outage", windows: [notice(0, "outage").on("svc0")] }
    if board.put("new", outage, "new") != 201 or board.put("own", outage, "own") != 200 {
      panic("a job's outage was refused with {pages.size} pages open")
    }

    if send_clearing(board, "db", "clear") != 200 {
      panic("a clearing was refused with {pages.size} pages open")
    }
  })
}

// slow/every_flood.stet tries them all.
fn main() {
  check_unchanged_job()
  check_running_out_of_room()
  check_any_flood(:new_title, script_count: 50)
}
