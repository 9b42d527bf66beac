// Requests that add nothing, each with a new Idempotency-Key, don't keep outages off the board.
import exec
import json
import tasks
import web
import ./driver { start_board }
import ./filling { Board, Job, Memory, new_script, notice, password, send, with_empty_board }

fn weekly(title: Str) -> Job {
  Job { title, windows: List.filled_by(10, i => notice(i).on("svc{i}")) }
}

// Makes requests 1 to `count`, with the scripts in turn.
fn flood(scripts: [web.Client], count: Int, request: concurrent fn(web.Client, Int) -> u16?) {
  statuses = tasks.map_index(count, max_tasks: 32, i => request(scripts[i % scripts.size], i + 1))
  if not statuses.all(status => status == 200 or status == 429) { panic("a repeat failed") }
}

fn check_outage(board: Board, key: Str?) {
  if board.post("gateway", notice(0, "outage"), key) != 201 { panic("an outage was refused") }
}

fn check_unchanged_job() {
  with_empty_board(:small, (board, process) => {
    scripts = List.filled_by(50, _ => new_script(board.admin, board.url))
    board.load("db")
    body = json.encode(weekly("Weekly"))
    if send(scripts[0], "PUT", "/jobs/weekly", body, "0") != 201 { panic("the job was refused") }
    flood(scripts, 49_999, (script, i) => send(script, "PUT", "/jobs/weekly", body, "{i}"))
    check_outage(board, "outage")
    check_outage(board, none)
    board.check_list("db")
    board.check_clearing("db")

    if board.put("weekly", weekly("Renamed")) != 200 { panic("a new title was refused") }
    _ = exec.stop(process, :kill, 0s)
    process = start_board(password, Memory.small.setting)
    if send(scripts[0], "PUT", "/jobs/weekly", body, "0") != 201
        or board.script.get_json<Job>("/jobs/weekly").title != "Renamed" {
      panic("an Idempotency-Key was forgotten")
    }

    check_outage(board, none)
  })
}

fn main() { check_unchanged_job() }
