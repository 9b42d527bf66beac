// Stops and starts a board that has the largest timeline, for what a simulation can't show: the
// limits on a request, a real disk, real password hashes, and a real signal.
import exec
import tasks
import web
import ./driver { Board, Memory, log_in, restart, start_board, status_of, with_empty_board }
import ./samples { max_notices, notice, notice_between }

const memory = Memory.large
const changed_password: Setting = "a changed long phrase"
const last_minute = 2 * max_notices - 1

// One long notice with an outage in every other minute makes the most pieces that there can be.
fn post_most_pieces(board: Board) {
  statuses = tasks.map_index(max_notices - 1, max_tasks: 64, i => {
    minute = 2 * (max_notices - i) - 3
    board.post("db", notice_between(minute, minute + 1, "outage"))
  })

  if not statuses.all(status => status == 201) { panic("a notice was refused") }

  // Several callers race for the last place.
  racers = tasks.map_index(16, _ => board.post("db", notice_between(0, last_minute, "degraded")))
  if racers.count(status => status == 201) != 1 or racers.count(status => status == 409) != 15 {
    panic("the last place didn't go to just one caller")
  }

  if board.post("db", notice(0, "outage")) != 409 { panic("a notice over the limit was accepted") }
}

fn check_pieces(board: Board) {
  expected = List.filled_by(last_minute, minute => {
    notice_between(minute, minute + 1, if minute % 2 == 0 { "degraded" } else { "outage" })
  })

  if board.timeline("db").pieces != expected { panic("the timeline is wrong") }
}

fn check_first_event(board: Board) {
  var call = board.reader.open("/events", web.Request {}, time_limit: 60s), received = List<u8>()
  while not received.contains("event: changed") {
    var chunk = List<u8>()
    if not call.next(edit chunk) { panic("the stream ended") }
    received.extend(chunk)
  }
}

fn check_drain(board: Board, edit process: exec.Child) {
  _ = Exec.signal(process, :term, false)
  while status_of(board.reader, "/readyz") == 200 {}
  if status_of(board.reader, "/readyz") != 503 {
    panic("the board left without failing its readiness check")
  }

  check_pieces(board)

  // A second signal changes nothing. This waits for the exit.
  if exec.stop(process, :term, 30s) is not :exited(0) { panic("the board didn't stop cleanly") }
  process = start_board(Memory.medium.setting)
}

fn check_kill(board: Board, edit process: exec.Child) {
  restart(edit process, memory.setting)
  if status_of(board.admin, "/keys") != 200 { panic("a restart ended the admin's session") }
}

fn check_new_password(board: Board, edit process: exec.Child) {
  restart(edit process, memory.setting, changed_password)
  if status_of(board.admin, "/keys") != 401 { panic("a session outlasted its password") }
  _ = log_in(board.url, changed_password)
}

type Stop = kill | new_password | drain

// However the board is stopped, the next one serves the same notices.
fn main() {
  for stop in Stop.all {
    with_empty_board(memory, (board, process) => {
      post_most_pieces(board)
      match stop {
        :kill => check_kill(board, edit process)
        :new_password => check_new_password(board, edit process)
        :drain => check_drain(board, edit process)
      }

      board.check_list("db")
      check_pieces(board)
      check_first_event(board)
    })
  }
}
