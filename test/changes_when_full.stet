// Which changes a board takes, refuses and repeats as its memory fills. Each check has a board of
// its own.
import exec
import json
import ./driver { Board, Memory, restart, until_full, with_empty_board }
import ./samples { Clearing, Job, largest_job, longest_name, max_notices, max_windows, notice }

const cleared_component = "z".repeat(100)

// Grown to the largest size, these jobs would take more than the room that's kept for clearing.
const small_jobs: List<Text> = List.filled_by(200, i => longest_name(i, "small"))

// A board with room, but with two full components, a third that has the most reasons, and the
// small jobs.
fn with_busy_board<E>(check: fn(Board, edit exec.Child) fails E) {
  with_empty_board(:medium, (board, process) => {
    for component in ["db", cleared_component[..]] { board.fill_component(component) }
    for i in 0..max_notices / max_windows {
      announce(board, longest_name(i, "reason"), largest_job(i, _ => longest_name(0, "busiest")))
    }

    small_job = Job { title: "Upgrade", windows: [notice(0, "outage").on("cache")] }
    for name in small_jobs { announce(board, name, small_job) }
    check(board, edit process)
  })
}

fn announce(board: Board, name: Str, job: Job) {
  if board.put(name, job) != 201 { panic("a job was refused while there was room") }
}

// Has a window on each of 200 components, so a change to it also saves 200 revisions.
fn wide_job(number: Int) -> Job { largest_job(number, i => longest_name(i)) }

fn put_wide_job(board: Board, number: Int) -> u16? {
  board.put(longest_name(number), wide_job(number))
}

fn check_cancelling() {
  with_busy_board((board, _) => {
    jobs = until_full(at_once: 1, i => put_wide_job(board, i))
    if not board.lacks_job(longest_name(jobs)) { panic("a refused job was saved") }
    if board.cancel(longest_name(0)) != 204 { panic("a full board didn't cancel a job") }
    if board.count_notices(longest_name(0)) != jobs - 1 {
      panic("the notices aren't the jobs' windows")
    }
  })
}

fn check_moving_and_clearing() {
  with_busy_board((board, process) => {
    announce(board, longest_name(0, "moved"), wide_job(0))
    _ = until_full(i => put_wide_job(board, i))

    // Growing jobs, and then posts, take up whatever room is left.
    statuses = small_jobs.map(name => board.put(name, wide_job(0)))
    if not statuses.has(507) or not statuses.all(status => status == 200 or status == 507) {
      panic("a full board didn't stop jobs from growing")
    }

    _ = until_full(at_once: 1, i => board.post(longest_name(i, "new"), notice(0, "outage")))

    moved = largest_job(0, i => longest_name(max_windows - 1 - i))
    if board.put(longest_name(0, "moved"), moved) != 200 { panic("a job couldn't move") }

    clearing = Clearing { before: Clock.now() }
    for (component, count) in [("unused", 0), (cleared_component[..], max_notices)] {
      if board.clear(component, clearing) != count {
        panic("a full board didn't clear a component")
      }
    }

    restart(edit process, Memory.large.setting)
    if board.count_notices(cleared_component) != 0 { panic("a cleared notice came back") }
  })
}

const repeated_job = longest_name(0, "repeated")

// Puts a large job with an Idempotency-Key, and repeats that before and after cancelling it.
fn check_large_repeat(board: Board, first_status: u16, repeat_status: u16) {
  (job, idempotency_key) = (wide_job(0), "large")
  if board.put(repeated_job, job, idempotency_key) != first_status { panic("a job was refused") }

  repeat = board.send("PUT", "/jobs/{repeated_job}", json.encode(job), idempotency_key)
    else panic("a repeat got no reply")

  if repeat.status != repeat_status
      or (repeat.status == 409 and not repeat.body.contains("already_done")) {
    panic("a repeat got {repeat.status}")
  }

  if board.cancel(repeated_job) != 204 { panic("a job that was already done wasn't there") }
  if board.put(repeated_job, job, idempotency_key) != repeat_status
      or not board.lacks_job(repeated_job) {
    panic("a repeat brought a cancelled job back")
  }
}

// A large reply is kept while there's plenty of memory.
fn check_repeat_with_room() {
  with_busy_board((board, _) => check_large_repeat(board, first_status: 201, repeat_status: 201))
}

fn check_overfull_board() {
  with_busy_board((board, process) => {
    announce(board, repeated_job, wide_job(0))
    _ = until_full(i => put_wide_job(board, i))

    // With less memory, it's as full as earlier releases let it get.
    restart(edit process, "176M")
    if board.post("cache", notice(0, "outage")) != 507 { panic("an overfull board took more") }
    check_large_repeat(board, first_status: 200, repeat_status: 409)
  })
}

fn main() {
  check_cancelling()
  check_moving_and_clearing()
  check_repeat_with_room()
  check_overfull_board()
}
