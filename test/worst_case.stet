// However the board is filled, and with the pages that take the most memory, it answers the largest
// request to each route.
import ./driver { Board, Memory, until_full, with_empty_board }
import ./samples { Job, Notice, Window, longest_name, longest_title, max_notices, notice }

const busiest = "a".repeat(100)
const cleared = "z".repeat(100)

// The first is under all of the others, which makes the most pieces. Every time has microseconds.
fn longest_notice(number: Int) -> Notice {
  Notice { start, end, impact } = notice(number, "partial_outage")
  if number == 0 {
    return Notice { start: start + 1us, end: end + 1_000h + 1us, impact: "degraded" }
  }

  Notice { start: start + 1us, end: end + 1us, impact }
}

// Every reason has a job and a title of its own, and posts take any places that jobs are refused.
// Returns the number of reasons.
fn put_largest_timeline(board: Board) -> Int {
  _ = until_full(limit: max_notices, number => {
    windows: List<Window> = [longest_notice(number).on(busiest)]
    board.put(longest_name(number), Job { title: longest_title, windows })
  })

  refused = List.filled_by(max_notices, i => i).filter(i => board.lacks_job(longest_name(i)))

  posted = until_full(limit: refused.size, i => board.post(busiest, longest_notice(refused[i])))
  if posted != refused.size { panic("a notice was refused while there was room") }
  max_notices - refused.size
}

pub type Filling = large_jobs | new_components | idempotency_keys | traded_titles | spread_windows

fn fill_by(board: Board, filling: Filling) {
  _ = match filling {
    :large_jobs => board.fill_memory()
    :new_components => until_full(i => board.post(longest_name(i), notice(0)))
    :idempotency_keys => {
      // One API key may only use 100,000.
      posters = List.filled_by(4, _ => board.with_new_script())
      until_full(i => posters[i % 4].post("c{i / max_notices}", notice(0), idempotency_key: "{i}"))
    }

    // These two fill it, and then replace each job with one that has no more text.
    :traded_titles => {
      jobs = until_full(i => board.put("j{i}", small_job(i, longest_title, windows: 1)))
      until_full(limit: jobs, accepted: 200, i => board.put("j{i}", small_job(i, "T", windows: 22)))
    }
    :spread_windows => {
      jobs = until_full(i => board.put("j{i}", job_on(_ => longest_name(i / 50))))
      until_full(
        limit: jobs,
        accepted: 200,
        i => board.put("j{i}", job_on(w => longest_name(1_000 * (i + 1) + w))),
      )
    }
  }
}

fn small_job(number: Int, title: Str, windows: Int) -> Job {
  Job { title, windows: List.filled(windows, notice(0).on("{number / 400}")) }
}

fn job_on(component_for: fn(Int) -> Text) -> Job {
  Job { title: "T", windows: List.filled_by(200, i => notice(i).on(component_for(i))) }
}

pub fn check(memory: Memory, filling: Filling) {
  with_empty_board(memory, (board, _) => {
    reasons = put_largest_timeline(board)
    if memory != :small and reasons != max_notices {
      panic("a job was refused while there was room")
    }

    board.fill_component(cleared)
    fill_by(board, filling)
    pages = board.open_pages(memory.pages, padding: 32_000)

    _ = board.check_timeline(busiest, pieces: 19_999, reasons)
    board.check_list(busiest)
    for list in ["components", "jobs"] { _ = board.script.get("/{list}") }
    board.check_admin()
    board.check_clearing(cleared)
    if board.cancel(longest_name(0)) != 204 { panic("a full board didn't cancel a job") }
    if pages.size < memory.pages / 2 { panic("too few pages fit") }
  })
}

// slow/every_filling.stet tries them all.
fn main() { check(:small, :traded_titles) }
