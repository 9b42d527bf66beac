// As many jobs, pages and reasons fit as should, and the board still answers once they're there. It
// fills the board in ordinary ways, where worst_case.stet tries those that take the most memory.
import tasks
import ./driver { Memory, until_full, with_empty_board }
import ./samples {
  Job, Reason, filler, largest_job, longest_name, longest_title, max_windows, notice,
}

pub fn check_with_pages(memory: Memory) {
  with_empty_board(memory, (board, _) => {
    board.fill_component("db")
    if board.fill_memory() < memory.jobs { panic("too few jobs fit") }
    pages = board.open_pages(memory.pages)
    _ = board.check_timeline("db", pieces: 10_000, reasons: 0)
    board.check_list("db")
    board.check_admin()
    board.check_clearing("db")
    if pages.size < memory.pages / 2 { panic("too few pages fit") }
  })
}

// An Idempotency-Key keeps its reply too. 1,262 such jobs fitted before the board kept room for
// pages.
fn check_jobs_with_idempotency_keys() {
  with_empty_board(:small, (board, _) => {
    board.fill_component("db")
    jobs = until_full(i => board.put("j{i}", filler(i), "{i}"))
    if jobs < 631 { panic("too few jobs fit") }
  })
}

// Has the most windows, which come after those of the job with the number before.
fn job_on(component: Str, number: Int, title: Str = longest_title) -> Job {
  windows = List.filled_by(max_windows, i => notice(max_windows * number + i).on(component))
  Job { title, windows }
}

pub fn check_many_reasons(memory: Memory, title: Str) {
  with_empty_board(memory, (board, _) => {
    statuses = List.filled_by(50, number => board.put("r{number}", job_on("db", number, title)))
    may_refuse = memory == :small and title == longest_title
    if not statuses.all(status => status == 201 or (may_refuse and status == 507)) {
      panic("a job was refused")
    }

    count = max_windows * statuses.count(status => status == 201)
    read_timeline = board.check_timeline("db", pieces: count, reasons: count)
    _ = board.fill_memory()
    for page_count in [0, memory.pages] {
      pages = board.open_pages(page_count)
      for _ in 0..10 {
        if board.reader.get("/components/db/timeline").body != read_timeline {
          panic("the timeline changed with {pages.size} pages open")
        }
      }
    }
  })
}

// A component's reasons reach their limit while the board has room for more.
fn check_limit_on_reasons() {
  with_empty_board(:small, (board, _) => {
    for number in 0..20 {
      if board.put("patch-{number}", job_on("db", number)) != 201 { panic("a job was refused") }
    }

    revisions = board.revisions()
    if board.put("patch-20", job_on("db", 20)) != 507 { panic("the reasons passed their limit") }
    if not board.lacks_job("patch-20") or board.revisions() != revisions {
      panic("a refused job changed the board")
    }

    if board.post("db", notice(0, "outage")) != 201 { panic("an outage was refused") }
    if board.put("patch-20", job_on("cache", 20)) != 201 {
      panic("a job on another component was refused")
    }

    if board.put("patch-0", job_on("db", 0, title: "T")) != 200
        or board.put("patch-21", job_on("db", 21)) != 201 {
      panic("a shorter title didn't make room for another job")
    }
  })
}

// More jobs race for one component than it has room for.
fn check_race_for_reasons() {
  with_empty_board(:medium, (board, _) => {
    board.fill_component("db")
    component = longest_name(0)
    jobs = List.filled_by(60, number => largest_job(number, _ => component))
    statuses = tasks.map_index(jobs.size, max_tasks: 16, i => board.put(longest_name(i), jobs[i]))
    if statuses.count(status => status == 201) != 50
        or statuses.count(status => status == 409) != 10 {
      panic("the room didn't go to just 50 jobs")
    }

    var expected = List<Reason>()
    for number, status in statuses {
      if status != 201 { continue }
      for window in jobs[number].windows {
        expected.push(Reason {
          job: longest_name(number),
          title: longest_title,
          start: window.start,
        })
      }
    }

    expected.sort_by(reason => reason.start)
    if board.timeline(component).reasons != expected { panic("the reasons are wrong") }
  })
}

fn main() {
  check_with_pages(:small)
  check_jobs_with_idempotency_keys()
  check_many_reasons(:small, "Quarterly kernel patching of the primary database hosts")
  check_many_reasons(:small, longest_title)
  check_limit_on_reasons()
  check_race_for_reasons()
}
