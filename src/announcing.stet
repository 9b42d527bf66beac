// The routes that scripts call to announce a whole job at once, each with an API key from the
// admin.
import error
import json { Json }
import system
import time { Timestamp }
import server/http { Request, Response, SignedIn }
import server/verbs { Verbs }
import ./job { Job, JobName, Window }
import ./memory
import ./notice { Impact, Notice }
import ./route_helpers { NewNotice, Paging, checked_name, conflict }
import ./state { database, State }

pub fn add_routes(edit router: http.Router<Text>) {
  router.with(http.Options { caller_kinds: ["team_key"], logged_params: ["name"] }, group => {
    // The largest job can take 300 KB, depending on how its JSON is indented and escaped.
    group.with(http.Options { max_body: 1 << 20 }, large => large.write("PUT /jobs/:name", put))
    group.read("GET /jobs", list)
    group.read("GET /jobs/:name", show)
    group.write("DELETE /jobs/:name", cancel)
  })
}

type Title = Text
  where is_title(it), "must be 1 to 200 code points, not blank, with no control character"

fn is_title(title: Str) -> Bool {
  title.char_count() <= 200
    and not title.is_blank()
    and not title.chars.any(c => c is '\u{0}'..='\u{1f}' | '\u{7f}'..='\u{9f}')
}

data NewWindow { component: Text, start: Timestamp, end: Timestamp, impact: Impact }
type NewWindows = List<NewWindow> where 1 <= it.size <= 200, "must have 1 to 200 windows"
data NewJob is Json { title: Title, windows: NewWindows }

spec fn NewJob.asks_for(self, windows: [Window]) -> Bool {
  windows.size == @windows.size and every i in 0..windows.size {
    windows[i].component == @windows[i].component
      and windows[i].notice.start == @windows[i].start.moment()
      and windows[i].notice.end == @windows[i].end.moment()
      and windows[i].notice.impact == @windows[i].impact
  }
}

fn NewJob.checked_windows(self) -> List<Window> {
  claim if succeeds { @asks_for(result) }

  var checked = List<Window>()
  for i, NewWindow { component, start, end, impact } in @windows {
    checked.push(Window {
      component: checked_name("windows[{i}].component", component),
      notice: NewNotice { start, end, impact }.checked("windows[{i}].end"),
    })
  }

  checked
}

data ShownWindow { id: Text, component: Text, start: Moment, end: Moment, impact: Impact }
data ShownJob is Json { name: Text, title: Text, windows: List<ShownWindow> }

fn ShownJob.new(name: Str, job: Job) -> ShownJob {
  windows = job.windows.map(window => {
    Notice { start, end, impact } = window.notice
    ShownWindow { id: window.id, component: window.component, start, end, impact }
  })

  ShownJob { name, title: job.title, windows }
}

fn put(script: SignedIn<Text>, request: Request, name: Str, new: NewJob) -> Response {
  // What's saved is the job that was sent, under the name in the path.
  claim before State.put_job(_, _, saved_under, title, saved) {
    saved_under == name and title == new.title and new.asks_for(saved)
  }

  job_name = checked_name("name", name)
  windows = new.checked_windows()
  max_reply_size = memory.max_reply_size()
  memory.write(request, script, (state, tx) => {
    before = copy state
    saved = state.put_job(edit tx, job_name, new.title, windows)

    // The limit is judged on the result. A 409 discards the edits.
    if windows.first_where(it => state.is_over_limit(it.component)) is some(window) {
      message = "{window.component} would have too many notices. Withdraw some old ones."
      return conflict("component", window.component, message)
    }

    memory.check_reasons(before, state, windows, max_reply_size)
    http.json_of(if before.jobs.has(job_name) { 200 } else { 201 }, ShownJob(job_name, saved))
  })
}

data ListedJob { name: Text, title: Text }
data JobList { jobs: List<ListedJob>, next: Text? }
JobList is Json { writes_null = true }

// By name.
fn list(_: SignedIn<Text>, request: Request, paging: Paging) -> JobList {
  database.read(request, state => {
    page = state.jobs.all().page(
      paging.from,
      paging.limit,
      (name, job) => some(ListedJob { name, title: job.title }),
      max_bytes: system.no_limit,  // By default, long titles would end a page early.
    )

    JobList { jobs: page.items, next: page.next }
  })
}

fn show(_: SignedIn<Text>, request: Request, name: JobName) -> ShownJob {
  database.read(request, state => ShownJob(name, error.found(state.jobs.get(name))))
}

fn cancel(script: SignedIn<Text>, request: Request, name: JobName) -> Response {
  claim before State.cancel_job(_, _, cancelled) { cancelled == name }

  memory.write(request, script, (state, tx) => {
    tx.allow_when_full()
    if not state.cancel_job(tx, name) { fail error.not_found() }
    http.empty(204)
  })
}
