// The routes that scripts call to post, list, withdraw and clear one component's notices, each with
// an API key from the admin.
import error
import json { Json }
import time { Timestamp }
import server/http { Created, Reply, Request, Response, SignedIn }
import server/verbs { Verbs }
import ./memory
import ./notice { ComponentName, Impact, Notice }
import ./route_helpers { NewNotice, checked_name, conflict }
import ./state { database, State }

pub fn add_routes(edit router: http.Router<Text>) {
  router.with(http.Options { caller_kinds: ["team_key"] }, group => {
    group.write("POST /components/:component/notices", post_notice)
    group.read("GET /components/:component/notices", list_notices)
    group.write("DELETE /components/:component/notices/:id", withdraw_notice)
    group.write("POST /components/:component/clear", clear_notices)
  })
}

data PostedNotice is Json { id: Text, start: Moment, end: Moment, impact: Impact, job: Text? }

fn PostedNotice.new(id: Str, notice: Notice, take job: Text? = none) -> PostedNotice {
  PostedNotice { id, start: notice.start, end: notice.end, impact: notice.impact, job }
}

// The first notice for a component creates it, so a bad name gets a 400 that says why, not a 404.
fn post_notice(
  script: SignedIn<Text>,
  request: Request,
  component: Str,
  new: NewNotice,
) -> Response {
  // What's saved is the notice that was sent, under the component in the path.
  claim before State.post(_, _, saved_under, saved) {
    saved_under == component
      and saved.start == new.start.moment()
      and saved.end == new.end.moment()
      and saved.impact == new.impact
  }

  name = checked_name("component", component)
  notice = new.checked("end")
  memory.write(request, script, (state, tx) => {
    id = state.post(edit tx, name, notice)
    Created(PostedNotice(id, notice)).respond()
  })
}

data NoticeList is Json { notices: List<PostedNotice> }

// In the order that they were posted. The limit on a component's notices keeps this to one reply.
fn list_notices(_: SignedIn<Text>, request: Request, component: ComponentName) -> NoticeList {
  database.read(request, state => {
    notices = state.notices.all().under(component).map(row => {
      key = row.key()
      PostedNotice(key.1, row.value(), state.job_of.get(key))
    })

    NoticeList { notices }
  })
}

fn withdraw_notice(
  script: SignedIn<Text>,
  request: Request,
  component: ComponentName,
  id: Str,
) -> Response {
  // No notice is withdrawn but the one in the path.
  claim before State.withdraw(_, _, from, withdrawn) { from == component and withdrawn == id }

  memory.write(request, script, (state, tx) => {
    if state.job_of.get((component, id)) is some(job) {
      return conflict("job", job, "This notice belongs to the job {job}. Change or cancel the job.")
    }

    if not state.withdraw(tx, component, id) { fail error.not_found() }
    http.empty(204)
  })
}

data Clearing is Json { before: Timestamp }
data Cleared is Json { withdrawn: Int }

fn clear_notices(
  script: SignedIn<Text>,
  request: Request,
  component: ComponentName,
  clearing: Clearing,
) -> Response {
  // What's cleared is the component in the path, up to the time that was sent, which has come.
  claim before State.clear(_, tx, cleared, until) {
    cleared == component and until == clearing.before.moment() and until < tx.now + 1ms
  }

  cutoff = clearing.before.moment()
  memory.write(request, script, (state, tx) => {
    // tx.now is in whole milliseconds, so the exact present may be a little later than it.
    if cutoff.ms() > tx.now.ms() {
      fail error.with_field(error.bad_request("must not be later than the board's clock"), "before")
    }

    tx.allow_when_full()
    http.json_of(200, Cleared { withdrawn: state.clear(tx, component, cutoff) })
  })
}
