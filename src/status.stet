// The routes that a status page calls. Anyone may read them.
import json { Json }
import server/http { Anyone, Request }
import server/saved_state
import server/updates
import server/verbs { Verbs }
import ./notice { ComponentName, Impact, Notice }
import ./route_helpers { Paging }
import ./state { database, State }
import ./timeline { Piece }

pub fn add_routes(edit router: http.Router<Text>) {
  router.read("GET /components", list_components)
  router.read("GET /components/:component/timeline", show_timeline)

  // A stream would keep its request's body for as long as it's open. This can't be 0.
  router.with(http.Options { max_body: 1 }, group => group.stream("GET /events", watch))
}

data Component { name: Text, revision: Int }
data ComponentList { components: List<Component>, next: Text? }
ComponentList is Json { writes_null = true }

// The components that have notices, by name.
fn list_components(_: Anyone, request: Request, paging: Paging) -> ComponentList {
  database.read(request, state => {
    page = state.revisions.all().page(paging.from, paging.limit, (name, stored) => {
      some(Component { name, revision: state.shown_revision(stored) })
    })

    ComponentList { components: page.items, next: page.next }
  })
}

// memory.stet reckons with the size of this JSON, and a test in status.tests compares the two.
data Reason is Json { job: Text, title: Text, start: Moment, end: Moment, impact: Impact }
data Timeline is Json { component: Text, pieces: List<Piece>, reasons: List<Reason> }

// Whether the notice with this key is a job's, and this shows it with that job's present title.
spec fn Reason.is_from(self, state: State, key: (Text, Text)) -> Bool {
  state.job_of.row(key) == some(@job)
    and state.jobs.row(@job)?.title == some(@title)
    and state.notices.row(key) is some(notice)
    and (notice.start, notice.end, notice.impact) == (@start, @end, @impact)
}

// No job's window is left out, and no reason is made up or out of date.
spec fn are_reasons_for(reasons: [Reason], state: State, component: Str) -> Bool {
  (every id: Text {
    if state.job_of.has((component, id)) {
      any reason in reasons { reason.is_from(state, (component, id)) }
    }
  })
    and every reason in reasons {
      any key: (Text, Text) { key.0 == component and reason.is_from(state, key) }
    }
}

// One for each window that a job has on this component.
fn reasons_for(state: State, component: Str) -> List<Reason> {
  claim are_reasons_for(result, state, component)

  rows = state.job_of.all().under(component).to_list()
  var reasons = List<Reason>()
  for done, (key, job) in rows {
    invariant reasons.size == done and every i in 0..done { reasons[i].is_from(state, rows[i].0) }

    Notice { start, end, impact } = state.notices.get(key) else panic("a job's notice is stored")
    title = state.jobs.read(job, it => copy it.title) else panic("a notice's job is stored")
    reasons.push(Reason { job, title, start, end, impact })
  }

  reasons.sort_by(it => (it.start, it.job[..], it.end, it.impact.severity))
  reasons
}

// Whether one of the component's stored notices has this impact at this time.
spec fn is_announced(state: State, component: Str, time: Moment, impact: Impact) -> Bool {
  any id: Text {
    state.notices.row((component, id)) is some(notice)
      and notice.covers(time)
      and notice.impact == impact
  }
}

// The spec's rule for a timeline, in terms of the stored rows.
spec fn Timeline.is_right_for(self, state: State) -> Bool {
  timeline.is_tidy(@pieces) and every time: Moment, impact: Impact {
    timeline.shows(@pieces, time, impact)
      == (is_announced(state, @component, time, impact) and every other: Impact {
        if other.severity > impact.severity { not is_announced(state, @component, time, other) }
      })
  }
}

// A timeline is never stored, so it can't disagree with the notices.
fn timeline_of(state: State, component: Str) -> Timeline {
  claim result.component == component and result.is_right_for(state)
  claim are_reasons_for(result.reasons, state, component)

  // No stored notice is missing from the timeline, or made to look milder than it is.
  claim every id: Text, time: Moment {
    if state.notices.row((component, id)) is some(notice) and notice.covers(time) {
      any piece in result.pieces {
        piece.covers(time) and piece.impact.severity >= notice.impact.severity
      }
    }
  }

  pieces = timeline.merge(state.notices_of(component))
  Timeline { component, pieces, reasons: reasons_for(state, component) }
}

// A clearing changes no timeline from its cutoff onward, and no other component's at all.
pub proof fn clearing_keeps_timelines(before: State, after: State, cleared: Str, cutoff: Moment) {
  require after.is_cleared(before, cleared, cutoff)
  claim every was: Timeline, now: Timeline, time: Moment, impact: Impact {
    if was.component == now.component
        and was.is_right_for(before)
        and now.is_right_for(after)
        and (time >= cutoff or now.component != cleared) {
      timeline.shows(now.pieces, time, impact) == timeline.shows(was.pieces, time, impact)
    }
  }
}

fn show_timeline(_: Anyone, request: Request, component: ComponentName) -> Timeline {
  // The reply is the timeline of the component that was asked for, as it's stored during the
  // request.
  claim if succeeds { timeline_of returned result }
  claim before timeline_of(state, merged) {
    merged == component
      and any saved_state.Store<State>.state() returned stored { identical(state, stored) }
  }

  database.read(request, state => timeline_of(state, component))
}

// Sends an event named `changed` at once, and after each change to any timeline. It's one stream
// for the whole board, since a browser opens only a few connections to a host.
fn watch(_: Anyone, edit out: http.Stream, request: Request) {
  updates.notify_on_change(request, "", edit out, () => some(database.state().last_revision))
}
