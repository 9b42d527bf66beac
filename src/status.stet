// The routes that a status page calls. Anyone may read them.
import json { Json }
import sse
import server/http { Anyone, Request }
import server/rules
import server/updates
import server/verbs { Verbs }
import ./notice { ComponentName }
import ./state { database, State }
import ./timeline { Piece }

pub fn add_routes(edit router: http.Router<Text>) {
  router.read("GET /components/:component/timeline", show_timeline)
  router.stream("GET /events", watch)
}

data Timeline is Json { component: Text, pieces: List<Piece> }

// A timeline is never stored, so it can't disagree with the notices.
fn timeline_of(state: State, component: Str) -> Timeline {
  Timeline { component, pieces: timeline.merge(state.notices_of(component)) }
}

fn show_timeline(_: Anyone, request: Request, component: ComponentName) -> Timeline {
  database.read(request, state => timeline_of(state, component))
}

// Sends every timeline, and then each one again when it changes. A page that reconnects starts
// over, so it's right even if the board was restored from a backup meanwhile.
fn watch(_: Anyone, edit out: http.Stream, request: Request) {
  updates.stream(
    request,
    rules.no_caller(),
    updates.Options {},
    edit out,
    0,
    () => (database.state(), database.members()),
    next_timeline,
  )
}

// One at a time, since a timeline can be large.
fn next_timeline(
  state: State,
  edit sent_revision: Int,
  edit events: List<sse.Event>,
) -> updates.Next {
  unsent = state.revisions.all_by(it => it.revision).after(sent_revision).limit(1).to_list()
  (component, revision) = unsent.first() else return :wait
  events.push(sse.Event { name: "timeline", data: json.encode(timeline_of(state, component)) })
  sent_revision = revision
  :more
}
