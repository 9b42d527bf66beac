// The routes that a status page calls. Anyone may read them.
import json { Json }
import sse
import server/http { Anyone, Request }
import server/rules
import server/updates
import server/verbs { Verbs }
import ./notice { ComponentName }
import ./state { database, State }
import ./timeline { Piece }

pub fn add_routes(edit router: http.Router<Text>) {
  router.read("GET /components", list_components)
  router.read("GET /components/:component/timeline", show_timeline)
  router.stream("GET /events", watch)
}

type PageSize = Int where 1 <= it <= 1_000
data Wanted is http.Query { from: Text = "", limit: PageSize = 1_000 }

data ComponentList { components: List<Text>, next: Text? }
ComponentList is Json { writes_null = true }

// The components that have notices, by name.
fn list_components(_: Anyone, request: Request, wanted: Wanted) -> ComponentList {
  database.read(request, state => {
    page = state.revisions.all().page(wanted.from, wanted.limit, (component, _) => {
      if state.notices.count_under(component) > 0 { some(copy component) } else { none }
    })

    ComponentList { components: page.items, next: page.next }
  })
}

data Timeline is Json { component: Text, pieces: List<Piece> }

// A timeline is never stored, so it can't disagree with the notices.
fn timeline_of(state: State, component: Str) -> Timeline {
  Timeline { component, pieces: timeline.merge(state.notices_of(component)) }
}

fn show_timeline(_: Anyone, request: Request, component: ComponentName) -> Timeline {
  database.read(request, state => timeline_of(state, component))
}

// Sends every timeline, and then each one again when it changes. A page that reconnects starts
// over, so it's right even if the board was restored from a backup meanwhile.
fn watch(_: Anyone, edit out: http.Stream, request: Request) {
  updates.stream(
    request,
    rules.no_caller(),
    updates.Options {},
    edit out,
    0,
    () => (database.state(), database.members()),
    next_timeline,
  )
}

// One at a time, since a timeline can be large.
fn next_timeline(
  state: State,
  edit sent_revision: Int,
  edit events: List<sse.Event>,
) -> updates.Next {
  unsent = state.revisions.all_by(it => it.revision).after(sent_revision).limit(1).to_list()
  (component, revision) = unsent.first() else return :wait
  events.push(sse.Event { name: "timeline", data: json.encode(timeline_of(state, component)) })
  sent_revision = revision
  :more
}
