// The routes that a status page calls. Anyone may read them.
import json { Json }
import server/http { Anyone, Request }
import server/updates
import server/verbs { Verbs }
import ./notice { ComponentName }
import ./state { database, State }
import ./timeline { Piece }

pub fn add_routes(edit router: http.Router<Text>) {
  router.read("GET /components", list_components)
  router.read("GET /components/:component/timeline", show_timeline)
  router.stream("GET /events", watch)
}

type PageSize = Int where 1 <= it <= 1_000
data Wanted is http.Query { from: Text = "", limit: PageSize = 1_000 }

data Component { name: Text, revision: Int }
data ComponentList { components: List<Component>, next: Text? }
ComponentList is Json { writes_null = true }

// The components that have notices, by name.
fn list_components(_: Anyone, request: Request, wanted: Wanted) -> ComponentList {
  database.read(request, state => {
    page = state.revisions.all()
      .page(wanted.from, wanted.limit, (name, revision) => some(Component { name, revision }))

    ComponentList { components: page.items, next: page.next }
  })
}

data Timeline is Json { component: Text, pieces: List<Piece> }

// A timeline is never stored, so it can't disagree with the notices.
fn timeline_of(state: State, component: Str) -> Timeline {
  Timeline { component, pieces: timeline.merge(state.notices_of(component)) }
}

fn show_timeline(_: Anyone, request: Request, component: ComponentName) -> Timeline {
  database.read(request, state => timeline_of(state, component))
}

// Sends an event named `changed` at once, and after each change to any timeline. It's one stream
// for the whole board, since a browser opens only a few connections to a host.
fn watch(_: Anyone, edit out: http.Stream, request: Request) {
  updates.notify_on_change(request, "", edit out, () => some(database.state().last_revision))
}
