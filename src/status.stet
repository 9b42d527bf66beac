// The routes that a status page calls. Anyone may read them.
import json { Json }
import server/http { Anyone, Request }
import server/verbs { Verbs }
import ./notice { ComponentName }
import ./state { database, State }
import ./timeline { Piece }

pub fn add_routes(edit router: http.Router<Text>) {
  router.read("GET /components/:component/timeline", show_timeline)
}

data Timeline is Json { component: Text, pieces: List<Piece> }

// A timeline is never stored, so it can't disagree with the notices.
fn timeline_of(state: State, component: Str) -> Timeline {
  Timeline { component, pieces: timeline.merge(state.notices_of(component)) }
}

fn show_timeline(_: Anyone, request: Request, component: ComponentName) -> Timeline {
  database.read(request, state => timeline_of(state, component))
}
