// The admin, who gives each script a key. Nobody can sign up, and these routes accept no keys, so a
// caller who's signed in here is the admin.
import json { Json }
import server/account
import server/api_keys
import server/http { Anyone, Created, NoLimit, Reply, Request, Response, SignedIn }
import server/members
import server/verbs { Verbs }
import ./state { database }

// Keys belong to the team, so that scripts go on working when the admin is replaced.
const team = "operations"

pub fn add_routes(edit router: http.Router<Text>) {
  router.write("POST /logout", log_out)
  router.read("GET /keys", list_keys)
  router.write("DELETE /keys/:id", revoke_key)

  // These hash a password. They don't use members.slow, because a route with a time limit of its
  // own shares its slots with event streams, and open pages can take all of those.
  router.with(http.Options { sensitive: true, cancel_on_disconnect: true }, group => {
    group.write("POST /login", log_in)
    group.write("POST /keys", create_key)
  })
}

// server/members limits wrong guesses itself.
fn log_in(_: Anyone<NoLimit>, request: Request) -> Response {
  members.log_in_by_name(request, database)
}

fn log_out(admin: SignedIn<Text>, request: Request) -> Response {
  members.log_out(request, admin, database)
}

data NewKey is Json { label: Text, password: account.Password? }

// A key outlasts the session that made it, so ten minutes after logging in this takes the password.
fn create_key(admin: SignedIn<Text>, request: Request, new: NewKey) -> Response {
  api_keys.create(
    request,
    admin,
    new.password,
    new.label,
    database,
    password_grace: 10m,
    (_, _, key) => Created(key).respond(),
    rights: :team(team),
    max_keys: 1_000,
  )
}

data KeyList is Json { keys: List<api_keys.Key> }

fn list_keys(_: SignedIn<Text>) -> KeyList {
  KeyList { keys: api_keys.list(database.members(), :team(team)) }
}

fn revoke_key(admin: SignedIn<Text>, request: Request, id: Str) -> Response {
  database.write(request, admin, (_, tx) => {
    api_keys.revoke(edit tx, :team(team), id)
    http.empty(204)
  })
}
