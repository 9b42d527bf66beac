// Scenes of starting the board with different settings for the admin.
import json
import shlex
import server/scenarios {
  HostProcess, Reply, TestClient, anonymous, as_user, becomes_true, kill, start_command,
}
import ./main
import ./scenes { ask_for_key, holder_of, list_of, pieces_of, post, window }

with scenarios

const first_password = "a long password"
const changed_password = "a changed long phrase"
const bobs_password = "another long phrase"

// Kills any running board, and starts one with these settings. Returns once it's listening or has
// exited.
fn launch(name: Str?, password: Str?) -> HostProcess {
  kill()
  var words: List<Text> = ["PORT=8090"]
  if name is some(given) { words.push("ADMIN_NAME={shlex.quote(given)}") }
  if password is some(given) { words.push("ADMIN_PASSWORD={shlex.quote(given)}") }
  board = start_command(words.join(" "))
  expect becomes_true(10s, () => has_listened(board) or board.exit_code() is not none)
  board
}

fn has_listened(board: HostProcess) -> Bool { board.stdout().contains("ready") }

fn expect_start(name: Str?, password: Str?) {
  board = launch(name, password)
  expect has_listened(board) and anonymous().get("/readyz").status() == 200
}

fn expect_refusal(name: Str?, password: Str?, blamed: Str) {
  board = launch(name, password)
  expect not has_listened(board) and board.exit_code() == 2
  expect board.stderr().contains("{blamed}: ")
  if password is some(given) and not given.is_blank() {
    expect not board.stderr().contains(given) and not board.stdout().contains(given)
  }
}

fn log_in(name: Str, password: Str) -> Reply {
  anonymous().post("/login", json.object().put("name", name).put("password", password).finish())
}

fn new_session(name: Str, password: Str) -> TestClient {
  as_user("admin").with_login(log_in(name, password))
}

// Gives the scene a board whose admin is ann, a session of hers and a script. Afterward, the
// script's key and its notice have to be there still.
fn with_anns_board(scene: fn(TestClient)) {
  scenarios.run(main.main, autostart: false, () => {
    expect_start("ann", first_password)
    ann = new_session("ann", first_password)
    script = holder_of(ask_for_key(ann))
    expect post(script, "db", window(1, 2, "outage")).status() == 201

    scene(ann)
    expect post(script, "gateway", window(3, 4, "outage")).status() == 201
    expect pieces_of("db") == list_of([window(1, 2, "outage")])
  })
}

test "a new admin is refused until they have a good password, and then replaces the old one" {
  with_anns_board(ann => {
    expect_refusal("bob", "short", blamed: "ADMIN_PASSWORD")
    expect_refusal("bob", "password", blamed: "ADMIN_PASSWORD")
    expect_refusal("bob", none, blamed: "ADMIN_PASSWORD")

    expect_start("bob", bobs_password)
    expect log_in("bob", bobs_password).status() == 200
    expect log_in("ann", first_password).status() == 403
    expect ann.get("/keys").status() == 401
  })
}

test "a changed password replaces the old one for good, and ends the admin's sessions" {
  with_anns_board(ann => {
    for (name, password) in [(some("ann"), some(changed_password)), (none, none)] {
      expect_start(name, password)
      expect log_in("ann", changed_password).status() == 200
      expect log_in("ann", first_password).status() == 401
      expect ann.get("/keys").status() == 401
    }
  })
}

test "a start that changes nothing leaves the admin's sessions working" {
  with_anns_board(ann => {
    for name in ["ann", "ANN"] {
      expect_start(name, first_password)
      expect ann.get("/keys").status() == 200
    }

    for name in [some("ann"), none] {
      expect_start(name, none)
      expect ann.get("/keys").status() == 200
    }
  })
}

test "a bad password for the current admin is refused, and changes nothing" {
  with_anns_board(ann => {
    expect_refusal("ann", "short", blamed: "ADMIN_PASSWORD")
    expect_start(none, none)
    expect log_in("ann", first_password).status() == 200
    expect ann.get("/keys").status() == 200
  })
}

test "a password with no name is refused" {
  with_anns_board(_ => {
    expect_refusal(none, bobs_password, blamed: "ADMIN_NAME")
    expect_start(none, none)
  })
}

test "going back to a former admin's settings is refused" {
  with_anns_board(_ => {
    expect_start("bob", bobs_password)
    bob = new_session("bob", bobs_password)
    expect_refusal("ann", first_password, blamed: "ADMIN_NAME")

    expect_start(none, none)
    expect bob.get("/keys").status() == 200
    expect log_in("ann", first_password).status() == 403
  })
}
