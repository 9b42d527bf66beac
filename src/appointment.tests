// Scenes of starting the board with different settings for the admin.
import shlex
import server/scenarios {
  HostProcess, TestClient, anonymous, as_user, becomes_true, count_writes_containing, kill,
  power_loss, run_command, start_command,
}
import server/members
import server/saved_state
import ./main
import ./scenes { ask_for_key, holder_of, list_of, log_in, pieces_of, post, window }
import ./state { database }

with scenarios

const first_password = "a long password"
const changed_password = "a changed long phrase"
const bobs_password = "another long phrase"

// Kills any running board, and starts one with these settings. Returns once it's listening or has
// exited.
fn launch(name: Str?, password: Str?) -> HostProcess {
  kill()
  var words: List<Text> = ["PORT=8090"]
  if name is some(given) { words.push("ADMIN_NAME={shlex.quote(given)}") }
  if password is some(given) { words.push("ADMIN_PASSWORD={shlex.quote(given)}") }
  board = start_command(words.join(" "))
  expect becomes_true(10s, () => has_listened(board) or board.exit_code() is not none)
  board
}

fn has_listened(board: HostProcess) -> Bool { board.stdout().contains("ready") }

fn expect_start(name: Str?, password: Str?) {
  board = launch(name, password)
  expect has_listened(board) and anonymous().get("/readyz").status() == 200
}

fn expect_refusal(name: Str?, password: Str?, blamed: Str) {
  board = launch(name, password)
  expect not has_listened(board) and board.exit_code() == 2
  expect board.stderr().contains("{blamed}: ")
  if password is some(given) and not given.is_blank() {
    expect not board.stderr().contains(given) and not board.stdout().contains(given)
  }
}

fn new_session(name: Str, password: Str) -> TestClient {
  as_user("admin").with_login(log_in(name, password))
}

// Gives the scene a board whose admin is ann, a session of hers and a script. Afterward, the
// script's key and its notice have to be there still.
fn with_anns_board(scene: fn(TestClient)) {
  scenarios.run(main.main, autostart: false, () => {
    expect_start("ann", first_password)
    ann = new_session("ann", first_password)
    script = holder_of(ask_for_key(ann))
    expect post(script, "db", window(1, 2, "outage")).status() == 201

    scene(ann)
    expect post(script, "gateway", window(3, 4, "outage")).status() == 201
    expect pieces_of("db") == list_of([window(1, 2, "outage")])
  })
}

test "a new admin is refused until they have a good password, and then replaces the old one" {
  with_anns_board(ann => {
    expect_refusal("bob", "short", blamed: "ADMIN_PASSWORD")
    expect_refusal("bob", "password", blamed: "ADMIN_PASSWORD")
    expect_refusal("bob", none, blamed: "ADMIN_PASSWORD")

    expect_start("bob", bobs_password)
    expect log_in("bob", bobs_password).status() == 200
    expect log_in("ann", first_password).status() == 403
    expect ann.get("/keys").status() == 401
  })
}

test "a changed password replaces the old one for good, and ends the admin's sessions" {
  with_anns_board(ann => {
    for (name, password) in [(some("ann"), some(changed_password)), (none, none)] {
      expect_start(name, password)
      expect log_in("ann", changed_password).status() == 200
      expect log_in("ann", first_password).status() == 401
      expect ann.get("/keys").status() == 401
    }
  })
}

test "a start that changes nothing leaves the admin's sessions working" {
  with_anns_board(ann => {
    for name in ["ann", "ANN"] {
      expect_start(name, first_password)
      expect ann.get("/keys").status() == 200
    }

    for name in [some("ann"), none] {
      expect_start(name, none)
      expect ann.get("/keys").status() == 200
    }
  })
}

test "a bad password for the current admin is refused, and changes nothing" {
  with_anns_board(ann => {
    expect_refusal("ann", "short", blamed: "ADMIN_PASSWORD")
    expect_start(none, none)
    expect log_in("ann", first_password).status() == 200
    expect ann.get("/keys").status() == 200
  })
}

test "a short password is refused as a setting, even if its letters take several code points" {
  password = each(
    "e\u{301}a\u{300}o\u{302}u\u{300}e\u{301}a\u{300}o\u{302}",
    "\u{1112}\u{1161}\u{11ab}\u{1100}\u{1173}\u{11af}".repeat(3),
  )

  with_anns_board(ann => {
    for name in ["ann", "bob"] { expect_refusal(name, password, blamed: "ADMIN_PASSWORD") }
    expect_start(none, none)
    expect log_in("ann", first_password).status() == 200
    expect ann.get("/keys").status() == 200
  })
}

// Pieces of a password, which Unicode's normal form may shorten, lengthen or respell.
table Piece | text: Str {
  letter    | "x"
  composed  | "\u{e9}"
  accented  | "e\u{301}"
  accent    | "\u{301}"
  syllable  | "\u{1112}\u{1161}\u{11ab}"
  monkey    | "mon\u{212a}ey12"
  growing   | "\u{958}".repeat(700)
  blank     | "\u{2000}"
}

type Pieces = List<Piece> where 1 <= it.size <= 10

test "however a password is spelled, it logs in, or is refused by name and changes nothing" (
  pieces: Pieces,
  is_new_admin: Bool,
) {
  set_time_limit(5m)
  password = pieces.map(piece => piece.text).join("")
  name = if is_new_admin { "bob" } else { "ann" }
  with_anns_board(ann => {
    board = launch(name, password)
    if has_listened(board) {
      expect log_in(name, password).status() == 200
    } else {
      expect board.exit_code() == 2 and board.stderr().contains("ADMIN_PASSWORD: ")
      expect_start(none, none)
      expect log_in("ann", first_password).status() == 200 and ann.get("/keys").status() == 200
    }
  })
}

test "a password with no name is refused" {
  with_anns_board(_ => {
    expect_refusal(none, bobs_password, blamed: "ADMIN_NAME")
    expect_start(none, none)
  })
}

test "going back to a former admin's settings is refused" {
  with_anns_board(_ => {
    expect_start("bob", bobs_password)
    bob = new_session("bob", bobs_password)
    expect_refusal("ann", first_password, blamed: "ADMIN_NAME")

    expect_start(none, none)
    expect bob.get("/keys").status() == 200
    expect log_in("ann", first_password).status() == 403
  })
}

// `person` is whom a login takes the name for, or "" if nobody may have it.
table Name  | setting: Str?           | person: Str {
  unset     | none                    | ""
  empty     | some("")                | ""
  ann       | some("ann")             | "ann"
  respelled | some(" ANN\n")          | "ann"
  bob       | some("bob")             | "bob"
  address   | some("Zoë@example.com") | "zoë@example.com"
  capitals  | some("ZOË@EXAMPLE.COM") | "zoë@example.com"
  slashed   | some("ann/bob")         | ""
}

table Secret | setting: Str?             | is_acceptable: Bool {
  unset      | none                      | false
  empty      | some("")                  | false
  first      | some(first_password)      | true
  changed    | some(changed_password)    | true
  padded     | some(" a long password ") | true
  too_short  | some("7 chars")           | false
  common     | some("iloveyou")          | false
  two_lines  | some("a long password\n") | false
}

data Start { name: Name, secret: Secret, is_after_power_loss: Bool }

// Each leaves a session, and a member's 21st would end their oldest.
type Starts = List<Start> where it.size <= 12

// Who should have access. Each session says whether it should still work.
type Access {
  admin: Text,
  password: Text,
  former: List<Text> = [],
  sessions: List<(TestClient, Bool)>,
}

// Follows README.md's table for changing the admin. Returns the setting at fault if the start
// should be refused.
fn Access.apply(edit self, start: Start) -> Str? {
  has_password = start.secret is not :unset | :empty
  if start.name is :unset | :empty {
    return if has_password { "ADMIN_NAME" } else { none }
  }

  if has_password and not start.secret.is_acceptable { return "ADMIN_PASSWORD" }

  person = start.name.person
  if @former.has(person) { return "ADMIN_NAME" }
  if not has_password {
    return if person == @admin { none } else { "ADMIN_PASSWORD" }
  }

  if person == "" { return "ADMIN_NAME" }

  password = start.secret.setting else panic("it's set")
  if person == @admin and password == @password { return none }
  if person != @admin { @former.push(@admin) }
  @admin = person
  @password = password
  for edit session in @sessions { session.1 = false }
  none
}

// Tries every name with every password that the board may ever have taken, and every session.
fn Access.check(edit self) {
  for person in ["ann", "bob", "zoë@example.com"] {
    for secret in Secret.all.filter(it => it.is_acceptable) {
      password = secret.setting else panic("it's set")
      reply = log_in(person, password)
      gets_in = reply.status() == 200
      expect (person, password, gets_in)
        == (person, password, person == @admin and password == @password)
      if gets_in { @sessions.push((as_user("admin").with_login(reply), true)) }
    }
  }

  for (session, works) in @sessions {
    expect session.get("/keys").status() == if works { 200 } else { 401 }
  }
}

fn check_starts(starts: [Start]) {
  with_anns_board(ann => {
    var access = Access { admin: "ann", password: first_password, sessions: [(ann, true)] }
    for start in starts {
      if start.is_after_power_loss { power_loss() }
      (name, password) = (start.name.setting, start.secret.setting)
      if access.apply(start) is some(blamed) {
        expect_refusal(name, password, blamed)
        expect_start(none, none)
      } else {
        expect_start(name, password)

        // Whatever the model says, a board that's up takes the settings just as they were written.
        if name is some(typed) and password is some(given) and given != "" {
          expect new_session(typed, given).post("/logout", "").status() == 204
        }
      }

      access.check()
    }
  })
}

test "after any starts, just the admin and the password that were last accepted have access" (
  starts: Starts,
) {
  set_time_limit(5m)
  check_starts(starts)
}

test "each start is compared with the latest password, and not with an earlier one" {
  name: Name = each(:respelled, :address)
  secrets: List<Secret> = [:changed, :changed, :first, :first, :padded]
  check_starts(secrets.map(secret => Start { name, secret, is_after_power_loss: true }))
}

// This runs many times, with a crash, a power loss or a disk fault at each write and sync in turn.
test "whatever fails during a start, the new settings take effect in full or not at all" {
  set_time_limit(5m)
  name = each("ann", "bob")
  with_anns_board(ann => {
    kill()
    has_started = simulate(() => has_listened(launch(name, changed_password)))
    power_loss()
    expect_start(none, none)

    is_new = log_in(name, changed_password).status() == 200
    if has_started { expect is_new }
    expect (log_in("ann", first_password).status() == 200) == not is_new
    expect ann.get("/keys").status() == if is_new { 401 } else { 200 }

    expect_start(name, changed_password)
    expect log_in(name, changed_password).status() == 200
    expect log_in("ann", first_password).status() != 200 and ann.get("/keys").status() == 401
  })
}

test "the admin's password isn't saved or logged" {
  with_anns_board(_ => {
    for name in ["ann", "bob"] {
      board = launch(name, changed_password)
      expect has_listened(board) and not board.stderr().contains(changed_password)
    }

    expect count_writes_containing("bob") > 0 and count_writes_containing(changed_password) == 0
  })
}

// Adds ann as earlier releases did, which left no hash in the State.
fn earlier_release(_program: Str) -> u8 {
  {
    with saved_state.Store = database.open() {
      members.add_admin_from_env("ADMIN_NAME", "ADMIN_PASSWORD", database)
      database.close()
    }
  } catch _ {
    return 1
  }

  0
}

test "on an earlier release's data, just the first start with a password ends the sessions" {
  password = each(first_password, changed_password)
  scenarios.run(main.main, autostart: false, other_programs: earlier_release, () => {
    settings = "ADMIN_NAME=ann ADMIN_PASSWORD={shlex.quote(first_password)}"
    expect run_command(settings, program: "earlier").exit_code == 0
    expect_start(none, none)
    before = new_session("ann", first_password)

    expect_start("ann", password)
    expect before.get("/keys").status() == 401
    expect (log_in("ann", first_password).status() == 200) == (password == first_password)
    after = new_session("ann", password)

    expect_start("ann", password)
    expect after.get("/keys").status() == 200
  })
}
