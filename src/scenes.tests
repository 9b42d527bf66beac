// Helpers for the tests that run the real server on a simulated network, disk and clock.
import json
import server/scenarios {
  OpenStream, Reply, TestClient, anonymous, as_user, main_host, power_loss, start, kill,
  run_command,
}
import server/rules
import server/saved_state
import ./main
import ./state { database, drop_later_fields }

pub fn with_board(scene: fn()) {
  scenarios.run(
    main.main,
    settings: ["ADMIN_NAME=ann", "ADMIN_PASSWORD=ann's password"],
    other_programs: release_before_jobs,
    scene,
  )
}

// Does to the data what that release does once it's allowed to drop what it doesn't know.
fn release_before_jobs(_program: Str) -> u8 {
  {
    with saved_state.Store = database.open() {
      database.upkeep().run(() => database.change(rules.no_caller(), (state, tx) => {
        tx.skip_proof()
        saved_state.act_as(edit tx, "key:any")  // Otherwise the rules keep the jobs.
        drop_later_fields(edit state)
      }))
    }
  } catch _ {
    return 1
  }

  0
}

// Rolls back to the release from before jobs, and comes forward again.
pub fn roll_back_and_return() {
  kill()
  expect run_command("", program: "earlier").exit_code == 0
  start([])
}

pub fn log_in(name: Str, password: Str) -> Reply {
  anonymous().post("/login", json.object().put("name", name).put("password", password).finish())
}

// Logs in with the password that the scenes give an admin of this name.
pub fn try_login(name: Str) -> Reply { log_in(name, "{name}'s password") }

pub fn as_admin() -> TestClient { as_user("ann").with_login(try_login("ann")) }

pub fn ask_for_key(admin: TestClient) -> Reply { admin.post("/keys", `{"label":"deploys"}`) }

pub fn holder_of(key: Reply) -> TestClient {
  as_user("script").with_header("authorization", "Bearer {key.text_at("key")}")
}

pub fn new_script() -> TestClient { holder_of(ask_for_key(as_admin())) }

pub fn at_hour(hour: Int) -> Text { "2027-03-02T{hour.zero_pad(2)}:00:00.000Z" }

// The JSON of a notice or a piece, between two hours of one day.
pub fn window(from: Int, to: Int, impact: Str) -> Text {
  json.object().put("start", at_hour(from)).put("end", at_hour(to)).put("impact", impact).finish()
}

// That day is still to come when a scene starts. This moves its times back a year.
pub fn past(text: Str) -> Text { text.replace("2027-03-02", "2026-03-02") }

pub fn post(script: TestClient, component: Str, body: Str) -> Reply {
  script.post("/components/{component}/notices", body)
}

pub fn withdraw(script: TestClient, component: Str, posted: Reply) -> Reply {
  script.delete("/components/{component}/notices/{posted.text_at("id")}")
}

pub fn clear(script: TestClient, component: Str, before: Str) -> Reply {
  script.post("/components/{component}/clear", json.object().put("before", before).finish())
}

pub fn pieces_of(component: Str) -> Text {
  anonymous().get("/components/{component}/timeline").json_at("pieces")
}

pub fn reasons_of(component: Str) -> Text {
  anonymous().get("/components/{component}/timeline").json_at("reasons")
}

pub fn reason(job: Str, title: Str, from: Int, to: Int, impact: Str) -> Text {
  "\{\"job\":{json.quote(job)},\"title\":{json.quote(title)},{window(from, to, impact)[1..]}"
}

pub fn list_of(windows: [Text]) -> Text { "[{windows.join(",")}]" }

// The JSON of a job's window.
pub fn window_on(component: Str, from: Int, to: Int, impact: Str) -> Text {
  "\{\"component\":{json.quote(component)},{window(from, to, impact)[1..]}"
}

pub fn job_body(title: Str, windows: [Text]) -> Text {
  "\{\"title\":{json.quote(title)},\"windows\":{list_of(windows)}}"
}

pub fn put_job(script: TestClient, name: Str, title: Str, windows: [Text]) -> Reply {
  script.put("/jobs/{name}", job_body(title, windows))
}

// The ids in a list of windows or notices.
pub fn ids_in(reply: Reply, list: Str) -> List<Text> {
  List.filled_by(reply.int_at("{list}.size"), i => reply.text_at("{list}.{i}.id"))
}

pub fn notice_ids(script: TestClient, component: Str) -> List<Text> {
  ids_in(script.get("/components/{component}/notices"), "notices")
}

// A copy of the files on the board's disk.
pub type Backup { files: Map<Text, List<u8>> }

pub fn back_up() -> Backup {
  Backup { files: main_host().edit_disk(disk => copy disk.files) }
}

// Stops the board, and starts it again with the data that it had at the backup.
pub fn Backup.restore(self) {
  // After a mere kill, the disk would still have unsynced changes, and a later power failure would
  // undo the restore along with those.
  power_loss()
  main_host().edit_disk(disk => { disk.files = @files })
  start([])
}

data Listed { name: Text, revision: Int }
data Listing is json.Json { components: List<Listed> }

// Each component that's listed, with its revision.
pub fn revisions() -> Map<Text, Int> {
  listing = json.decode<Listing>(anonymous().get("/components").body)
  Map.of(listing.components, listed => (listed.name, listed.revision))
}

// A status page, which reads the board only when it's told to, and only the timelines that changed.
pub type Page { pub events: OpenStream, pub timelines: Map<Text, ReadTimeline> = Map() }
pub data ReadTimeline { revision: Int, pieces: Text, reasons: Text }

pub fn open_page() -> Page { Page { events: anonymous().stream("/events") } }

// Deals with the events of the next 100 ms, and returns each component that it shows, with its
// pieces.
pub fn Page.shown(edit self) -> List<(Text, Text)> {
  for event in @events.read_for(100ms) {
    expect event.header("event") == "changed"
    @timelines = Map.of_pairs(revisions().map((name, revision) => {
      if @timelines.get(name) is some(had) and had.revision == revision { return (name, had) }
      timeline = anonymous().get("/components/{name}/timeline")
      (pieces, reasons) = (timeline.json_at("pieces"), timeline.json_at("reasons"))
      (name, ReadTimeline { revision, pieces, reasons })
    }))
  }

  @timelines.map((name, timeline) => (name, timeline.pieces))
}
