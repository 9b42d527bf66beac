// Scenes of clearing a component's past notices.
import json
import tasks
import server/scenarios { Reply, TestClient, anonymous, kill, main_host, power_loss, start }
import ./scenes {
  as_admin, at_hour, clear, list_of, new_script, notice_ids, open_page, past, pieces_of, post,
  put_job, reasons_of, revisions, window, window_on, with_board, withdraw,
}

with scenarios

fn past_window(from: Int, to: Int, impact: Str) -> Text { past(window(from, to, impact)) }

// Expects the clearing to be accepted, and returns how many notices it withdrew.
fn count_cleared(script: TestClient, component: Str, before: Str) -> Int {
  reply = clear(script, component, before)
  expect reply.status() == 200
  reply.int_at("withdrawn")
}

fn with_script(scene: fn(TestClient)) { with_board(() => scene(new_script())) }

// Posts three notices for "db" and one for "gateway", and clears the first and the third. Gives the
// scene the replies to those four posts.
fn with_cleared_db(scene: fn(TestClient, [Reply])) {
  with_script(script => {
    posted: List<Reply> = [
      post(script, "db", past_window(1, 3, "outage")),
      post(script, "db", past_window(2, 8, "degraded")),
      post(script, "db", past_window(5, 6, "partial_outage")),
      post(script, "gateway", past_window(1, 2, "none")),
    ]

    before = revisions()
    cleared = clear(script, "db", "2026-03-02T06:00:00Z")
    expect cleared.status() == 200 and cleared.body == `{"withdrawn":2}`
    expect revisions()["db"] > before["db"] and revisions()["gateway"] == before["gateway"]
    scene(script, posted)
  })
}

fn check_what_stays(script: TestClient, posted: [Reply]) {
  expect script.get("/components/db/notices").json_at("notices") == list_of([posted[1].body])
  expect script.get("/components/gateway/notices").json_at("notices") == list_of([posted[3].body])
  expect pieces_of("db") == list_of([past_window(2, 8, "degraded")])
}

test "a clearing withdraws the notices that have ended, and that outlasts a kill" {
  with_cleared_db((script, posted) => {
    check_what_stays(script, posted)
    kill()
    start([])
    check_what_stays(script, posted)
    expect withdraw(script, "db", posted[0]).status() == 404
  })
}

test "a clearing with nothing to withdraw changes no revision, and tells no page" {
  with_cleared_db((script, posted) => {
    (events, before) = (anonymous().stream("/events"), revisions())
    expect events.read_for(2s).size == 1
    expect count_cleared(script, "db", "2026-03-02T06:00:00Z") == 0
    expect count_cleared(script, "db", "2026-03-02T07:59:59.999999Z") == 0
    expect count_cleared(script, "db", "2026-03-02T07:59:59.999999999Z") == 0
    expect count_cleared(script, "cache", "2026-03-02T06:00:00Z") == 0
    expect revisions() == before and before.keys() == ["db", "gateway"]
    expect events.read_for(2s).is_empty()
    check_what_stays(script, posted)
  })
}

test "a component that's cleared of its last notice leaves the list, and pages are told" {
  with_cleared_db((script, _) => {
    events = anonymous().stream("/events")
    expect events.read_for(2s).size == 1
    expect count_cleared(script, "db", "2026-03-02T09:00:00+01:00") == 1
    expect events.next(100ms).header("event") == "changed"
    expect pieces_of("db") == "[]" and revisions().keys() == ["gateway"]
  })
}

test "a clearing that's refused changes nothing" {
  with_cleared_db((script, posted) => {
    before = revisions()
    bodies: List<Text> = [
      `{}`,
      `{"before":null}`,
      `{"before":1772438400}`,
      `{"before":"2026-03-02"}`,
      `{"before":"2026-03-02T09:00:00"}`,
      `{"before":"2026-02-30T09:00:00Z"}`,
      `{"before":"0000-01-01T00:00:00+01:00"}`,
      `{"before":"2062-03-02T06:00:00Z"}`,
      `{"before":"9999-12-31T23:59:59.999999Z"}`,
    ]

    for body in bodies {
      for component in ["db", "cache"] {
        refused = script.post("/components/{component}/clear", body)
        expect (body, refused.status(), refused.text_at("field")) == (body, 400, "before")
      }
    }

    good = past(at_hour(9))
    for caller in [anonymous(), as_admin()] { expect clear(caller, "db", good).status() == 401 }
    for name in ["DB", "_db", "a".repeat(101)] { expect clear(script, name, good).status() == 404 }
    expect revisions() == before
    check_what_stays(script, posted)
  })
}

test "a clearing may reach the board's clock, and no further" {
  with_script(script => {
    main_host().set_clock_speed(0)
    now = Clock.now()
    for end in [now, now + 1us] {
      notice = json.object().put("start", now - 1h).put("end", end).put("impact", "outage")
      expect post(script, "db", notice.finish()).status() == 201
    }

    expect clear(script, "db", "{now + 1ms}").text_at("field") == "before"
    expect count_cleared(script, "db", "{now}") == 1
  })
}

test "a clearing leaves a job whole, even if its windows are past" {
  with_script(script => {
    windows = [window_on("db", 1, 2, "outage"), window_on("gateway", 1, 2, "outage")].map(past)
    announced = put_job(script, "switch-7", "Core switch upgrade", windows)
    for _ in 0..2 { _ = post(script, "db", past_window(1, 2, "outage")) }
    reasons = reasons_of("db")
    expect count_cleared(script, "db", past(at_hour(6))) == 2
    expect notice_ids(script, "db") == [announced.text_at("windows.0.id")]
    expect script.get("/jobs/switch-7").body == announced.body and reasons_of("db") == reasons

    before = revisions()
    expect count_cleared(script, "gateway", past(at_hour(6))) == 0 and revisions() == before
    expect script.delete("/jobs/switch-7").status() == 204 and revisions().is_empty()
  })
}

test "a clearing makes room on a full component" {
  set_time_limit(5m)
  with_script(script => {
    for _ in 0..9_999 {
      expect post(script, "db", past_window(1, 2, "degraded")).status() == 201
    }

    expect post(script, "db", past_window(1, 4, "outage")).status() == 201
    expect post(script, "db", past_window(5, 6, "outage")).status() == 409

    expect count_cleared(script, "db", past(at_hour(3))) == 9_999
    expect pieces_of("db") == list_of([past_window(1, 4, "outage")])
    expect post(script, "db", past_window(5, 6, "outage")).status() == 201
  })
}

// This runs many times, with a crash, a power loss or a disk fault at each write and sync in turn.
test "whatever fails, a clearing takes effect in full or not at all" {
  set_time_limit(5m)
  with_script(script => {
    ids = [3, 8, 6, 2].map(end => post(script, "db", past_window(1, end, "outage")).text_at("id"))
    other = post(script, "gateway", past_window(1, 2, "none"))
    before = revisions()

    retrying = script.with_header("idempotency-key", "clear")
    reply = simulate(() => clear(retrying, "db", past(at_hour(6))))
    power_loss()
    start([])
    if notice_ids(script, "db") == ids[..] {
      expect reply.end is not :status(200) and revisions() == before
    } else {
      expect notice_ids(script, "db") == [ids[1]] and revisions()["db"] > before["db"]
    }

    expect count_cleared(retrying, "db", past(at_hour(6))) == 3
    expect notice_ids(script, "db") == [ids[1]]
    expect notice_ids(script, "gateway") == [other.text_at("id")]
  })
}

test "a repeat with the same Idempotency-Key gets the first count, and withdraws nothing more" {
  with_script(script => {
    retrying = script.with_header("idempotency-key", "clear")
    for _ in 0..2 { _ = post(script, "db", past_window(1, 2, "outage")) }
    expect count_cleared(retrying, "db", past(at_hour(6))) == 2
    later = post(script, "db", past_window(1, 2, "outage"))
    expect count_cleared(retrying, "db", past(at_hour(6))) == 2
    expect notice_ids(script, "db") == [later.text_at("id")]
  })
}

test "when scripts race to clear, each notice goes once, and readers see all or none of it" {
  set_time_limit(5m)
  with_script(script => {
    windows = [1, 3, 5].map(hour => past_window(hour, hour + 1, "outage"))
    _ = windows.map(body => post(script, "db", body))
    hidden = post(script, "db", past_window(1, 2, "none"))
    var page = open_page()

    (cutoff, running) = (past(at_hour(6)), past_window(6, 8, "degraded"))
    (counts, (withdrawal, posted), seen) = simulate(only: [], () => {
      tasks.all(
        () => tasks.map_index(2, _ => count_cleared(script, "db", cutoff)),
        () => tasks.all(
          () => withdraw(script, "db", hidden).status(),
          () => post(script, "db", running),
        ),
        () => tasks.map_index(2, _ => pieces_of("db")),
      )
    })

    expect (withdrawal, counts.sorted()) is (204, [0, 3]) | (404, [0, 4])
    whole: List<Text> = [list_of(windows), list_of(windows + [running]), "[]", list_of([running])]
    expect seen.all(pieces => whole.has(pieces))
    expect notice_ids(script, "db") == [posted.text_at("id")]
    expect page.shown() == [("db", list_of([running]))]
  })
}
