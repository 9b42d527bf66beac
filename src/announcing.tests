// Scenes of announcing jobs.
import tasks
import server/scenarios { Reply, TestClient, anonymous, kill, power_loss, start, stored_rows }
import ./scenes {
  at_hour, ids_in, job_body, list_of, new_script, notice_ids, open_page, pieces_of, post, put_job,
  revisions, reason, reasons_of, window, window_on, with_board,
}

with scenarios

const upgrade = "Core switch upgrade"

fn switch_windows() -> List<Text> {
  [window_on("db", 4, 8, "outage"), window_on("gateway", 4, 5, "partial_outage")]
}

// Gives the scene a script and the reply to putting switch-7, beside a notice that was posted
// alone.
fn with_switch_job(scene: fn(TestClient, Reply)) {
  with_board(() => {
    script = new_script()
    expect post(script, "db", window(1, 6, "degraded")).status() == 201
    announced = put_job(script, "switch-7", upgrade, switch_windows())
    expect announced.status() == 201
    scene(script, announced)
  })
}

test "a job's windows are notices of their components" {
  with_switch_job((script, announced) => {
    ids = ids_in(announced, "windows")
    expect announced.text_at("name") == "switch-7" and announced.text_at("title") == upgrade
    expect announced.json_at("windows")
      == list_of([0, 1].map(i => "\{\"id\":\"{ids[i]}\",{switch_windows()[i][1..]}"))
    expect script.get("/jobs/switch-7").body == announced.body
    expect script.get("/jobs/switch-8").status() == 404

    expect pieces_of("db") == list_of([window(1, 4, "degraded"), window(4, 8, "outage")])
    expect reasons_of("db") == list_of([reason("switch-7", upgrade, 4, 8, "outage")])
    expect reasons_of("cache") == "[]"
    listed = script.get("/components/db/notices")
    expect listed.int_at("notices.size") == 2 and not listed.json_at("notices.0").contains("job")
    expect listed.text_at("notices.1.job") == "switch-7"
    expect listed.text_at("notices.1.id") == ids[0] and notice_ids(script, "gateway") == [ids[1]]
    expect revisions().keys() == ["db", "gateway"]
    expect script.get("/jobs").body
      == `{"jobs":[{"name":"switch-7","title":"Core switch upgrade"}],"next":null}`
  })
}

test "when a job overruns, only the window that moved gets a new notice and revision" {
  with_switch_job((script, announced) => {
    (ids, before) = (ids_in(announced, "windows"), revisions())
    windows: List<Text> = [
      window_on("db", 4, 9, "outage"),
      switch_windows()[1]
        .replace(at_hour(4), "2027-03-02T05:00:00+01:00")
        .replace(at_hour(5), "2027-03-02T06:00:00+01:00"),
    ]

    moved = put_job(script, "switch-7", upgrade, windows)
    (new_ids, after) = (ids_in(moved, "windows"), revisions())
    expect moved.status() == 200
    expect new_ids[1] == ids[1] and after["gateway"] == before["gateway"]
    expect new_ids[0] != ids[0] and after["db"] > before["db"]
    expect notice_ids(script, "db")[1..] == [new_ids[0]]
    expect pieces_of("db") == list_of([window(1, 4, "degraded"), window(4, 9, "outage")])

    again = put_job(script, "switch-7", upgrade, windows)
    expect again.status() == 200 and again.body == moved.body and revisions() == after

    kill()
    start([])
    expect script.get("/jobs/switch-7").body == moved.body
  })
}

test "a job that makes no sense is refused, naming the field, and changes nothing" {
  with_switch_job((script, announced) => {
    (good, before) = (window_on("cache", 1, 2, "outage"), revisions())
    refusals: List<(Text, Text)> = [
      (job_body(upgrade, [good, window_on("db", 2, 2, "outage")]), "windows[1].end"),
      (job_body(upgrade, [good, good, window_on("DB", 1, 2, "outage")]), "windows[2].component"),
      (job_body(upgrade, [good, window_on("db", 1, 2, "no_impact")]), "windows[1].impact"),
      (job_body(upgrade, [good, window_on("db", 25, 26, "outage")]), "windows[1].start"),
      (job_body(upgrade, [good, window(1, 2, "outage")]), "windows[1].component"),
      (job_body(upgrade, []), "windows"),
      (job_body(upgrade, List.filled(201, good)), "windows"),
      (job_body(upgrade, List.filled(2_000, good)), "windows"),
      (job_body("   ", [good]), "title"),
      (`{"title":"No windows"}`, "windows"),
    ]

    for (body, field) in refusals {
      refused = script.put("/jobs/switch-7", body)
      expect (refused.status(), refused.text_at("field")) == (400, field)
    }

    for name in ["Switch-7", "-7", "a".repeat(101)] {
      refused = put_job(script, name, upgrade, [good])
      expect refused.status() == 400 and refused.text_at("field") == "name"
      expect script.get("/jobs/{name}").status() == 404
      expect script.delete("/jobs/{name}").status() == 404
    }

    expect put_job(anonymous(), "switch-7", upgrade, [good]).status() == 401
    expect script.get("/jobs/switch-7").body == announced.body and stored_rows("jobs").size == 1
    expect pieces_of("db") == list_of([window(1, 4, "degraded"), window(4, 8, "outage")])
    expect pieces_of("gateway") == list_of([window(4, 5, "partial_outage")])
    expect reasons_of("db") == list_of([reason("switch-7", upgrade, 4, 8, "outage")])
    expect revisions() == before
  })
}

test is_title {
  "a"                    => true
  " padded "             => true
  "~\u{a0}"              => true
  "👩\u{200d}🔧"         => true
  "🔧".repeat(200)       => true
  "a".repeat(201)        => false
  "e\u{301}".repeat(101) => false
  ""                     => false
  "\u{a0}\u{3000}"       => false
  "\u{200b}"             => false
  "a\u{0}"               => false
  "a\tb"                 => false
  "a\n"                  => false
  "a\u{1f}"              => false
  "a\u{7f}"              => false
  "a\u{9f}"              => false
}

test "the largest job is accepted with room for indenting, and posted in the order sent" {
  with_board(() => {
    (script, name, title) = (new_script(), "a".repeat(100), "🔧".repeat(200))
    windows = List.filled_by(200, i => " ".repeat(200) + window_on(name, 19 - i % 20, 20, "none"))
    announced = put_job(script, name, title, windows)
    expect announced.status() == 201 and announced.text_at("title") == title
    ids = ids_in(announced, "windows")
    expect ids.size == 200 and notice_ids(script, name) == ids
  })
}

test "a job's notice can't be withdrawn by itself" {
  with_switch_job((script, announced) => {
    id = announced.text_at("windows.0.id")
    refused = script.delete("/components/db/notices/{id}")
    expect refused.status() == 409 and refused.text_at("job") == "switch-7"
    expect refused.text_at("message").contains("switch-7")
    expect script.delete("/components/gateway/notices/{id}").status() == 404
    expect notice_ids(script, "db").has(id)
  })
}

test "cancelling a job withdraws its notices, and frees its name" {
  with_switch_job((script, _) => {
    expect new_script().delete("/jobs/switch-7").status() == 204  // Any key may.
    expect pieces_of("db") == list_of([window(1, 6, "degraded")])
    expect reasons_of("db") == "[]" and revisions().keys() == ["db"]
    expect stored_rows("jobs").is_empty() and stored_rows("job_of").is_empty()

    expect script.delete("/jobs/switch-7").status() == 404
    expect script.get("/jobs/switch-7").status() == 404
    expect put_job(script, "switch-7", upgrade, switch_windows()).status() == 201
  })
}

test "of identical windows the earliest keep their notices, and another job's are left alone" {
  with_board(() => {
    (script, outage) = (new_script(), window_on("db", 1, 2, "outage"))
    a = ids_in(put_job(script, "a", upgrade, [outage, outage]), "windows")
    b = ids_in(put_job(script, "b", upgrade, [outage, outage]), "windows")
    expect notice_ids(script, "db") == a + b and Set.of(a + b).size == 4
    expect reasons_of("db")
      == list_of(["a", "a", "b", "b"].map(job => reason(job, upgrade, 1, 2, "outage")))
    expect pieces_of("db") == list_of([window(1, 2, "outage")])

    expect ids_in(put_job(script, "a", upgrade, [outage]), "windows") == [a[0]]
    expect notice_ids(script, "db") == [a[0]] + b
    regrown = ids_in(put_job(script, "a", upgrade, [outage, outage]), "windows")
    expect regrown[0] == a[0] and notice_ids(script, "db") == [a[0]] + b + [regrown[1]]

    expect script.delete("/jobs/a").status() == 204
    expect notice_ids(script, "db") == b
  })
}

test "a repeat with the same Idempotency-Key gets the first reply, and changes nothing" {
  with_board(() => {
    script = new_script()
    (putting, cancelling) = (
      script.with_header("idempotency-key", "put"),
      script.with_header("idempotency-key", "cancel"),
    )
    windows = List.filled(200, window_on("db", 1, 2, "outage"))
    first = put_job(putting, "a", upgrade, windows)
    expect cancelling.delete("/jobs/a").status() == 204
    later = put_job(script, "a", upgrade, switch_windows())

    repeat = put_job(putting, "a", upgrade, windows)
    expect repeat.status() == 201 and repeat.body == first.body
    expect put_job(putting, "a", "Another title", windows).text_at("error") == "key_reused"
    expect cancelling.delete("/jobs/a").status() == 204
    expect script.get("/jobs/a").body == later.body
  })
}

test "a job on a full component can move, but none can take it over the limit" {
  set_time_limit(5m)
  with_board(() => {
    script = new_script()
    for _ in 0..9_999 {
      expect post(script, "db", window(5, 6, "none")).status() == 201
    }

    expect put_job(script, "a", upgrade, [window_on("db", 1, 2, "outage")]).status() == 201
    moved = put_job(script, "a", upgrade, [window_on("db", 2, 3, "outage")])
    expect moved.status() == 200

    before = revisions()
    (gateway, db) = (window_on("gateway", 1, 2, "outage"), window_on("db", 1, 2, "outage"))
    for refused in [
      put_job(script, "b", upgrade, [gateway, db]),
      put_job(script, "a", "A new title", [gateway, db, db]),
    ] {
      expect refused.status() == 409 and refused.text_at("component") == "db"
      expect refused.text_at("message").starts_with("db ")
    }

    expect post(script, "db", window(1, 2, "outage")).status() == 409
    expect revisions() == before and before.keys() == ["db"]
    expect script.get("/jobs/b").status() == 404 and script.get("/jobs/a").body == moved.body
    expect pieces_of("db") == list_of([window(2, 3, "outage"), window(5, 6, "none")])
  })
}

test "jobs are listed by name, 1,000 to a page even with the longest names and titles" {
  set_time_limit(5m)
  with_board(() => {
    (script, title) = (new_script(), "🔧".repeat(200))
    expect script.get("/jobs").body == `{"jobs":[],"next":null}`
    names = List.filled_by(1_001, i => i.zero_pad(100))
    for name in names.reversed() { _ = put_job(script, name, title, switch_windows()) }

    listed = names.map(name => json.object().put("name", name).put("title", title).finish())
    first = script.get("/jobs")
    expect first.int_at("jobs.size") == 1_000 and first.json_at("jobs") == list_of(listed[..1_000])
    rest = script.get("/jobs?from={first.text_at("next")}")
    expect rest.json_at("jobs") == list_of(listed[1_000..]) and rest.json_at("next") == "null"

    two = script.get("/jobs?limit=2")
    expect two.json_at("jobs") == list_of(listed[..2])
    expect script.get("/jobs?limit=1&from={two.text_at("next")}").json_at("jobs")
      == list_of([listed[2]])
    for limit in [0, 1_001] { expect script.get("/jobs?limit={limit}").status() == 400 }
  })
}

test "a new title keeps the notices, and reaches open pages" {
  with_switch_job((script, announced) => {
    _ = post(script, "cache", window(1, 2, "none"))
    (events, before) = (anonymous().stream("/events"), revisions())
    expect events.read_for(2s).size == 1

    // Readers can't see the order of a job's windows.
    reordered = put_job(script, "switch-7", upgrade, switch_windows().reversed())
    expect ids_in(reordered, "windows") == ids_in(announced, "windows").reversed()
    expect script.get("/jobs/switch-7").body == reordered.body
    expect events.read_for(2s).is_empty() and revisions() == before

    swap = "Core switch swap"
    retitled = put_job(script, "switch-7", swap, switch_windows())
    expect retitled.status() == 200 and ids_in(retitled, "windows") == ids_in(announced, "windows")
    expect events.next(100ms).header("event") == "changed"
    after = revisions()
    expect after["db"] > before["db"] and after["gateway"] > before["gateway"]
    expect after["cache"] == before["cache"]
    expect reasons_of("db") == list_of([reason("switch-7", swap, 4, 8, "outage")])
    expect reasons_of("gateway") == list_of([reason("switch-7", swap, 4, 5, "partial_outage")])
  })
}

test "jobs merge into one piece, and each window keeps its own reason" {
  with_board(() => {
    script = new_script()
    _ = put_job(script, "b", "B", [window_on("db", 1, 3, "outage")])
    _ = put_job(script, "a", "A", [
      window_on("db", 3, 4, "outage"),
      window_on("db", 1, 2, "degraded"),
    ])
    expect pieces_of("db") == list_of([window(1, 4, "outage")])
    expect reasons_of("db") == list_of([
      reason("a", "A", 1, 2, "degraded"),
      reason("b", "B", 1, 3, "outage"),
      reason("a", "A", 3, 4, "outage"),
    ])

    expect script.delete("/jobs/b").status() == 204
    expect pieces_of("db") == list_of([window(1, 2, "degraded"), window(3, 4, "outage")])
  })
}

test "reasons go by start, then job, then end, then mildest impact" {
  with_board(() => {
    script = new_script()
    ordered = [
      ("b", 0, 9, "outage"),
      ("a", 1, 2, "outage"),
      ("a", 1, 3, "none"),
      ("a", 1, 3, "degraded"),
      ("a", 1, 3, "partial_outage"),
      ("a", 1, 3, "outage"),
      ("b", 1, 2, "none"),
    ]

    for name in ["b", "a"] {
      own = ordered.filter(it => it.0 == name).reversed()
      _ = put_job(script, name, upgrade, own.map(it => window_on("db", it.1, it.2, it.3)))
    }

    expect reasons_of("db") == list_of(ordered.map(it => reason(it.0, upgrade, it.1, it.2, it.3)))
  })
}

// Version `n` of a job, which shares a window with the others, and has two of its own.
fn put_version(script: TestClient, n: Int) -> Reply {
  windows: List<Text> = [
    window_on("db", 0, 1, "none"),
    window_on("db", n, n + 1, "outage"),
    window_on("link-{n}", 1, 2, "outage"),
  ]

  put_job(script, "switch-7", "Version {n}", windows)
}

fn reasons_in_version(n: Int) -> Text {
  list_of([
    reason("switch-7", "Version {n}", 0, 1, "none"),
    reason("switch-7", "Version {n}", n, n + 1, "outage"),
  ])
}

// Expects the board to have one whole version of the job or none, and no other notice but `alone`.
// Returns that version.
fn whole_version(script: TestClient, alone: Reply) -> Int? {
  (job, lone_ids) = (script.get("/jobs/switch-7"), List.filled(1, alone.text_at("id")))
  if job.status() == 404 {
    expect notice_ids(script, "db") == lone_ids and reasons_of("db") == "[]"
    expect revisions().keys() == ["db"]
    return none
  }

  n = job.text_at("title").trim_prefix("Version ").to_int() else panic("it has a number")
  ids = ids_in(job, "windows")
  expect ids.size == 3 and revisions().keys() == ["db", "link-{n}"]
  expect notice_ids(script, "db") == lone_ids + ids[..2]
  expect notice_ids(script, "link-{n}") == [ids[2]]
  expect reasons_of("db") == reasons_in_version(n)
  n
}

// This runs many times, with a crash, a power loss or a disk fault at each write and sync in turn.
test "whatever fails, a job is announced, replaced or cancelled whole or not at all" {
  set_time_limit(5m)
  (was, wanted): (Int?, Int?) = each((none, some(2)), (some(1), some(2)), (some(1), none))
  with_board(() => {
    script = new_script()
    alone = post(script, "db", window(1, 6, "degraded"))
    if was is some(n) { _ = put_version(script, n) }

    retrying = script.with_header("idempotency-key", "change")
    reply = simulate(() => change_to(retrying, wanted))
    power_loss()
    start([])
    found = whole_version(script, alone)
    expect found == wanted or (found == was and reply.end is not :status(200 | 201 | 204))

    status = if wanted is none { 204 } else if was is none { 201 } else { 200 }
    expect change_to(retrying, wanted).status() == status
    expect whole_version(script, alone) == wanted
  })
}

fn change_to(script: TestClient, version: Int?) -> Reply {
  if version is some(n) { put_version(script, n) } else { script.delete("/jobs/switch-7") }
}

test "when scripts race for one job, readers and open pages only see whole versions" {
  set_time_limit(5m)
  versions: List<Int?> = each([some(1), some(2), some(3)], [some(1), none, some(3)])
  with_board(() => {
    scripts = versions.map(_ => new_script())
    alone = post(scripts[0], "db", window(1, 6, "degraded"))
    var page = open_page()
    (statuses, seen) = simulate(only: [], () => {
      tasks.all(
        () => tasks.map_index(3, i => change_to(scripts[i], versions[i]).status()),
        () => tasks.map_index(3, _ => reasons_of("db")),
      )
    })

    for reasons in seen {
      expect reasons == "[]" or [1, 2, 3].any(n => reasons == reasons_in_version(n))
    }

    // Each 201 made the job and each 204 removed it.
    last = whole_version(scripts[0], alone)
    expect versions.has(last) and statuses.all(it => it is 200 | 201 | 204 | 404)
    expect statuses.count(it => it == 201) - statuses.count(it => it == 204)
      == if last is none { 0 } else { 1 }

    expect page.shown().map(it => it.0) == revisions().keys()
    for name, timeline in page.timelines { expect timeline.reasons == reasons_of(name) }
  })
}
