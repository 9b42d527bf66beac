// Scenes of status pages.
import json
import tasks
import server/scenarios { anonymous, kill, move_clock, power_loss, start, wait }
import ./job { Window }
import ./memory
import ./state { empty_state }
import ./scenes {
  back_up, list_of, new_script, open_page, pieces_of, post, window, with_board, withdraw, put_job,
  reasons_of, revisions, roll_back_and_return, window_on,
}

with scenarios

test "a timeline merges its own component's notices, and no others" {
  with_board(() => {
    script = new_script()
    _ = post(script, "db", window(3, 5, "outage"))
    _ = post(script, "db", window(1, 6, "degraded"))
    _ = post(script, "db", window(6, 8, "degraded"))
    _ = post(script, "db-1", window(0, 9, "partial_outage"))

    expect pieces_of("db")
      == list_of([window(1, 3, "degraded"), window(3, 5, "outage"), window(5, 8, "degraded")])
    expect pieces_of("db-1") == list_of([window(0, 9, "partial_outage")])
    expect pieces_of("gateway") == "[]"
    expect anonymous().get("/components/DB/timeline").status() == 404
  })
}

test "an open page follows each change, and is left alone otherwise" {
  with_board(() => {
    script = new_script()
    var page = open_page()
    expect page.shown().is_empty()

    posted = post(script, "db", window(1, 2, "outage"))
    db = list_of([window(1, 2, "outage")])
    expect page.shown() == [("db", db)]

    wait(5m)
    expect page.events.read_for(1s).is_empty()
    _ = post(script, "gateway", window(3, 4, "none"))
    gateway = list_of([window(3, 4, "none")])
    expect page.shown() == [("db", db), ("gateway", gateway)]

    _ = withdraw(script, "db", posted)
    expect page.shown() == [("gateway", gateway)]
  })
}

test "a page that reconnects after a restart catches up, and then follows changes" {
  with_board(() => {
    script = new_script()
    var page = open_page()
    _ = post(script, "db", window(1, 2, "outage"))
    posted = post(script, "gateway", window(1, 2, "outage"))
    expect page.shown().size == 2
    kill()
    start([])
    _ = withdraw(script, "gateway", posted)
    _ = post(script, "db", window(2, 3, "outage"))

    page.events = anonymous().stream("/events")
    db = list_of([window(1, 3, "outage")])
    expect page.shown() == [("db", db)]
    _ = post(script, "gateway", window(5, 6, "degraded"))
    expect page.shown() == [("db", db), ("gateway", list_of([window(5, 6, "degraded")]))]
  })
}

test "a page that reconnects after a backup is restored shows an outage that was posted since" {
  with_board(() => {
    script = new_script()
    backup = back_up()
    var page = open_page()
    _ = post(script, "db", window(1, 2, "none"))
    expect page.shown() == [("db", list_of([window(1, 2, "none")]))]

    backup.restore()
    expect pieces_of("db") == "[]"
    expect post(script, "db", window(3, 4, "outage")).status() == 201
    page.events = anonymous().stream("/events")
    expect page.shown() == [("db", list_of([window(3, 4, "outage")]))]
  })
}

test "a component gets a new revision when a rollback drops its job, and not at a restart" {
  with_board(() => {
    windows = [window_on("db", 0, 1, "degraded")]
    expect put_job(new_script(), "switch-7", "Core switch upgrade", windows).status() == 201
    with_job = revisions()
    kill()
    start([])
    expect revisions() == with_job

    roll_back_and_return()
    expect pieces_of("db") == list_of([window(0, 1, "degraded")]) and reasons_of("db") == "[]"
    without_job = revisions()
    expect (without_job.get("db") else 0) > (with_job.get("db") else panic("db was listed"))

    power_loss()
    start([])
    expect revisions() == without_job
  })
}

test "revisions rise when the clock is set back, and JavaScript can tell them apart" {
  with_board(() => {
    script = new_script()
    revisions = [0h, -1h, 0h].map(step => {
      move_clock(step)
      expect post(script, "db", window(1, 2, "outage")).status() == 201
      anonymous().get("/components").int_at("components.0.revision")
    })

    expect revisions[0] < revisions[1] < revisions[2] < 1 << 53
  })
}

test "however posts and connections interleave, each page ends up with the latest timelines" {
  with_board(() => {
    script = new_script()
    var early = open_page()
    components: List<Text> = ["db", "gateway"]
    (late, _) = simulate(
      only: [],
      () => tasks.all(
        () => {
          var page = open_page()
          _ = page.shown()
          page
        },
        () => tasks.map_index(
          4,
          i => post(script, components[i % 2], window(i, i + 2, "outage")).status(),
        ),
      ),
    )

    expect pieces_of("db") == list_of([window(0, 4, "outage")])
    expect pieces_of("gateway") == list_of([window(1, 5, "outage")])
    var pages: List<scenes.Page> = [early, late]
    for edit page in pages {
      expect page.shown() == components.map(name => (name, pieces_of(name)))
    }
  })
}

test "one address may have 100 event streams, and each of them is told of a change" {
  with_board(() => {
    // Behind a load balancer, a caller's address is the one in x-forwarded-for.
    kill()
    start(["STET_BEHIND_PROXY=http", "HOSTS=127.0.0.1"])
    script = new_script()
    office = anonymous().with_header("x-forwarded-for", "203.0.113.1")
    streams = List.filled_by(100, _ => office.stream("/events"))
    expect streams.all(stream => stream.next(1s).header("event") == "changed")
    expect office.stream("/events").response.status() == 429

    // Its other requests, and other addresses' streams, are still answered.
    expect office.get("/components/db/timeline").status() == 200
    elsewhere = anonymous().with_header("x-forwarded-for", "203.0.113.2")
    expect elsewhere.stream("/events").response.status() == 200

    _ = post(script, "db", window(1, 2, "outage"))
    expect streams.all(stream => stream.next(1s).header("event") == "changed")

    streams[0].close()
    wait(1s)
    expect office.stream("/events").response.status() == 200
    expect office.stream("/events").response.status() == 429
  })
}

fn listed(name: Str, revision: Int) -> Text {
  json.object().put("name", name).put("revision", revision).finish()
}

test "the components that have notices are listed by name, a page at a time" {
  with_board(() => {
    script = new_script()
    for name in ["link.eu", "db", "gateway"] { _ = post(script, name, window(1, 2, "none")) }
    _ = withdraw(script, "cache", post(script, "cache", window(1, 2, "none")))
    all = anonymous().get("/components")
    revisions = List.filled_by(3, i => all.int_at("components.{i}.revision"))
    expect revisions[2] < revisions[0] < revisions[1]
    (db, gateway) = (listed("db", revisions[0]), listed("gateway", revisions[1]))
    link = listed("link.eu", revisions[2])
    expect all.json_at("components") == list_of([db, gateway, link])

    first = anonymous().get("/components?limit=2")
    expect first.json_at("components") == list_of([db, gateway])
    rest = anonymous().get("/components?limit=2&from={first.text_at("next")}")
    expect rest.json_at("components") == list_of([link]) and rest.json_at("next") == "null"
  })
}

test "a list of more than 1,000 components goes on in a second page" {
  with_board(() => {
    script = new_script()
    for i in 0..1_001 {
      _ = post(script, "link-{i.zero_pad(4)}", window(1, 2, "none"))
    }

    first = anonymous().get("/components")
    expect first.int_at("components.size") == 1_000
    rest = anonymous().get("/components?from={first.text_at("next")}")
    revision = rest.int_at("components.0.revision")
    expect revision > first.int_at("components.999.revision")
    expect rest.json_at("components") == list_of([listed("link-1000", revision)])
    expect rest.json_at("next") == "null"
    for limit in [0, 1_001] {
      expect anonymous().get("/components?limit={limit}").status() == 400
    }
  })
}

test "a page on another site can read the board only if its origin is listed" {
  with_board(() => {
    origin = "https://status.example.com"
    page = anonymous().with_header("origin", origin)
    expect page.get("/components/db/timeline").status() == 403

    kill()
    start(["PAGE_ORIGINS={origin}"])
    expect page.get("/components/db/timeline").header("access-control-allow-origin") == origin
    expect page.stream("/events").response.header("access-control-allow-origin") == origin
    expect anonymous().with_header("origin", "https://example.org").get("/components").status()
      == 403
  })
}

// A board whose one job has this many windows on "db", each of which takes the most JSON.
fn board_with_job(title: Str, count: Int) -> State {
  var state = empty_state(), tx = saved_state.fake_tx("key:1", Moment.epoch())
  notice = Notice { start: tx.now + 1us, end: tx.now + 2us, impact: :partial_outage }
  _ = state.put_job(edit tx, "j".repeat(100), title, List.filled(count, Window {
    component: "db",
    notice,
  }))

  state
}

test "a job outgrows a reply just if its reasons grow, and leave no room for the most pieces" {
  title = each("T", `"\`.repeat(100), "🔧".repeat(200))
  (smaller, larger) = (board_with_job(title, 2), board_with_job(title, 3))
  Timeline { pieces, reasons, .. } = timeline_of(larger, "db")

  // A list has a comma or a bracket after each item, and one more bracket.
  needed = json.encode(reasons).size - 1 + 20_000 * (json.encode(pieces).size - 1)
  expect not memory.outgrows(smaller, larger, "db", max_size: needed)
  expect memory.outgrows(smaller, larger, "db", max_size: needed - 1)
  expect not memory.outgrows(larger, larger, "db", max_size: 0)
  expect not memory.outgrows(larger, smaller, "db", max_size: 0)
}
