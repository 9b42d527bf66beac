// Scenes of posting, listing and withdrawing notices. Those of clearing are in clearing.tests.
import tasks
import server/scenarios { TestClient, anonymous, power_loss, start, stored_rows }
import ./scenes {
  at_hour, list_of, new_script, notice_ids, pieces_of, post, window, with_board, withdraw,
}

with scenarios

test "a notice is saved, and outlasts a power failure" {
  with_board(() => {
    posted = post(new_script(), "db-1", window(2, 4, "none"))
    expect posted.status() == 201
    expect posted.text_at("start") == at_hour(2) and posted.text_at("end") == at_hour(4)
    expect posted.text_at("impact") == "none"

    power_loss()
    start([])
    expect stored_rows("notices").size == 1
  })
}

test "a notice that makes no sense is refused" {
  with_board(() => {
    script = new_script()
    bodies: List<Text> = [
      window(4, 2, "outage"),
      window(2, 2, "outage"),
      window(2, 4, "catastrophe"),
      window(2, 4, "no_impact"),
      `{"start":"2027-03-02T02:00:00Z","end":"2027-03-02T04:00:00Z"}`,
      `{"start":"2027-03-02T02:00:00","end":"2027-03-02T04:00:00","impact":"outage"}`,
      `{"start":"2027-03-02T02:00:00Z","end":"2027-03-02T02:00:00.0000001Z","impact":"outage"}`,
      `{"start":"0000-01-01T00:00:00+01:00","end":"2027-03-02T04:00:00Z","impact":"outage"}`,
      `{"start":"2027-02-30T02:00:00Z","end":"2027-03-02T04:00:00Z","impact":"outage"}`,
      `{"start":"2027-03-02T02:00:00Z","end":"9999-12-31T23:59:59-01:00","impact":"outage"}`,
    ]

    for body in bodies { expect post(script, "db-1", body).status() == 400 }
    for name in ["DB-1", "-db", "db%201", "a".repeat(101)] {
      expect post(script, name, window(2, 4, "outage")).text_at("field") == "component"
    }

    expect stored_rows("notices").is_empty()
  })
}

test "the longest name, and one with each kind of character, works on every route" {
  name: Text = each("a".repeat(100), "0_link-eu.z9", "a")
  with_board(() => {
    script = new_script()
    posted = post(script, name, window(2, 4, "outage"))
    expect posted.status() == 201
    expect anonymous().get("/components").text_at("components.0.name") == name
    expect anonymous().get("/components/{name}/timeline").text_at("component") == name
    expect pieces_of(name) == list_of([window(2, 4, "outage")])
    expect script.get("/components/{name}/notices").json_at("notices") == list_of([posted.body])
    expect withdraw(script, name, posted).status() == 204
  })
}

test "a bad name gets 400 when posting, and 404 elsewhere" {
  with_board(() => {
    script = new_script()
    posted = post(script, "db", window(2, 4, "outage"))
    for name in ["DB", "_db", ".db", "d%C3%A9", "db%20", "a".repeat(101)] {
      expect post(script, name, window(2, 4, "outage")).status() == 400
      expect anonymous().get("/components/{name}/timeline").status() == 404
      expect script.get("/components/{name}/notices").status() == 404
      expect withdraw(script, name, posted).status() == 404
    }
  })
}

test "the first and the last time that a notice may have are read back after a restart" {
  with_board(() => {
    body =
      `{"start":"0000-01-01T00:00:00.000Z","end":"9999-12-31T23:59:59.999999Z","impact":"outage"}`
    expect post(new_script(), "db", body).status() == 201
    power_loss()
    start([])
    expect pieces_of("db") == list_of([body])
  })
}

test "a time is kept in UTC, to the microsecond" {
  with_board(() => {
    body =
      `{"start":"2027-03-02T03:00:00+01:00","end":"2027-03-02T02:00:00.000001Z","impact":"none"}`
    posted = post(new_script(), "db-1", body)
    expect posted.text_at("start") == at_hour(2)
    expect posted.text_at("end") == "2027-03-02T02:00:00.000001Z"
  })
}

test "withdrawing a notice uncovers what it hid" {
  with_board(() => {
    script = new_script()
    mild = post(script, "db", window(1, 6, "degraded"))
    severe = post(script, "db", window(0, 4, "outage"))
    expect script.get("/components/db/notices").json_at("notices")
      == list_of([mild.body, severe.body])

    expect withdraw(script, "gateway", severe).status() == 404
    expect withdraw(script, "db", severe).status() == 204
    expect pieces_of("db") == list_of([window(1, 6, "degraded")])
    expect script.get("/components/db/notices").json_at("notices") == list_of([mild.body])
  })
}

test "when two scripts withdraw one notice, only one succeeds, and its twin stays" {
  with_board(() => {
    scripts = [new_script(), new_script()]
    posted = post(scripts[0], "db", window(1, 2, "outage"))
    _ = post(scripts[1], "db", window(1, 2, "outage"))
    statuses = simulate(only: [], () => {
      tasks.map_index(2, i => withdraw(scripts[i], "db", posted).status())
    })

    expect statuses.sorted() == [204, 404]
    expect pieces_of("db") == list_of([window(1, 2, "outage")])
  })
}

test "an Idempotency-Key belongs to one API key, and its reply outlasts the notice" {
  with_board(() => {
    (script, other_script, body) = (new_script(), new_script(), window(1, 2, "degraded"))
    first = post(script.with_header("idempotency-key", "a"), "db", body)
    second = post(other_script.with_header("idempotency-key", "a"), "db", body)
    expect first.status() == 201 and second.status() == 201
    expect second.text_at("id") != first.text_at("id")
    expect notice_ids(script, "db") == [first.text_at("id"), second.text_at("id")]

    expect withdraw(script, "db", first).status() == 204
    repeat = post(script.with_header("idempotency-key", "a"), "db", body)
    expect repeat.status() == 201 and repeat.body == first.body
    expect notice_ids(script, "db") == [second.text_at("id")]
  })
}

fn post_hour(script: TestClient, hour: Int) -> scenarios.Reply {
  post(script.with_header("idempotency-key", "hour-{hour}"), "db", window(hour, hour + 1, "outage"))
}

// This runs many times, with a crash, a power loss or a disk fault at each write and sync in turn.
test "whatever fails, an accepted notice is kept, and a retry doesn't post it twice" {
  with_board(() => {
    script = new_script()
    replies = simulate(() => tasks.map_index(3, hour => post_hour(script, hour)))
    saved = script.get("/components/db/notices")
    for reply in replies {
      if reply.end is :status(201) { expect saved.contains(reply.text_at("id")) }
    }

    retries = tasks.map_index(3, hour => post_hour(script, hour))
    expect retries.all(reply => reply.status() == 201)
    expect script.get("/components/db/notices").int_at("notices.size") == 3
    expect pieces_of("db") == list_of([window(0, 3, "outage")])
  })
}

test "whatever fails, a withdrawn notice stays withdrawn, and takes no other with it" {
  with_board(() => {
    script = new_script()
    names: List<Text> = ["db", "gateway"]
    posted = names.map(name => post(script, name, window(1, 2, "outage")))
    kept = post(script, "db", window(3, 4, "degraded"))
    replies = simulate(() => tasks.map_index(2, i => withdraw(script, names[i], posted[i])))

    is_listed = anonymous().get("/components").contains("gateway")
    expect is_listed == (pieces_of("gateway") != "[]")
    for i, name in names {
      is_there = script.get("/components/{name}/notices").contains(posted[i].text_at("id"))
      if replies[i].end is :status(204) { expect not is_there }
      expect withdraw(script, name, posted[i]).status() == if is_there { 204 } else { 404 }
    }

    expect script.get("/components/db/notices").json_at("notices") == list_of([kept.body])
    expect anonymous().get("/components").int_at("components.size") == 1
  })
}
