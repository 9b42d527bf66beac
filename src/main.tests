// Scenes of the server as a whole: its limits on a request, its drain, and a search of every route.
import tasks
import server/access_test { Customer }
import server/request_search
import server/scenarios { anonymous, checkpoint, send_sigterm, start, wait }
import ./scenes {
  as_admin, at_hour, clear, job_body, list_of, new_script, notice_ids, open_page, past, pieces_of,
  post, put_job, window, window_on, with_board, withdraw,
}

with scenarios

test "a body may take 64 KiB, a job's 1 MiB, and one sent to /events a byte" {
  with_board(() => {
    (script, notice) = (new_script(), window(1, 2, "degraded"))
    expect post(script, "db", notice.pad_end(65_536)).status() == 201
    expect post(script, "db", notice.pad_end(65_537)).status() == 413

    job = job_body("Upgrade", [window_on("db", 1, 2, "degraded")])
    expect script.put("/jobs/largest", job.pad_end(1_048_576)).status() == 201
    expect script.put("/jobs/too-large", job.pad_end(1_048_577)).status() == 413
    expect notice_ids(script, "db").size == 2

    expect anonymous().call("GET", "/events", "\{}").status() == 413
  })
}

test "a draining board still takes notices and tells pages, and its replacement has them" {
  with_board(() => {
    (script, since) = (new_script(), checkpoint())
    var page = open_page()
    expect page.shown().is_empty()
    expect anonymous().get("/readyz").status() == 200

    _ = tasks.all(
      () => {
        wait(1ms)
        expect anonymous().get("/readyz").status() == 503
        expect anonymous().get("/livez").status() == 200

        wait(19s)
        expect anonymous().get("/readyz").status() == 503
        expect post(script, "db", window(1, 2, "outage")).status() == 201
        expect pieces_of("db") == list_of([window(1, 2, "outage")])
        expect page.shown() == [("db", pieces_of("db"))]
        var late_page = open_page()
        expect late_page.shown() == [("db", pieces_of("db"))]

        // This is still arriving when the board stops taking new requests.
        expect post(script.with_slow_body(3s), "db", window(2, 3, "outage")).status() == 201
      },
      () => send_sigterm(),
    )

    expect since.exit_codes() == [0]
    expect page.events.wait_for_close(1s) is not none

    start([])
    expect anonymous().get("/readyz").status() == 200
    expect pieces_of("db") == list_of([window(1, 3, "outage")])
  })
}

// This sends thousands of generated requests, and fails if one breaks a rule in `State.rules`,
// causes a panic or gets a 500.
test "no sequence of requests breaks a rule" (seed: request_search.Seed) {
  set_time_limit(5m)
  request_search.run(with_board, seed, name => {
    script = new_script()
    _ = post(script, name, window(1, 3, "degraded"))
    _ = withdraw(script, name, post(script, name, window(2, 4, "outage")))
    _ = post(script, name, past(window(1, 3, "outage")))
    _ = clear(script, name, past(at_hour(3)))
    _ = post(script, name, past(window(1, 3, "outage")))
    _ = put_job(script, name, "Upgrade", [window_on(name, 2, 5, "outage")])
    Customer { people: [as_admin(), script] }
  })
}
