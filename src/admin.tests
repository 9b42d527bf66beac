// Scenes of who may do what.
import tasks
import server/two_worlds
import server/scenarios {
  Call, TestClient, anonymous, as_user, checkpoint, count_writes_containing, fill_in_path, kill,
  run_command, served_routes, start, wait,
}
import ./main
import ./scenes {
  as_admin, ask_for_key, holder_of, list_of, try_login, new_script, pieces_of, post, window,
  with_board, withdraw,
}

with scenarios

test "posting, listing and withdrawing take a key that hasn't been revoked" {
  with_board(() => {
    admin = as_admin()
    (revoked, kept) = (ask_for_key(admin), ask_for_key(admin))
    posted = post(holder_of(revoked), "db", window(3, 4, "degraded"))
    expect admin.delete("/keys/{revoked.text_at("id")}").status() == 204
    kill()
    start([])

    forger = as_user("forger").with_header("authorization", "Bearer key_{"0".repeat(64)}")
    for caller in [anonymous(), forger, admin, holder_of(revoked)] {
      expect post(caller, "db", window(1, 2, "outage")).status() == 401
      expect caller.get("/components/db/notices").status() == 401
      expect withdraw(caller, "db", posted).status() == 401
    }

    expect pieces_of("db") == "[{window(3, 4, "degraded")}]"
    expect withdraw(holder_of(kept), "db", posted).status() == 204
    expect post(holder_of(kept), "db", window(1, 2, "outage")).status() == 201
  })
}

test "a key that's revoked while its request is still arriving posts nothing" {
  with_board(() => {
    admin = as_admin()
    (revoked, kept) = (ask_for_key(admin), ask_for_key(admin))
    (refused, accepted, _) = tasks.all(
      () => post(holder_of(revoked).with_slow_body(3s), "db", window(1, 2, "outage")),
      () => post(holder_of(kept).with_slow_body(3s), "db", window(3, 4, "degraded")),
      () => {
        wait(1s)
        expect admin.delete("/keys/{revoked.text_at("id")}").status() == 204
      },
    )

    // The server library checks the key twice. It either drops the request and says to try again,
    // or refuses the change with a 401 that says why.
    expect refused.status() == 503
      or (refused.status() == 401 and refused.text_at("error") == "key_ended")
    expect accepted.status() == 201
    expect post(holder_of(revoked), "db", window(1, 2, "outage")).status() == 401
    expect pieces_of("db") == list_of([window(3, 4, "degraded")])
  })
}

type Caller = anyone | script | admin

table caller_of(route: Str) -> Caller? {
  "GET /components"                           => :anyone
  "GET /components/:component/timeline"       => :anyone
  "GET /events"                               => :anyone
  "GET /readyz"                               => :anyone
  "GET /livez"                                => :anyone
  "POST /login"                               => :anyone
  "POST /components/:component/notices"       => :script
  "GET /components/:component/notices"        => :script
  "DELETE /components/:component/notices/:id" => :script
  "POST /components/:component/clear"         => :script
  "PUT /jobs/:name"                           => :script
  "GET /jobs"                                 => :script
  "GET /jobs/:name"                           => :script
  "DELETE /jobs/:name"                        => :script
  "POST /keys"                                => :admin
  "GET /keys"                                 => :admin
  "DELETE /keys/:id"                          => :admin
  "POST /logout"                              => :admin
  else                                        => none
}

fn Caller.client(self) -> TestClient {
  match self {
    :anyone => anonymous()
    :script => new_script()
    :admin => as_admin()
  }
}

// This asks the server for its routes, so a new one fails here until it's listed above.
test "each route is open to just the callers that README.md lists" {
  caller = each(Caller.all)
  with_board(() => {
    expect not served_routes().is_empty()
    for (method, pattern) in served_routes() {
      client = caller.client()
      route = "{method} {pattern}"
      path = fill_in_path(pattern, ["db"])[0]
      reply = if route == "GET /events" {
        client.stream(path).response
      } else {
        client.call(method, path, "")
      }

      meant_for = caller_of(route) else panic("{route} isn't listed")
      is_open = meant_for == :anyone or meant_for == caller
      expect (route, reply.status() != 401) == (route, is_open)
    }
  })
}

// Opens status pages, each from an address of its own, until the board has no room for another.
fn fill_with_pages() {
  for i in 0..50_000 {
    page = anonymous().with_header("x-forwarded-for", "203.0.{i / 250}.{i % 250 + 1}")
    status = page.stream("/events").response.status()
    if status == 503 { return }
    expect status == 200
  }

  panic("the board never ran out of room")
}

test "however many pages are open, the admin can log in and revoke a key" {
  set_time_limit(5m)
  with_board(() => {
    start(["STET_BEHIND_PROXY=http", "HOSTS=127.0.0.1"])
    leaked = ask_for_key(as_admin())
    fill_with_pages()

    expect try_login("ann").status() == 200
    expect as_admin().delete("/keys/{leaked.text_at("id")}").status() == 204
    expect post(holder_of(leaked), "db", window(1, 2, "outage")).status() == 401
  })
}

// A request to each route that the board serves but /events, from the caller that it's meant for.
fn request_for_each_route() -> List<(Text, Call)> {
  served_routes().filter_map(((method, pattern)) => {
    route = "{method} {pattern}"
    if route == "GET /events" { return none }
    caller = caller_of(route) else panic("{route} isn't listed")
    (route, caller.client().new_request(method, fill_in_path(pattern, ["db"])[0], ""))
  })
}

test "however many pages are open, every other route answers as it does with none" {
  set_time_limit(5m)
  with_board(() => {
    start(["STET_BEHIND_PROXY=http", "HOSTS=127.0.0.1"])
    usual = request_for_each_route().map(((route, request)) => (route, request.send().status()))
    requests = request_for_each_route()
    fill_with_pages()

    for i, (route, request) in requests { expect (route, request.send().status()) == usual[i] }
  })
}

test "only the admin manages keys" {
  with_board(() => {
    admin = as_admin()
    key = ask_for_key(admin)
    expect admin.get("/keys").text_at("keys.0.label") == "deploys"
    expect admin.post("/logout", "").status() == 204
    for caller in [anonymous(), holder_of(key), admin] {
      expect ask_for_key(caller).status() == 401
      expect caller.get("/keys").status() == 401
      expect caller.delete("/keys/{key.text_at("id")}").status() == 401
    }

    expect scenes.log_in("ann", "a wrong guess").status() == 401
  })
}

test "the team may have 1,000 keys, and revoking one makes room for another" {
  with_board(() => {
    admin = as_admin()
    keys = List.filled_by(1_000, _ => ask_for_key(admin))
    expect keys.all(key => key.status() == 201)
    expect ask_for_key(admin).status() == 409
    expect admin.get("/keys").int_at("keys.size") == 1_000
    for key in [keys[0], keys[999]] {
      expect post(holder_of(key), "db", window(1, 2, "outage")).status() == 201
    }

    expect admin.delete("/keys/{keys[0].text_at("id")}").status() == 204
    expect ask_for_key(admin).status() == 201
    expect ask_for_key(admin).status() == 409
  })
}

test "a key is shown once, and isn't saved or logged" {
  with_board(() => {
    (admin, since) = (as_admin(), checkpoint())
    key = ask_for_key(admin)
    _ = post(holder_of(key), "db", window(1, 2, "outage"))
    secret = key.text_at("key")
    expect not admin.get("/keys").contains(secret) and not since.was_logged(secret)
    expect count_writes_containing("deploys") > 0 and count_writes_containing(secret) == 0
  })
}

test "nobody but the admin can tell that a key was made, or what it's for" {
  two_worlds.run(with_board, worlds => {
    (admin, script) = (as_admin(), new_script())
    _ = post(script, "db", window(1, 2, "outage"))
    _ = worlds.secretly(
      owner: admin,
      outsiders: [anonymous(), script],
      () => admin.post("/keys", `{"label":"takeover"}`),
    )
  })
}

test "an old session needs the password to make a key" {
  with_board(() => {
    admin = as_admin()
    wait(9m)
    expect ask_for_key(admin).status() == 201
    wait(2m)
    expect ask_for_key(admin).status() == 403
    expect admin.post("/keys", `{"label":"deploys","password":"a wrong guess"}`).status() == 403
    expect admin.post("/keys", `{"label":"deploys","password":"ann's password"}`).status() == 201
  })
}

test "the admin may have 20 sessions, and one more ends the least recently used" {
  with_board(() => {
    sessions = List.filled_by(21, _ => as_admin())
    expect sessions[0].get("/keys").status() == 401
    for session in sessions[1..] { expect session.get("/keys").status() == 200 }
  })
}

test "after five wrong passwords in a row, a login gets 429 until it's time to try again" {
  with_board(() => {
    for _ in 0..5 { expect scenes.log_in("ann", "a wrong guess").status() == 401 }

    refused = try_login("ann")
    expect refused.status() == 429
    wait(1s * (refused.header("retry-after").to_int() else panic("it isn't a number")))
    expect try_login("ann").status() == 200
  })
}

test "a new admin shuts out the old one, and the keys go on working" {
  with_board(() => {
    (ann, script) = (as_admin(), new_script())
    kill()
    start(["ADMIN_NAME=bo", "ADMIN_PASSWORD=bo's password"])
    expect ann.get("/keys").status() == 401 and try_login("ann").status() == 403
    expect as_user("bo").with_login(try_login("bo")).get("/keys").int_at("keys.size") == 1
    expect post(script, "db", window(1, 2, "outage")).status() == 201
  })
}

test "a key and a past notice outlast a year" {
  with_board(() => {
    script = new_script()
    posted = post(script, "db", window(1, 2, "outage"))
    wait(24h * 400)
    expect pieces_of("db") == list_of([window(1, 2, "outage")])
    expect withdraw(script, "db", posted).status() == 204
  })
}

test "a new board doesn't start without an admin" {
  scenarios.run(main.main, autostart: false, () => {
    ran = run_command("")
    expect ran.exit_code == 2 and ran.stderr.contains("ADMIN_NAME")
  })
}
