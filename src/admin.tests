// Scenes of who may do what.
import server/scenarios {
  anonymous, as_user, checkpoint, count_writes_containing, kill, run_command, start, wait,
}
import ./main
import ./scenes {
  as_admin, ask_for_key, holder_of, try_login, new_script, pieces_of, post, window, with_board,
  withdraw,
}

with scenarios

test "posting, listing and withdrawing take a key that hasn't been revoked" {
  with_board(() => {
    admin = as_admin()
    (revoked, kept) = (ask_for_key(admin), ask_for_key(admin))
    posted = post(holder_of(revoked), "db", window(3, 4, "degraded"))
    expect admin.delete("/keys/{revoked.text_at("id")}").status() == 204
    kill()
    start([])

    forger = as_user("forger").with_header("authorization", "Bearer key_{"0".repeat(64)}")
    for caller in [anonymous(), forger, admin, holder_of(revoked)] {
      expect post(caller, "db", window(1, 2, "outage")).status() == 401
      expect caller.get("/components/db/notices").status() == 401
      expect withdraw(caller, "db", posted).status() == 401
    }

    expect pieces_of("db") == "[{window(3, 4, "degraded")}]"
    expect withdraw(holder_of(kept), "db", posted).status() == 204
    expect post(holder_of(kept), "db", window(1, 2, "outage")).status() == 201
  })
}

test "only the admin manages keys" {
  with_board(() => {
    admin = as_admin()
    key = ask_for_key(admin)
    expect admin.get("/keys").text_at("keys.0.label") == "deploys"
    expect admin.post("/logout", "").status() == 204
    for caller in [anonymous(), holder_of(key), admin] {
      expect ask_for_key(caller).status() == 401
      expect caller.get("/keys").status() == 401
      expect caller.delete("/keys/{key.text_at("id")}").status() == 401
    }

    expect anonymous().post("/login", `{"name":"ann","password":"a wrong guess"}`).status() == 401
  })
}

test "the team may have 1,000 keys, and revoking one makes room for another" {
  with_board(() => {
    admin = as_admin()
    keys = List.filled_by(1_000, _ => ask_for_key(admin))
    expect keys.all(key => key.status() == 201)
    expect ask_for_key(admin).status() == 409
    expect admin.get("/keys").int_at("keys.size") == 1_000
    for key in [keys[0], keys[999]] {
      expect post(holder_of(key), "db", window(1, 2, "outage")).status() == 201
    }

    expect admin.delete("/keys/{keys[0].text_at("id")}").status() == 204
    expect ask_for_key(admin).status() == 201
    expect ask_for_key(admin).status() == 409
  })
}

test "a key is shown once, and isn't saved or logged" {
  with_board(() => {
    (admin, since) = (as_admin(), checkpoint())
    key = ask_for_key(admin)
    _ = post(holder_of(key), "db", window(1, 2, "outage"))
    secret = key.text_at("key")
    expect not admin.get("/keys").contains(secret) and not since.was_logged(secret)
    expect count_writes_containing("deploys") > 0 and count_writes_containing(secret) == 0
  })
}

test "an old session needs the password to make a key" {
  with_board(() => {
    admin = as_admin()
    wait(11m)
    expect ask_for_key(admin).status() == 403
    expect admin.post("/keys", `{"label":"deploys","password":"ann's password"}`).status() == 201
  })
}

test "a new admin shuts out the old one, and the keys go on working" {
  with_board(() => {
    (ann, script) = (as_admin(), new_script())
    kill()
    start(["ADMIN_NAME=bo", "ADMIN_PASSWORD=bo's password"])
    expect ann.get("/keys").status() == 401 and try_login("ann").status() == 403
    expect as_user("bo").with_login(try_login("bo")).get("/keys").int_at("keys.size") == 1
    expect post(script, "db", window(1, 2, "outage")).status() == 201
  })
}

test "a new board doesn't start without an admin" {
  scenarios.run(main.main, autostart: false, () => {
    ran = run_command("")
    expect ran.exit_code == 2 and ran.stderr.contains("ADMIN_NAME")
  })
}
