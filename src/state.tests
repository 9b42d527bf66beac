// These tests break each rule in `State.rules` on purpose, so that it's noticed if one is weakened.

pub fn empty_state() -> State { State {} }

// Leaves just the fields that the release from before jobs keeps.
pub fn drop_later_fields(edit state: State) {
  state.jobs.clear()
  state.job_of.clear()
  state.all_changed_in = none
}

const listing_rule = "a component is listed just while it has notices"
const outage = Notice { start: Moment.epoch(), end: Moment.epoch() + 1h, impact: :outage }

// Returns the name or message of a rule that `user_id` breaks by this edit, or none if it's
// allowed. The board starts with one notice each for "cache" and "gateway", in revisions 1 and 2.
// Both have the id "1".
fn broken_by(user_id: Str, make_edit: fn(edit State, edit Tx)) -> Text? {
  var before = State {}
  for component in ["cache", "gateway"] {
    before.notices.insert((component, "1"), outage)
    before.mark_changed(component, Moment.epoch())
  }

  var after = copy before, tx = saved_state.fake_tx(user_id, Moment.epoch())
  make_edit(edit after, edit tx)
  saved_state.run_rules(before, after, edit tx)
  tx.broken_rule.map(name => "{name}")
}

test "only a key posts or withdraws notices" {
  user_id = each("key:1", "", "admin")
  rule: Text? = if user_id == "key:1" { none } else { "only a key changes notices" }
  expect broken_by(user_id, (state, tx) => { _ = state.post(edit tx, "db", outage) }) == rule
  expect broken_by(user_id, (state, tx) => { _ = state.withdraw(tx, "cache", "1") }) == rule
}

test "not even a key edits a notice" {
  edited = each(
    Notice { ..outage, impact: :degraded },
    Notice { ..outage, start: outage.start + 1m },
    Notice { ..outage, end: outage.end + 1m },
  )

  broken = broken_by("key:1", (state, tx) => {
    state.notices.put(("cache", "1"), edited)
    state.mark_changed("cache", tx.now)
  })

  expect broken == "a notice is never edited"
}

test "not even a key removes several notices at once" {
  is_replaced = each(false, true)
  broken = broken_by("key:1", (state, tx) => {
    if is_replaced {
      state.notices = store.Table()
      state.revisions = store.Table()
      state.last_revision = 3
    } else {
      for component in ["cache", "gateway"] { _ = state.withdraw(tx, component, "1") }
    }
  })

  expect broken == "only a job or a clearing removes several notices"
}

test "several notices may go at once only if they're past, one component's and no job's" {
  var before = State {}, tx = saved_state.fake_tx("key:1", outage.end)
  for component in ["cache", "db"] {
    for id in ["1", "2", "3"] { before.notices.insert((component, id), outage) }
    before.mark_changed(component, tx.now)
  }

  before.notices.insert(("db", "running"), Notice { ..outage, end: outage.end + 1ms })
  put(edit before, edit tx, "a", ["db"])

  var after = copy before
  for id in ["1", "2", "3"] { _ = after.withdraw(tx, "db", id) }
  other = each(0..7)
  match other {
    1 => _ = after.withdraw(tx, "db", "running")
    2 => _ = after.withdraw(tx, "cache", "1")
    3 => _ = after.clear(tx, "cache", tx.now)
    4 => after.withdraw_windows(tx, before.jobs.get("a")?.windows else [])
    5 => _ = after.post(edit tx, "db", outage)
    6 => after.notices = store.Table()
    else => {}
  }

  saved_state.run_rules(before, after, edit tx)
  expect tx.broken_rule.map(name => "{name}")
    == if other == 0 { none } else { some("only a job or a clearing removes several notices") }
}

test "a changed component gets a new revision" {
  // The component's own revision and the last one, of which at least one is wrong.
  (revision, last_revision) = each((1, 2), (1, 3), (2, 3), (3, 2), (4, 3))
  broken = broken_by("key:1", (state, _) => {
    state.notices.insert(("cache", "2"), outage)
    state.revisions.put("cache", revision)
    state.last_revision = last_revision
  })

  expect broken == "a changed component gets a new revision"
}

test "a component's first notice needs a revision" {
  last_revision = each(2, 3)
  broken = broken_by("key:1", (state, _) => {
    state.notices.insert(("db", "1"), outage)
    state.last_revision = last_revision
  })

  // If the last revision rises, pages are told, but the component is missing from the list.
  expect broken
    == if last_revision == 3 { listing_rule } else { "a changed component gets a new revision" }
}

test "a revision doesn't go back or run ahead, even if its notices stay as they are" {
  (revision, last_revision) = each((1, 2), (1, 3), (3, 2), (4, 3))
  broken = broken_by("key:1", (state, _) => {
    state.revisions.put("gateway", revision)
    state.last_revision = last_revision
  })

  expect broken == "a revision is never used again"
}

test "the revision that every component is given is new too" {
  (revision, last_revision) = each((2, 2), (2, 3), (4, 3))
  broken = broken_by("", (state, _) => {
    state.all_changed_in = revision
    state.last_revision = last_revision
  })

  expect broken == "a revision is never used again"
}

test "the last revision doesn't go back" {
  expect broken_by("key:1", (state, _) => state.last_revision = 1)
    == "a changed component gets a new revision"
}

test "a component that has notices stays listed" {
  broken = broken_by("key:1", (state, tx) => {
    _ = state.post(edit tx, "db", outage)
    state.revisions.remove("gateway")
  })

  expect broken == listing_rule
}

test "a component whose notices change stays listed while it has some" {
  broken = broken_by("key:1", (state, tx) => {
    _ = state.post(edit tx, "cache", outage)
    state.revisions.remove("cache")
  })

  expect broken == listing_rule
}

test "a component isn't listed once its last notice is withdrawn" {
  // Its revision is either left as it was, or renewed.
  is_renewed = each(false, true)
  broken = broken_by("key:1", (state, _) => {
    state.notices.remove(("cache", "1"))
    state.last_revision = 3
    if is_renewed { state.revisions.put("cache", 3) }
  })

  expect broken == if is_renewed { listing_rule } else { "a changed component gets a new revision" }
}

test "a component that never had a notice isn't listed" {
  broken = broken_by("key:1", (state, _) => {
    state.revisions.put("db", 3)
    state.last_revision = 3
  })

  expect broken == listing_rule
}

test "each component has at most 10,000 notices" {
  at_limit = broken_by("key:1", (state, tx) => {
    for _ in 0..10_000 { _ = state.post(edit tx, "db", outage) }
    _ = state.post(edit tx, "db-2", outage)
  })

  over_limit =
    broken_by("key:1", (state, tx) => for _ in 0..10_001 { _ = state.post(edit tx, "db", outage) })

  expect at_limit is none
  expect over_limit == "This component has too many notices. Withdraw some old ones."
}

// Puts a job with one window for each of these components.
fn put(edit state: State, edit tx: Tx, name: Str, components: [ComponentName]) {
  windows = components.map(component => Window { component, notice: outage })
  _ = state.put_job(edit tx, name, "Upgrade", windows)
}

// Like `broken_by`, on a board that also has the jobs "a" and "b", each with two windows for "db".
fn broken_with_jobs(user_id: Str, make_edit: fn(edit State, edit Tx)) -> Text? {
  var before = State {}, tx = saved_state.fake_tx(user_id, Moment.epoch())
  before.notices.insert(("cache", "1"), outage)
  before.mark_changed("cache", tx.now)
  for name in ["a", "b"] { put(edit before, edit tx, name, ["db", "db"]) }

  var after = copy before
  make_edit(edit after, edit tx)
  saved_state.run_rules(before, after, edit tx)
  tx.broken_rule.map(name => "{name}")
}

test "only a key changes a job, even if its notices stay as they are" {
  user_id = each("key:1", "", "admin")
  broken = broken_with_jobs(user_id, (state, _) => {
    _ = state.jobs.update("a", job => job.windows.reverse())
  })

  expect broken == if user_id == "key:1" { none } else { some("only a key changes jobs") }
}

test "a job may withdraw several notices of its own, but touch no others" {
  other = each(0..5)
  broken = broken_with_jobs("key:1", (state, tx) => {
    put(edit state, edit tx, "a", ["gateway"])
    match other {
      1 => _ = state.withdraw(tx, "cache", "1")
      2 => _ = state.post(edit tx, "cache", outage)
      3 => put(edit state, edit tx, "b", ["db"])
      4 => put(edit state, edit tx, "c", ["db"])
      else => {}
    }
  })

  expect broken == if other == 0 { none } else { some("a job changes no notices but its own") }
}

test "a job's components get new revisions with its title" {
  marked = each("db", "cache")
  broken = broken_with_jobs("key:1", (state, tx) => {
    _ = state.jobs.update("a", job => job.title = "Swap")
    state.mark_changed(marked, tx.now)
  })

  expect broken == if marked == "db" { none } else { some("a new title gives new revisions") }
}
