// These tests break each rule in `State.rules` on purpose, so that it's noticed if one is weakened.

pub fn empty_state() -> State { State {} }

// Leaves just the fields that the release from before jobs keeps.
pub fn drop_later_fields(edit state: State) {
  state.jobs.clear()
  state.job_of.clear()
  state.all_changed_in = none
}

const removal_rule = "only a job or a clearing removes several notices"
const listing_rule = "a component is listed just while it has notices"
const outage = Notice { start: Moment.epoch(), end: Moment.epoch() + 1h, impact: :outage }

// Puts a job with one window for each of these components.
fn put(edit state: State, edit tx: Tx, name: Str, components: [ComponentName]) {
  windows = components.map(component => Window { component, notice: outage })
  _ = state.put_job(edit tx, name, "Upgrade", windows)
}

// What the board has before an edit, and what its clock reads.
table Board    | now: Moment {
  two_notices  | Moment.epoch()
  two_jobs     | Moment.epoch()
  past_notices | outage.end
}

fn add_outages(edit state: State, tx: Tx, component: Str, ids: [Str]) {
  for id in ids { state.notices.insert((component, id), outage) }
  state.mark_changed(component, tx.now)
}

fn Board.build(self, edit tx: Tx) -> State {
  var state = State {}
  match self {
    // These get revisions 1 and 2.
    :two_notices => for component in ["cache", "gateway"] {
      add_outages(edit state, tx, component, ["1"])
    }
    :two_jobs => {
      add_outages(edit state, tx, "cache", ["1"])
      for name in ["a", "b"] { put(edit state, edit tx, name, ["db", "db"]) }
    }
    :past_notices => {
      for component in ["cache", "db"] { add_outages(edit state, tx, component, ["1", "2", "3"]) }
      state.notices.insert(("db", "running"), Notice { ..outage, end: outage.end + 1ms })
      put(edit state, edit tx, "a", ["db"])
    }
  }

  state
}

// Returns the name or message of a rule that `user_id` breaks by this edit, or none if it's
// allowed.
fn broken_by(user_id: Str, on: Board = :two_notices, make_edit: fn(edit State, edit Tx)) -> Text? {
  var tx = saved_state.fake_tx(user_id, on.now)
  before = on.build(edit tx)
  var after = copy before
  make_edit(edit after, edit tx)
  saved_state.run_rules(before, after, edit tx)
  tx.broken_rule.map(name => "{name}")
}

test "only a key posts or withdraws notices" {
  user_id = each("key:1", "", "admin")
  rule: Text? = if user_id == "key:1" { none } else { "only a key changes notices" }
  expect broken_by(user_id, (state, tx) => { _ = state.post(edit tx, "db", outage) }) == rule
  expect broken_by(user_id, (state, tx) => { _ = state.withdraw(tx, "cache", "1") }) == rule
}

test "not even a key edits a notice" {
  edited = each(
    Notice { ..outage, impact: :degraded },
    Notice { ..outage, start: outage.start + 1m },
    Notice { ..outage, end: outage.end + 1m },
  )

  broken = broken_by("key:1", (state, tx) => {
    state.notices.put(("cache", "1"), edited)
    state.mark_changed("cache", tx.now)
  })

  expect broken == "a notice is never edited"
}

test "not even a key removes several notices at once" {
  is_replaced = each(false, true)
  broken = broken_by("key:1", (state, tx) => {
    if is_replaced {
      state.notices = store.Table()
      state.revisions = store.Table()
      state.last_revision = 3
    } else {
      for component in ["cache", "gateway"] { _ = state.withdraw(tx, component, "1") }
    }
  })

  expect broken == removal_rule
}

// What a change does besides withdrawing the past notices of "db".
type BesidesClearing =
  | nothing
  | withdraw_running_notice
  | withdraw_elsewhere
  | clear_elsewhere
  | withdraw_jobs_notice
  | post
  | replace_table

test "several notices may go at once only if they're past, one component's and no job's" {
  besides = each(BesidesClearing.all)
  broken = broken_by("key:1", on: :past_notices, (state, tx) => {
    for id in ["1", "2", "3"] { _ = state.withdraw(tx, "db", id) }
    match besides {
      :nothing => {}
      :withdraw_running_notice => _ = state.withdraw(tx, "db", "running")
      :withdraw_elsewhere => _ = state.withdraw(tx, "cache", "1")
      :clear_elsewhere => _ = state.clear(tx, "cache", tx.now)
      :withdraw_jobs_notice => state.withdraw_windows(tx, state.jobs.get("a")?.windows else [])
      :post => _ = state.post(edit tx, "db", outage)
      :replace_table => state.notices = store.Table()
    }
  })

  expect broken == if besides == :nothing { none } else { some(removal_rule) }
}

test "a changed component gets a new revision" {
  // The component's own revision and the last one, of which at least one is wrong.
  (revision, last_revision) = each((1, 2), (1, 3), (2, 3), (3, 2), (4, 3))
  broken = broken_by("key:1", (state, _) => {
    state.notices.insert(("cache", "2"), outage)
    state.revisions.put("cache", revision)
    state.last_revision = last_revision
  })

  expect broken == "a changed component gets a new revision"
}

test "a component's first notice needs a revision" {
  last_revision = each(2, 3)
  broken = broken_by("key:1", (state, _) => {
    state.notices.insert(("db", "1"), outage)
    state.last_revision = last_revision
  })

  // If the last revision rises, pages are told, but the component is missing from the list.
  expect broken
    == if last_revision == 3 { listing_rule } else { "a changed component gets a new revision" }
}

test "a revision doesn't go back or run ahead, even if its notices stay as they are" {
  (revision, last_revision) = each((1, 2), (1, 3), (3, 2), (4, 3))
  broken = broken_by("key:1", (state, _) => {
    state.revisions.put("gateway", revision)
    state.last_revision = last_revision
  })

  expect broken == "a revision is never used again"
}

test "the revision that every component is given is new too" {
  (revision, last_revision) = each((2, 2), (2, 3), (4, 3))
  broken = broken_by("", (state, _) => {
    state.all_changed_in = revision
    state.last_revision = last_revision
  })

  expect broken == "a revision is never used again"
}

test "the last revision doesn't go back" {
  expect broken_by("key:1", (state, _) => state.last_revision = 1)
    == "a changed component gets a new revision"
}

test "a component that has notices stays listed" {
  broken = broken_by("key:1", (state, tx) => {
    _ = state.post(edit tx, "db", outage)
    state.revisions.remove("gateway")
  })

  expect broken == listing_rule
}

test "a component whose notices change stays listed while it has some" {
  broken = broken_by("key:1", (state, tx) => {
    _ = state.post(edit tx, "cache", outage)
    state.revisions.remove("cache")
  })

  expect broken == listing_rule
}

test "a component isn't listed once its last notice is withdrawn" {
  // Its revision is either left as it was, or renewed.
  is_renewed = each(false, true)
  broken = broken_by("key:1", (state, _) => {
    state.notices.remove(("cache", "1"))
    state.last_revision = 3
    if is_renewed { state.revisions.put("cache", 3) }
  })

  expect broken == if is_renewed { listing_rule } else { "a changed component gets a new revision" }
}

test "a component that never had a notice isn't listed" {
  broken = broken_by("key:1", (state, _) => {
    state.revisions.put("db", 3)
    state.last_revision = 3
  })

  expect broken == listing_rule
}

test "each component has at most 10,000 notices" {
  at_limit = broken_by("key:1", (state, tx) => {
    for _ in 0..10_000 { _ = state.post(edit tx, "db", outage) }
    _ = state.post(edit tx, "db-2", outage)
  })

  over_limit =
    broken_by("key:1", (state, tx) => for _ in 0..10_001 { _ = state.post(edit tx, "db", outage) })

  expect at_limit is none
  expect over_limit == "This component has too many notices. Withdraw some old ones."
}

test "only a key changes a job, even if its notices stay as they are" {
  user_id = each("key:1", "", "admin")
  broken = broken_by(user_id, on: :two_jobs, (state, _) => {
    _ = state.jobs.update("a", job => job.windows.reverse())
  })

  expect broken == if user_id == "key:1" { none } else { some("only a key changes jobs") }
}

// What a change does besides replacing the job "a".
type BesidesJob = nothing | withdraw | post | replace_other_job | add_other_job

test "a job may withdraw several notices of its own, but touch no others" {
  besides = each(BesidesJob.all)
  broken = broken_by("key:1", on: :two_jobs, (state, tx) => {
    put(edit state, edit tx, "a", ["gateway"])
    match besides {
      :nothing => {}
      :withdraw => _ = state.withdraw(tx, "cache", "1")
      :post => _ = state.post(edit tx, "cache", outage)
      :replace_other_job => put(edit state, edit tx, "b", ["db"])
      :add_other_job => put(edit state, edit tx, "c", ["db"])
    }
  })

  expect broken
    == if besides == :nothing { none } else { some("a job changes no notices but its own") }
}

test "a job's components get new revisions with its title" {
  marked = each("db", "cache")
  broken = broken_by("key:1", on: :two_jobs, (state, tx) => {
    _ = state.jobs.update("a", job => job.title = "Swap")
    state.mark_changed(marked, tx.now)
  })

  expect broken == if marked == "db" { none } else { some("a new title gives new revisions") }
}
