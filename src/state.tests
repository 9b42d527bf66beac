// These tests break each rule in `State.rules` on purpose, so that it's noticed if one is weakened.

const outage = Notice { start: Moment.epoch(), end: Moment.epoch() + 1h, impact: :outage }

// Returns whether the rules let `user_id` make this edit of an empty board.
fn is_allowed(user_id: Str, make_edit: fn(edit State, edit Tx)) -> Bool {
  before = State {}
  var after = copy before, tx = saved_state.fake_tx(user_id, Moment.epoch())
  make_edit(edit after, edit tx)
  saved_state.run_rules(before, after, edit tx)
  tx.broken_rule is none
}

test "only a key changes notices" {
  expect is_allowed("key:1", (state, tx) => { _ = state.post(edit tx, "db", outage) })
  for user_id in ["", "admin"] {
    expect not is_allowed(user_id, (state, tx) => { _ = state.post(edit tx, "db", outage) })
  }
}

test "a changed component gets a new revision" {
  expect not is_allowed("key:1", (state, _) => state.notices.insert(("db", "1"), outage))
  expect not is_allowed("key:1", (state, _) => {
    state.notices.insert(("db", "1"), outage)
    state.revisions.put("db", 0)
    state.last_revision = 1
  })

  expect not is_allowed("key:1", (state, _) => {
    state.notices.insert(("db", "1"), outage)
    state.last_revision = 1
  })
}

test "each component has at most 10,000 notices" {
  expect is_allowed("key:1", (state, tx) => {
    for _ in 0..10_000 { _ = state.post(edit tx, "db", outage) }
    _ = state.post(edit tx, "db-2", outage)
  })

  expect not is_allowed(
    "key:1",
    (state, tx) => for _ in 0..10_001 { _ = state.post(edit tx, "db", outage) },
  )
}
