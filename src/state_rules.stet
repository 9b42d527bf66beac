// The rules that every change to the stored data follows: first the list, and then how each is
// tested. A test compares the data `before` and `after` the change, and reads only what it touched.
part of state

pub State is saved_state.Stored {
  keeps_members = true

  // This runs after every change, whichever route made it. If a rule is broken, nothing is saved.
  // A rule that has a `proved require` is also proved.
  fn rules(before: State, after: State, edit tx: Tx) {
    // A new table won't compile until it's listed here.
    State {
      notices,
      jobs,
      job_of: _,
      revisions: _,
      last_revision: _,
      all_changed_in: _,
      idempotency_ledger: _,
      admin_hash: _,
    } = after

    proof notices_are_counted(after)

    by_api_key = tx.user_id.starts_with("key:")
    tx.guard_rule("only a key changes notices", by_api_key or is_unchanged(before.notices, notices))
    tx.guard_rule("only a key changes jobs", by_api_key or is_unchanged(before.jobs, jobs))

    kept_unedited = tx.keeps_rule("a notice is never edited", edits_no_notice(before, after))
    proved require kept_unedited

    kept_removals = tx.keeps_rule(
      "only a job or a clearing removes several notices",
      removes_one_at_most(before, after)
        or not is_unchanged(before.jobs, jobs)
        or is_clearing(before, after, tx.now),
    )

    proved require kept_removals

    spares_others = jobs_spare_other_notices(before, after)
    tx.guard_rule("a job changes no notices but its own", spares_others)

    kept_renewed =
      tx.keeps_rule("a changed component gets a new revision", renews_changed(before, after))
    proved require kept_renewed

    kept_retitled = tx.keeps_rule("a new title gives new revisions", renews_retitled(before, after))
    proved require kept_retitled

    kept_new =
      tx.keeps_rule("a revision is never used again", gives_only_new_revisions(before, after))
    proved require kept_new

    kept_listed =
      tx.keeps_rule("a component is listed just while it has notices", keeps_list(before, after))
    proved require kept_listed

    tx.guard_rule(
      "a component's notices are limited",
      keeps_within_limit(before, after),
      message: "This component has too many notices. Withdraw some old ones.",
    )

    // These are proved, and never run. Only tests skip proofs, to break a rule on purpose.
    if not tx.skips_proof {
      proved require if before.all_changed_in is not none { after.all_changed_in is not none }
      proved require if before.is_valid() { after.is_valid() }
      proved require if before.has_whole_jobs() { after.has_whole_jobs() }
      proved require if before.has_whole_jobs() { spares_others }
    }
  }
}

inline fn is_unchanged<K: store.SavedKey, V: Copy + Owned + Equal>(
  before: store.Table<K, V>,
  after: store.Table<K, V>,
) -> Bool {
  after.all_changes(before, (_, _, _) => false)  // Any changed row fails this.
}

fn edits_no_notice(before: State, after: State) -> Bool {
  after.notices.all_changes(before.notices, (_, was, saved) => was is none or saved is none)
}

// The claims in main.stet cover calls of `remove`. This also covers replacing the whole table.
fn removes_one_at_most(before: State, after: State) -> Bool {
  after.notices.size() >= before.notices.size() - 1
}

// Whether each notice that has changed is gone, and was past and no job's. They also have to be of
// one component, which is the only one whose revision has changed.
fn is_clearing(before: State, after: State, now: Moment) -> Bool {
  are_past = after.notices.all_changes(before.notices, (key, was, saved) => {
    notice = was else return false
    saved is none and notice.end.ms() <= now.ms() and not before.job_of.has(key)
  })

  are_past and after.revisions.all_changes(before.revisions, (component, _, _) => {
    after.notices.all_changes(before.notices, (key, _, _) => key.0 == component)
  })
}

// If a job has changed, every notice that was posted or withdrawn is that job's.
fn jobs_spare_other_notices(before: State, after: State) -> Bool {
  after.jobs.all_changes(before.jobs, (name, _, _) => {
    after.notices.all_changes(before.notices, (key, was, _) => {
      (if was is none { after.job_of.get(key) } else { before.job_of.get(key) }) == some(name)
    })
  })
}

// A revision is new if this change gave it out, so that no page can have seen it yet.
fn is_new_or_none(before: State, after: State, revision: Int?) -> Bool {
  if revision is some(given) { before.last_revision < given <= after.last_revision } else { true }
}

// Whether no open page will go on showing what it had of this component. Pages are told when the
// last revision rises. They then read it again if its revision is new, and drop it if it has none.
fn is_renewed(before: State, after: State, component: Str) -> Bool {
  before.last_revision < after.last_revision
    and is_new_or_none(before, after, after.revisions.get(component))
}

fn renews_changed(before: State, after: State) -> Bool {
  before.last_revision <= after.last_revision
    and after.notices.all_changes(before.notices, (key, _, _) => is_renewed(before, after, key.0))
}

fn renews_retitled(before: State, after: State) -> Bool {
  after.jobs.all_changes(before.jobs, (_, was, saved) => {
    job = saved else return true
    was?.title == some(job.title) or job.windows.all(it => is_renewed(before, after, it.component))
  })
}

// A revision may change while its notices don't. If it went back, a page could take it for one that
// it has already read.
fn gives_only_new_revisions(before: State, after: State) -> Bool {
  after.revisions.all_changes(
    before.revisions,
    (_, _, saved) => is_new_or_none(before, after, saved),
  )
    and (after.all_changed_in == before.all_changed_in
      or is_new_or_none(before, after, after.all_changed_in))
}

fn State.lists_rightly(self, component: Str) -> Bool {
  @revisions.has(component) == (@notices.count_under(component) > 0)
}

// A change to either table can break the list, so this looks at the changed rows of both.
// Counting a component's notices is too slow to do for each of a clearing's, so the second test
// skips the components that the first has covered.
fn keeps_list(before: State, after: State) -> Bool {
  after.revisions.all_changes(before.revisions, (component, _, _) => after.lists_rightly(component))
    and after.notices.all_changes(before.notices, ((component, _), _, _) => {
      is_covered = after.revisions.get(component) != before.revisions.get(component)
      is_covered or after.lists_rightly(component)
    })
}

fn keeps_within_limit(before: State, after: State) -> Bool {
  after.notices.all_changes(before.notices, ((component, _), _, saved) => {
    saved is none or not after.is_over_limit(component)
  })
}

// The components that are listed are those that have notices, and the next revision is new to all
// of them. Unlike a rule, this is also about the components that a change doesn't touch.
spec fn State.is_valid(self) -> Bool {
  (@all_changed_in else @last_revision) <= @last_revision and every component: Text {
    @revisions.has(component) == @has_notices(component)
      and if @revisions.row(component) is some(revision) { revision <= @last_revision }
  }
}

// Each job's notices are exactly its windows, and no notice belongs to a job that isn't there.
spec fn State.has_whole_jobs(self) -> Bool {
  every name: Text { @owns_just(name, @windows_of(name)) }
}

pub proof fn new_state_is_valid() { claim State {}.is_valid() and State {}.has_whole_jobs() }
