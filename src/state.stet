// The stored data, and the changes that can be made to it. state_rules.stet has the rules that they
// follow. Rows are kept in memory, and each change is synced to a log on disk before its response
// is sent.
part state_rules, state_terms

import server/saved_state { Tx }
import server/store
import ./job { Job, PostedWindow, Window, are_as_asked, are_distinct }
import ./idempotency_ledger { IdempotencyLedger }
import ./notice { ComponentName, Notice }

// For each component. This limits the work that one request for a timeline can cause.
pub const max_notices = 10_000

pub type State {
  pub readonly notices: store.Table<(Text, Text), Notice> = store.Table(),  // by component and id

  pub readonly jobs: store.Table<Text, Job> = store.Table(),  // by name

  // The name of the job that a notice belongs to, under the notice's key. One that was posted alone
  // has no row here.
  pub readonly job_of: store.Table<(Text, Text), Text> = store.Table(),

  // The revision in which each component last changed, for those that have notices. Pages are told
  // its `shown_revision`.
  pub readonly revisions: store.Table<Text, Int> = store.Table(),
  pub readonly last_revision: Int = 0,  // Open pages watch this.

  // The revision in which every component counts as changed. An earlier release only starts once it
  // has dropped this field, so it's none just if one of those ran last, or the board is new.
  pub readonly all_changed_in: Int? = none,

  // The Idempotency-Keys of the changes that added no notice.
  pub idempotency_ledger: IdempotencyLedger = IdempotencyLedger(),

  // server/members checks a password only during a request, so startup compares ADMIN_PASSWORD with
  // this second hash. Whatever sets the admin's password has to set this in the same change. It's
  // none in data from before it was kept.
  admin_hash: Text? = none,
}

// The ledger keeps the name that earlier releases stored it under.
pub State is store.Tables { idempotency_ledger as "key_ledger" }

pub const database = saved_state.Database<State>.new()

// package.stet limits who may call these two.
pub fn State.admin_password_hash(self) -> Text? { @admin_hash }
pub fn State.set_admin_password_hash(edit self, hash: Str) { @admin_hash = hash }

pub fn State.notices_of(self, component: Str) -> List<Notice> {
  // None of the component's notices is left out, and nothing else is let in.
  claim every id: Text {
    if @notices.row((component, id)) is some(notice) { result.has(notice) }
  }

  claim every notice in result {
    any key: (Text, Text) { key.0 == component and @notices.row(key) == some(notice) }
  }

  @notices.all().under(component).values()
}

pub fn State.is_over_limit(self, component: Str) -> Bool {
  @notices.count_under(component) > max_notices
}

pub fn State.shown_revision(self, stored: Int) -> Int { max(stored, @all_changed_in else stored) }

// Gives every component a new revision. It writes no row, so it works on the fullest board.
pub fn State.mark_all_changed(edit self, now: Moment) {
  claim every stored: Int { @shown_revision(stored) > old @last_revision }

  @advance_revision(now)
  @all_changed_in = @last_revision
}

// Saves a notice, and returns its id.
pub fn State.post(edit self, edit tx: Tx, component: ComponentName, notice: Notice) -> Text {
  claim @notices.row((component, result)) == some(notice)
  claim (old @notices).row((component, result)) is none
  claim @notices.differs_only_at(old @notices, (component, result))
  claim @follows(old self)

  id = tx.new_id()
  @notices.insert((component, id), notice)
  @mark_changed(component, tx.now)
  id
}

// Removes a notice. Returns false if the component has none with this id.
pub fn State.withdraw(edit self, tx: Tx, component: ComponentName, id: Str) -> Bool {
  claim @notices.differs_only_at(old @notices, (component, id))
    and not @notices.has((component, id))
  claim result == (old @notices).has((component, id))
  claim @follows(old self)

  if not @notices.has((component, id)) { return false }
  @notices.remove((component, id))
  @mark_changed(component, tx.now)
  true
}

// Withdraws the component's notices that have ended by `cutoff`, and returns how many. It leaves
// those of jobs, since a job's notices have to be exactly its windows.
pub fn State.clear(edit self, tx: Tx, component: ComponentName, cutoff: Moment) -> Int {
  claim @is_cleared(old self, component, cutoff)
  claim result == (old @notices).size() - @notices.size()
  claim identical(@jobs, old @jobs) and identical(@job_of, old @job_of)

  // Open pages hear of it just if anything was withdrawn, and only of this component.
  claim @follows(old self)
  claim if result == 0 { identical(self, old self) } else { @has_marked(old self, component) }
  claim every other: Text { other == component or @has_left_alone(old self, other) }

  var withdrawn = 0
  stored = copy @notices  // This shares the rows, where a list of them would take megabytes.
  for row in stored.all().under(component) {
    invariant withdrawn == stored.size() - @notices.size() and withdrawn >= 0
    invariant if withdrawn == 0 { identical(@notices, stored) }
    invariant @notices.has_same_origin(stored) and every key: (Text, Text) {
      if (old self).is_clearable(key, component, cutoff) and not _rest.rows_left().has(key) {
        not @notices.has(key)
      } else {
        @notices.row(key) == stored.row(key)
      }
    }

    key = row.key()
    if row.value().end <= cutoff and not @job_of.has(key) {
      @notices.remove(key)
      withdrawn += 1
    }
  }

  if withdrawn > 0 { @mark_changed(component, tx.now) }
  withdrawn
}

// Announces a job, in place of any that has this name, and returns it as it's saved.
pub fn State.put_job(edit self, edit tx: Tx, name: Str, title: Str, windows: [Window]) -> Job {
  claim result.title == title and are_as_asked(result.windows, windows)
  claim @jobs.row(name) == some(result) and @jobs.differs_only_at(old @jobs, name)

  // Its notices are exactly its windows, and no other notice is touched.
  claim if (old self).owns_just(name, (old self).windows_of(name)) {
    @owns_just(name, result.windows) and @spares_all_but(old self, name)
  }

  claim @notices.size() - (old @notices).size()
    == result.windows.size - (old self).windows_of(name).size

  // Open pages hear of each changed notice, and of a new title.
  claim @follows(old self)
  claim if (old @jobs).row(name)?.title != some(title) {
    every window in result.windows { @has_marked(old self, window.component) }
  }

  earlier = @jobs.get(name)
  (posted, unmatched) = @match_windows(edit tx, name, earlier?.windows else [], windows)
  @withdraw_windows(tx, unmatched)

  // The title is in the reasons of every component, even one whose notices were all kept.
  if earlier?.title != some(title) { @mark_windows(posted, tx.now) }

  saved = Job { title, windows: posted }
  @jobs.put(name, saved)
  saved
}

// Removes a job and its notices. Returns false if there's none with this name.
pub fn State.cancel_job(edit self, tx: Tx, name: Str) -> Bool {
  claim @follows(old self)
  claim not @jobs.has(name) and @jobs.differs_only_at(old @jobs, name)
  claim result == (old @jobs).has(name)
  claim result or identical(self, old self)
  claim if (old self).owns_just(name, (old self).windows_of(name)) {
    @owns_just(name, []) and @spares_all_but(old self, name)
  }

  job = @jobs.get(name) else return false
  @withdraw_windows(tx, job.windows)
  @jobs.remove(name)
  true
}

// Gives each window one of the `earlier` notices, or else posts one. Returns the windows with their
// ids, and what's left of `earlier`.
fn State.match_windows(
  edit self,
  edit tx: Tx,
  name: Str,
  earlier: [PostedWindow],
  windows: [Window],
) -> (List<PostedWindow>, List<PostedWindow>) {
  claim @follows(old self) and identical(@jobs, old @jobs)
  claim @notices.size() - (old @notices).size() == result.0.size + result.1.size - earlier.size
  claim are_as_asked(result.0, windows)
  claim @has_only_added_to(old self, name)
  claim if (old self).owns_just(name, earlier) { @owns_both(name, result.0, result.1) }

  var posted = List<PostedWindow>(), unmatched = copy earlier
  for window in windows {
    // Each of the job's notices is in just one of the two lists, so none is lost or used twice.
    invariant if (old self).owns_just(name, earlier) { @owns_both(name, posted, unmatched) }

    // Identical windows stay in the order that they were posted, so this finds the earliest.
    if unmatched.find_where(it => it.is_for(window)) is some(at) {
      posted.push(unmatched.remove(at))
    } else {
      id = @post(edit tx, window.component, window.notice)
      @job_of.insert((window.component, id), name)
      posted.push(PostedWindow { id, component: window.component, notice: window.notice })
    }
  }

  (posted, unmatched)
}

fn State.withdraw_windows(edit self, tx: Tx, windows: [PostedWindow]) {
  claim @follows(old self) and identical(@jobs, old @jobs)
  claim @notices.size() == (old @notices).size() - windows.size
  claim @has_dropped_just(old self, windows)

  for done, window in windows {
    invariant @notices.size() == (old @notices).size() - done

    if not @withdraw(tx, window.component, window.id) { panic("a job's window has a notice") }
    @job_of.remove(window.key())
  }
}

fn State.mark_windows(edit self, windows: [PostedWindow], now: Moment) {
  claim @follows(old self)
  claim every window in windows { @has_marked(old self, window.component) }

  for done, window in windows {
    invariant @follows(old self)
    invariant every i in 0..done { @has_marked(old self, windows[i].component) }

    @mark_changed(window.component, now)
  }
}

// Revisions keep up with the clock, since a plain count would give out the same ones again after a
// backup is restored. In microseconds, they fit JavaScript's numbers until the year 2255.
fn State.advance_revision(edit self, now: Moment) {
  @last_revision = max(@last_revision + 1, now.micros())
}

fn State.mark_changed(edit self, component: Str, now: Moment) {
  @advance_revision(now)
  if @notices.count_under(component) == 0 {
    @revisions.remove(component)
  } else {
    @revisions.put(component, @last_revision)
  }
}
