// The terms that the State's claims and rules use, and a lemma about them. None of this runs.
part of state

spec fn State.windows_of(self, name: Str) -> [PostedWindow] { @jobs.row(name)?.windows else [] }

// Whether one of the windows has its notice in the row with this key.
spec fn has_window_at(windows: [PostedWindow], key: (Text, Text)) -> Bool {
  any window in windows { window.key() == key }
}

// Each window has a notice of its own, which is just like it and belongs to this job.
spec fn State.owns(self, name: Str, windows: [PostedWindow]) -> Bool {
  are_distinct(windows) and every window in windows {
    @notices.row(window.key()) == some(window.notice) and @job_of.row(window.key()) == some(name)
  }
}

// The job's notices are exactly these windows.
spec fn State.owns_just(self, name: Str, windows: [PostedWindow]) -> Bool {
  @owns(name, windows) and every key: (Text, Text) {
    if @job_of.row(key) == some(name) { has_window_at(windows, key) }
  }
}

// The same, of windows that are split between two lists.
spec fn State.owns_both(self, name: Str, first: [PostedWindow], second: [PostedWindow]) -> Bool {
  @owns(name, first)
    and @owns(name, second)
    and (every a in first {
      every b in second { a.key() != b.key() }
    })
    and every key: (Text, Text) {
      if @job_of.row(key) == some(name) { has_window_at(first, key) or has_window_at(second, key) }
    }
}

spec fn State.agrees_at(self, before: State, key: (Text, Text)) -> Bool {
  @notices.row(key) == before.notices.row(key) and @job_of.row(key) == before.job_of.row(key)
}

spec fn State.lacks(self, key: (Text, Text)) -> Bool {
  not @notices.has(key) and not @job_of.has(key)
}

// Since `before`, each notice is as it was, or else is this job's and was posted or withdrawn.
spec fn State.spares_all_but(self, before: State, name: Str) -> Bool {
  @job_of.has_same_origin(before.job_of) and every key: (Text, Text) {
    @agrees_at(before, key)
      or (before.lacks(key) and @notices.has(key) and @job_of.row(key) == some(name))
      or (@lacks(key) and before.job_of.row(key) == some(name))
  }
}

// The same, with none withdrawn.
spec fn State.has_only_added_to(self, before: State, name: Str) -> Bool {
  @job_of.has_same_origin(before.job_of) and every key: (Text, Text) {
    @agrees_at(before, key)
      or (before.lacks(key) and @notices.has(key) and @job_of.row(key) == some(name))
  }
}

// Since `before`, these windows' notices have gone, and every other is as it was.
spec fn State.has_dropped_just(self, before: State, windows: [PostedWindow]) -> Bool {
  @job_of.has_same_origin(before.job_of) and every key: (Text, Text) {
    if has_window_at(windows, key) { @lacks(key) } else { @agrees_at(before, key) }
  }
}

// Since `before`, the component's notices that were posted alone and end by `cutoff` have gone, and
// every other notice is as it was.
pub spec fn State.is_cleared(self, before: State, component: Str, cutoff: Moment) -> Bool {
  every key: (Text, Text) {
    if before.is_clearable(key, component, cutoff) {
      not @notices.has(key)
    } else {
      @notices.row(key) == before.notices.row(key)
    }
  }
}

spec fn State.is_clearable(self, key: (Text, Text), component: Str, cutoff: Moment) -> Bool {
  key.0 == component
    and not @job_of.has(key)
    and @notices.row(key) is some(notice)
    and notice.end <= cutoff
}

spec fn State.has_notices(self, component: Str) -> Bool {
  any id: Text { @notices.has((component, id)) }
}

proof fn notices_are_counted(state: State) {
  claim every component: Text {
    state.has_notices(component) == (state.notices.count_under(component) > 0)
  }
}

// Since `before`, the component has been given a new revision, or none if it has no notices.
spec fn State.has_marked(self, before: State, component: Str) -> Bool {
  before.last_revision < @last_revision
    and @revisions.has(component) == @has_notices(component)
    and if @revisions.row(component) is some(revision) {
      before.last_revision < revision <= @last_revision
    }
}

spec fn State.has_left_alone(self, before: State, component: Str) -> Bool {
  @revisions.row(component) == before.revisions.row(component) and every id: Text {
    @notices.row((component, id)) == before.notices.row((component, id))
  }
}

// What any run of posts and withdrawals leaves true.
spec fn State.follows(self, before: State) -> Bool {
  before.last_revision <= @last_revision
    and @notices.has_same_origin(before.notices)
    and @revisions.has_same_origin(before.revisions)
    and every component: Text {
      @has_marked(before, component) or @has_left_alone(before, component)
    }
}
