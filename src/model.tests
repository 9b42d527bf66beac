// Runs generated actions on the real server and on a plain list of notices, and compares them.
import json
import time
import server/scenarios { TestClient, anonymous, move_clock, power_loss, send_sigterm, start }
import ./scenes {
  back_up, ids_in, list_of, new_script, open_page, pieces_of, post, put_job, reason, reasons_of,
  revisions, window, window_on, with_board, at_hour, clear, roll_back_and_return,
}

with scenarios

// In the order that they're listed. One name begins another, and a third sorts between them.
const components: List<Text> = ["db", "db-1", "db1"]
const job_names: List<Text> = ["a", "a-1"]
const titles: List<Text> = ["Upgrade", "Swap"]
const mildest_first: List<Text> = ["none", "degraded", "partial_outage", "outage"]

// These are small, so that notices often touch, tie and overlap.
type Component = Int where 0 <= it < 3
type Severity = Int where 0 <= it < 4
type Hour = Int where 0 <= it < 6
type Hours = Int where 1 <= it <= 4
data Booking { component: Component, from: Hour, hours: Hours, severity: Severity }

// The board's clock is set to half past this hour, so that some notices are past and some aren't.
const present_hour = 7
type Cutoff = Int where 0 <= it < 10

type JobNumber = Int where 0 <= it < 2
type TitleNumber = Int where 0 <= it < 2

// `again` repeats one of the job's present windows, which a fresh booking would seldom do.
type Pick = fresh(Booking) | again(nth: u8)
type Picks = List<Pick> where it.size <= 5

// A withdrawal's `nth` picks one of the ids that were given out, which may be gone or another
// component's. A restore's picks one of the backups, which are made before every action.
type Action =
  | post(Booking)
  | withdraw(component: Component, nth: u8)
  | clear(component: Component, before: Cutoff)
  | put_job(job: JobNumber, title: TitleNumber, picks: Picks)
  | cancel(job: JobNumber)
  | lose_power
  | deploy
  | restore(nth: u8)
  | roll_back

type Actions = List<Action> where it.size <= 24

data Posted {
  id: Text,
  body: Text,
  booking: Booking,
  job: Text? = none,
  is_withdrawn: Bool = false,
}

data Announced { title: Text, body: Text }

// The notices are in the order that they were posted.
data Model { notices: List<Posted> = [], jobs: Map<Text, Announced> = Map() }

fn Model.standing(self, component: Int) -> List<Posted> {
  @notices.filter(it => it.booking.component == component and not it.is_withdrawn)
}

fn Booking.window(self) -> Text { window(@from, @from + @hours, mildest_first[@severity]) }

fn Booking.job_window(self) -> Text {
  window_on(components[@component], @from, @from + @hours, mildest_first[@severity])
}

// Finds them in order of start, job, end and impact, by trying every reason that there could be.
fn Model.reasons(self, component: Int) -> Text {
  var reasons = List<Text>()
  for from in 0..6 {
    starting = @standing(component).filter(it => it.booking.from == from)
    for name in job_names {
      job = @jobs.get(name) else continue
      for hours in 1..=4 {
        for severity, impact in mildest_first {
          for Posted { booking, job: owner, .. } in starting {
            if owner == some(name) and booking.hours == hours and booking.severity == severity {
              reasons.push(reason(name, job.title, from, from + hours, impact))
            }
          }
        }
      }
    }
  }

  list_of(reasons)
}

// The spec's words, an hour at a time.
fn pieces_by_hour(standing: [Posted]) -> Text {
  worst_by_hour = List.filled_by(11, hour => {
    covering = standing.filter(it => it.booking.from <= hour < it.booking.from + it.booking.hours)
    covering.map(it => it.booking.severity).max()
  })

  var pieces = List<Text>(), since = 0
  for hour in 1..11 {
    if worst_by_hour[hour] == worst_by_hour[since] { continue }
    if worst_by_hour[since] is some(worst) {
      pieces.push(window(since, hour, mildest_first[worst]))
    }

    since = hour
  }

  list_of(pieces)
}

fn post_booking(script: TestClient, booking: Booking) -> Posted {
  reply = post(script, components[booking.component], booking.window())
  expect reply.status() == 201
  Posted { id: reply.text_at("id"), body: reply.body, booking }
}

fn try_withdrawing(script: TestClient, component: Component, edit posted: Posted) {
  is_there = posted.booking.component == component and not posted.is_withdrawn
  reply = script.delete("/components/{components[component]}/notices/{posted.id}")
  if is_there and posted.job is some(job) {
    expect reply.status() == 409 and reply.text_at("job") == job
    return
  }

  expect reply.status() == if is_there { 204 } else { 404 }
  if is_there { posted.is_withdrawn = true }
}

fn try_clearing(script: TestClient, edit model: Model, component: Component, before: Cutoff) {
  reply = clear(script, components[component], at_hour(before))
  if before > present_hour {
    expect reply.status() == 400 and reply.text_at("field") == "before"
    return
  }

  ended = model.standing(component)
    .filter(it => it.job is none and it.booking.from + it.booking.hours <= before)

  expect reply.status() == 200 and reply.int_at("withdrawn") == ended.size
  for edit posted in model.notices {
    if ended.has(posted) { posted.is_withdrawn = true }
  }
}

fn try_putting(script: TestClient, edit model: Model, name: Text, title: Text, picks: [Pick]) {
  present = model.notices.filter(it => it.job == some(name) and not it.is_withdrawn)
  bookings = picks.filter_map(pick => match pick {
    :fresh(booking) => some(booking)
    :again(nth) => if present.is_empty() { none } else { present[Int(nth) % present.size].booking }
  })

  reply = put_job(script, name, title, bookings.map(it => it.job_window()))
  if bookings.is_empty() {
    expect reply.status() == 400
    return
  }

  expect reply.status() == if model.jobs.has(name) { 200 } else { 201 }
  ids = ids_in(reply, "windows")
  windows = List.filled_by(bookings.size, i => with_id(ids[i], bookings[i].job_window()))
  expect reply.text_at("name") == name and reply.text_at("title") == title
  expect reply.json_at("windows") == list_of(windows)

  // The nth of some identical windows keeps the nth of their notices, if there is one.
  for i, booking in bookings {
    nth = bookings[..i].count(it => it == booking)
    if present.filter(it => it.booking == booking).get(nth) is some(kept) {
      expect ids[i] == kept.id
    } else {
      expect not model.notices.any(it => it.id == ids[i])
      body = with_id(ids[i], booking.window()).replace("}", ",\"job\":\"{name}\"}")
      model.notices.push(Posted { id: ids[i], body, booking, job: name })
    }
  }

  for edit posted in model.notices {
    if posted.job == some(name) and not ids.has(posted.id) { posted.is_withdrawn = true }
  }

  model.jobs[name] = Announced { title, body: reply.body }
}

fn with_id(id: Str, object: Str) -> Text { "\{\"id\":\"{id}\",{object[1..]}" }

fn try_cancelling(script: TestClient, edit model: Model, name: Text) {
  was_there = model.jobs.swap_remove(name) is not none
  expect script.delete("/jobs/{name}").status() == if was_there { 204 } else { 404 }
  for edit posted in model.notices {
    if posted.job == some(name) { posted.is_withdrawn = true }
  }
}

// Each window stays, as a notice by itself.
fn drop_jobs(edit model: Model) {
  model.jobs = Map()
  for edit posted in model.notices {
    posted.job = none
    posted.body = with_id(posted.id, posted.booking.window())
  }
}

fn check_jobs(script: TestClient, model: Model) {
  var listed = List<Text>()
  for name in job_names {
    reply = script.get("/jobs/{name}")
    if model.jobs.get(name) is some(job) {
      expect reply.body == job.body
      listed.push(json.object().put("name", name).put("title", job.title).finish())
    } else {
      expect reply.status() == 404
    }
  }

  expect script.get("/jobs").json_at("jobs") == list_of(listed)
}

fn check_board(script: TestClient, edit page: scenes.Page, model: Model) {
  var listed = List<(Text, Text)>()
  for component, name in components {
    standing = model.standing(component)
    expect script.get("/components/{name}/notices").json_at("notices")
      == list_of(standing.map(it => it.body))
    expect pieces_of(name) == pieces_by_hour(standing)
    expect reasons_of(name) == model.reasons(component)
    if not standing.is_empty() { listed.push((name, pieces_by_hour(standing))) }
  }

  expect page.shown() == listed
  for name, timeline in page.timelines { expect timeline.reasons == reasons_of(name) }
}

// A page that has been away may hold any revision that was ever listed, and doesn't read a timeline
// again while its revision is the same. So one revision must never stand for two timelines.
fn check_revisions(page: scenes.Page, edit ever_shown: Map<(Text, Int), scenes.ReadTimeline>) {
  for name, timeline in page.timelines {
    expect ever_shown.get_or_insert((name, timeline.revision), timeline) == timeline
  }
}

// A component has a new revision if its notices or reasons have changed, and otherwise doesn't.
fn check_renewals(before: Model, revisions_before: Map<Text, Int>, after: Model) {
  revisions_after = revisions()
  for component, name in components {
    is_same = before.standing(component) == after.standing(component)
      and before.reasons(component) == after.reasons(component)
    expect (revisions_before.get(name) == revisions_after.get(name)) == is_same
  }
}

test "the board and an open page agree with a plain list of notices" (actions: Actions) {
  set_time_limit(5m)
  with_board(() => {
    present = time.parse(at_hour(present_hour)) else panic("it's a time")
    move_clock(present + 30m - Clock.now())
    script = new_script()
    var model = Model {}, page = open_page()
    var backups = List<(scenes.Backup, Model)>()
    var ever_shown = Map<(Text, Int), scenes.ReadTimeline>()
    for action in actions {
      backups.push((back_up(), model))
      (before, revisions_before) = (copy model, revisions())
      match action {
        :post(booking) => model.notices.push(post_booking(script, booking))
        :withdraw(component, nth) => if not model.notices.is_empty() {
          try_withdrawing(script, component, edit model.notices[Int(nth) % model.notices.size])
        }
        :clear(component, hour) => try_clearing(script, edit model, component, hour)
        :put_job(job, title, picks) =>
          try_putting(script, edit model, job_names[job], titles[title], picks)
        :cancel(job) => try_cancelling(script, edit model, job_names[job])
        :lose_power | :deploy => {
          if action is :deploy { send_sigterm() } else { power_loss() }
          start([])
          page.events = anonymous().stream("/events")
        }
        :restore(nth) => {
          (backup, model_then) = backups[Int(nth) % backups.size]
          backup.restore()
          model = model_then
          page.events = anonymous().stream("/events")
        }
        :roll_back => {
          roll_back_and_return()
          drop_jobs(edit model)
          page.events = anonymous().stream("/events")
        }
      }

      check_board(script, edit page, model)
      check_jobs(script, model)
      check_revisions(page, edit ever_shown)
      if action is not :restore(_) | :roll_back { check_renewals(before, revisions_before, model) }
    }
  })
}
