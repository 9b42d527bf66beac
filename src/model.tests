// Runs generated actions on the real server and on a plain list of notices, and compares them.
import server/scenarios { TestClient, anonymous, power_loss, send_sigterm, start }
import ./scenes { back_up, list_of, new_script, open_page, pieces_of, post, window, with_board }

with scenarios

// In the order that they're listed. One name begins another, and a third sorts between them.
const components: List<Text> = ["db", "db-1", "db1"]
const mildest_first: List<Text> = ["none", "degraded", "partial_outage", "outage"]

// These are small, so that notices often touch, tie and overlap.
type Component = Int where 0 <= it < 3
type Severity = Int where 0 <= it < 4
type Hour = Int where 0 <= it < 6
type Hours = Int where 1 <= it <= 4
data Booking { component: Component, from: Hour, hours: Hours, severity: Severity }

// A withdrawal's `nth` picks one of the ids that were given out, which may be gone or another
// component's. A restore's picks one of the backups, which are made before every action.
type Action =
  | post(Booking)
  | withdraw(component: Component, nth: u8)
  | lose_power
  | deploy
  | restore(nth: u8)

type Actions = List<Action> where it.size <= 24

data Posted { id: Text, body: Text, booking: Booking, is_withdrawn: Bool = false }

// The spec's words, an hour at a time.
fn pieces_by_hour(standing: [Posted]) -> Text {
  worst_by_hour = List.filled_by(11, hour => {
    covering = standing.filter(it => it.booking.from <= hour < it.booking.from + it.booking.hours)
    covering.map(it => it.booking.severity).max()
  })

  var pieces = List<Text>(), since = 0
  for hour in 1..11 {
    if worst_by_hour[hour] == worst_by_hour[since] { continue }
    if worst_by_hour[since] is some(worst) {
      pieces.push(window(since, hour, mildest_first[worst]))
    }

    since = hour
  }

  list_of(pieces)
}

fn post_booking(script: TestClient, booking: Booking) -> Posted {
  body = window(booking.from, booking.from + booking.hours, mildest_first[booking.severity])
  reply = post(script, components[booking.component], body)
  expect reply.status() == 201
  Posted { id: reply.text_at("id"), body: reply.body, booking }
}

fn try_withdrawing(script: TestClient, component: Component, edit posted: Posted) {
  is_there = posted.booking.component == component and not posted.is_withdrawn
  reply = script.delete("/components/{components[component]}/notices/{posted.id}")
  expect reply.status() == if is_there { 204 } else { 404 }
  if is_there { posted.is_withdrawn = true }
}

fn check_board(script: TestClient, edit page: scenes.Page, model: [Posted]) {
  var listed = List<(Text, Text)>()
  for component, name in components {
    standing = model.filter(it => it.booking.component == component and not it.is_withdrawn)
    expect script.get("/components/{name}/notices").json_at("notices")
      == list_of(standing.map(it => it.body))
    expect pieces_of(name) == pieces_by_hour(standing)
    if not standing.is_empty() { listed.push((name, pieces_by_hour(standing))) }
  }

  expect page.shown() == listed
}

// A page that has been away may hold any revision that was ever listed, and doesn't read a timeline
// again while its revision is the same. So one revision must never stand for two timelines.
fn check_revisions(page: scenes.Page, edit ever_shown: Map<(Text, Int), Text>) {
  for name, (revision, pieces) in page.timelines {
    expect ever_shown.get_or_insert((name, revision), pieces) == pieces
  }
}

test "the board and an open page agree with a plain list of notices" (actions: Actions) {
  set_time_limit(5m)
  with_board(() => {
    script = new_script()
    var model = List<Posted>(), page = open_page()
    var backups = List<(scenes.Backup, List<Posted>)>(), ever_shown = Map<(Text, Int), Text>()
    for action in actions {
      backups.push((back_up(), model))
      match action {
        :post(booking) => model.push(post_booking(script, booking))
        :withdraw(component, nth) => if not model.is_empty() {
          try_withdrawing(script, component, edit model[Int(nth) % model.size])
        }
        :lose_power | :deploy => {
          if action is :deploy { send_sigterm() } else { power_loss() }
          start([])
          page.events = anonymous().stream("/events")
        }
        :restore(nth) => {
          (backup, model_then) = backups[Int(nth) % backups.size]
          backup.restore()
          model = model_then
          page.events = anonymous().stream("/events")
        }
      }

      check_board(script, edit page, model)
      check_revisions(page, edit ever_shown)
    }
  })
}
