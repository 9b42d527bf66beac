fn at_hour(hour: Int) -> Moment { Moment.epoch() + 1h * hour }

fn announced(from: Int, to: Int, impact: Impact) -> Notice {
  Notice { start: at_hour(from), end: at_hour(to), impact }
}

fn piece(from: Int, to: Int, impact: Impact) -> Piece {
  Piece { start: at_hour(from), end: at_hour(to), impact }
}

expect merge([]).is_empty()

test "a worse notice splits a milder one, and a milder one is hidden by a worse" {
  expect merge([announced(3, 5, :outage), announced(1, 9, :degraded)])
    == [piece(1, 3, :degraded), piece(3, 5, :outage), piece(5, 9, :degraded)]
  expect merge([announced(3, 5, :degraded), announced(1, 9, :outage)]) == [piece(1, 9, :outage)]
}

test "notices that touch are joined only if they have the same impact" {
  expect merge([announced(1, 2, :outage), announced(2, 3, :outage)]) == [piece(1, 3, :outage)]
  expect merge([announced(1, 2, :outage), announced(2, 3, :degraded)])
    == [piece(1, 2, :outage), piece(2, 3, :degraded)]
}

test "a notice with no impact is shown, and a gap isn't" {
  expect merge([announced(1, 2, :no_impact), announced(3, 4, :no_impact)])
    == [piece(1, 2, :no_impact), piece(3, 4, :no_impact)]
}

test "notices that start together step down from the worst" {
  notices = [
    announced(0, 4, :no_impact),
    announced(0, 1, :outage),
    announced(0, 3, :degraded),
    announced(0, 1, :outage),
    announced(0, 2, :partial_outage),
  ]

  expect merge(notices) == [
    piece(0, 1, :outage),
    piece(1, 2, :partial_outage),
    piece(2, 3, :degraded),
    piece(3, 4, :no_impact),
  ]
}

test "notices may be before 1970 or thousands of years ahead" {
  expect merge([announced(5, 70_000_000, :outage), announced(-17_000_000, 9, :degraded)])
    == [piece(-17_000_000, 5, :degraded), piece(5, 70_000_000, :outage)]
}

// These are small, so that generated notices often touch, tie and overlap.
type Hour = Int where 0 <= it < 30
type Hours = Int where 1 <= it <= 10
data Booking { from: Hour, hours: Hours, impact: Impact }

// The spec's words, an hour at a time.
fn timeline_by_hour(bookings: [Booking]) -> List<Piece> {
  mildest_first: List<Impact> = [:no_impact, :degraded, :partial_outage, :outage]
  worst_by_hour = List.filled_by(41, hour => {
    mildest_first
      .filter(impact => {
        bookings.any(b => b.impact == impact and b.from <= hour < b.from + b.hours)
      })
      .pop()
  })

  var pieces = List<Piece>(), since = 0
  for hour in 1..41 {
    if worst_by_hour[hour] == worst_by_hour[since] { continue }
    if worst_by_hour[since] is some(impact) { pieces.push(piece(since, hour, impact)) }
    since = hour
  }

  pieces
}

test "the timeline is the one that's worked out an hour at a time" (bookings: List<Booking>) {
  notices = bookings.map(b => announced(b.from, b.from + b.hours, b.impact))
  expect merge(notices) == timeline_by_hour(bookings)
}
