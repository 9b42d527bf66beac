// Counts the memory that scripts' Idempotency-Keys take. The server library keeps each one for a
// day, along with its reply, and only limits their number.
import server/store

pub type IdempotencyLedger {
  bytes: store.Table<(Int, Text), Int> = store.Table(),  // by hour and script
}

pub IdempotencyLedger is store.Tables

pub fn IdempotencyLedger.new() -> IdempotencyLedger { IdempotencyLedger {} }

fn hour_of(time: Moment) -> Int { time.seconds().floor_div(3_600) }

// The Idempotency-Keys from the hours before this have all expired.
fn first_hour(now: Moment) -> Int { hour_of(now) - 24 }

// The bytes that all scripts' Idempotency-Keys take.
pub fn IdempotencyLedger.total(self, now: Moment) -> Int {
  var total = 0
  for row in @bytes.all().from(first_hour(now)) { total += row.value() }
  total
}

// Counts an Idempotency-Key, or returns false if its script would then have more than is left of
// `room`. So the busiest scripts are refused first, and they leave some for the others.
pub fn IdempotencyLedger.try_add(
  edit self,
  script: Str,
  size: Int,
  room: Int,
  now: Moment,
) -> Bool {
  var own = size, total = size
  for row in @bytes.all().from(first_hour(now)) {
    total += row.value()
    if row.key().1 == script { own += row.value() }
  }

  if own > room - total { return false }

  // A few at a time keeps the change small, and is still more than it adds.
  for expired in @bytes.all().before(first_hour(now)).limit(2).keys() { @bytes.remove(expired) }
  this_hour = (hour_of(now), copy script)
  @bytes.put(this_hour, (@bytes.get(this_hour) else 0) + size)
  true
}
