const room = 100
const day = 24h

type Script = Int where 0 <= it < 4
type KeySize = Int where 1 <= it <= 20
type Minutes = Int where 0 <= it <= 900
data Use { script: Script, size: KeySize, after: Minutes }

test "every unexpired Idempotency-Key is counted, and they never take more than their room" (
  attempts: List<Use>,
) {
  var ledger = IdempotencyLedger(), now = Moment.epoch(), kept = List<(Moment, Int)>()
  for Use { script, size, after } in attempts {
    now += 1m * after
    if ledger.try_add("{script}", size, room, now) { kept.push((now, size)) }
    bytes_within = [day, day + 1h].map(age => kept.filter(it => now - it.0 <= age).sum(it => it.1))
    expect bytes_within[0] <= ledger.total(now) <= min(bytes_within[1], room)
  }
}

test "scripts that take all they can leave room for another, and get more a day later" {
  scripts = each(1, 2, 9)
  var ledger = IdempotencyLedger(), now = Moment.epoch()
  for i in 0..1_000 { _ = ledger.try_add("{i % scripts}", 1, room, now) }
  expect not ledger.try_add("0", 1, room, now + day)
  expect ledger.try_add("another", 4, room, now)

  for _ in 0..5 { expect ledger.try_add("0", 10, room, now + day + 1h) }
  expect not ledger.try_add("0", 1, room, now + day + 1h)
  expect ledger.bytes.size() == 1
}
