// Sends the real server a termination signal, and watches it from outside as it drains.
import fake_net
import system { FakeDisk, FakeEnv }
import tasks
import server/fakes { FakeSignal }
import ./main

// What the world outside sees. The calls are recorded, so that a test can ask about their order.
port Seen {
  ready()
  not_ready()
  refused()
}

shared type Witness {}

Witness is Seen {
  fn ready(self) {}
  fn not_ready(self) {}
  fn refused(self) {}
}

fn get(path: Str) -> Text {
  request = "GET {path} HTTP/1.1\r\nhost: 127.0.0.1:8080\r\nconnection: close\r\n\r\n"
  fakes.send_request(8080, request, half_close: false, read_delay_ms: 0).0
}

// Probes as a load balancer does, until the board has gone.
fn probe_readiness() {
  loop {
    reply = get("/readyz")
    if reply.starts_with("HTTP/1.1 200") {
      Seen.ready()
    } else if reply.starts_with("HTTP/1.1 503") {
      Seen.not_ready()
    } else {
      return
    }

    _ = tasks.sleep(5s)
  }
}

// Any reply but a 200 counts as a refusal, and so does none.
fn read_until_refused() {
  while get("/components/db/timeline").starts_with("HTTP/1.1 200") { _ = tasks.sleep(100ms) }

  Seen.refused()
}

// The signal comes between probes, just before one, or just after one. Each way, three probes fail
// while every request is still answered.
test "readiness fails before the first request is refused"
    with Seen = Witness {},
      Signal = FakeSignal { at_ms: each(7_000, 11_000, 11_050) },
      fake_net.Network = fake_net.new_fake_network(fake_net.no_faults),
      Net, Dns, LocalPort = fake_net.FakeNet {},
      Fs, Disk, FileInfo, FileControl = FakeDisk.new(),
      Env = FakeEnv {
        vars: Map.of_pairs([("ADMIN_NAME", "ann"), ("ADMIN_PASSWORD", "ann's password")]),
      } {
  _ = tasks.all(
    () => main.main(),
    () => {
      _ = tasks.sleep(1s)
      probe_readiness()
    },
    () => {
      _ = tasks.sleep(1s)
      read_until_refused()
    },
  )

  expect Seen.refused.calls.size == 1
  expect before Seen.refused() { Seen.not_ready.calls.size >= 3 }
  expect before Seen.not_ready() { Seen.ready called }
  expect before Seen.ready() { Seen.not_ready never called }
}
