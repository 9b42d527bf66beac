// Scenes of status pages.
import tasks
import server/scenarios { OpenStream, anonymous, kill, start, wait }
import ./scenes { list_of, new_script, pieces_of, post, window, with_board, withdraw }

with scenarios

fn open_page() -> OpenStream { anonymous().stream("/events") }

// The component and the pieces of each event that arrives in the next second.
fn news(page: OpenStream) -> List<(Text, Text)> {
  page.read_for(1s).map(event => {
    expect event.header("event") == "timeline"
    (event.text_at("component"), event.json_at("pieces"))
  })
}

test "an open page is sent each timeline that changes" {
  with_board(() => {
    (script, page) = (new_script(), open_page())
    expect page.response.status() == 200 and news(page).is_empty()

    posted = post(script, "db", window(1, 2, "outage"))
    expect news(page) == [("db", list_of([window(1, 2, "outage")]))]

    wait(5m)
    _ = post(script, "gateway", window(3, 4, "none"))
    expect news(page) == [("gateway", list_of([window(3, 4, "none")]))]

    _ = withdraw(script, "db", posted)
    expect news(page) == [("db", "[]")]
  })
}

test "a page that connects after a restart is sent every timeline, and then changes" {
  with_board(() => {
    script = new_script()
    _ = post(script, "db", window(1, 2, "outage"))
    _ = withdraw(script, "gateway", post(script, "gateway", window(1, 2, "outage")))
    _ = post(script, "db", window(2, 3, "outage"))
    kill()
    start([])

    page = open_page()
    expect news(page) == [("gateway", "[]"), ("db", list_of([window(1, 3, "outage")]))]
    _ = post(script, "gateway", window(5, 6, "degraded"))
    expect news(page) == [("gateway", list_of([window(5, 6, "degraded")]))]
  })
}

test "however posts and connections interleave, each page ends up with the latest timelines" {
  with_board(() => {
    (script, early) = (new_script(), open_page())
    components: List<Text> = ["db", "gateway"]
    (late, _) = simulate(
      only: [],
      () => tasks.all(
        () => open_page(),
        () => tasks.map_index(
          4,
          i => post(script, components[i % 2], window(i, i + 2, "outage")).status(),
        ),
      ),
    )

    expect pieces_of("db") == list_of([window(0, 4, "outage")])
    expect pieces_of("gateway") == list_of([window(1, 5, "outage")])
    for page in [early, late] {
      expect Map.of_pairs(news(page)) == Map.of(components, name => (name, pieces_of(name)))
    }
  })
}

test "the components that have notices are listed by name, a page at a time" {
  with_board(() => {
    script = new_script()
    for name in ["link.eu", "db", "gateway"] { _ = post(script, name, window(1, 2, "none")) }
    _ = withdraw(script, "cache", post(script, "cache", window(1, 2, "none")))
    expect anonymous().get("/components").body
      == `{"components":["db","gateway","link.eu"],"next":null}`

    first = anonymous().get("/components?limit=2")
    expect first.json_at("components") == `["db","gateway"]`
    rest = anonymous().get("/components?limit=2&from={first.text_at("next")}")
    expect rest.body == `{"components":["link.eu"],"next":null}`
  })
}

test "a page on another site can read the board only if its origin is listed" {
  with_board(() => {
    origin = "https://status.example.com"
    page = anonymous().with_header("origin", origin)
    expect page.get("/components/db/timeline").status() == 403

    kill()
    start(["PAGE_ORIGINS={origin}"])
    expect page.get("/components/db/timeline").header("access-control-allow-origin") == origin
    expect page.stream("/events").response.header("access-control-allow-origin") == origin
    expect anonymous().with_header("origin", "https://example.org").get("/components").status()
      == 403
  })
}
