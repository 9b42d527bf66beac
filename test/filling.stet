// Fills the built board with notices, jobs and pages, and checks what it has to answer even so.
part of driver

// Gives a component the most notices that it may have.
pub fn Board.fill_component(self, component: Str) {
  statuses = tasks.map_index(max_notices, max_tasks: 64, i => @post(component, notice(i)))
  if not statuses.all(status => status == 201) { panic("a notice was refused") }
}

// Makes requests 0, 1 and so on, until one gets 507 or `limit` have been made. Returns how many
// were accepted before that. Those that were sent along with the refused one may be accepted too.
pub fn until_full(
  limit: Int = system.no_limit,
  at_once: Int = 32,
  accepted: u16 = 201,
  request: concurrent fn(Int) -> u16?,
) -> Int {
  var count = 0
  while count < limit {
    first = count
    for reply in tasks.map_index(min(at_once, limit - first), i => request(first + i)) {
      status = reply else panic("a request got no reply")
      if status == 507 { return count }
      if status != accepted { panic("a request got {status} while there was room") }
      count += 1
    }
  }

  count
}

// Returns how many jobs it took.
pub fn Board.fill_memory(self) -> Int { until_full(number => @put("j{number}", filler(number))) }

// Tries to open this many pages, 50 from each address, and returns those that got 200. Their
// requests have `padding` more bytes in a header.
pub fn Board.open_pages(self, count: Int, padding: Int = 0) -> List<web.Call> {
  padded = "x".repeat(padding)
  var pages = List<web.Call>()
  for i in 0..count {
    address = "203.0.113.{i / 50 + 1}"
    request = web.Request {
      headers: [("x-forwarded-for", address), ("x-padding", padded)],
      timeout: if i < count / 2 { 60s } else { 2s },  // One that finds no room would wait 30 s.
    }

    pages.push(@reader.open("/events", request) catch _ { break })
  }

  pages
}

// Returns the reply's body.
pub fn Board.check_timeline(self, component: Str, pieces: Int, reasons: Int) -> List<u8> {
  body = @reader.get("/components/{component}/timeline").body
  timeline = json.decode<Timeline>(body)
  if timeline.pieces.size != pieces or timeline.reasons.size != reasons {
    panic("the timeline is wrong")
  }

  body
}

// For a component that has the most notices.
pub fn Board.check_list(self, component: Str) {
  if @count_notices(component) != max_notices { panic("the list is wrong") }
}

// For a component that `fill_component` filled.
pub fn Board.check_clearing(self, component: Str) {
  if @clear(component, full_clearing()) != max_notices { panic("the clearing is wrong") }
}

pub fn Board.check_admin(self) {
  admin = log_in(@url, first_password)
  if status_of(admin, "/keys/{new_api_key(admin).id}", "DELETE") != 204 {
    panic("the admin couldn't revoke a key")
  }
}
