// What the routes' modules share: the inputs that several of them read, and a refusal.
import error
import json { Json }
import time { Timestamp }
import server/http { Response }
import ./notice { ComponentName, Impact, Notice }

// Which page of a list is asked for.
pub data Paging is http.Query { from: Text = "", limit: PageSize = 1_000 }
pub type PageSize = Int where 1 <= it <= 1_000

// Unlike a Moment, a Timestamp is always in the years 0 to 9999, so it can be sent back as RFC
// 3339.
pub data NewNotice is Json { start: Timestamp, end: Timestamp, impact: Impact }

pub fn NewNotice.checked(self, end_field: Str) -> Notice {
  claim fails == (@end.moment() <= @start.moment())

  (start, end) = (@start.moment(), @end.moment())
  if end <= start {
    fail error.with_field(error.bad_request("must be after the start"), end_field)
  }

  Notice { start, end, impact: @impact }
}

pub fn checked_name(field: Str, name: Str) -> ComponentName {
  error.check_field(
    field,
    ComponentName.of(name),
    "must be 1 to 100 of a-z, 0-9, '-', '_' and '.', starting with a letter or a digit",
  )
}

// A 409 like the server's others, which also names the job or the component that's in the way. An
// error.Error can't do that, since its message is logged.
pub fn conflict(field: Str, name: Str, message: Str) -> Response {
  body = json.object().put("error", "conflict").put("message", message).put(field, name)
  http.json(409, body.finish())
}
