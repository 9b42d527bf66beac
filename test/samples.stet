// The JSON that the scripts send and read, and the notices and jobs that they share.
import json { Json }
import time

// A timeline's pieces have this shape too.
pub data Notice is Json { start: Moment, end: Moment, impact: Text }
pub data Window { component: Text, start: Moment, end: Moment, impact: Text }
pub data Job is Json { title: Text, windows: List<Window> }
pub data Reason { job: Text, title: Text, start: Moment }
pub data Timeline is Json { pieces: List<Notice>, reasons: List<Reason> }
pub data NoticeList is Json { notices: List<Notice> }
pub data Clearing is Json { before: Moment }
pub data Cleared is Json { withdrawn: Int }

pub const max_notices = 10_000  // for one component
pub const max_windows = 200     // for one job
pub const longest_title = "🔧".repeat(200)

// A name for a job or a component, which is the prefix and then the number, padded with zeros.
pub fn longest_name(number: Int, prefix: Str = "") -> Text {
  prefix + number.zero_pad(100 - prefix.size)
}

// The samples' times are in the past, so that they can be cleared.
const first_minute = time.parse("2026-03-02T00:00:00Z") else panic("it's a time")

fn at_minute(minute: Int) -> Moment { first_minute + 1m * minute }

pub fn notice_between(from_minute: Int, to_minute: Int, impact: Str) -> Notice {
  Notice { start: at_minute(from_minute), end: at_minute(to_minute), impact }
}

// Lasts a minute, and touches no notice with another number, so each makes a piece of its own.
pub fn notice(number: Int, impact: Str = "degraded") -> Notice {
  notice_between(2 * number, 2 * number + 1, impact)
}

pub fn Notice.on(self, component: Str) -> Window {
  Window { component, start: @start, end: @end, impact: @impact }
}

// Clears as many `notice`s as a component may have.
pub fn full_clearing() -> Clearing { Clearing { before: at_minute(2 * max_notices) } }

// A job with the most windows, and short names.
pub fn filler(number: Int) -> Job {
  windows = List.filled_by(max_windows, i => notice(i).on("c{number / 40}-{i % 20}"))
  Job { title: "T", windows }
}

// A job of the largest size. Its windows take turns with those of the 49 jobs around it.
pub fn largest_job(number: Int, component_for: fn(Int) -> Text) -> Job {
  windows = List.filled_by(max_windows, i => {
    minute = 50 * i + number % 50
    notice_between(minute, minute + 1, "partial_outage").on(component_for(i))
  })

  Job { title: longest_title, windows }
}
