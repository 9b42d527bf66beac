// Merges one component's notices into its timeline.
import json { Json }
import ./notice { Impact, Notice }

// A stretch of time with one impact. It includes its start, and not its end.
pub data Piece { start: Moment, end: Moment, impact: Impact } where start < end
pub Piece is Json

pub spec fn Piece.covers(self, time: Moment) -> Bool { @start <= time < @end }

// The pieces are in order and don't overlap, and two that touch have different impacts.
pub spec fn is_tidy(pieces: [Piece]) -> Bool {
  every later in 0..pieces.size {
    every earlier in 0..later {
      pieces[earlier].end < pieces[later].start
        or (pieces[earlier].end == pieces[later].start
          and pieces[earlier].impact != pieces[later].impact)
    }
  }
}

pub spec fn shows(pieces: [Piece], time: Moment, impact: Impact) -> Bool {
  any piece in pieces { piece.covers(time) and piece.impact == impact }
}

pub spec fn announces(notices: [Notice], time: Moment, impact: Impact) -> Bool {
  any notice in notices { notice.covers(time) and notice.impact == impact }
}

pub spec fn is_worst(notices: [Notice], time: Moment, impact: Impact) -> Bool {
  announces(notices, time, impact) and every other: Impact {
    if other.severity > impact.severity { not announces(notices, time, other) }
  }
}

const worst_first: [Impact; 4] = [:outage, :partial_outage, :degraded, :no_impact]

// Returns the timeline of notices that may be in any order. It sweeps forward from one notice's
// start to the next, so it takes as long as sorting them does.
pub fn merge(notices: [Notice]) -> List<Piece> {
  claim never panics
  claim is_tidy(result)

  // Each piece has the worst impact of the notices that cover it.
  claim every time: Moment, impact: Impact {
    shows(result, time, impact) == is_worst(notices, time, impact)
  }

  // The pieces cover exactly the union of the notices.
  claim every time: Moment {
    (any piece in result { piece.covers(time) }) == (any notice in notices { notice.covers(time) })
  }

  // Readers are warned of every outage, and of none that wasn't announced.
  claim every time: Moment {
    shows(result, time, :outage) == announces(notices, time, :outage)
  }

  sorted = notices.sorted_by(notice => notice.start)
  first = sorted.first() else return []
  var sweep = Sweep { now: first.start, ends: [first.start; 4] }, last_end = first.end
  for done, notice in sorted {
    // No notice that's still to come starts before `now`, so what has been drawn is final.
    invariant every i in done..sorted.size { sweep.now <= sorted[i].start }
    invariant sweep.now <= last_end and every i in 0..done { sorted[i].end <= last_end }
    invariant every time: Moment, impact: Impact {
      if time >= sweep.now {
        sweep.is_open(time, impact) == announces(sorted[..done], time, impact)
      }
    }

    invariant every time: Moment, impact: Impact {
      shows(sweep.pieces, time, impact) == (time < sweep.now and is_worst(sorted, time, impact))
    }

    sweep.advance(notice.start)
    sweep.begin(notice)
    last_end = max(last_end, notice.end)
  }

  sweep.advance(last_end)
  sweep.pieces
}

// The timeline up to `now`. Of the notices that have begun, all that matters from then on is when
// the last one of each impact ends, and `ends` has that by severity.
type Sweep { now: Moment, ends: [Moment; 4], pieces: List<Piece> = [] }

spec fn Sweep.is_drawn(self) -> Bool {
  is_tidy(@pieces) and every piece in @pieces { piece.end <= @now }
}

spec fn Sweep.is_open(self, time: Moment, impact: Impact) -> Bool { time < @ends[impact.severity] }

spec fn Sweep.is_worst_open(self, time: Moment, impact: Impact) -> Bool {
  @is_open(time, impact) and every other: Impact {
    if other.severity > impact.severity { not @is_open(time, other) }
  }
}

// Takes in a notice that starts now.
fn Sweep.begin(edit self, notice: Notice) {
  @ends[notice.impact.severity] = max(@ends[notice.impact.severity], notice.end)
}

// Draws the timeline up to `until`. No notice starts on the way, so the impact can only get milder.
fn Sweep.advance(edit self, until: Moment) {
  proved require @is_drawn() and @now <= until
  claim @is_drawn() and @now == until and @ends == old @ends
  claim every time: Moment, impact: Impact {
    shows(@pieces, time, impact)
      == (shows(old @pieces, time, impact)
        or (old @now <= time < until and @is_worst_open(time, impact)))
  }

  for done, impact in worst_first {
    invariant @is_drawn() and old @now <= @now <= until and @ends == old @ends
    invariant @now == until or every i in 0..done { @ends[3 - i] <= @now }
    invariant every time: Moment, shown: Impact {
      shows(@pieces, time, shown)
        == (shows(old @pieces, time, shown)
          or (old @now <= time < @now and @is_worst_open(time, shown)))
    }

    end = min(@ends[impact.severity], until)
    if @now < end {
      append_joined(edit @pieces, Piece { start: @now, end, impact })
      @now = end
    }
  }

  @now = until
}

// Adds a piece at the end, or lengthens the last one if this only continues it.
fn append_joined(edit pieces: List<Piece>, piece: Piece) {
  proved require is_tidy(pieces) and every earlier in pieces { earlier.end <= piece.start }
  claim is_tidy(pieces) and every each in pieces { each.end <= piece.end }
  claim every time: Moment, impact: Impact {
    shows(pieces, time, impact)
      == (shows(old pieces, time, impact) or (piece.covers(time) and piece.impact == impact))
  }

  if pieces.last() is some(last) and last.end == piece.start and last.impact == piece.impact {
    pieces[pieces.size - 1] = Piece { ..piece, start: last.start }
  } else {
    pieces.push(piece)
  }
}
