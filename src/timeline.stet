// Merges one component's notices into its timeline.
import json { Json }
import ./notice { Impact, Notice }

// A stretch of time with one impact. It includes its start, and not its end.
pub data Piece { start: Moment, end: Moment, impact: Impact } where start < end
pub Piece is Json

const worst_first: [Impact; 4] = [:outage, :partial_outage, :degraded, :no_impact]

// Returns the timeline of notices that may be in any order. It sweeps forward from one notice's
// start to the next, so it takes as long as sorting them does.
pub fn merge(notices: [Notice]) -> List<Piece> {
  sorted = notices.sorted_by(notice => notice.start)
  first = sorted.first() else return []
  var sweep = Sweep { now: first.start, ends: [first.start; 4] }, last_end = first.end
  for notice in sorted {
    sweep.advance(notice.start)
    sweep.begin(notice)
    last_end = max(last_end, notice.end)
  }

  sweep.advance(last_end)
  sweep.pieces
}

// The timeline up to `now`. Of the notices that have begun, all that matters from then on is when
// the last one of each impact ends, and `ends` has that by severity.
type Sweep { now: Moment, ends: [Moment; 4], pieces: List<Piece> = [] }

// Takes in a notice that starts now.
fn Sweep.begin(edit self, notice: Notice) {
  @ends[notice.impact.severity] = max(@ends[notice.impact.severity], notice.end)
}

// Draws the timeline up to `until`. No notice starts on the way, so the impact can only get milder.
fn Sweep.advance(edit self, until: Moment) {
  for impact in worst_first {
    end = min(@ends[impact.severity], until)
    if @now < end {
      append_joined(edit @pieces, Piece { start: @now, end, impact })
      @now = end
    }
  }

  @now = until
}

// Adds a piece at the end, or lengthens the last one if this only continues it.
fn append_joined(edit pieces: List<Piece>, piece: Piece) {
  if pieces.last() is some(last) and last.end == piece.start and last.impact == piece.impact {
    pieces[pieces.size - 1] = Piece { ..piece, start: last.start }
  } else {
    pieces.push(piece)
  }
}
