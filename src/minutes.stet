// Time is kept in whole minutes, so that each can be given to just one thing.
import json { Json }
import sql { Row }
import time

const earliest = -36_816_480  // 1900-01-01
const latest = 4_223_371_679  // the end of 9999

// Counts minutes from 1970 in UTC. As text it's in RFC 3339, and is read with any offset.
pub type Minute = distinct Int where earliest <= Int(it) <= latest

pub Minute is Shown, FromText {
  misfit = "must be a whole minute since 1900, as in 2027-01-07T21:30:00Z"

  fn text(self) -> Text { time.Timestamp.of(@moment()).format_fixed(0) }

  fn read(text: Str) -> Minute? {
    micros = (try time.parse(text)).micros()
    if micros % 60_000_000 == 0 { Minute.of(micros / 60_000_000) } else { none }
  }
}

pub fn Minute.moment(self) -> Moment { Moment.from_seconds(Int(self) * 60) }

pub const minutes_per_day = 24 * 60

// Has the minute that it starts at, and not the one that it ends at.
pub data Span { starts_at: Minute, ends_at: Minute }
  where starts_at < ends_at, "must end after it starts"

pub Span is Json
pub Span is Row

pub fn Span.covers(self, minute: Minute) -> Bool { @starts_at <= minute < @ends_at }

pub fn Span.overlaps(self, other: Span) -> Bool {
  @starts_at < other.ends_at and other.starts_at < @ends_at
}

pub fn Span.length(self) -> Int { Int(@ends_at) - Int(@starts_at) }
