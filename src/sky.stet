// One row of the almanac: when a night is dark, and when the moon is up.
import json { Json }
import sql { Row }
import time { Date }
import ./minutes { Minute, Span, minutes_per_day }
import ./names { Code }
import ./weights { Weight, WeightedMinutes }

pub type Moonlight = List<Span> where it.size <= 10, "must have at most 10 spans"

// The date is the evening's, at the telescope. Dusk is the end of evening twilight, and dawn is the
// start of the morning's. Moonlight may reach outside the night.
pub data Night { date: Date, dusk: Minute, dawn: Minute, moonlight: Moonlight }
  where is_plausible(date, dusk, dawn),
    "must have dusk within a day of its date, and dawn up to 24 hours later"

pub Night is Json

fn is_plausible(date: Date, dusk: Minute, dawn: Minute) -> Bool {
  0 < Int(dawn) - Int(dusk) <= minutes_per_day
    and time.days_between(date, time.date(dusk.moment())).abs() <= 1
}

// Only these can be written to the almanac. An earlier version stored others, which still count.
pub type CheckedNight = Night where it.moonlight.all(span => is_near(span, it.dusk, it.dawn))

fn is_near(span: Span, dusk: Minute, dawn: Minute) -> Bool {
  Int(dusk) - Int(span.starts_at) <= minutes_per_day
    and Int(span.ends_at) - Int(dawn) <= minutes_per_day
}

pub fn Night.length(self) -> Int { Int(@dawn) - Int(@dusk) }

pub fn Night.cost_of(self, minute: Minute, moonless_weight: Weight) -> WeightedMinutes {
  claim if every span in @moonlight { minute < span.starts_at or minute >= span.ends_at } {
    result == moonless_weight and result > 1
  } else {
    result == 1
  }

  if @moonlight.any(span => span.covers(minute)) { 1 } else { moonless_weight }
}

// A night as it's stored.
pub data NightRow {
  date: Date,
  semester: Code,
  dusk: Minute,
  dawn: Minute,
  moonlight: json.AsText<Moonlight>,
}

pub NightRow is Row { keyed_by = ["date"] }

pub fn NightRow.night(self) -> Night {
  Night { date: @date, dusk: @dusk, dawn: @dawn, moonlight: @moonlight.value }
}

pub fn NightRow.of(semester: Code, night: CheckedNight) -> NightRow {
  Night { date, dusk, dawn, moonlight } = night
  NightRow { date, semester, dusk, dawn, moonlight: json.AsText(moonlight) }
}
