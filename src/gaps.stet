// Shows where a semester's almanac and log are incomplete.
import error
import json { Json }
import time { Date }
import server/db { Tx }
import server/http
import server/verbs { Verbs }
import ./access { Bearer, Staff }
import ./names { Code }
import ./semesters { Semester }

pub fn add_routes(edit router: http.Router<Bearer>) {
  router.query("GET /semesters/:id/gaps", show_gaps)
}

// Dates that have no night in the almanac, and nights that have ended with nothing logged.
pub data Gaps { missing: List<Date>, unlogged: List<Date> }
pub Gaps is Json

pub fn Gaps.remain(self) -> Bool { not @missing.is_empty() or not @unlogged.is_empty() }

fn show_gaps(staff: Staff, edit tx: Tx, id: Code) -> Gaps {
  gaps_in(staff, edit tx, error.found(semesters.find(staff.user, edit tx, id)), Clock.now())
}

// A minute is idle just if no entry has it, so this needn't search the log.
pub fn gaps_in(staff: Staff, edit tx: Tx, semester: Semester, now: Moment) -> Gaps {
  nights = access.nights(staff.user).where("semester = {semester.id()}")
  supplied = Set.of(tx.all<Date>("select date from {nights}"))
  dates = semester.first_night().through(semester.last_night())
  Gaps {
    missing: dates.filter(date => not supplied.has(date)),
    unlogged: tx.all<Date>("""
      select date from {nights} where dawn <= {now} and not exists (
        select 1 from {access.night_totals(staff)}
        where night_total.night = night.date and category <> 'idle' and minutes > 0)
      order by date
      """),
  }
}
