// The director's view of a semester: where its time went, and who has priority in the next one.
// counted_time.stet gathers the time, and ranking.stet works out the figures and the places.
import error
import json { Json }
import server/db { Tx }
import server/http
import server/verbs { Verbs }
import ./access { Bearer, Director }
import ./counted_time
import ./ledger { Total }
import ./names { Code }
import ./ranking { Balance, Standing }
import ./semesters { Semester }

// For each route that divides all programs' charges among their partners. With 9,000 programs
// of 100 partners each, that takes most of the usual 250 ms.
pub const cpu_to_divide = 3s

pub fn add_routes(edit router: http.Router<Bearer>) {
  router.with(http.Options { cpu: cpu_to_divide }, group => {
    group.query("GET /semesters/:id/standings", show_standings)
  })
}

// The order is for the partners of `priority_for`, or for this semester's if none comes after it.
data Standings is Json {
  semester: Code,
  closed: Bool,
  priority_for: Code?,
  totals: List<Total>,
  partners: List<Standing>,
}

fn show_standings(director: Director, edit tx: Tx, id: Code) -> Standings {
  semester = error.found(semesters.find(director.user, edit tx, id))
  nights = counted_time.counted_nights(director, semester, Clock.now())
  rows = counted_time.pool_rows(director, edit tx, semester, nights)
  next = semesters.next_after(director.user, edit tx, semester)
  shares = semesters.shares_of(director.user, edit tx, next else id)
  Standings {
    semester: id,
    closed: semester.closed,
    priority_for: next,
    totals: counted_time.totals_of(director, edit tx, id, nights),
    partners: ranking.standings_of(rows, id, Set.of(shares.map(share => share.partner))),
  }
}

// The running balance of each partner that has had a share, in order of id, once the semester is
// over.
pub fn final_balances(director: Director, edit tx: Tx, semester: Semester) -> List<Balance> {
  nights = counted_time.nights_through(director, semester)
  ranking.balances_of(counted_time.pool_rows(director, edit tx, semester, nights))
}
