// The supplied tables of twilight and moonlight.
import error
import json { Json }
import server/db { Tx }
import server/http
import server/verbs { Verbs }
import ./access { Bearer, Director, User }
import ./books
import ./locks
import ./names { Code }
import ./semesters { max_nights }
import ./sky { CheckedNight, Night, NightRow }

pub fn add_routes(edit router: http.Router<Bearer>) {
  router.query("GET /semesters/:semester/almanac", show_almanac)
  router.with(http.Options { max_body: 1 << 20, time_limit: books.time_to_settle }, group => {
    group.change("POST /semesters/:semester/almanac", supply_almanac)
  })
}

type Nights = List<Night>
  where it.size <= max_nights and Set.of(it.map(night => night.date)).size == it.size,
    "must have at most 366 nights, and each date once"

data Almanac is Json { nights: Nights }

fn show_almanac(user: User, edit tx: Tx, semester: Code) -> Almanac {
  _ = error.found(semesters.find(user, edit tx, semester))
  rows = tx.all<NightRow>(
    "select * from {access.nights(user)} where semester = {semester} order by date"
  )
  Almanac { nights: rows.map(row => row.night()) }
}

fn stray_moonlight(at: Int, dusk: Moment) -> error.Error {
  refusal = error.bad_request("has moonlight over 24 hours outside the night that begins at {dusk}")
  error.with_field(refusal, "nights[{at}]")
}

fn Almanac.checked_nights(self) -> List<CheckedNight> {
  var checked = List<CheckedNight>()
  for at, night in @nights {
    checked.push(CheckedNight.of(night) else fail stray_moonlight(at, night.dusk.moment()))
  }

  checked
}

// Adds nights, or corrects them. The semester's other nights stay as they are.
fn supply_almanac(director: Director, edit tx: Tx, semester: Code, almanac: Almanac) {
  nights = almanac.checked_nights()
  held = error.found(semesters.hold(director, edit tx, semester))
  held.check_open()
  for at, night in nights {
    if not (held.first_night() <= night.date <= held.last_night()) {
      fail error.conflict("nights[{at}] isn't in the semester.", code: "outside_semester")
    }
  }

  locks.lock_time_for_almanac(director, edit tx, nights)

  // This locks the nights' rows, so they have to be in order.
  _ = tx.insert_all(
    access.editable_nights(director),
    nights.map(night => NightRow.of(semester, night)).sorted_by(row => row.date),
    on_conflict: """
      (date) do update
      set dusk = excluded.dusk, dawn = excluded.dawn, moonlight = excluded.moonlight
      """,
  )
  books.settle(edit tx, nights.map(night => night.date))
}
