// Shows where a night's minutes went.
import error
import format
import json { Json }
import sql { Row }
import time { Date }
import server/db { Tx }
import server/http
import server/verbs { Verbs }
import ./access { Bearer, User }
import ./ledger { Total }
import ./minutes { Minute }
import ./names { Code }
import ./weights { WeightedMinutes }

pub fn add_routes(edit router: http.Router<Bearer>) {
  router.query("GET /nights/:date", show_night)
}

data Heading is Json, Row { date: Date, semester: Code, dusk: Minute, dawn: Minute }
data ProgramCharge is Json, Row { program: Code, amount: WeightedMinutes }

data NightReport is Json {
  heading: format.Flat<Heading>,
  totals: List<Total>,
  charges: List<ProgramCharge>,
}

// An astronomer gets the whole night's totals, but only their own programs' charges.
fn show_night(user: User, edit tx: Tx, date: Date) -> NightReport {
  heading = tx.one<Heading>("select * from {access.visible_nights(user)} where date = {date}")
  totals = tx.all<Total>("select * from {access.visible_totals(user)} where night = {date}")
  NightReport {
    heading: format.Flat(error.found(heading)),
    totals: totals.sorted_by(total => Int(total.category)),
    charges: tx.all<ProgramCharge>("""
      select program, sum(amount) as amount from {access.visible_charges(user)} where night = {date}
      group by program order by program
      """),
  }
}
