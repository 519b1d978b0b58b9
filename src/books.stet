// Stores each night's ledger. Any change to the log or the almanac settles the nights that it
// touches in its own transaction, and that works them out again from the start. The database
// deletes a touched night's totals, and won't commit without them, so that can't be forgotten.
//
// Whoever settles a night has to have locked it first, as locks.stet describes.
import error
import sql { Row }
import time { Date }
import server/db { Tx }
import ./access
import ./entries { Entry }
import ./ledger { Bill, Total }
import ./names { Code }
import ./sky { Night, NightRow }
import ./weights { Weight, WeightedMinutes }

const max_entries_per_night = 1000

// For each route that settles. A long fault or a new almanac can change every charge of a year,
// which takes about a minute if its nights are full.
pub const time_to_settle = 5m

data WeightedNight is Row { row: NightRow, moonless_weight: Weight }

// A closed night is never worked out again. So if a change has made the database delete its
// totals, that change can't commit.
pub fn settle(edit tx: Tx, dates: [Date]) {
  books = access.books()
  nights = tx.all<WeightedNight>("""
    select date, dusk, dawn, moonlight, semester, moonless_weight
    from {books.nights} join {books.semesters} on semester.id = night.semester
    where date = any({dates}::date[]) and not closed order by date
    """)

  for night in nights { settle_night(edit tx, night.row, night.moonless_weight) }
}

data Logged is Row { id: Int, entry: Entry }

// Programs are in order of their ids, which decides who pays a calibration's odd hundredths.
fn log_of(edit tx: Tx, night: Night) -> List<Logged> {
  books = access.books()
  log = tx.all<Logged>("""
    select id, kind, starts_at, ends_at, array(
      select program from {books.entry_programs} where entry_program.entry = entry.id
      order by program) as programs
    from {books.entries} where starts_at < {night.dawn} and ends_at > {night.dusk}
    """)

  if log.size > max_entries_per_night {
    fail error.conflict("A night has at most {max_entries_per_night} entries.", code: "night_full")
  }

  log
}

data NightTotal is Row { night: Date, total: Total }

data Charge is Row {
  night: Date,
  semester: Code,
  entry: Int,
  program: Code,
  minutes: Int,
  amount: WeightedMinutes,
}

fn settle_night(edit tx: Tx, row: NightRow, moonless_weight: Weight) {
  night = row.night()
  log = log_of(edit tx, night)
  settled = ledger.account_for(night, moonless_weight, log.map(logged => logged.entry))
  store_totals(edit tx, night.date, settled.totals)
  charges = charges_of(night.date, row.semester, log, settled.bills)
  store_charges(edit tx, night.date, Set.of(charges))
}

// Whether the charge is what the bill asks of the entry's program at position `payer`.
spec fn is_for(charge: Charge, logged: Logged, bill: Bill, payer: Int) -> Bool {
  charge.entry == logged.id
    and logged.entry.programs.get(payer) == charge.program
    and charge.minutes == bill.minutes
    and bill.amounts.get(payer) == charge.amount
}

fn charges_of(night: Date, semester: Code, log: [Logged], bills: [Bill]) -> List<Charge> {
  require bills.size == log.size

  // Each of an entry's programs gets its own part of that entry's bill, and nobody else gets any.
  claim every at, logged in log {
    every payer in 0..logged.entry.programs.size {
      any charge in result { is_for(charge, logged, bills[at], payer) }
    }
  }

  claim every charge in result {
    charge.night == night and charge.semester == semester and any at, logged in log {
      any payer in 0..logged.entry.programs.size { is_for(charge, logged, bills[at], payer) }
    }
  }

  // Nobody gets it twice.
  claim result.size == log.sum(logged => logged.entry.programs.size)

  var charges = List<Charge>()
  for at, logged in log {
    bill = bills[at]
    for payer, program in logged.entry.programs {
      (minutes, amount) = (bill.minutes, bill.amounts[payer])
      charges.push(Charge { night, semester, entry: logged.id, program, minutes, amount })
    }
  }

  charges
}

fn store_totals(edit tx: Tx, night: Date, totals: [Total]) {
  rows = access.books().totals
  tx.execute("delete from {rows} where night = {night}")
  _ = tx.insert_all(rows, totals.map(total => NightTotal { night, total }))
}

// A new entry leaves most of a night's charges as they were, so only the difference is written.
fn store_charges(edit tx: Tx, night: Date, charges: Set<Charge>) {
  rows = access.books().charges
  stored = Set.of(tx.all<Charge>("select * from {rows} where night = {night}"))
  stale = stored.difference(charges).keys()
  (entry_ids, programs) = (stale.map(charge => charge.entry), stale.map(charge => charge.program))
  tx.execute("""
    delete from {rows} where night = {night}
      and (entry, program) in (select * from unnest({entry_ids}::bigint[], {programs}::text[]))
    """)
  _ = tx.insert_all(rows, charges.difference(stored).keys())
}
