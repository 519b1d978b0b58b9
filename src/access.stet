// Which rows a caller may reach. A statement takes each table from one of these functions, and each
// function asks for the caller that it's meant for. callers.stet says who those are. The names
// follow one pattern, and a director can pass their `user` or `staff()` where less is asked for:
// - A plain name, such as `nights`, reads every row.
// - `visible_…` reads every row for staff, and only an astronomer's own for them.
// - `editable_…` is for statements that write or lock rows.
part callers

import sql
import server/row_ids
import server/tables

pub type Table<T> = sql.Writable<T, sql.Everyone>

pub type Accounts {}
Accounts is tables.Shared { name = "account" }

pub fn accounts(_: Director) -> sql.Rows<Accounts> { Accounts.rows().read_only() }
pub fn editable_accounts(_: Director) -> Table<Accounts> { Accounts.rows() }

pub type Partners {}
Partners is tables.Shared { name = "partner" }

pub fn partners(_: User) -> sql.Rows<Partners> { Partners.rows().read_only() }
pub fn editable_partners(_: Director) -> Table<Partners> { Partners.rows() }

pub type Semesters {}
Semesters is tables.Shared { name = "semester" }

// A change can then reply with an Id, and the reply isn't repeated once its row has been deleted.
pub Semesters is row_ids.Table {
  fn column() -> row_ids.Column { Semesters.whole().ids_in("id") }
}

pub fn semesters(_: User) -> sql.Rows<Semesters> { Semesters.rows().read_only() }
pub fn editable_semesters(_: Director) -> Table<Semesters> { Semesters.rows() }

pub type SemesterShares {}
SemesterShares is tables.Shared { name = "semester_share" }

pub fn semester_shares(_: User) -> sql.Rows<SemesterShares> { SemesterShares.rows().read_only() }

pub fn editable_semester_shares(_: Director) -> Table<SemesterShares> { SemesterShares.rows() }

pub type Closings {}
Closings is tables.Shared { name = "closing" }

pub fn closings(_: Director) -> sql.Rows<Closings> { Closings.rows().read_only() }
pub fn editable_closings(_: Director) -> Table<Closings> { Closings.rows() }

pub type Programs {}

Programs is tables.Shared {
  name = "program"
  fixed = ["semester"]
}

pub Programs is row_ids.Table {
  fn column() -> row_ids.Column { Programs.whole().ids_in("id") }
}

// Operators and directors see every program, and an astronomer only those whose team they're on.
pub fn visible_programs(user: User) -> sql.Rows<Programs> {
  if user.is_staff { return Programs.rows().read_only() }

  Programs.rows()
    .where(
      "id in (select team.program from {Teams.rows()} team where team.account = {user.account})"
    )
    .read_only()
}

pub fn editable_programs(_: Director) -> Table<Programs> { Programs.rows() }

pub type ProgramShares {}
ProgramShares is tables.Shared { name = "program_share" }

pub fn visible_program_shares(user: User) -> sql.Rows<ProgramShares> {
  if user.is_staff { return ProgramShares.rows().read_only() }

  ProgramShares.rows().where("program in (select p.id from {visible_programs(user)} p)").read_only()
}

pub fn editable_program_shares(_: Director) -> Table<ProgramShares> { ProgramShares.rows() }

pub type Teams {}
Teams is tables.Shared { name = "team_member" }

pub fn visible_teams(user: User) -> sql.Rows<Teams> {
  Teams.rows().where("program in (select p.id from {visible_programs(user)} p)").read_only()
}

pub fn editable_teams(_: Director) -> Table<Teams> { Teams.rows() }

pub type Nights {}

Nights is tables.Shared {
  name = "night"
  fixed = ["semester"]
}

pub fn nights(_: User) -> sql.Rows<Nights> { Nights.rows().read_only() }
pub fn editable_nights(_: Director) -> Table<Nights> { Nights.rows() }

// An operator has to lock nights, and only rows that can be written can be locked. package.stet
// lets only locks.stet call this.
pub fn nights_to_lock(_: Staff) -> Table<Nights> { Nights.rows() }

// The nights whose reports they may read. An astronomer's are those that their programs are logged
// in. A program has a charge in each night that its entries reach, even if that's 0.
pub fn visible_nights(user: User) -> sql.Rows<Nights> {
  if user.is_staff { return nights(user) }

  nights(user).where("date in (select c.night from {visible_charges(user)} c)")
}

pub type TimeLocks {}
TimeLocks is tables.Shared { name = "time_lock" }

pub fn editable_time_locks(_: Staff) -> Table<TimeLocks> { TimeLocks.rows() }

pub type Entries {}
Entries is tables.Shared { name = "entry" }

pub fn entries(_: Staff) -> sql.Rows<Entries> { Entries.rows().read_only() }
pub fn editable_entries(_: Staff) -> Table<Entries> { Entries.rows() }

pub type EntryPrograms {}
EntryPrograms is tables.Shared { name = "entry_program" }

pub fn entry_programs(_: Staff) -> sql.Rows<EntryPrograms> { EntryPrograms.rows().read_only() }
pub fn editable_entry_programs(_: Staff) -> Table<EntryPrograms> { EntryPrograms.rows() }

pub type NightTotals {}
NightTotals is tables.Shared { name = "night_total" }

pub fn night_totals(_: Staff) -> sql.Rows<NightTotals> { NightTotals.rows().read_only() }

pub fn visible_totals(user: User) -> sql.Rows<NightTotals> {
  NightTotals.rows().where("night in (select n.date from {visible_nights(user)} n)").read_only()
}

pub type Charges {}
Charges is tables.Shared { name = "charge" }

pub fn visible_charges(user: User) -> sql.Rows<Charges> {
  if user.is_staff { return Charges.rows().read_only() }

  Charges.rows().where("program in (select p.id from {visible_programs(user)} p)").read_only()
}

// The log's entries that those charges are for.
pub fn visible_charged_entries(user: User) -> sql.Rows<Entries> {
  Entries.rows().where("id in (select c.entry from {visible_charges(user)} c)").read_only()
}

pub data Books {
  semesters: sql.Rows<Semesters>,
  nights: sql.Rows<Nights>,
  entries: sql.Rows<Entries>,
  entry_programs: sql.Rows<EntryPrograms>,
  totals: Table<NightTotals>,
  charges: Table<Charges>,
}

// The only way to write totals and charges. package.stet lets only books.stet call this.
pub fn books() -> Books {
  Books {
    semesters: Semesters.rows().read_only(),
    nights: Nights.rows().read_only(),
    entries: Entries.rows().read_only(),
    entry_programs: EntryPrograms.rows().read_only(),
    totals: NightTotals.rows(),
    charges: Charges.rows(),
  }
}
