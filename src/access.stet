// Who is calling, and which rows they may reach. A statement takes each table from one of these
// functions, and each function asks for the caller that it's meant for.

import json { Json }
import keys
import sql { Row }
import server/auth
import server/http { MaybeStaff, SignedIn, Staff }
import server/row_ids
import server/tables
import server/verbs

// ## Callers

// In order of rank, since the library knows a role by its number. Operators and directors are
// Staff.
pub type Role = astronomer | operator | director
pub Role is Json
pub Role is Row

const director_rank = 2
expect director_rank == Int(Role.director)

pub type Director = verbs.HasRole<Text, director_rank>

// The first migration adds this account, which is a director's.
const admin_id: Str = "1"

data TokenOwner is Row { id: Int, role: Role }

// The admin's token is a setting. Every other is stored, as its hash.
pub fn sign_in(request: http.SignInRequest, admin_token: keys.Key) -> auth.SignIn<Text> {
  proof = auth.verify_key("ADMIN_TOKEN", request.bearer(), admin_token) catch e {
    return auth.key_unavailable(e)
  }

  if proof is not none {
    return auth.by_proof_lookup(proof, _ => :found(copy admin_id, director_rank))
  }

  auth.by_hash(request.bearer(), hash => {
    owner = Accounts.whole().find_by_token<TokenOwner>("token_hash", hash) else return :unknown
    :found("{owner.id}", Int(owner.role))
  })
}

pub fn account_id(caller_id: Str) -> Int {
  caller_id.to_int() else panic("sign_in names a caller by their account's id")
}

// ## Tables

pub type Table<T> = sql.Writable<T, sql.Everyone>

pub type Accounts {}
Accounts is tables.Shared { name = "account" }

pub fn accounts(_: Director) -> Table<Accounts> { Accounts.rows() }

pub type Partners {}
Partners is tables.Shared { name = "partner" }

pub fn partners(_: SignedIn<Text>) -> sql.Rows<Partners> { Partners.rows().read_only() }
pub fn editable_partners(_: Director) -> Table<Partners> { Partners.rows() }

pub type Semesters {}
Semesters is tables.Shared { name = "semester" }

// A change can then reply with an Id, and the reply isn't repeated once its row has been deleted.
pub Semesters is row_ids.Table {
  fn column() -> row_ids.Column { Semesters.whole().ids_in("id") }
}

pub fn semesters(_: SignedIn<Text>) -> sql.Rows<Semesters> { Semesters.rows().read_only() }
pub fn editable_semesters(_: Director) -> Table<Semesters> { Semesters.rows() }

pub type SemesterShares {}
SemesterShares is tables.Shared { name = "semester_share" }

pub fn semester_shares(_: SignedIn<Text>) -> sql.Rows<SemesterShares> {
  SemesterShares.rows().read_only()
}

pub fn editable_semester_shares(_: Director) -> Table<SemesterShares> { SemesterShares.rows() }

pub type Programs {}

Programs is tables.Shared {
  name = "program"
  fixed = ["semester"]
}

pub Programs is row_ids.Table {
  fn column() -> row_ids.Column { Programs.whole().ids_in("id") }
}

// Operators and directors see every program, and an astronomer only those whose team they're on.
pub fn visible_programs(user: MaybeStaff<Text>) -> sql.Rows<Programs> {
  if user.staff is not none { return Programs.rows().read_only() }

  me = account_id(user.caller.id)
  Programs.rows()
    .where("id in (select team.program from {Teams.rows()} team where team.account = {me})")
    .read_only()
}

pub fn editable_programs(_: Director) -> Table<Programs> { Programs.rows() }

pub type ProgramShares {}
ProgramShares is tables.Shared { name = "program_share" }

pub fn visible_program_shares(user: MaybeStaff<Text>) -> sql.Rows<ProgramShares> {
  ProgramShares.rows().where("program in (select p.id from {visible_programs(user)} p)").read_only()
}

pub fn editable_program_shares(_: Director) -> Table<ProgramShares> { ProgramShares.rows() }

pub type Teams {}
Teams is tables.Shared { name = "team_member" }

pub fn visible_teams(user: MaybeStaff<Text>) -> sql.Rows<Teams> {
  Teams.rows().where("program in (select p.id from {visible_programs(user)} p)").read_only()
}

pub fn editable_teams(_: Director) -> Table<Teams> { Teams.rows() }

pub type Nights {}

Nights is tables.Shared {
  name = "night"
  fixed = ["semester"]
}

pub fn nights(_: SignedIn<Text>) -> sql.Rows<Nights> { Nights.rows().read_only() }
pub fn nights_for_staff(_: Staff<Text>) -> sql.Rows<Nights> { Nights.rows().read_only() }
pub fn editable_nights(_: Director) -> Table<Nights> { Nights.rows() }

pub type Entries {}
Entries is tables.Shared { name = "entry" }

pub fn entries(_: Staff<Text>) -> Table<Entries> { Entries.rows() }

pub type EntryPrograms {}
EntryPrograms is tables.Shared { name = "entry_program" }

pub fn entry_programs(_: Staff<Text>) -> Table<EntryPrograms> { EntryPrograms.rows() }
pub fn logged_programs(_: Director) -> sql.Rows<EntryPrograms> { EntryPrograms.rows().read_only() }

pub type NightTotals {}
NightTotals is tables.Shared { name = "night_total" }

pub fn night_totals(_: Staff<Text>) -> sql.Rows<NightTotals> { NightTotals.rows().read_only() }
pub fn audited_totals(_: Director) -> sql.Rows<NightTotals> { NightTotals.rows().read_only() }

pub type Charges {}
Charges is tables.Shared { name = "charge" }

pub fn all_charges(_: Staff<Text>) -> sql.Rows<Charges> { Charges.rows().read_only() }
pub fn audited_charges(_: Director) -> sql.Rows<Charges> { Charges.rows().read_only() }

pub fn visible_charges(user: MaybeStaff<Text>) -> sql.Rows<Charges> {
  Charges.rows().where("program in (select p.id from {visible_programs(user)} p)").read_only()
}

// The log's entries that those charges are for.
pub fn charged_entries(user: MaybeStaff<Text>) -> sql.Rows<Entries> {
  Entries.rows().where("id in (select c.entry from {visible_charges(user)} c)").read_only()
}

pub data Books {
  semesters: sql.Rows<Semesters>,
  nights: sql.Rows<Nights>,
  entries: sql.Rows<Entries>,
  entry_programs: sql.Rows<EntryPrograms>,
  totals: Table<NightTotals>,
  charges: Table<Charges>,
}

// The only way to write totals and charges. package.stet lets only books.stet call this.
pub fn books() -> Books {
  Books {
    semesters: Semesters.rows().read_only(),
    nights: Nights.rows().read_only(),
    entries: Entries.rows().read_only(),
    entry_programs: EntryPrograms.rows().read_only(),
    totals: NightTotals.rows(),
    charges: Charges.rows(),
  }
}
