// Who is calling, and which rows they may reach. A statement takes each table from one of these
// functions, and each function asks for the caller that it's meant for.

import error
import json { Json }
import keys
import sql { Row }
import server/auth
import server/db { Tx }
import server/http { SignedIn }
import server/row_ids
import server/tables
import server/verbs

// ## Callers

// In order of rank, since the library knows a role by its number.
pub type Role = astronomer | operator | director
pub Role is Json
pub Role is Row

// An account, and the hash of the token that was sent for it. That's none for ADMIN_TOKEN.
pub type Bearer { account: Int, token_hash: [u8; 32]? }

// The first migration adds this account, which is a director's.
const admin = Bearer { account: 1, token_hash: none }

data TokenOwner is Row { id: Int, role: Role }

// The admin's token is a setting. Every other is stored, as its hash.
pub fn sign_in(request: http.SignInRequest, admin_token: keys.Key) -> auth.SignIn<Bearer> {
  proof = auth.verify_key("ADMIN_TOKEN", request.bearer(), admin_token) catch e {
    return auth.key_unavailable(e)
  }

  if proof is not none {
    return auth.by_proof_lookup_with_id(proof, _ => :found(admin, Int(Role.director)), account_id)
  }

  auth.by_hash_with_id(request.bearer(), find_bearer, account_id)
}

fn find_bearer(take hash: [u8; 32]) -> auth.LookupResult<Bearer> {
  owner = Accounts.whole().find_by_token<TokenOwner>("token_hash", hash) else return :unknown
  :found(Bearer { account: owner.id, token_hash: hash }, Int(owner.role))
}

fn account_id(bearer: Bearer) -> Text { "{bearer.account}" }

fn token_replaced() -> error.Error { error.new(401, "That token has been replaced.") }

// Someone whose token still works in the handler's own transaction. `sign_in` runs before the body
// has arrived, and a token can be ended in between.
pub check User { pub readonly account: Int, token_hash: [u8; 32]?, is_staff: Bool }

pub fn User.check_token(self, edit tx: Tx) {
  if @token_hash is some(hash)
      and tx.one<Int>("select id from {Accounts.rows()} where token_hash = {hash}") is none {
    fail token_replaced()
  }
}

fn current_user(by: SignedIn<Bearer>, edit tx: Tx) -> User {
  Bearer { account, token_hash } = by.id
  user = User { account, token_hash, is_staff: by.role >= Int(Role.operator) }
  user.check_token(edit tx)
  user
}

pub User is verbs.Caller<Bearer> {
  checks = ["current token"]
  fn admit(take by: SignedIn<Bearer>, _: (), edit tx: Tx) -> User { current_user(by, edit tx) }
}

// An operator or a director.
pub check Staff { pub readonly user: User }

pub Staff is verbs.Caller<Bearer> {
  checks = ["current token"]
  role = Int(Role.operator)
  fn admit(take by: SignedIn<Bearer>, _: (), edit tx: Tx) -> Staff {
    Staff { user: current_user(by, edit tx) }
  }
}

pub check Director { pub readonly user: User }

pub Director is verbs.Caller<Bearer> {
  checks = ["current token"]
  role = Int(Role.director)
  fn admit(take by: SignedIn<Bearer>, _: (), edit tx: Tx) -> Director {
    Director { user: current_user(by, edit tx) }
  }
}

pub fn Director.staff(self) -> Staff { Staff { user: @user } }

// A director who is replacing a token. The account that's being shut out can tie up every
// connection that transactions may use, so this one uses no transaction. The pool keeps two
// connections for single statements.
pub check Issuer { bearer: Bearer }

pub Issuer is verbs.Caller<Bearer> {
  checks = ["current token"]  // by `set_token`, which is all that an Issuer can do
  role = Int(Role.director)
  fn admit(take by: SignedIn<Bearer>, _: (), edit _tx: verbs.NoDatabase) -> Issuer {
    Issuer { bearer: by.id }
  }
}

// The database's `issue_token` checks the issuer's own token under a lock, so a director who is
// being shut out can't issue themselves another. As an update with a subquery, the library would
// run that in a transaction.
pub fn Issuer.set_token(self, account: Int, hash: [u8; 32]) {
  own = @bearer.token_hash
  if db.execute("select 1 where issue_token({own}, {account}, {hash})") > 0 { return }
  if own is some(sent) and find_bearer(sent) is :unknown { fail token_replaced() }
  fail error.not_found()
}

// ## Tables

pub type Table<T> = sql.Writable<T, sql.Everyone>

pub type Accounts {}
Accounts is tables.Shared { name = "account" }

pub fn accounts(_: Director) -> Table<Accounts> { Accounts.rows() }

pub type Partners {}
Partners is tables.Shared { name = "partner" }

pub fn partners(_: User) -> sql.Rows<Partners> { Partners.rows().read_only() }
pub fn editable_partners(_: Director) -> Table<Partners> { Partners.rows() }

pub type Semesters {}
Semesters is tables.Shared { name = "semester" }

// A change can then reply with an Id, and the reply isn't repeated once its row has been deleted.
pub Semesters is row_ids.Table {
  fn column() -> row_ids.Column { Semesters.whole().ids_in("id") }
}

pub fn semesters(_: User) -> sql.Rows<Semesters> { Semesters.rows().read_only() }
pub fn editable_semesters(_: Director) -> Table<Semesters> { Semesters.rows() }

pub type SemesterShares {}
SemesterShares is tables.Shared { name = "semester_share" }

pub fn semester_shares(_: User) -> sql.Rows<SemesterShares> { SemesterShares.rows().read_only() }

pub fn editable_semester_shares(_: Director) -> Table<SemesterShares> { SemesterShares.rows() }

pub type Closings {}
Closings is tables.Shared { name = "closing" }

pub fn closings(_: Director) -> Table<Closings> { Closings.rows() }

pub type Programs {}

Programs is tables.Shared {
  name = "program"
  fixed = ["semester"]
}

pub Programs is row_ids.Table {
  fn column() -> row_ids.Column { Programs.whole().ids_in("id") }
}

// Operators and directors see every program, and an astronomer only those whose team they're on.
pub fn visible_programs(user: User) -> sql.Rows<Programs> {
  if user.is_staff { return Programs.rows().read_only() }

  Programs.rows()
    .where(
      "id in (select team.program from {Teams.rows()} team where team.account = {user.account})"
    )
    .read_only()
}

pub fn editable_programs(_: Director) -> Table<Programs> { Programs.rows() }

pub type ProgramShares {}
ProgramShares is tables.Shared { name = "program_share" }

pub fn visible_program_shares(user: User) -> sql.Rows<ProgramShares> {
  ProgramShares.rows().where("program in (select p.id from {visible_programs(user)} p)").read_only()
}

pub fn editable_program_shares(_: Director) -> Table<ProgramShares> { ProgramShares.rows() }

pub type Teams {}
Teams is tables.Shared { name = "team_member" }

pub fn visible_teams(user: User) -> sql.Rows<Teams> {
  Teams.rows().where("program in (select p.id from {visible_programs(user)} p)").read_only()
}

pub fn editable_teams(_: Director) -> Table<Teams> { Teams.rows() }

pub type Nights {}

Nights is tables.Shared {
  name = "night"
  fixed = ["semester"]
}

pub fn nights(_: User) -> sql.Rows<Nights> { Nights.rows().read_only() }
pub fn nights_for_staff(_: Staff) -> sql.Rows<Nights> { Nights.rows().read_only() }
pub fn editable_nights(_: Director) -> Table<Nights> { Nights.rows() }

// Only rows that can be written can be locked. package.stet lets only locks.stet call this.
pub fn nights_to_lock(_: Staff) -> Table<Nights> { Nights.rows() }

// The nights whose reports they may read. An astronomer's are those that their programs are logged
// in. A program has a charge in each night that its entries reach, even if that's 0.
pub fn reported_nights(user: User) -> sql.Rows<Nights> {
  if user.is_staff { return nights(user) }

  nights(user).where("date in (select c.night from {visible_charges(user)} c)")
}

pub type TimeLocks {}
TimeLocks is tables.Shared { name = "time_lock" }

pub fn time_locks(_: Staff) -> Table<TimeLocks> { TimeLocks.rows() }

pub type Entries {}
Entries is tables.Shared { name = "entry" }

pub fn entries(_: Staff) -> Table<Entries> { Entries.rows() }

pub type EntryPrograms {}
EntryPrograms is tables.Shared { name = "entry_program" }

pub fn entry_programs(_: Staff) -> Table<EntryPrograms> { EntryPrograms.rows() }
pub fn logged_programs(_: Director) -> sql.Rows<EntryPrograms> { EntryPrograms.rows().read_only() }

pub type NightTotals {}
NightTotals is tables.Shared { name = "night_total" }

pub fn night_totals(_: Staff) -> sql.Rows<NightTotals> { NightTotals.rows().read_only() }
pub fn audited_totals(_: Director) -> sql.Rows<NightTotals> { NightTotals.rows().read_only() }

pub fn visible_totals(user: User) -> sql.Rows<NightTotals> {
  NightTotals.rows().where("night in (select n.date from {reported_nights(user)} n)").read_only()
}

pub type Charges {}
Charges is tables.Shared { name = "charge" }

pub fn audited_charges(_: Director) -> sql.Rows<Charges> { Charges.rows().read_only() }

pub fn visible_charges(user: User) -> sql.Rows<Charges> {
  if user.is_staff { return Charges.rows().read_only() }

  Charges.rows().where("program in (select p.id from {visible_programs(user)} p)").read_only()
}

// The log's entries that those charges are for.
pub fn charged_entries(user: User) -> sql.Rows<Entries> {
  Entries.rows().where("id in (select c.entry from {visible_charges(user)} c)").read_only()
}

pub data Books {
  semesters: sql.Rows<Semesters>,
  nights: sql.Rows<Nights>,
  entries: sql.Rows<Entries>,
  entry_programs: sql.Rows<EntryPrograms>,
  totals: Table<NightTotals>,
  charges: Table<Charges>,
}

// The only way to write totals and charges. package.stet lets only books.stet call this.
pub fn books() -> Books {
  Books {
    semesters: Semesters.rows().read_only(),
    nights: Nights.rows().read_only(),
    entries: Entries.rows().read_only(),
    entry_programs: EntryPrograms.rows().read_only(),
    totals: NightTotals.rows(),
    charges: Charges.rows(),
  }
}
