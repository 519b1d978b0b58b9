// A program is time that's granted to some astronomers for a semester, by one partner or several.
import error
import format
import json { Json }
import sql { Row }
import time { Date }
import server/db { Page, Tx }
import server/http { Created }
import server/owned
import server/row
import server/row_ids { Id }
import server/verbs { Verbs }
import ./access { Bearer, Director, Programs, User }
import ./entries { Kind }
import ./minutes { Minute }
import ./names { Code, Name }
import ./semesters { Semester }
import ./shares { Share, Shares }
import ./weights { WeightedMinutes }

pub fn add_routes(edit router: http.Router<Bearer>) {
  router.query("GET /programs", list_programs)
  router.query("GET /programs/:id", show_program)
  router.query("GET /programs/:id/charges", list_charges)
  router.change("POST /semesters/:semester/programs", add_program)
  router.change("PUT /programs/:id", replace_grant)
  router.change("DELETE /programs/:id", delete_program)
}

// ## Reading

// What remains is negative if the program has overrun.
data Summary is Json, Row {
  id: Code,
  semester: Code,
  title: Name,
  allocation: WeightedMinutes,
  charged: WeightedMinutes,
  remaining: WeightedMinutes,
}

fn summaries(user: User) -> sql.Rows<Summary> {
  """
    select id, semester, title, allocation, charged, allocation - charged as remaining
    from {access.visible_programs(user)}, lateral (
      select coalesce(sum(amount), 0) as charged from {access.visible_charges(user)}
      where charge.program = program.id) as total
    """
}

data Filter is http.Query { semester: Code? = none }

fn list_programs(
  user: User,
  edit tx: Tx,
  filter: Filter,
  paging: owned.Wanted<100>,
) -> Page<Summary> {
  var rows = summaries(user)
  if filter.semester is some(semester) { rows = rows.where("semester = {semester}") }
  tx.page<Summary>(rows, "id", paging.page())
}

data Program is Json { summary: format.Flat<Summary>, shares: List<Share>, astronomers: List<Int> }

fn show_program(user: User, edit tx: Tx, id: Code) -> Program {
  Program {
    summary: format.Flat(error.found(tx.find<Summary>(summaries(user), id))),
    shares: shares_of(user, edit tx, id),
    astronomers: tx.all<Int>(
      "select account from {access.visible_teams(user)} where program = {id} order by account"
    ),
  }
}

fn shares_of(user: User, edit tx: Tx, id: Str) -> List<Share> {
  tx.all<Share>(
    "select * from {access.visible_program_shares(user)} where program = {id} order by partner"
  )
}

// The times are the whole entry's, and `minutes` is how many of them it got in this night.
data Charge is Json, Row {
  night: Date,
  entry: Int,
  kind: Kind,
  starts_at: Minute,
  ends_at: Minute,
  minutes: Int,
  amount: WeightedMinutes,
}

fn list_charges(user: User, edit tx: Tx, id: Code, paging: owned.Wanted<100>) -> Page<Charge> {
  _ = error.found(tx.one<Text>("select id from {access.visible_programs(user)} where id = {id}"))
  rows: sql.Rows<Charge> = """
    select night, charge.entry, kind, starts_at, ends_at, minutes, amount
    from {access.visible_charges(user)}
      join {access.visible_charged_entries(user)} on entry.id = charge.entry
    where program = {id}
    """
  tx.page<Charge>(rows, "night, starts_at, entry", paging.page())
}

// ## Granting time

// The most is more than a year of moonless minutes at the highest weight.
type Allocation = WeightedMinutes where 0 <= it <= 10_000_000
type Team = List<Int> where it.size <= 200, "must have at most 200 accounts"

data Grant is Json { title: Name, allocation: Allocation, shares: Shares, astronomers: Team }
data NewProgram is Json { id: Code, grant: format.Flat<Grant> }
data Added is Json, Row { id: Id<Programs> }

fn add_program(director: Director, edit tx: Tx, semester: Code, new: NewProgram) -> Created<Added> {
  error.found(semesters.hold(director, edit tx, semester)).check_open()
  grant = new.grant.value
  added = row.required(tx.execute_one<Added>("""
    insert into {access.editable_programs(director)} (id, semester, title, allocation)
    values ({new.id}, {semester}, {grant.title}, {grant.allocation})
    returning id
    """))

  add_shares_and_team(director, edit tx, new.id, semester, grant)
  Created(added)
}

data Granted { semester: Semester, allocation: WeightedMinutes }

// Holds the program's semester, and locks the program in a way that still lets it be logged.
fn lock_program(director: Director, edit tx: Tx, id: Code) -> Granted {
  programs = access.editable_programs(director)
  semester = error.found(tx.one<Code>("select semester from {programs} where id = {id}"))
  held = error.found(semesters.hold(director, edit tx, semester))
  allocation = tx.one<WeightedMinutes>(
    "select allocation from {programs} where id = {id} and semester = {semester} for no key update"
  )
  Granted { semester: held, allocation: error.found(allocation) }
}

// New shares apply to all of the program's charges, including those that it already has.
fn replace_grant(director: Director, edit tx: Tx, id: Code, grant: Grant) {
  Granted { semester, allocation } = lock_program(director, edit tx, id)
  if grant.allocation != allocation
      or Set.of(grant.shares) != Set.of(shares_of(director.user, edit tx, id)) {
    semester.check_open()
  }

  tx.execute("""
    update {access.editable_programs(director)}
    set title = {grant.title}, allocation = {grant.allocation}
    where id = {id}
    """)

  tx.execute("delete from {access.editable_program_shares(director)} where program = {id}")
  tx.execute("delete from {access.editable_teams(director)} where program = {id}")
  add_shares_and_team(director, edit tx, id, semester.id(), grant)
}

data ProgramShare is Row { program: Text, semester: Text, share: Share }
data TeamMember is Row { program: Text, account: Int }

fn add_shares_and_team(director: Director, edit tx: Tx, program: Str, semester: Str, grant: Grant) {
  _ = tx.insert_all(
    access.editable_program_shares(director),
    grant.shares.map(share => ProgramShare { program, semester, share }),
  )
  _ = tx.insert_all(
    access.editable_teams(director),
    Set.of(grant.astronomers).keys().map(account => TeamMember { program, account }),
  )
}

fn delete_program(director: Director, edit tx: Tx, id: Code) {
  lock_program(director, edit tx, id).semester.check_open()
  in_use = error.conflict("The program is in the log.", code: "in_use")
  logged = access.entry_programs(director.staff())
  if tx.one<Int>("select 1 from {logged} where program = {id} limit 1") is not none { fail in_use }

  // An entry may have been logged since that.
  _ = tx.try_execute(
    "delete from {access.editable_programs(director)} where id = {id}"
  ) catch error.Error { cause: :foreign_key(_), .. } {
    fail in_use
  }
}
