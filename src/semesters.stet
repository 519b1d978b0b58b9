// A semester fixes the partners' shares and the weight of moonless time, for a run of nights.
import error
import format
import json { Json }
import sql { Row }
import time { Date }
import server/db { Page, Tx }
import server/http { Created }
import server/owned
import server/row
import server/row_ids { Id }
import server/verbs { Verbs }
import ./access { Bearer, Director, Semesters, User }
import ./locks
import ./names { Code }
import ./shares { Share, Shares }
import ./weights { Weight }

pub fn add_routes(edit router: http.Router<Bearer>) {
  router.query("GET /semesters", list_semesters)
  router.query("GET /semesters/:id", show_semester)
  router.change("POST /semesters", add_semester)
  router.change("DELETE /semesters/:id", delete_semester)
}

pub const max_nights = 366

// These never change once the semester is set up, and nor do its shares.
data Terms { id: Code, first_night: Date, last_night: Date, moonless_weight: Weight }
  where 0 <= time.days_between(first_night, last_night) < max_nights,
    "must have from 1 to 366 nights"

pub type Semester { terms: format.Flat<Terms>, pub closed: Bool }
pub Semester is Json
pub Semester is Row

pub fn Semester.id(self) -> Code { @terms.value.id }
pub fn Semester.first_night(self) -> Date { @terms.value.first_night }
pub fn Semester.last_night(self) -> Date { @terms.value.last_night }

pub fn Semester.check_open(self) {
  if @closed {
    fail error.conflict("The semester is closed.", code: "semester_closed")
  }
}

pub fn find(user: User, edit tx: Tx, id: Str) -> Semester? {
  tx.find<Semester>(access.semesters(user), id)
}

// Like `find`, but nobody can close, reopen or delete the semester until this transaction ends.
pub fn hold(director: Director, edit tx: Tx, id: Str) -> Semester? {
  tx.one<Semester>("select * from {access.editable_semesters(director)} where id = {id} for share")
}

// For a close or a reopening. It waits for all who `hold` the semester.
pub fn lock(director: Director, edit tx: Tx, id: Str) -> Semester? {
  tx.one<Semester>(
    "select * from {access.editable_semesters(director)} where id = {id} for no key update"
  )
}

// The earliest semester after this one, even if there's a gap between them.
pub fn next_after(user: User, edit tx: Tx, semester: Semester) -> Code? {
  tx.one<Code>("""
    select id from {access.semesters(user)} where first_night > {semester.last_night()}
    order by first_night limit 1
    """)
}

pub fn has_open_before(user: User, edit tx: Tx, semester: Semester) -> Bool {
  tx.one<Int>("""
    select 1 from {access.semesters(user)} where first_night < {semester.first_night()} and not closed
    limit 1
    """)
    is not none
}

pub fn has_closed_after(user: User, edit tx: Tx, semester: Semester) -> Bool {
  tx.one<Int>("""
    select 1 from {access.semesters(user)} where first_night > {semester.last_night()} and closed
    limit 1
    """)
    is not none
}

pub fn shares_of(user: User, edit tx: Tx, id: Str) -> Shares {
  stored = tx.all<Share>(
    "select * from {access.semester_shares(user)} where semester = {id} order by partner"
  )
  Shares.of(stored) else panic("the database keeps a semester's shares whole")
}

fn list_semesters(user: User, edit tx: Tx, paging: owned.Wanted<100>) -> Page<Semester> {
  tx.page<Semester>(access.semesters(user), "first_night, id", paging.page())
}

data WithShares is Json { semester: format.Flat<Semester>, shares: Shares }

fn show_semester(user: User, edit tx: Tx, id: Code) -> WithShares {
  semester = error.found(find(user, edit tx, id))
  WithShares { semester: format.Flat(semester), shares: shares_of(user, edit tx, id) }
}

data NewSemester is Json { terms: format.Flat<Terms>, shares: Shares }
data Added is Json, Row { id: Id<Semesters> }
data SemesterShare is Row { semester: Code, share: Share }

fn add_semester(director: Director, edit tx: Tx, new: NewSemester) -> Created<Added> {
  terms = new.terms.value
  locks.lock_order_of_semesters(edit tx)
  added = row.required(tx.execute_one<Added>("""
    insert into {access.editable_semesters(director)} (id, first_night, last_night, moonless_weight)
    values ({terms.id}, {terms.first_night}, {terms.last_night}, {terms.moonless_weight})
    returning id
    """))

  _ = tx.insert_all(
    access.editable_semester_shares(director),
    new.shares.map(share => SemesterShare { semester: terms.id, share }),
  )
  Created(added)
}

// Its terms are fixed, so this is the way to mend a mistake in them.
fn delete_semester(director: Director, edit tx: Tx, id: Code) {
  tx.must_change("delete from {access.editable_semesters(director)} where id = {id}")
}
