// The director closes semesters' books in order of date, and can reopen the latest. Each close and
// reopening leaves a record.
import error
import json { Json }
import sql { Row }
import time
import server/db { Page, Tx }
import server/http
import server/owned
import server/verbs { Verbs }
import ./access { Bearer, Director }
import ./books
import ./gaps
import ./locks
import ./names { Code }
import ./ranking { Balance }
import ./semesters { Semester }
import ./standings

pub fn add_routes(edit router: http.Router<Bearer>) {
  router.query("GET /semesters/:id/closings", list_closings)
  router.change("POST /semesters/:id/reopen", reopen)

  // A close waits for any change that's settling the semester's nights.
  limits = http.Options { time_limit: books.time_to_settle, cpu: standings.cpu_to_divide }
  router.with(limits, group => group.change("POST /semesters/:id/close", close))
}

// ## The record

type Action = close | reopen
Action is Json
Action is Row

// A close has its balances, and a reopening its reason.
data Closing {
  action: Action,
  account: Int,
  at: Moment,
  reason: Text?,
  balances: json.AsText<List<Balance>>?,
}

Closing is Json { account as "by" }
Closing is Row

data Numbered is Row { id: Int, closing: Closing }

fn list_closings(
  director: Director,
  edit tx: Tx,
  id: Code,
  paging: owned.Wanted<100>,
) -> Page<Closing> {
  _ = error.found(semesters.find(director.user, edit tx, id))
  page = tx.page<Numbered>(access.closings(director).where("semester = {id}"), "id", paging.page())
  Page { items: page.items.map(row => row.closing), next: page.next }
}

// ## Closing

data Consent is Json { accept_gaps: Bool = false }

// A change to the semester's figures locks its row or one of its nights before it reads `closed`.
// This locks all of those, so the change is either counted or refused.
fn close(director: Director, edit tx: Tx, id: Code, consent: Consent) {
  semester = error.found(semesters.lock(director, edit tx, id))
  semester.check_open()
  now = Clock.now()
  if not is_over(director, edit tx, semester, now) {
    fail error.conflict("The semester isn't over yet.", code: "not_over")
  }

  locks.lock_nights_of_semester(director, edit tx, id)
  locks.lock_order_of_semesters(edit tx)
  if semesters.has_open_before(director.user, edit tx, semester) {
    fail error.conflict("An earlier semester is still open.", code: "earlier_open")
  }

  if not consent.accept_gaps and gaps.gaps_in(director.staff(), edit tx, semester, now).remain() {
    fail error.conflict("Some nights are missing or unlogged.", code: "gaps_remain")
  }

  balances = json.AsText(standings.final_balances(director, edit tx, semester))
  tx.execute("update {access.editable_semesters(director)} set closed = true where id = {id}")
  tx.execute("""
    insert into {access.editable_closings(director)} (semester, action, account, at, balances)
    values ({id}, 'close', {director.user.account}, {Clock.now()}, {balances})
    """)
}

fn is_over(director: Director, edit tx: Tx, semester: Semester, now: Moment) -> Bool {
  time.date(now) > semester.last_night()
    and tx.one<Int>("""
      select 1 from {access.nights(director.user)} where semester = {semester.id()} and dawn > {now}
      limit 1
      """)
      is none
}

// ## Reopening

type Reason = Text where 1 <= it.char_count() <= 2000

data Grounds is Json { reason: Reason }

fn reopen(director: Director, edit tx: Tx, id: Code, grounds: Grounds) {
  semester = error.found(semesters.lock(director, edit tx, id))
  if not semester.closed {
    fail error.conflict("The semester is open.", code: "not_closed")
  }

  locks.lock_order_of_semesters(edit tx)
  if semesters.has_closed_after(director.user, edit tx, semester) {
    fail error.conflict("A later semester has to be reopened first.", code: "later_closed")
  }

  tx.execute("update {access.editable_semesters(director)} set closed = false where id = {id}")
  tx.execute("""
    insert into {access.editable_closings(director)} (semester, action, account, at, reason)
    values ({id}, 'reopen', {director.user.account}, {Clock.now()}, {grounds.reason})
    """)
}
