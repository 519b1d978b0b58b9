// The operators' log. An entry isn't tied to one night, so a long fault is logged just once.
import error
import json { Json }
import sql { Row }
import time { Date }
import server/db { Page, Tx }
import server/http { Created }
import server/owned
import server/row
import server/verbs { Verbs }
import ./access { Bearer, Staff }
import ./books
import ./closed_nights { Event }
import ./entries { Kind }
import ./locks
import ./minutes { Minute, Span, minutes_per_day }
import ./names { Code }

pub fn add_routes(edit router: http.Router<Bearer>) {
  router.query("GET /log", list_entries)
  router.with(http.Options { time_limit: books.time_to_settle }, group => {
    group.change("POST /log", add_entry)
    group.change("PUT /log/:id", correct_entry)
    group.change("DELETE /log/:id", delete_entry)
  })
}

// ## Reading

data ShownEntry is Json, Row {
  id: Int,
  kind: Kind,
  starts_at: Minute,
  ends_at: Minute,
  programs: List<Code>,
  note: Text,
  logged_by: Int,
}

data Filter is http.Query { from: Minute? = none, to: Minute? = none }

fn list_entries(
  staff: Staff,
  edit tx: Tx,
  filter: Filter,
  paging: owned.Wanted<100>,
) -> Page<ShownEntry> {
  var rows: sql.Rows<ShownEntry> = """
    select id, kind, starts_at, ends_at, note, logged_by, array(
      select program from {access.entry_programs(staff)} where entry_program.entry = entry.id
      order by program) as programs
    from {access.entries(staff)}
    """
  if filter.from is some(from) { rows = rows.where("ends_at > {from}") }
  if filter.to is some(to) { rows = rows.where("starts_at < {to}") }
  tx.page<ShownEntry>(rows, "starts_at, id", paging.page())
}

// ## Writing

type Note = Text where it.char_count() <= 2000

// What an operator sends for an entry. `programs` is none if it was left out.
data Report<Programs> {
  kind: Kind,
  starts_at: Minute,
  ends_at: Minute,
  programs: Programs?,
  note: Note = "",
}

Report<Programs: Json> is Json { null_is_none = false }

type NewEntry = Report<List<Code>>

// This lets a null through, so that `corrected_programs` can say what to send instead.
type Correction = Report<List<Code>?>

// Returns the time that the report covers, or fails with what's wrong with it or its programs.
fn Report.checked_span(self, programs: [Code], now: Moment) -> Span {
  (kind, count) = (@kind, programs.size)
  error.check(count >= kind.least_programs, "An entry for {kind} needs a program.")
  error.check(
    count <= kind.most_programs,
    "An entry for {kind} has too many programs. The most is {kind.most_programs}.",
  )
  error.check(Set.of(programs).size == count, "An entry can't name a program twice.")

  if @ends_at <= @starts_at { fail error.bad_request("An entry must end after it starts.") }
  span = Span { starts_at: @starts_at, ends_at: @ends_at }
  error.check(@starts_at.moment() <= now, "An entry can't start in the future.")
  if kind.is_loss() {
    error.check(
      span.length() <= 366 * minutes_per_day,
      "Weather or a fault lasts at most 366 days.",
    )
  } else {
    error.check(span.length() <= minutes_per_day, "Work lasts at most 24 hours.")
  }

  span
}

data Added is Json { id: Int }

fn add_entry(staff: Staff, edit tx: Tx, report: NewEntry) -> Created<Added> {
  programs = report.programs else []
  span = report.checked_span(programs, Clock.now())
  nights = nights_to_change(staff, edit tx, none, Event { kind: report.kind, span })
  id = row.required(tx.execute_one<Int>("""
    insert into {access.editable_entries(staff)} (kind, starts_at, ends_at, note, logged_by)
    values ({report.kind}, {span.starts_at}, {span.ends_at}, {report.note}, {staff.user.account})
    returning id
    """))

  add_programs(staff, edit tx, id, programs)
  books.settle(edit tx, nights)
  Created(Added { id })
}

// Setup with no program is free, so a correction has to ask for that.
fn corrected_programs(report: Correction) -> List<Code> {
  match report.programs {
    some(some(given)) => given
    _ if report.kind is :setup =>
      fail bad_programs("must be given to correct setup, with [] for overhead")
    some(none) => fail bad_programs("is null")
    none => []
  }
}

fn bad_programs(take reason: error.Sentence) -> error.Error {
  error.with_field(error.bad_request(reason), "programs")
}

fn correct_entry(staff: Staff, edit tx: Tx, id: Int, report: Correction) {
  programs = corrected_programs(report)
  span = report.checked_span(programs, Clock.now())
  before = lock_entry(staff, edit tx, id)
  nights = nights_to_change(staff, edit tx, before, Event { kind: report.kind, span })
  tx.execute("""
    update {access.editable_entries(staff)}
    set kind = {report.kind}, starts_at = {span.starts_at}, ends_at = {span.ends_at},
      note = {report.note}, logged_by = {staff.user.account}
    where id = {id}
    """)

  tx.execute("delete from {access.editable_entry_programs(staff)} where entry = {id}")
  add_programs(staff, edit tx, id, programs)
  books.settle(edit tx, nights)
}

fn delete_entry(staff: Staff, edit tx: Tx, id: Int) {
  before = lock_entry(staff, edit tx, id)
  nights = nights_to_change(staff, edit tx, before, none)
  tx.execute("delete from {access.editable_entries(staff)} where id = {id}")
  books.settle(edit tx, nights)
}

fn lock_entry(staff: Staff, edit tx: Tx, id: Int) -> Event {
  rows = access.editable_entries(staff)
  error.found(tx.one<Event>("select * from {rows} where id = {id} for update"))
}

// Locks and returns the nights that an entry was in or will be in, or fails if they don't allow the
// change.
fn nights_to_change(staff: Staff, edit tx: Tx, before: Event?, after: Event?) -> List<Date> {
  spans = [before, after].filter_map(event => event?.span)
  nights = locks.lock_nights_and_recheck_token(staff, edit tx, spans)

  // An entry that's in no night would count for nothing, so its date is probably wrong.
  if after is some(event) and not nights.any(night => night.span.overlaps(event.span)) {
    fail error.conflict("The almanac has no night at that time.", code: "outside_nights")
  }

  if nights.any(night => night.closed and not closed_nights.allows(night.span, before, after)) {
    fail error.conflict("That would change a closed semester's log.", code: "semester_closed")
  }

  nights.map(night => night.date)
}

data EntryProgram is Row { entry: Int, program: Code }

fn add_programs(staff: Staff, edit tx: Tx, entry: Int, programs: [Code]) {
  rows = programs.map(program => EntryProgram { entry, program })
  _ = tx.insert_all(access.editable_entry_programs(staff), rows)
}
