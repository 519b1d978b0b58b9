// Changes run at read committed, so only their locks keep what they've read true until they commit.
// Serializable would need none, but it makes changes to different nights conflict, and a long one
// then loses every time.
//
// Take a lock first, and read what it guards in a later statement. Take them in this order:
// 1. a semester's row
// 2. a program's or an entry's row
// 3. spans of time
// 4. nights' rows, by date
// 5. the order of the semesters
import sql { Row }
import time { Date }
import server/db { Tx }
import ./access { Director, Staff }
import ./minutes { Span }
import ./sky { Night }

// ## Spans of time
// A night's row can't lock time that the night doesn't have yet, so changes lock the time itself,
// by inserting a row in the table time_lock. The row has some minutes and a range of numbered
// lanes. Its insert waits for any open transaction whose row shares both a minute and a lane with
// it. A trigger deletes each row at once, so the insert succeeds when that transaction ends.

// A change to the almanac takes lane 0, and then all those from 1 up, which are the log's.
const almanac_lane: Sql = "'[0,0]'"
const all_log_lanes: Sql = "'[1,)'"

type Minutes {}

fn minutes_of(spans: [Span]) -> sql.Fragment<Minutes> {
  (starts, ends) = (spans.map(span => span.starts_at), spans.map(span => span.ends_at))
  """
    (select range_agg(tstzrange(s.starts_at, s.ends_at))
      from unnest({starts}::timestamptz[], {ends}::timestamptz[]) s (starts_at, ends_at))
    """
}

// Until the commit, nobody else can put a night in the spans. This takes one lane, numbered by its
// connection's process id. No other connection has that, so changes to the log don't wait for each
// other here.
fn lock_time_for_log(staff: Staff, edit tx: Tx, spans: [Span]) {
  tx.execute("""
    insert into {access.editable_time_locks(staff)} (lanes, minutes)
    values (int4range(pg_backend_pid(), pg_backend_pid(), '[]'), {minutes_of(spans)})
    on conflict do nothing
    """)
}

// Until the commit, nobody else can change the log or the almanac in the time that these nights
// have now, or will have.
pub fn lock_time_for_almanac(director: Director, edit tx: Tx, nights: [Night]) {
  stored = tx.all<Span>("""
    select dusk as starts_at, dawn as ends_at from {access.nights(director.user)}
    where date = any({nights.map(night => night.date)}::date[])
    """)

  minutes =
    minutes_of(stored + nights.map(night => Span { starts_at: night.dusk, ends_at: night.dawn }))
  time_locks = access.editable_time_locks(director.staff())

  // The second insert has no `on conflict`, so that later changes to the log wait behind it. Two
  // almanacs that waited that way would deadlock, so they first take turns in their own lane.
  tx.execute("""
    insert into {time_locks} (lanes, minutes) values ({almanac_lane}, {minutes})
    on conflict do nothing
    """)
  tx.execute("insert into {time_locks} (lanes, minutes) values ({all_log_lanes}, {minutes})")
}

// ## Nights

// A night, from dusk to dawn, and whether its semester is closed.
pub data LockedNight { date: Date, span: Span, closed: Bool }
LockedNight is Row

// For a change to the log. Locks the nights that have a minute in the spans, and returns them as
// they then stand. Until the commit, nobody else can settle, move or close them, or put another
// night there. The wait can be long, so this fails with 401 if the caller's token was replaced
// meanwhile.
pub fn lock_nights_and_recheck_token(
  staff: Staff,
  edit tx: Tx,
  spans: [Span],
) -> List<LockedNight> {
  lock_time_for_log(staff, edit tx, spans)
  dates = lock_nights_reached(staff, edit tx, spans)
  staff.user.check_token(edit tx)
  tx.all<LockedNight>("""
    select date, dusk as starts_at, dawn as ends_at, closed
    from {access.nights(staff.user)}
      join {access.semesters(staff.user)} on semester.id = night.semester
    where date = any({dates}::date[])
    """)
}

// A night lasts at most 24 hours, so it can't reach a span that starts longer than that after its
// dusk. Saying so lets the index on dusk skip all the earlier nights.
fn lock_nights_reached(staff: Staff, edit tx: Tx, spans: [Span]) -> List<Date> {
  (starts, ends) = (spans.map(span => span.starts_at), spans.map(span => span.ends_at))
  nights = access.nights_to_lock(staff)
  tx.all<Date>("""
    select date from {nights} where date = any(array(
      select n.date
      from {nights} n, unnest({starts}::timestamptz[], {ends}::timestamptz[]) s (starts_at, ends_at)
      where n.dusk < s.ends_at and n.dawn > s.starts_at and n.dusk > s.starts_at - interval '24 hours'))
    order by date for no key update
    """)
}

// For a close, which has to have the semester's row already, so that no night can be added.
pub fn lock_nights_of_semester(director: Director, edit tx: Tx, semester: Str) {
  _ = tx.all<Date>("""
    select date from {access.editable_nights(director)} where semester = {semester}
    order by date for no key update
    """)
}

// ## The order of the semesters

// Until the commit, nobody else can set up, close or reopen a semester.
pub fn lock_order_of_semesters(edit tx: Tx) {
  _ = tx.one<Text>("select pg_advisory_xact_lock(hashtext(current_schema() || ' semesters'))::text")
}
