// Changes run at read committed, so only their locks keep what they've read true until they commit.
// Serializable would need none, but it makes changes to different nights conflict, and a long one
// then loses every time.
//
// Take a lock first, and read what it guards in a later statement. Take them in this order:
// 1. a semester's row
// 2. a program's or an entry's row
// 3. spans of time
// 4. nights' rows, by date
// 5. the order of the semesters
import sql
import time { Date }
import server/db { Tx }
import ./access { Director, Staff }
import ./minutes { Span }
import ./sky { Night }

// For a change to the log. Until it commits, nobody else can settle, move or close a night that has
// a minute in the spans, or put another night there.
pub fn nights_in(staff: Staff, edit tx: Tx, spans: [Span]) {
  (starts, ends) = (spans.map(span => span.starts_at), spans.map(span => span.ends_at))
  tx.execute("""
    insert into {access.time_locks(staff)} (lanes, minutes)
    values (int4range(pg_backend_pid(), pg_backend_pid(), '[]'), {minutes_of(spans)})
    on conflict do nothing
    """)

  nights = access.nights_to_lock(staff)
  _ = tx.all<Date>("""
    select date from {nights} where date = any(array(
      select n.date
      from {nights} n, unnest({starts}::timestamptz[], {ends}::timestamptz[]) s (starts_at, ends_at)
      where n.dusk < s.ends_at and n.dawn > s.starts_at and n.dusk > s.starts_at - interval '24 hours'))
    order by date for no key update
    """)

  // The wait may have been long, and they may have been shut out during it.
  staff.user.check_token(edit tx)
}

// For a change to the almanac. A night's row can't lock time that the night doesn't have yet, so
// this locks the time itself: all that these nights have now, and all that they will have.
pub fn time_of(director: Director, edit tx: Tx, nights: [Night]) {
  stored = tx.all<Span>("""
    select dusk as starts_at, dawn as ends_at from {access.nights(director.user)}
    where date = any({nights.map(night => night.date)}::date[])
    """)

  minutes =
    minutes_of(stored + nights.map(night => Span { starts_at: night.dusk, ends_at: night.dawn }))
  time_locks = access.time_locks(director.staff())

  // Almanacs take turns in lane 0, and one then takes the lanes of all changes to the log. Without
  // `on conflict`, later ones wait behind it, but two that waited that way would deadlock.
  tx.execute(
    "insert into {time_locks} (lanes, minutes) values ('[0,0]', {minutes}) on conflict do nothing"
  )
  tx.execute("insert into {time_locks} (lanes, minutes) values ('[1,)', {minutes})")
}

type Minutes {}

fn minutes_of(spans: [Span]) -> sql.Fragment<Minutes> {
  (starts, ends) = (spans.map(span => span.starts_at), spans.map(span => span.ends_at))
  """
    (select range_agg(tstzrange(s.starts_at, s.ends_at))
      from unnest({starts}::timestamptz[], {ends}::timestamptz[]) s (starts_at, ends_at))
    """
}

// For a close, which has to have the semester's row already, so that no night can be added.
pub fn nights_of(director: Director, edit tx: Tx, semester: Str) {
  _ = tx.all<Date>("""
    select date from {access.editable_nights(director)} where semester = {semester}
    order by date for no key update
    """)
}

// Until the commit, nobody else can set up, close or reopen a semester.
pub fn order_of_semesters(edit tx: Tx) {
  _ = tx.one<Text>("select pg_advisory_xact_lock(hashtext(current_schema() || ' semesters'))::text")
}
