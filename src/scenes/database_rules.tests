// The rules that the database keeps by itself, whoever writes to it (src/database.stet).
import error
import sql
import time { Date }
import server/db
import server/test_db
import /src/books
import /src/main { with_server }
import ./helpers/sending { close, log, reopen, report }
import ./helpers/reading { books_of }
import ./helpers/set_ups { Summer, july_books, log_busy_night, set_up_observatory, set_up_summer }

with main

// Writes to the database without the server, and then settles the given nights. Returns the name
// of the rule that refused the commit, or "saved".
fn outcome_of(write: sql.Statement, settling: [Date] = []) -> Text {
  with db.Pool = db.new_pool(), db.Db = test_db.of_scene() {
    db.transaction(tx => {
      tx.execute(write)
      books.settle(edit tx, settling)
    }) catch e {
      return "{e.log_tag()}"
    }
  }

  "saved"
}

test "the database refuses books that don't add up, whoever writes them" {
  with_server(() => {
    log_busy_night(set_up_observatory())
    expect outcome_of("update night_total set minutes = minutes + 1 where category = 'idle'")
      == "night_is_accounted_for"
    expect outcome_of("update charge set amount = amount + 0.01") == "charges_add_up"
    expect outcome_of("update entry set kind = 'weather' where kind = 'observation'")
      == "losses_have_no_program"
    expect outcome_of("update semester_share set percent = 60") == "semester_is_shared_out"
    expect outcome_of("delete from program_share where partner = 'south'")
      == "program_is_shared_out"
    expect outcome_of("update entry set note = 'A write that breaks no rule.'") == "saved"
  })
}

// ## Books that are out of date

const december_1 = Date { year: 2026, month: 12, day: 1 }
const december_2 = Date { year: 2026, month: 12, day: 2 }

// The write leaves totals and charges that agree with each other, but not with the log or the sky.
fn expect_needs_settling(write: sql.Statement, nights: [Date]) {
  for forgotten in nights {
    expect outcome_of(write, settling: nights.filter(date => date != forgotten))
      == "night_is_accounted_for"
  }

  expect outcome_of(write, settling: nights) == "saved"
}

test "the database refuses a change that leaves a night's books out of date" {
  with_server(() => {
    olga = set_up_observatory()
    log_busy_night(olga)
    (first, both) = ([december_1], [december_1, december_2])
    expect_needs_settling("update entry set kind = 'weather' where kind = 'fault'", first)
    expect_needs_settling("delete from entry where kind = 'weather'", first)
    expect_needs_settling(
      "delete from entry where kind = 'setup' and starts_at < '2026-12-02'",
      first,
    )
    expect_needs_settling(
      "insert into entry_program select id, 'joint' from entry where kind = 'setup'",
      first,
    )
    expect_needs_settling(
      "update entry set ends_at = ends_at - interval '5 minutes' where kind = 'interruption'",
      first,
    )
    expect_needs_settling(
      "update entry set starts_at = '2026-12-02T21:00Z', ends_at = '2026-12-02T21:30Z' where kind = 'interruption'",
      both,
    )
    expect_needs_settling(
      """
        insert into entry (kind, starts_at, ends_at, note, logged_by)
        values ('fault', '2026-12-02T05:59Z', '2026-12-02T20:01Z', '', 1)
        """,
      both,
    )
    expect_needs_settling("update night set moonlight = '[]' where date = '2026-12-01'", first)
    expect_needs_settling(
      "update night set dusk = dusk + interval '5 minutes', dawn = dawn + interval '5 minutes'",
      both,
    )
    expect_needs_settling("update semester set moonless_weight = 2", both)
    expect books_of("2026-12-02") == "interruption 30, idle 570, burst 60.00"
  })
}

test "the database refuses books that were settled before the last change" {
  with_server(() => {
    log_busy_night(set_up_observatory())
    with db.Pool = db.new_pool(), db.Db = test_db.of_scene() {
      expect db.transaction(tx => {
        books.settle(edit tx, [december_1])
        tx.execute("delete from entry where kind = 'fault'")
      }) fails error.Error { cause: :rejected, .. }
    }
  })
}

test "the database refuses a correction to a fault that leaves a night's books out of date" {
  with_server(() => {
    _ = log(set_up_observatory(), :fault, "12-01 21:00", "12-01 22:00")
    (first, both) = ([december_1], [december_1, december_2])
    expect_needs_settling("update entry set starts_at = '2026-12-01T21:01Z'", first)
    expect_needs_settling("update entry set ends_at = '2026-12-02T20:01Z'", both)
    expect_needs_settling("update entry set ends_at = '2026-12-02T20:00Z'", [december_2])
    expect_needs_settling(
      "update entry set starts_at = '2026-12-03T05:59Z', ends_at = '2026-12-03T07:00Z'",
      both,
    )
  })
}

// ## Closed semesters

test "the database refuses a change to a closed night, even from a route that settles it" {
  with_server(() => {
    _ = set_up_summer()
    expect close("2026A").status() == 204
    dates = Date { year: 2026, month: 7, day: 29 }.through(Date { year: 2026, month: 8, day: 2 })
    writes: List<sql.Statement> = [
      "delete from entry where kind = 'observation'",
      "update entry set kind = 'weather' where kind = 'fault'",
      "update entry set starts_at = '2026-08-01T04:01Z' where kind = 'fault'",
      "update night set dusk = '2026-07-30T21:00Z' where date = '2026-07-30'",
      "insert into night values ('2026-07-29', '2026A', '2026-07-29T20:00Z', '2026-07-30T06:00Z', '[]')",
      "update semester set moonless_weight = 2",
    ]
    for write in writes {
      expect outcome_of(write, settling: dates) == "night_is_accounted_for"
    }
  })
}

test "figures that were written by hand stay in a closed night when its fault is corrected" {
  with_server(() => {
    Summer { olga, fault, .. } = set_up_summer()
    expect outcome_of("update night_total set weighted = weighted + 10 where category = 'idle'")
      == "saved"
    expect close("2026A").status() == 204
    before = july_books()
    expect olga.put(fault, report(:fault, "08-01 04:00", "08-02 00:00")).status() == 204
    expect july_books() == before
  })
}

test "the database keeps closed semesters in order, and keeps their records" {
  with_server(() => {
    _ = set_up_summer()
    expect close("2026A").status() == 204 and close("2026B").status() == 204
    expect outcome_of("update closing set account = 2") == "closing_never_changes"
    expect outcome_of("update semester set closed = false where id = '2026B'")
      == "closed_as_recorded"
    expect outcome_of("""
      with opened as (update semester set closed = false where id = '2026A')
      insert into closing (semester, action, account, at, reason)
      values ('2026A', 'reopen', 1, now(), 'Out of order')
      """)
      == "closed_in_order"

    expect reopen("2026B").status() == 204
    expect outcome_of("delete from closing where semester = '2026B'") == "closing_never_disappears"
  })
}
