// These tests run the real server beside an empty database, on a simulated network and clock.
import error
import sql
import tasks
import time { Date }
import server/access_test { Customer }
import server/db { Schema }
import server/request_search
import server/scenarios { TestClient, anonymous, move_clock, wait }
import server/test_db
import server/two_worlds
import ./books
import ./scenes/helpers/sending {
  Person, add_partners, add_person, add_program, add_semester, all_north, all_south, almanac_of,
  close, director, grant, halves, log, night, regrant, reopen, report, sixty_forty, supply, utc,
  without_programs,
}
import ./scenes/helpers/reading {
  books_of, closings_of, figures, is_closed, is_hidden_from, north_has, priorities, standings_for,
}
import ./scenes/helpers/set_ups {
  Summer, Visitors, first_night, july_books, july_figures, log_busy_night, night_under_way,
  second_night, set_up_observatory, set_up_semester, set_up_summer, set_up_visitors,
}
import ./scenes/helpers/racing { race, while_stalled_by }

with main

pub fn with_server(scene: fn()) { test_db.run(main, database.Migrations.steps, scene) }

// How many of the migrations each earlier version of the server had.
pub table OldVersion     | migrations: Int {
  first_release          | 14
  before_closing         | 18
  before_moonlight_limit | 24
}

// Starts on a database in which that version has stored some rows, so the server has to upgrade it.
pub fn with_server_after(version: OldVersion, stored: Sql, scene: fn()) {
  test_db.run(main, database.Migrations.steps[..version.migrations], inserts: [stored], scene)
}

// ## Programs

test "an astronomer sees a program only while they're on its team" {
  with_server(() => {
    set_up_semester()
    (ann, bo) = (add_person("ann", :astronomer), add_person("bo", :astronomer))
    expect add_program("stars", halves, [ann.id, ann.id]).status() == 201
    expect ann.client.get("/programs/stars").json_at("shares") == halves
    expect ann.client.get("/programs/stars").json_at("astronomers") == "[{ann.id}]"
    expect ann.client.get("/programs?semester=2026B").int_at("items.size") == 1
    expect ann.client.get("/programs?semester=2027A").int_at("items.size") == 0
    expect bo.client.get("/programs/stars").status() == 404
    expect bo.client.get("/programs").int_at("items.size") == 0
    expect add_person("olga", :operator).client.get("/programs/stars").status() == 200

    handed_over = grant(all_south, [bo.id], allocation: 90).finish()
    expect ann.client.put("/programs/stars", handed_over).status() == 403
    expect director().put("/programs/stars", handed_over).status() == 204
    expect ann.client.get("/programs/stars").status() == 404
    expect bo.client.get("/programs/stars").json_at("allocation") == "90.00"
    expect bo.client.get("/programs/stars").json_at("shares") == all_south
  })
}

// ## The books

test "an astronomer sees what they have left, and what they were charged for" {
  with_server(() => {
    ann = add_person("ann", :astronomer)
    olga = set_up_observatory([ann.id])
    expect ann.client.get("/programs/stars").json_at("remaining") == "600.00"

    log_busy_night(olga)
    expect ann.client.get("/programs/stars").json_at("charged") == "293.33"
    expect ann.client.get("/programs").json_at("items.0.remaining") == "306.67"
    charges = ann.client.get("/programs/stars/charges")
    expect charges.int_at("items.size") == 3 and charges.json_at("items.0.amount") == "3.33"
    expect charges.text_at("items.2.kind") == "observation"
    expect charges.int_at("items.2.minutes") == 240
      and charges.json_at("items.2.amount") == "270.00"
    expect ann.client.get("/programs/burst/charges").status() == 404

    next = ann.client.get("/programs/stars/charges?limit=2").text_at("next")
    expect ann.client.get("/programs/stars/charges?after={next}").json_at("items")
      == "[{charges.json_at("items.2")}]"

    // The log records what happened, so an overrun isn't refused.
    _ = log(olga, :observation, "12-02 20:00", "12-03 00:00", ["stars"])
    expect ann.client.get("/programs/stars").json_at("remaining") == "-53.33"
  })
}

// ## While a semester is closed

test "nobody adds, corrects or deletes an entry that has a minute in a closed night" {
  with_server(() => {
    Summer { olga, run, .. } = set_up_summer()
    cloud = olga.post("/log", report(:weather, "08-01 20:00", "08-01 21:00")).int_at("id")
    expect close("2026A").status() == 204
    (before, log_before) = (july_books(), olga.get("/log").body)

    too_early = report(:weather, "08-01 05:59", "08-01 21:00")
    for sender in [olga, director()] {
      expect is_closed(sender.post("/log", too_early))
      expect is_closed(sender.post("/log", report(:weather, "2025-08-02 05:59", "08-01 21:00")))
      expect is_closed(sender.put("/log/{cloud}", too_early))
      for correction in [
        report(:observation, "07-31 20:00", "08-01 00:00", ["stars"]),
        report(:observation, "07-31 20:00", "08-01 02:00", ["stars"], note: "Good seeing"),
        report(:setup, "08-02 20:00", "08-02 21:00"),
      ] {
        expect is_closed(sender.put(run, correction))
      }

      expect is_closed(sender.delete(run))
    }

    expect july_books() == before and olga.get("/log").body == log_before
  })
}

test "a fault that runs on past a closed night can be corrected outside it" {
  with_server(() => {
    Summer { olga, fault, .. } = set_up_summer()
    expect close("2026A").status() == 204
    before = july_books()
    for correction in [
      report(:fault, "08-01 04:01", "08-03 06:00"),
      report(:fault, "08-01 03:59", "08-03 06:00"),
      report(:fault, "08-01 04:00", "08-01 05:59"),
      report(:fault, "08-01 06:00", "08-03 06:00"),
      report(:weather, "08-01 04:00", "08-03 06:00"),
    ] {
      expect is_closed(olga.put(fault, correction))
    }

    expect is_closed(olga.delete(fault))
    expect olga.put(fault, report(:fault, "08-01 04:00", "08-01 06:00")).status() == 204
    expect books_of("2026-08-01") == "idle 600"
    expect olga.put(fault, report(:fault, "08-01 04:00", "08-02 00:00")).status() == 204
    expect olga.post("/log", report(:weather, "08-01 06:00", "08-01 21:00")).status() == 201
    expect books_of("2026-08-01") == "idle 360, weather 60, fault 180"
    expect olga.get("/semesters/2026B/gaps").json_at("unlogged") == `["2026-08-02"]`
    expect july_books() == before and figures("2026A") == july_figures
  })
}

test "weather in closed nights can have a new note, or a new start in twilight" {
  with_server(() => {
    olga = set_up_summer().olga
    id = olga.post("/log", report(:weather, "07-31 19:00", "07-31 21:00")).int_at("id")
    expect close("2026A").status() == 204
    before = july_books()
    all_day = report(:weather, "07-31 06:00", "07-31 21:00", note: "Fog")
    expect olga.put("/log/{id}", all_day).status() == 204
    expect olga.get("/log").text_at("items.0.note") == "Fog"

    // This has the same minutes of its own night, and the last minute of the night before.
    expect is_closed(olga.put("/log/{id}", report(:weather, "07-31 05:59", "07-31 21:00")))
    expect july_books() == before
  })
}

test "a closed semester's almanac can't be supplied, and a later one's can" {
  with_server(() => {
    _ = set_up_summer()
    expect close("2026A").status() == 204
    before = july_books()
    expect is_closed(supply([night("2026-07-29")], "2026A"))
    expect is_closed(supply([night("2026-07-30")], "2026A"))
    expect is_closed(supply([], "2026A"))
    expect supply([night("2026-08-01", dusk: "08-01 21:00")]).status() == 204
    expect july_books() == before
  })
}

test "a closed semester's last night still counts if the clock is put back before its dawn" {
  with_server(() => {
    add_partners()
    expect add_semester("2027A", "2027-02-28", "2027-02-28").status() == 201
    expect supply([night_under_way()], "2027A").status() == 204
    wait(3h)
    expect close("2027A").status() == 204
    before = standings_for("2027A").body
    move_clock(-1h)
    expect standings_for("2027A").body == before
  })
}

test "a closed semester's programs keep their time, but can change their titles and teams" {
  with_server(() => {
    _ = set_up_summer()
    expect add_program("joint", sixty_forty, semester: "2026A").status() == 201
    expect close("2026A").status() == 204
    before = july_books()
    expect is_closed(add_program("late", all_north, semester: "2026A"))
    expect is_closed(regrant("stars", all_north, 1000))
    expect is_closed(regrant("stars", all_south, 900))
    expect is_closed(regrant("joint", halves, 600))
    expect is_closed(director().delete("/programs/joint"))
    expect is_closed(add_semester("2025B", "2025-08-01", "2026-01-31"))
    expect regrant("comets", all_north, 900).status() == 404
    expect director().delete("/programs/comets").status() == 404

    ann = add_person("ann", :astronomer)
    renamed = grant(all_north, [ann.id], allocation: 900, title: "Older stars")
    expect director().put("/programs/stars", renamed.finish()).status() == 204
    expect ann.client.get("/programs/stars").text_at("title") == "Older stars"
    reordered = `[{"partner":"south","percent":40},{"partner":"north","percent":60}]`
    expect regrant("joint", reordered, 600).status() == 204
    expect add_program("late", all_north, semester: "2026B").status() == 201
    expect july_books() == before

    expect reopen("2026A").status() == 204
    expect regrant("stars", all_south, 1000).status() == 204
    expect director().delete("/programs/joint").status() == 204
  })
}

// ## An astronomer's nights

// Expects the reader to get just what the director does.
fn whole_books_of(date: Str, reader: Person) -> Text {
  reply = reader.client.get("/nights/{date}")
  expect reply.status() == 200 and reply.body == director().get("/nights/{date}").body
  books_of(date, reader.client, weighted: true)
}

test "an astronomer opens the nights that their programs are logged in, and no others" {
  with_server(() => {
    Visitors { ann, bob, olga } = set_up_visitors()
    _ = log(olga, :calibration, "12-01 20:00", "12-01 20:30", ["stars", "disks"])
    _ = log(olga, :observation, "12-01 20:30", "12-02 06:00", ["stars"])
    _ = log(olga, :fault, "12-02 01:00", "12-02 01:20")
    _ = log(olga, :weather, "12-02 04:00", "12-02 09:00")
    first = whole_books_of("2026-12-01", ann)
    expect first
      == "observation 430 / 540.00, calibration 30 / 30.00, weather 120 / 180.00, "
        + "fault 20 / 30.00, disks 15.00, stars 555.00"

    // Weather takes all of this night, and of the next, which has no program.
    run = log(olga, :observation, "12-03 20:00", "12-04 06:00", ["stars"])
    _ = log(olga, :weather, "12-03 20:00", "12-05 06:00")
    clouded_out = "weather 600 / 900.00, stars 0.00"
    expect whole_books_of("2026-12-03", ann) == clouded_out
    expect is_hidden_from(ann, "2026-12-04") and olga.get("/nights/2026-12-04").status() == 200
    for path in ["/log", "/semesters/2026B/gaps"] { expect ann.client.get(path).status() == 403 }
    expect anonymous().get("/nights/2026-12-01").status() == 401

    // One minute of a night is enough, and a correction takes effect at once.
    both_nights = report(:observation, "12-04 05:00", "12-04 20:01", ["stars"])
    expect olga.put("/log/{run}", both_nights).status() == 204
    for date in ["2026-12-03", "2026-12-04"] { expect whole_books_of(date, ann) == clouded_out }
    until_dusk = report(:observation, "12-04 05:00", "12-04 20:00", ["stars"])
    expect olga.put("/log/{run}", until_dusk).status() == 204
    expect is_hidden_from(ann, "2026-12-04") and whole_books_of("2026-12-03", ann) == clouded_out
    expect olga.delete("/log/{run}").status() == 204
    expect is_hidden_from(ann, "2026-12-03")

    // So does a change of team.
    _ = log(olga, :setup, "12-02 20:00", "12-02 22:00", ["dust"])
    second = "setup 120 / 180.00, idle 480 / 720.00, dust 180.00"
    expect whole_books_of("2026-12-02", bob) == second and is_hidden_from(ann, "2026-12-02")
    expect director().put("/programs/dust", grant(halves, [ann.id]).finish()).status() == 204
    expect whole_books_of("2026-12-02", ann) == second and is_hidden_from(bob, "2026-12-02")

    expect close("2026B").status() == 204
    expect whole_books_of("2026-12-01", ann) == first
  })
}

test "in a shared night, an astronomer gets all of the totals and only their own charges" {
  with_server(() => {
    Visitors { ann, bob, olga } = set_up_visitors()
    _ = log(olga, :calibration, "12-02 20:00", "12-02 20:30", ["stars", "dust", "disks"])
    _ = log(olga, :observation, "12-02 20:30", "12-03 06:00", ["stars"])
    _ = log(olga, :interruption, "12-02 23:00", "12-03 00:00", ["dust"])

    totals = "observation 510, interruption 60, calibration 30"
    expect books_of("2026-12-02", olga) == "{totals}, disks 15.00, dust 105.00, stars 780.00"
    expect books_of("2026-12-02", ann.client) == "{totals}, disks 15.00, stars 780.00"
    expect books_of("2026-12-02", bob.client) == "{totals}, dust 105.00"
  })
}

// ## Races and faults

// The status that each change gets if it's counted, and the balance that north then has.
table LateChange | status: Int | north: Int {
  add_entry      | 201         | 252
  correct_entry  | 204         | 144
  delete_entry   | 204         | 0
  change_shares  | 204         | -324
  move_night     | 204         | 180
}

test "a change that's sent with a close is either in the recorded balances or refused" {
  set_time_limit(5m)
  change = each(LateChange.all)
  with_server(() => {
    Summer { olga, run, .. } = set_up_summer()
    (closed, changed) = race(
      () => close("2026A"),
      () => match change {
        :add_entry =>
          olga.post("/log", report(:observation, "07-30 20:00", "07-30 21:00", ["stars"]))
        :correct_entry =>
          olga.put(run, report(:observation, "07-31 20:00", "08-01 00:00", ["stars"]))
        :delete_entry => olga.delete(run)
        :change_shares => regrant("stars", all_south, 900)
        :move_night => supply([night("2026-07-31", dusk: "07-31 21:00")], "2026A")
      },
    )

    expect closed.status() == 204 and (changed.status() == change.status or is_closed(changed))
    north = if changed.status() == change.status { change.north } else { 216 }
    expect closings_of("2026A").json_at("items.0.balances") == north_has(north)
    expect priorities("2026A").contains("north {north}.00")
  })
}

test "a night that's read as it stops being an astronomer's own is whole, or else not found" {
  set_time_limit(5m)
  is_handover = each(true, false)
  with_server(() => {
    Visitors { ann, bob, olga } = set_up_visitors()
    run = log(olga, :observation, "12-02 20:00", "12-02 22:00", ["stars"])
    before = olga.get("/nights/2026-12-02").body
    (changed, shown) = race(
      () => if is_handover {
        director().put("/programs/stars", grant(halves, [bob.id]).finish())
      } else {
        olga.put("/log/{run}", report(:observation, "12-02 20:00", "12-02 23:00", ["dust"]))
      },
      () => {
        wait(each(0ms, 150ms))
        ann.client.get("/nights/2026-12-02")
      },
    )

    expect changed.status() == 204 and is_hidden_from(ann, "2026-12-02")
    expect shown.body == before or shown.status() == 404
  })
}

type ProgramChange = regrant | add | delete

test "a slow change to a program isn't saved after its semester's close has been answered" {
  change = each(ProgramChange.all)
  with_server(() => {
    // With no charges, the close reads nothing of the programs.
    expect director().delete(set_up_summer().run).status() == 204
    expect add_program("spare", all_north, semester: "2026A").status() == 201
    before = director().get("/programs").body

    // Each change to a program writes its team last.
    while_stalled_by("lock table team_member in exclusive mode", () => {
      replies = tasks.map_index(2, at => {
        if at == 0 {
          wait(500ms)
          expect close("2026A").status() == 204
          return director().get("/programs")
        }

        match change {
          :regrant => regrant("stars", all_north, 1000)
          :add => add_program("late", all_north, [1], semester: "2026A")
          :delete => director().delete("/programs/spare")
        }
      })

      expect director().get("/programs").body == replies[0].body
      expect is_closed(replies[1]) == (replies[0].body == before)
    })
  })
}

// ## The database's own rules

// Writes to the database without the server, and then settles the given nights. Returns the name
// of the rule that refused the commit, or "saved".
fn outcome_of(write: sql.Statement, settling: [Date] = []) -> Text {
  with db.Pool = db.new_pool(), db.Db = test_db.of_scene() {
    db.transaction(tx => {
      tx.execute(write)
      books.settle(edit tx, settling)
    }) catch e {
      return "{e.log_tag()}"
    }
  }

  "saved"
}

test "the database refuses books that don't add up, whoever writes them" {
  with_server(() => {
    log_busy_night(set_up_observatory())
    expect outcome_of("update night_total set minutes = minutes + 1 where category = 'idle'")
      == "night_is_accounted_for"
    expect outcome_of("update charge set amount = amount + 0.01") == "charges_add_up"
    expect outcome_of("update entry set kind = 'weather' where kind = 'observation'")
      == "losses_have_no_program"
    expect outcome_of("update semester_share set percent = 60") == "semester_is_shared_out"
    expect outcome_of("delete from program_share where partner = 'south'")
      == "program_is_shared_out"
    expect outcome_of("update entry set note = 'A write that breaks no rule.'") == "saved"
  })
}

const december_1 = Date { year: 2026, month: 12, day: 1 }
const december_2 = Date { year: 2026, month: 12, day: 2 }

// The write leaves totals and charges that agree with each other, but not with the log or the sky.
fn expect_needs_settling(write: sql.Statement, nights: [Date]) {
  for forgotten in nights {
    expect outcome_of(write, settling: nights.filter(date => date != forgotten))
      == "night_is_accounted_for"
  }

  expect outcome_of(write, settling: nights) == "saved"
}

test "the database refuses a change that leaves a night's books out of date" {
  with_server(() => {
    olga = set_up_observatory()
    log_busy_night(olga)
    (first, both) = ([december_1], [december_1, december_2])
    expect_needs_settling("update entry set kind = 'weather' where kind = 'fault'", first)
    expect_needs_settling("delete from entry where kind = 'weather'", first)
    expect_needs_settling(
      "delete from entry where kind = 'setup' and starts_at < '2026-12-02'",
      first,
    )
    expect_needs_settling(
      "insert into entry_program select id, 'joint' from entry where kind = 'setup'",
      first,
    )
    expect_needs_settling(
      "update entry set ends_at = ends_at - interval '5 minutes' where kind = 'interruption'",
      first,
    )
    expect_needs_settling(
      "update entry set starts_at = '2026-12-02T21:00Z', ends_at = '2026-12-02T21:30Z' where kind = 'interruption'",
      both,
    )
    expect_needs_settling(
      """
        insert into entry (kind, starts_at, ends_at, note, logged_by)
        values ('fault', '2026-12-02T05:59Z', '2026-12-02T20:01Z', '', 1)
        """,
      both,
    )
    expect_needs_settling("update night set moonlight = '[]' where date = '2026-12-01'", first)
    expect_needs_settling(
      "update night set dusk = dusk + interval '5 minutes', dawn = dawn + interval '5 minutes'",
      both,
    )
    expect_needs_settling("update semester set moonless_weight = 2", both)
    expect books_of("2026-12-02") == "interruption 30, idle 570, burst 60.00"
  })
}

test "the database refuses books that were settled before the last change" {
  with_server(() => {
    log_busy_night(set_up_observatory())
    with db.Pool = db.new_pool(), db.Db = test_db.of_scene() {
      expect db.transaction(tx => {
        books.settle(edit tx, [december_1])
        tx.execute("delete from entry where kind = 'fault'")
      }) fails error.Error { cause: :rejected, .. }
    }
  })
}

test "the database refuses a correction to a fault that leaves a night's books out of date" {
  with_server(() => {
    _ = log(set_up_observatory(), :fault, "12-01 21:00", "12-01 22:00")
    (first, both) = ([december_1], [december_1, december_2])
    expect_needs_settling("update entry set starts_at = '2026-12-01T21:01Z'", first)
    expect_needs_settling("update entry set ends_at = '2026-12-02T20:01Z'", both)
    expect_needs_settling("update entry set ends_at = '2026-12-02T20:00Z'", [december_2])
    expect_needs_settling(
      "update entry set starts_at = '2026-12-03T05:59Z', ends_at = '2026-12-03T07:00Z'",
      both,
    )
  })
}

test "the database refuses a change to a closed night, even from a route that settles it" {
  with_server(() => {
    _ = set_up_summer()
    expect close("2026A").status() == 204
    dates = Date { year: 2026, month: 7, day: 29 }.through(Date { year: 2026, month: 8, day: 2 })
    writes: List<sql.Statement> = [
      "delete from entry where kind = 'observation'",
      "update entry set kind = 'weather' where kind = 'fault'",
      "update entry set starts_at = '2026-08-01T04:01Z' where kind = 'fault'",
      "update night set dusk = '2026-07-30T21:00Z' where date = '2026-07-30'",
      "insert into night values ('2026-07-29', '2026A', '2026-07-29T20:00Z', '2026-07-30T06:00Z', '[]')",
      "update semester set moonless_weight = 2",
    ]
    for write in writes {
      expect outcome_of(write, settling: dates) == "night_is_accounted_for"
    }
  })
}

test "figures that were written by hand stay in a closed night when its fault is corrected" {
  with_server(() => {
    Summer { olga, fault, .. } = set_up_summer()
    expect outcome_of("update night_total set weighted = weighted + 10 where category = 'idle'")
      == "saved"
    expect close("2026A").status() == 204
    before = july_books()
    expect olga.put(fault, report(:fault, "08-01 04:00", "08-02 00:00")).status() == 204
    expect july_books() == before
  })
}

test "the database keeps closed semesters in order, and keeps their records" {
  with_server(() => {
    _ = set_up_summer()
    expect close("2026A").status() == 204 and close("2026B").status() == 204
    expect outcome_of("update closing set account = 2") == "closing_never_changes"
    expect outcome_of("update semester set closed = false where id = '2026B'")
      == "closed_as_recorded"
    expect outcome_of("""
      with opened as (update semester set closed = false where id = '2026A')
      insert into closing (semester, action, account, at, reason)
      values ('2026A', 'reopen', 1, now(), 'Out of order')
      """)
      == "closed_in_order"

    expect reopen("2026B").status() == 204
    expect outcome_of("delete from closing where semester = '2026B'") == "closing_never_disappears"
  })
}

// ## Who may reach what

fn with_observatory(scene: fn()) {
  with_server(() => {
    _ = set_up_observatory()
    scene()
  })
}

// The forms of staff's bodies that the access test can't make up by itself.
fn send_rarer_bodies(operator: TestClient, name: Str, astronomer: Int, hour: Int) {
  both = grant(halves, [astronomer, 1]).put("id", "{name}-3").finish()
  expect director().post("/semesters/2026B/programs", both).status() == 201
  expect supply([first_night(), second_night()]).status() == 204
  _ = director().get("/accounts?after={director().get("/accounts?limit=1").text_at("next")}")

  (from, to) = ("12-02 {hour}:00", "12-02 {hour}:10")
  programs: [Str] = [name, "{name}-3"]
  _ = log(operator, :weather, from, to)
  _ = log(operator, :fault, from, to)
  id = log(operator, :calibration, from, to, programs)
  for body in [
    report(:weather, from, to),
    report(:fault, from, to),
    report(:interruption, from, to, [name]),
    report(:calibration, from, to, programs, note: "Flats"),
  ] {
    expect operator.put("/log/{id}", body).status() == 204
  }
}

// Each of these comes after the last, and before 2026B. The second has no gaps.
fn close_old_semesters(year: Int) {
  for (id, date) in [("{year}A", "{year}-01-01"), ("{year}B", "{year}-07-01")] {
    expect add_semester(id, date, date).status() == 201
  }

  expect close("{year}A").status() == 204
  (dusk, dawn) = ("{year}-07-01 20:00", "{year}-07-01 23:00")
  expect supply([night("{year}-07-01", dusk, dawn)], "{year}B").status() == 204
  expect director().post("/log", without_programs(:weather, dusk, dawn)).status() == 201
  expect close("{year}B", "\{}").status() == 204
  expect reopen("{year}B").status() == 204 and close("{year}B").status() == 204
  _ = director().get(
    "/semesters/{year}B/closings?after={director().get("/semesters/{year}B/closings?limit=1").text_at("next")}"
  )
}

// Each astronomer has several programs, with several charges on the first.
fn set_up_astronomer(name: Str) -> Customer {
  (astronomer, operator) = (add_person(name, :astronomer), add_person("operator", :operator).client)
  for id in [name, "{name}-2"] {
    new = grant(halves, [astronomer.id], title: "The survey of {name}").put("id", id).finish()
    expect director().post("/semesters/2026B/programs", new).status() == 201
  }

  hour = 20 + (access_test.names.find(name) else panic("that's one of the names"))
  _ = log(operator, :setup, "12-01 {hour}:00", "12-01 {hour}:10", [name])
  _ = log(operator, :observation, "12-01 {hour}:10", "12-01 {hour}:50", [name])
  send_rarer_bodies(operator, name, astronomer.id, hour)
  for path in ["/programs", "/programs/{name}/charges"] {
    _ = astronomer.client.get(
      "{path}?after={astronomer.client.get("{path}?limit=1").text_at("next")}"
    )
  }

  _ = astronomer.client.get("/programs?semester=2026B")
  _ = operator.get("/log?from={utc("12-01 20:00")}&to={utc("12-02 06:00")}")
  close_old_semesters(2000 + hour)

  Customer {
    people: [astronomer.client],
    staff: [director(), operator],
    staff_only: [
      "/accounts/*", "POST /*", "PUT /*", "DELETE /*", "/log/*",
      "/semesters/:id/standings", "/semesters/:id/gaps", "/semesters/:id/closings",
    ],
    refused: [
      (astronomer.client, "POST PUT DELETE /*"),
      (operator, "POST PUT DELETE /* except /log/*"),
      (operator, "GET /semesters/:id/standings"),
      (operator, "GET /semesters/:id/closings"),
      (operator, "GET /accounts"),
    ],
  }
}

// This finds each route by itself, and fails if one astronomer can reach another's program.
test "each route keeps astronomers apart, and keeps to its roles" {
  set_time_limit(5m)
  access_test.run(with_observatory, set_up_astronomer, [
    :shared("GET /partners"),
    :shared("GET /semesters"),
    :shared("GET /semesters/:id"),
    :shared("GET /semesters/:semester/almanac"),
    // Its totals count everyone's minutes. The scenes in two worlds, below, check its charges.
    :shared_reply("GET /nights/:date"),
  ])
}

// The access test notes that it didn't send this form, even if its set-up does.
test "only the director supplies a night with two spans of moonlight" {
  with_server(() => {
    olga = set_up_observatory()
    moons = [("12-01 13:00", "12-01 21:00"), ("12-02 05:00", "12-02 09:00")]
    body = almanac_of([night("2026-12-01", moonlight: moons)])
    expect anonymous().post("/semesters/2026B/almanac", body).status() == 401
    for other in [olga, add_person("ann", :astronomer).client] {
      expect other.post("/semesters/2026B/almanac", body).status() == 403
    }

    expect olga.get("/nights/2026-12-01").json_at("totals.5.weighted") == "780.00"
    expect director().post("/semesters/2026B/almanac", body).status() == 204
    expect olga.get("/nights/2026-12-01").json_at("totals.5.weighted") == "840.00"
  })
}

// ## Any request at all

// The search sends its requests as `people`, and only staff can write.
fn set_up_staff(name: Str) -> Customer {
  customer = set_up_astronomer(name)
  expect add_semester(name, "2027-02-01", "2027-07-31").status() == 201
  expect director().delete("/semesters/{name}").status() == 204
  expect add_program("{name}-4", halves).status() == 201
  expect director().put("/programs/{name}-4", grant(all_north, []).finish()).status() == 204
  expect director().delete("/programs/{name}-4").status() == 204
  Customer { people: customer.staff + customer.people }
}

// As a parameter, the seed would take all of its 128 values in the gate, at several seconds each.
test "no request breaks one of the database's rules, or gets a 500" {
  set_time_limit(5m)
  request_search.run(with_observatory, each(0, 1, 2, 3), set_up_staff, requests: 300)
}

// ## What an astronomer can infer
// These play a scene in two worlds, and fail if Ann is sent anything different in them.

data Rivals { ann: Person, bo: Person, olga: TestClient }

// Ann has "stars", which has observed all of the first night.
fn set_up_rivals() -> Rivals {
  (ann, bo) = (add_person("ann", :astronomer), add_person("bo", :astronomer))
  olga = set_up_observatory([ann.id])
  _ = log(olga, :observation, "12-01 20:00", "12-02 06:00", ["stars"])
  Rivals { ann, bo, olga }
}

test "an astronomer can't tell that another's program exists, or has observed" {
  set_time_limit(5m)
  two_worlds.run(with_server, worlds => {
    Rivals { ann, bo, olga } = set_up_rivals()
    _ = worlds.secretly(owner: bo.client, outsiders: [ann.client, anonymous()], () => {
      added = add_program("rival", halves, [bo.id])
      _ = log(olga, :observation, "12-02 20:00", "12-03 06:00", ["rival"])
      added
    })

    worlds.also_get([
      "/programs?limit=1", "/programs?semester=2026B", "/programs/stars/charges?limit=1",
      "/nights/2026-12-01", "/nights/2026-12-02",
    ])
  })
}

test "an astronomer can't tell which program interrupted theirs" {
  set_time_limit(5m)
  two_worlds.run(with_server, worlds => {
    Rivals { ann, bo, olga } = set_up_rivals()
    expect add_program("rival", halves, [bo.id]).status() == 201
    _ = worlds.secretly_either(
      owner: bo.client,
      outsiders: [ann.client],
      () => olga.post("/log", report(:interruption, "12-01 21:00", "12-01 22:00", ["rival"])),
      () => olga.post("/log", report(:interruption, "12-01 21:00", "12-01 22:00", ["burst"])),
    )

    worlds.also_get(["/nights/2026-12-01"])
  })
}

fn calibration_with(other: Str) -> Text {
  report(:calibration, "12-02 20:00", "12-02 20:10", ["stars", other], note: "Flats for {other}")
}

test "an astronomer can't tell who shared their calibration, or what the operator noted" {
  set_time_limit(5m)
  two_worlds.run(with_server, worlds => {
    Rivals { ann, bo, olga } = set_up_rivals()
    expect add_program("rival", halves, [bo.id]).status() == 201
    _ = worlds.secretly_either(
      owner: bo.client,
      outsiders: [ann.client],
      () => olga.post("/log", calibration_with("rival")),
      () => olga.post("/log", calibration_with("burst")),
    )

    worlds.also_get(["/nights/2026-12-02"])
  })
}
