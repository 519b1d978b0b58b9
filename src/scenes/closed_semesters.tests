// A closed semester's figures don't move, even for a change that's sent with the close (rules 12
// and 13 in NOTES.md).
import tasks
import server/scenarios { move_clock, wait }
import /src/main { with_server }
import ./helpers/sending {
  add_partners, add_person, add_program, add_semester, all_north, all_south, close, director, grant,
  halves, night, regrant, reopen, report, sixty_forty, supply,
}
import ./helpers/reading {
  books_of, closings_of, figures, is_closed, north_has, priorities, standings_for,
}
import ./helpers/set_ups { Summer, july_books, july_figures, night_under_way, set_up_summer }
import ./helpers/racing { race, while_stalled_by }

with main

test "nobody adds, corrects or deletes an entry that has a minute in a closed night" {
  with_server(() => {
    Summer { olga, run, .. } = set_up_summer()
    cloud = olga.post("/log", report(:weather, "08-01 20:00", "08-01 21:00")).int_at("id")
    expect close("2026A").status() == 204
    (before, log_before) = (july_books(), olga.get("/log").body)

    too_early = report(:weather, "08-01 05:59", "08-01 21:00")
    for sender in [olga, director()] {
      expect is_closed(sender.post("/log", too_early))
      expect is_closed(sender.post("/log", report(:weather, "2025-08-02 05:59", "08-01 21:00")))
      expect is_closed(sender.put("/log/{cloud}", too_early))
      for correction in [
        report(:observation, "07-31 20:00", "08-01 00:00", ["stars"]),
        report(:observation, "07-31 20:00", "08-01 02:00", ["stars"], note: "Good seeing"),
        report(:setup, "08-02 20:00", "08-02 21:00"),
      ] {
        expect is_closed(sender.put(run, correction))
      }

      expect is_closed(sender.delete(run))
    }

    expect july_books() == before and olga.get("/log").body == log_before
  })
}

test "a fault that runs on past a closed night can be corrected outside it" {
  with_server(() => {
    Summer { olga, fault, .. } = set_up_summer()
    expect close("2026A").status() == 204
    before = july_books()
    for correction in [
      report(:fault, "08-01 04:01", "08-03 06:00"),
      report(:fault, "08-01 03:59", "08-03 06:00"),
      report(:fault, "08-01 04:00", "08-01 05:59"),
      report(:fault, "08-01 06:00", "08-03 06:00"),
      report(:weather, "08-01 04:00", "08-03 06:00"),
    ] {
      expect is_closed(olga.put(fault, correction))
    }

    expect is_closed(olga.delete(fault))
    expect olga.put(fault, report(:fault, "08-01 04:00", "08-01 06:00")).status() == 204
    expect books_of("2026-08-01") == "idle 600"
    expect olga.put(fault, report(:fault, "08-01 04:00", "08-02 00:00")).status() == 204
    expect olga.post("/log", report(:weather, "08-01 06:00", "08-01 21:00")).status() == 201
    expect books_of("2026-08-01") == "idle 360, weather 60, fault 180"
    expect olga.get("/semesters/2026B/gaps").json_at("unlogged") == `["2026-08-02"]`
    expect july_books() == before and figures("2026A") == july_figures
  })
}

test "weather in closed nights can have a new note, or a new start in twilight" {
  with_server(() => {
    olga = set_up_summer().olga
    id = olga.post("/log", report(:weather, "07-31 19:00", "07-31 21:00")).int_at("id")
    expect close("2026A").status() == 204
    before = july_books()
    all_day = report(:weather, "07-31 06:00", "07-31 21:00", note: "Fog")
    expect olga.put("/log/{id}", all_day).status() == 204
    expect olga.get("/log").text_at("items.0.note") == "Fog"

    // This has the same minutes of its own night, and the last minute of the night before.
    expect is_closed(olga.put("/log/{id}", report(:weather, "07-31 05:59", "07-31 21:00")))
    expect july_books() == before
  })
}

test "a closed semester's almanac can't be supplied, and a later one's can" {
  with_server(() => {
    _ = set_up_summer()
    expect close("2026A").status() == 204
    before = july_books()
    expect is_closed(supply([night("2026-07-29")], "2026A"))
    expect is_closed(supply([night("2026-07-30")], "2026A"))
    expect is_closed(supply([], "2026A"))
    expect supply([night("2026-08-01", dusk: "08-01 21:00")]).status() == 204
    expect july_books() == before
  })
}

test "a closed semester's last night still counts if the clock is put back before its dawn" {
  with_server(() => {
    add_partners()
    expect add_semester("2027A", "2027-02-28", "2027-02-28").status() == 201
    expect supply([night_under_way()], "2027A").status() == 204
    wait(3h)
    expect close("2027A").status() == 204
    before = standings_for("2027A").body
    move_clock(-1h)
    expect standings_for("2027A").body == before
  })
}

test "a closed semester's programs keep their time, but can change their titles and teams" {
  with_server(() => {
    _ = set_up_summer()
    expect add_program("joint", sixty_forty, semester: "2026A").status() == 201
    expect close("2026A").status() == 204
    before = july_books()
    expect is_closed(add_program("late", all_north, semester: "2026A"))
    expect is_closed(regrant("stars", all_north, 1000))
    expect is_closed(regrant("stars", all_south, 900))
    expect is_closed(regrant("joint", halves, 600))
    expect is_closed(director().delete("/programs/joint"))
    expect is_closed(add_semester("2025B", "2025-08-01", "2026-01-31"))
    expect regrant("comets", all_north, 900).status() == 404
    expect director().delete("/programs/comets").status() == 404

    ann = add_person("ann", :astronomer)
    renamed = grant(all_north, [ann.id], allocation: 900, title: "Older stars")
    expect director().put("/programs/stars", renamed.finish()).status() == 204
    expect ann.client.get("/programs/stars").text_at("title") == "Older stars"
    reordered = `[{"partner":"south","percent":40},{"partner":"north","percent":60}]`
    expect regrant("joint", reordered, 600).status() == 204
    expect add_program("late", all_north, semester: "2026B").status() == 201
    expect july_books() == before

    expect reopen("2026A").status() == 204
    expect regrant("stars", all_south, 1000).status() == 204
    expect director().delete("/programs/joint").status() == 204
  })
}

// ## Changes that race the close

// The status that each change gets if it's counted, and the balance that north then has.
table LateChange | status: Int | north: Int {
  add_entry      | 201         | 252
  correct_entry  | 204         | 144
  delete_entry   | 204         | 0
  change_shares  | 204         | -324
  move_night     | 204         | 180
}

test "a change that's sent with a close is either in the recorded balances or refused" {
  set_time_limit(5m)
  change = each(LateChange.all)
  with_server(() => {
    Summer { olga, run, .. } = set_up_summer()
    (closed, changed) = race(
      () => close("2026A"),
      () => match change {
        :add_entry =>
          olga.post("/log", report(:observation, "07-30 20:00", "07-30 21:00", ["stars"]))
        :correct_entry =>
          olga.put(run, report(:observation, "07-31 20:00", "08-01 00:00", ["stars"]))
        :delete_entry => olga.delete(run)
        :change_shares => regrant("stars", all_south, 900)
        :move_night => supply([night("2026-07-31", dusk: "07-31 21:00")], "2026A")
      },
    )

    expect closed.status() == 204 and (changed.status() == change.status or is_closed(changed))
    north = if changed.status() == change.status { change.north } else { 216 }
    expect closings_of("2026A").json_at("items.0.balances") == north_has(north)
    expect priorities("2026A").contains("north {north}.00")
  })
}

type ProgramChange = regrant | add | delete

test "a slow change to a program isn't saved after its semester's close has been answered" {
  change = each(ProgramChange.all)
  with_server(() => {
    // With no charges, the close reads nothing of the programs.
    expect director().delete(set_up_summer().run).status() == 204
    expect add_program("spare", all_north, semester: "2026A").status() == 201
    before = director().get("/programs").body

    // Each change to a program writes its team last.
    while_stalled_by("lock table team_member in exclusive mode", () => {
      replies = tasks.map_index(2, at => {
        if at == 0 {
          wait(500ms)
          expect close("2026A").status() == 204
          return director().get("/programs")
        }

        match change {
          :regrant => regrant("stars", all_north, 1000)
          :add => add_program("late", all_north, [1], semester: "2026A")
          :delete => director().delete("/programs/spare")
        }
      })

      expect director().get("/programs").body == replies[0].body
      expect is_closed(replies[1]) == (replies[0].body == before)
    })
  })
}
