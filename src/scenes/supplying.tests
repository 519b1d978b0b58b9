// Supplying the almanac, which can't strand an entry or have stray moonlight (rules 8 and 20 in
// NOTES.md).
import sql
import tasks
import /src/main { with_server, with_server_after }
import ./helpers/sending { add_semester, close, director, log, night, report, supply }
import ./helpers/reading { books_of, charged, is_bad_field, is_closed, is_refused }
import ./helpers/set_ups {
  first_night, june_first, second_night, set_up_dark_june, set_up_moonlit_june, set_up_observatory,
  set_up_semester,
}

with main

test "the almanac takes new nights and corrections" {
  with_server(() => {
    set_up_semester()
    expect supply([second_night(), night("2026-12-01", dusk: "12-01 19:00", dawn: "12-02 05:00")])
        .status()
      == 204
    expect supply([first_night()]).status() == 204
    expect director().get("/semesters/2026B/almanac").json_at("nights")
      == "[{first_night()},{second_night()}]"
  })
}

test "an almanac with one bad night is refused whole" {
  with_server(() => {
    set_up_semester()
    expect supply([first_night()], "2030A").status() == 404
    expect is_refused(
      supply([first_night(), night("2026-12-02", dusk: "12-02 05:59", dawn: "12-02 09:00")]),
      "overlap",
    )
    for bad in [
      first_night(),
      night("2026-12-02", dawn: "12-02 20:00"),
      night("2026-12-02", dawn: "12-03 20:01"),
      night("2026-12-02", dusk: "12-12 20:00", dawn: "12-13 06:00"),
      night("2026-12-02", moonlight: [("12-03 01:00", "12-02 23:00")]),
    ] {
      expect supply([first_night(), bad]).status() == 400
    }

    expect add_semester("2027A", "2027-02-01", "2027-07-31").status() == 201
    expect is_refused(supply([first_night()], "2027A"), "outside_semester")
    expect director().get("/semesters/2026B/almanac").int_at("nights.size") == 0
  })
}

// ## No entry is left in no night

test "a correction to the almanac can't leave an entry in no night" {
  with_server(() => {
    olga = set_up_observatory()
    run = log(olga, :observation, "12-01 20:00", "12-01 21:00", ["stars"])
    expect is_refused(supply([night("2026-12-01", dusk: "12-01 21:00")]), "entry_stranded")
    expect is_refused(
      supply([night("2026-12-01", dusk: "12-01 12:00", dawn: "12-01 20:00")]),
      "entry_stranded",
    )
    expect books_of("2026-12-01") == "observation 60, idle 540, stars 60.00"

    // One minute is enough, and it may be another night's.
    expect supply([night("2026-12-01", dusk: "12-01 20:59")]).status() == 204
    expect books_of("2026-12-01") == "observation 1, idle 540, stars 1.50"
    expect supply([
      night("2026-12-01", dusk: "12-01 21:00"),
      night("2026-11-30", dusk: "12-01 12:00", dawn: "12-01 20:30"),
    ]).status() == 204
    expect books_of("2026-11-30") == "observation 30, idle 480, stars 45.00"

    expect olga.delete("/log/{run}").status() == 204
    expect supply([night("2026-11-30", dusk: "12-01 12:00", dawn: "12-01 20:00")]).status() == 204
  })
}

test "a semester can't be deleted while an entry is only in its nights" {
  with_server(() => {
    olga = set_up_observatory()
    expect add_semester("2027A", "2027-02-01", "2027-07-31").status() == 201
    expect supply([night("2027-02-01")], "2027A").status() == 204
    id = log(olga, :fault, "2027-02-01 21:00", "2027-02-01 22:00")
    expect is_refused(director().delete("/semesters/2027A"), "entry_stranded")
    expect books_of("2027-02-01") == "idle 540, fault 60"

    // Now the fault begins in the semester before, so it still has a night.
    expect olga.put("/log/{id}", report(:fault, "12-03 05:00", "2027-02-01 22:00")).status() == 204
    expect director().delete("/semesters/2027A").status() == 204
    expect books_of("2026-12-02") == "idle 540, fault 60"
  })
}

test "when a night is moved as an entry is logged in it, one of them is refused" {
  with_server(() => {
    olga = set_up_observatory()
    statuses = simulate(only: [], () => tasks.map_index(2, at => match at {
      0 => olga.post("/log", report(:observation, "12-01 20:00", "12-01 21:00", ["stars"])).status()
      else => supply([night("2026-12-01", dusk: "12-01 21:00")]).status()
    }))

    expect (statuses, books_of("2026-12-01")) is (
      [201, 409],
      "observation 60, idle 540, stars 60.00",
    ) | ([409, 204], "idle 540")
  })
}

test "an entry that an earlier version left in no night can still be deleted" {
  stranded: Sql = """
    insert into entry (kind, starts_at, ends_at, note, logged_by)
    values ('fault', '2026-12-05T21:00Z', '2026-12-05T22:00Z', '', 1)
    """
  with_server_after(:first_release, stranded, () => {
    olga = set_up_observatory()
    expect supply([night("2026-12-02", dusk: "12-02 21:00")]).status() == 204
    expect olga.delete("/log/1").status() == 204
  })
}

// ## Mistyped moonlight

test "a table is refused whole if a night's moonlight is more than 24 hours outside it" {
  with_server(() => {
    set_up_moonlit_june()
    for mistyped in [
      june_first("2025-06-01 18:00", "2025-06-02 07:00"),
      june_first(moonrise: "2025-06-01 18:00"),
      june_first("05-31 19:59", "06-03 06:00"),
      june_first("05-31 20:00", "06-03 06:01"),
    ] {
      reply = supply([night("2026-06-02"), mistyped])
      expect is_bad_field(reply, "nights[1]")
      expect reply.text_at("error").contains("2026-06-01")
      expect charged("stars") == "600.00"
      expect director().get("/semesters/2026B/almanac").json_at("nights") == "[{june_first()}]"
    }

    expect supply([june_first("05-31 20:00", "06-03 06:00")]).status() == 204
    expect charged("stars") == "600.00"
    expect supply([june_first("06-01 08:00", "06-01 15:00")]).status() == 204
    expect charged("stars") == "900.00"
  })
}

test "mistyped moonlight is refused before its semester is found to be closed or missing" {
  with_server(() => {
    set_up_dark_june()
    expect close("A").status() == 204
    mistyped = june_first("2025-06-01 20:00", "2025-06-01 23:00")
    for semester in ["A", "Z"] {
      expect is_bad_field(supply([mistyped], semester), "nights[0]")
    }

    expect is_closed(supply([night("2026-06-01")], "A"))
    expect supply([night("2026-06-01")], "Z").status() == 404
  })
}

test "a night that an earlier version stored with mistyped moonlight keeps working" {
  stored: Sql = """
    do $$ begin
      insert into partner values ('north', 'North');
      insert into semester values ('2026B', '2026-06-01', '2026-06-30', 1.5);
      insert into semester_share values ('2026B', 'north', 100);
      insert into program values ('stars', '2026B', 'A survey', 600);
      insert into program_share values ('stars', '2026B', 'north', 100);
      insert into night values ('2026-06-01', '2026B', '2026-06-01T20:00Z', '2026-06-02T06:00Z',
        '[\{"starts_at": "2025-06-01T18:00:00Z", "ends_at": "2025-06-02T07:00:00Z"}]');
      insert into entry values (99, 'observation', '2026-06-01T20:00Z', '2026-06-02T06:00Z', '', 1);
      insert into entry_program values (99, 'stars');
      insert into charge values ('2026-06-01', '2026B', 99, 'stars', 600, 900);
      insert into night_total values ('2026-06-01', 'observation', 600, 900);
    end $$
    """
  with_server_after(:before_moonlight_limit, stored, () => {
    expect director().get("/semesters/2026B/almanac").json_at("nights")
      == "[{june_first("2025-06-01 18:00", "2025-06-02 07:00")}]"
    expect books_of("2026-06-01") == "observation 600, stars 900.00"

    cloud = report(:weather, "06-01 20:00", "06-01 21:00")
    expect director().post("/log", cloud).status() == 201 and charged("stars") == "810.00"
    expect supply([june_first()]).status() == 204 and charged("stars") == "540.00"
  })
}
