// Partners' figures in the standings, and their order of priority (rules 4, 5, 10 and 11 in
// NOTES.md).
import tasks
import server/scenarios { kill, start, wait }
import /src/main { with_server }
import ./helpers/sending {
  add_program, add_semester, all_north, all_south, director, grant, halves, log, night,
  north_and_west, report, supply,
}
import ./helpers/reading { figures, priorities, standings_for }
import ./helpers/set_ups {
  first_night, log_busy_night, night_under_way, second_night, set_up_observatory, set_up_semester,
}

with main

// The night in README.md.
fn set_up_readme_night() {
  set_up_semester()
  joint = `[{"partner":"north","percent":75},{"partner":"south","percent":25}]`
  expect add_program("stars", joint).status() == 201
  expect add_program("burst", all_south).status() == 201
  expect supply([first_night()]).status() == 204
  _ = log(director(), :calibration, "12-01 20:00", "12-01 20:30", ["stars", "burst"])
  _ = log(director(), :observation, "12-01 20:30", "12-02 06:00", ["stars"])
  _ = log(director(), :interruption, "12-02 01:00", "12-02 01:20", ["burst"])
  _ = log(director(), :weather, "12-02 04:00", "12-02 09:00")
}

fn log_overhead_and_weather() {
  _ = log(director(), :setup, "12-02 20:00", "12-02 21:00")
  _ = log(director(), :weather, "12-03 04:20", "12-03 06:00")
}

// ## Figures

test "priority goes to the partner furthest below its share of usable time" {
  with_server(() => {
    olga = set_up_observatory()
    log_busy_night(olga)
    _ = log(olga, :weather, "12-02 20:00", "12-03 06:00")

    // Of 630 usable, north's share is 378 and south's 252. Their halves of "joint" are 114.17 and
    // 114.16. Of 45 that were idle or overhead, they bear 27 and 18.
    expect priorities("2026B") == "1 south -56.50, 2 north 56.50"
    shown = director().get("/semesters/2026B/standings")
    expect shown.json_at("partners.1.this_semester")
      == `{"entitled":378.00,"used":407.50,"unassigned":27.00,"balance":56.50}`
    expect shown.json_at("totals.6") == `{"category":"weather","minutes":660,"weighted":990.00}`
    expect olga.get("/semesters/2026B/standings").status() == 403

    expect director().put("/programs/stars", grant(all_south, []).finish()).status() == 204
    expect priorities("2026B") == "1 north -236.83, 2 south 236.83"
  })
}

// The clock starts on 2027-03-01, just after 09:00.
test "balances carry into the next semester, whose nights count once they've ended" {
  with_server(() => {
    olga = set_up_observatory()
    _ = log(olga, :observation, "12-01 20:00", "12-02 06:00", ["stars"])
    _ = log(olga, :observation, "12-02 20:00", "12-03 06:00", ["joint"])
    expect priorities("2026B") == "1 south -222.00, 2 north 222.00"

    // West takes south's place, and moonless time now counts double.
    new_shares = `[{"partner":"north","percent":25},{"partner":"west","percent":75}]`
    expect add_semester("2027A", "2027-02-01", "2027-07-31", new_shares, "2").status() == 201
    expect add_program("later", all_north, semester: "2027A").status() == 201
    expect supply([night_under_way()], "2027A").status() == 204
    run = report(:observation, "2027-03-01 08:00", "2027-03-01 09:00", ["later"])
    expect olga.post("/log", run).status() == 201
    expect olga.get("/programs/later").json_at("charged") == "120.00"
    expect priorities("2027A") == "1 west 0.00, 2 north 222.00, - south -222.00"

    kill()
    wait(3h)
    start([])
    expect priorities("2027A") == "1 west -90.00, 2 north 312.00, - south -222.00"
    expect priorities("2026B") == "1 west 0.00, 2 north 222.00, - south -222.00"
    shown = director().get("/semesters/2027A/standings")
    expect shown.json_at("partners.1.this_semester")
      == `{"entitled":120.00,"used":120.00,"unassigned":90.00,"balance":90.00}`
    expect shown.json_at("totals.0") == `{"category":"observation","minutes":60,"weighted":120.00}`
  })
}

test "idle time and overhead are borne by share, and don't decide who goes first" {
  with_server(() => {
    set_up_readme_night()
    expect figures("2026B")
      == ["1 south 240.00 / 183.75 / 0.00 / -56.25", "2 north 360.00 / 416.25 / 0.00 / 56.25"]

    expect supply([second_night()]).status() == 204
    expect figures("2026B")
      == ["1 south 600.00 / 183.75 / 360.00 / -56.25", "2 north 900.00 / 416.25 / 540.00 / 56.25"]
    expect figures("2026B", "this_semester") == figures("2026B")

    log_overhead_and_weather()
    expect figures("2026B")
      == ["1 south 540.00 / 183.75 / 300.00 / -56.25", "2 north 810.00 / 416.25 / 450.00 / 56.25"]
  })
}

test "unassigned time is divided to the last hundredth, with idle time and overhead as one sum" {
  with_server(() => {
    for id in ["a", "b", "c"] {
      expect director().put("/partners/{id}", `{"name":"An institute"}`).status() == 204
    }

    thirds = `[{"partner":"c","percent":33.33},{"partner":"b","percent":33.33},{"partner":"a","percent":33.34}]`
    expect add_semester("2026B", "2026-08-01", "2027-01-31", thirds).status() == 201
    expect add_program("stars", `[{"partner":"b","percent":100}]`).status() == 201
    moon = ("12-01 20:00", "12-01 21:40")
    expect supply([night("2026-12-01", dawn: "12-01 21:40", moonlight: [moon])]).status() == 204
    _ = log(director(), :observation, "12-01 20:00", "12-01 20:01", ["stars"])
    divided = figures("2026B")
    expect divided == [
      "1 a 33.34 / 0.00 / 33.00 / -0.34",
      "2 c 33.33 / 0.00 / 33.00 / -0.33",
      "3 b 33.33 / 1.00 / 33.00 / 0.67",
    ]

    // Divided apart, a minute of overhead and 98 idle ones would give "a" 33.01.
    _ = log(director(), :setup, "12-01 20:01", "12-01 20:02")
    expect figures("2026B") == divided
  })
}

// ## Whom the order is for

test "the order is for the next semester's partners, as semesters are set up and deleted" {
  with_server(() => {
    set_up_readme_night()
    expect not standings_for("2026B").contains("priority_for")
    expect supply([second_night()]).status() == 204
    log_overhead_and_weather()
    alone = standings_for("2026B").body
    south = "south 540.00 / 183.75 / 300.00 / -56.25"
    north = "north 810.00 / 416.25 / 450.00 / 56.25"
    west = "west 0.00 / 0.00 / 0.00 / 0.00"

    // West joins, and south leaves.
    expect add_semester("2027A", "2027-02-01", "2027-07-31", north_and_west).status() == 201
    before_2027a = standings_for("2026B")
    expect before_2027a.text_at("priority_for") == "2027A"
    expect figures("2026B") == ["1 {west}", "2 {north}", "- {south}"]
    expect not before_2027a.json_at("partners.0").contains("this_semester")
    expect not before_2027a.json_at("partners.2").contains("priority")
    expect before_2027a.json_at("partners.2.this_semester")
      == before_2027a.json_at("partners.2.running")
    expect figures("2027A") == figures("2026B")
    expect not standings_for("2027A").contains("priority_for")

    // South comes back, and west leaves.
    expect add_semester("2027B", "2027-08-01", "2028-01-31", halves).status() == 201
    expect standings_for("2026B").body == before_2027a.body
    expect standings_for("2027A").text_at("priority_for") == "2027B"
    expect figures("2027A") == ["1 {south}", "2 {north}", "- {west}"]
    expect not standings_for("2027A").json_at("partners.0").contains("this_semester")

    expect director().delete("/semesters/2027A").status() == 204
    expect standings_for("2026B").text_at("priority_for") == "2027B"
    expect figures("2026B") == ["1 {south}", "2 {north}"]
    expect director().delete("/semesters/2027B").status() == 204
    expect standings_for("2026B").body == alone
  })
}

test "the next semester goes by date, and not by its id or when it was set up" {
  with_server(() => {
    set_up_readme_night()
    expect add_semester("a-last", "2029-02-01", "2029-07-31", all_south).status() == 201
    expect add_semester("z-next", "2028-02-01", "2028-02-01", all_north).status() == 201
    expect add_semester("earlier", "2026-02-01", "2026-07-31", north_and_west).status() == 201
    expect standings_for("2026B").text_at("priority_for") == "z-next"
    expect priorities("2026B") == "1 north 56.25, - south -56.25, - west 0.00"
    expect standings_for("z-next").text_at("priority_for") == "a-last"

    // Nobody is owed anything yet, so the ids decide.
    expect standings_for("earlier").text_at("priority_for") == "2026B"
    expect priorities("earlier") == "1 north 0.00, 2 south 0.00, - west 0.00"
  })
}

test "standings that are read as the next semester is deleted are from before or after that" {
  with_server(() => {
    set_up_readme_night()
    without_it = standings_for("2026B").body
    expect add_semester("2027A", "2027-02-01", "2027-07-31", north_and_west).status() == 201
    with_it = standings_for("2026B").body
    replies = simulate(only: [], () => tasks.map_index(2, at => match at {
      0 => standings_for("2026B")
      else => director().delete("/semesters/2027A")
    }))

    expect replies[1].status() == 204
    expect replies[0].body == with_it or replies[0].body == without_it
  })
}
