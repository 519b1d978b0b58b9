// These tests run the real server beside an empty database, on a simulated network and clock.
import sql
import server/access_test { Customer }
import server/db { Schema }
import server/request_search
import server/scenarios { TestClient, anonymous, wait }
import server/test_db
import server/two_worlds
import ./scenes/helpers/sending {
  Person, add_person, add_program, add_semester, all_north, all_south, almanac_of, close, director,
  grant, halves, log, night, reopen, report, supply, utc, without_programs,
}
import ./scenes/helpers/reading { books_of, is_hidden_from }
import ./scenes/helpers/set_ups {
  Visitors, first_night, log_busy_night, second_night, set_up_observatory, set_up_semester,
  set_up_visitors,
}
import ./scenes/helpers/racing { race }

with main

pub fn with_server(scene: fn()) { test_db.run(main, database.Migrations.steps, scene) }

// How many of the migrations each earlier version of the server had.
pub table OldVersion     | migrations: Int {
  first_release          | 14
  before_closing         | 18
  before_moonlight_limit | 24
}

// Starts on a database in which that version has stored some rows, so the server has to upgrade it.
pub fn with_server_after(version: OldVersion, stored: Sql, scene: fn()) {
  test_db.run(main, database.Migrations.steps[..version.migrations], inserts: [stored], scene)
}

// ## Programs

test "an astronomer sees a program only while they're on its team" {
  with_server(() => {
    set_up_semester()
    (ann, bo) = (add_person("ann", :astronomer), add_person("bo", :astronomer))
    expect add_program("stars", halves, [ann.id, ann.id]).status() == 201
    expect ann.client.get("/programs/stars").json_at("shares") == halves
    expect ann.client.get("/programs/stars").json_at("astronomers") == "[{ann.id}]"
    expect ann.client.get("/programs?semester=2026B").int_at("items.size") == 1
    expect ann.client.get("/programs?semester=2027A").int_at("items.size") == 0
    expect bo.client.get("/programs/stars").status() == 404
    expect bo.client.get("/programs").int_at("items.size") == 0
    expect add_person("olga", :operator).client.get("/programs/stars").status() == 200

    handed_over = grant(all_south, [bo.id], allocation: 90).finish()
    expect ann.client.put("/programs/stars", handed_over).status() == 403
    expect director().put("/programs/stars", handed_over).status() == 204
    expect ann.client.get("/programs/stars").status() == 404
    expect bo.client.get("/programs/stars").json_at("allocation") == "90.00"
    expect bo.client.get("/programs/stars").json_at("shares") == all_south
  })
}

// ## The books

test "an astronomer sees what they have left, and what they were charged for" {
  with_server(() => {
    ann = add_person("ann", :astronomer)
    olga = set_up_observatory([ann.id])
    expect ann.client.get("/programs/stars").json_at("remaining") == "600.00"

    log_busy_night(olga)
    expect ann.client.get("/programs/stars").json_at("charged") == "293.33"
    expect ann.client.get("/programs").json_at("items.0.remaining") == "306.67"
    charges = ann.client.get("/programs/stars/charges")
    expect charges.int_at("items.size") == 3 and charges.json_at("items.0.amount") == "3.33"
    expect charges.text_at("items.2.kind") == "observation"
    expect charges.int_at("items.2.minutes") == 240
      and charges.json_at("items.2.amount") == "270.00"
    expect ann.client.get("/programs/burst/charges").status() == 404

    next = ann.client.get("/programs/stars/charges?limit=2").text_at("next")
    expect ann.client.get("/programs/stars/charges?after={next}").json_at("items")
      == "[{charges.json_at("items.2")}]"

    // The log records what happened, so an overrun isn't refused.
    _ = log(olga, :observation, "12-02 20:00", "12-03 00:00", ["stars"])
    expect ann.client.get("/programs/stars").json_at("remaining") == "-53.33"
  })
}

// ## An astronomer's nights

// Expects the reader to get just what the director does.
fn whole_books_of(date: Str, reader: Person) -> Text {
  reply = reader.client.get("/nights/{date}")
  expect reply.status() == 200 and reply.body == director().get("/nights/{date}").body
  books_of(date, reader.client, weighted: true)
}

test "an astronomer opens the nights that their programs are logged in, and no others" {
  with_server(() => {
    Visitors { ann, bob, olga } = set_up_visitors()
    _ = log(olga, :calibration, "12-01 20:00", "12-01 20:30", ["stars", "disks"])
    _ = log(olga, :observation, "12-01 20:30", "12-02 06:00", ["stars"])
    _ = log(olga, :fault, "12-02 01:00", "12-02 01:20")
    _ = log(olga, :weather, "12-02 04:00", "12-02 09:00")
    first = whole_books_of("2026-12-01", ann)
    expect first
      == "observation 430 / 540.00, calibration 30 / 30.00, weather 120 / 180.00, "
        + "fault 20 / 30.00, disks 15.00, stars 555.00"

    // Weather takes all of this night, and of the next, which has no program.
    run = log(olga, :observation, "12-03 20:00", "12-04 06:00", ["stars"])
    _ = log(olga, :weather, "12-03 20:00", "12-05 06:00")
    clouded_out = "weather 600 / 900.00, stars 0.00"
    expect whole_books_of("2026-12-03", ann) == clouded_out
    expect is_hidden_from(ann, "2026-12-04") and olga.get("/nights/2026-12-04").status() == 200
    for path in ["/log", "/semesters/2026B/gaps"] { expect ann.client.get(path).status() == 403 }
    expect anonymous().get("/nights/2026-12-01").status() == 401

    // One minute of a night is enough, and a correction takes effect at once.
    both_nights = report(:observation, "12-04 05:00", "12-04 20:01", ["stars"])
    expect olga.put("/log/{run}", both_nights).status() == 204
    for date in ["2026-12-03", "2026-12-04"] { expect whole_books_of(date, ann) == clouded_out }
    until_dusk = report(:observation, "12-04 05:00", "12-04 20:00", ["stars"])
    expect olga.put("/log/{run}", until_dusk).status() == 204
    expect is_hidden_from(ann, "2026-12-04") and whole_books_of("2026-12-03", ann) == clouded_out
    expect olga.delete("/log/{run}").status() == 204
    expect is_hidden_from(ann, "2026-12-03")

    // So does a change of team.
    _ = log(olga, :setup, "12-02 20:00", "12-02 22:00", ["dust"])
    second = "setup 120 / 180.00, idle 480 / 720.00, dust 180.00"
    expect whole_books_of("2026-12-02", bob) == second and is_hidden_from(ann, "2026-12-02")
    expect director().put("/programs/dust", grant(halves, [ann.id]).finish()).status() == 204
    expect whole_books_of("2026-12-02", ann) == second and is_hidden_from(bob, "2026-12-02")

    expect close("2026B").status() == 204
    expect whole_books_of("2026-12-01", ann) == first
  })
}

test "in a shared night, an astronomer gets all of the totals and only their own charges" {
  with_server(() => {
    Visitors { ann, bob, olga } = set_up_visitors()
    _ = log(olga, :calibration, "12-02 20:00", "12-02 20:30", ["stars", "dust", "disks"])
    _ = log(olga, :observation, "12-02 20:30", "12-03 06:00", ["stars"])
    _ = log(olga, :interruption, "12-02 23:00", "12-03 00:00", ["dust"])

    totals = "observation 510, interruption 60, calibration 30"
    expect books_of("2026-12-02", olga) == "{totals}, disks 15.00, dust 105.00, stars 780.00"
    expect books_of("2026-12-02", ann.client) == "{totals}, disks 15.00, stars 780.00"
    expect books_of("2026-12-02", bob.client) == "{totals}, dust 105.00"
  })
}

// ## Races and faults

test "a night that's read as it stops being an astronomer's own is whole, or else not found" {
  set_time_limit(5m)
  is_handover = each(true, false)
  with_server(() => {
    Visitors { ann, bob, olga } = set_up_visitors()
    run = log(olga, :observation, "12-02 20:00", "12-02 22:00", ["stars"])
    before = olga.get("/nights/2026-12-02").body
    (changed, shown) = race(
      () => if is_handover {
        director().put("/programs/stars", grant(halves, [bob.id]).finish())
      } else {
        olga.put("/log/{run}", report(:observation, "12-02 20:00", "12-02 23:00", ["dust"]))
      },
      () => {
        wait(each(0ms, 150ms))
        ann.client.get("/nights/2026-12-02")
      },
    )

    expect changed.status() == 204 and is_hidden_from(ann, "2026-12-02")
    expect shown.body == before or shown.status() == 404
  })
}

// ## Who may reach what

fn with_observatory(scene: fn()) {
  with_server(() => {
    _ = set_up_observatory()
    scene()
  })
}

// The forms of staff's bodies that the access test can't make up by itself.
fn send_rarer_bodies(operator: TestClient, name: Str, astronomer: Int, hour: Int) {
  both = grant(halves, [astronomer, 1]).put("id", "{name}-3").finish()
  expect director().post("/semesters/2026B/programs", both).status() == 201
  expect supply([first_night(), second_night()]).status() == 204
  _ = director().get("/accounts?after={director().get("/accounts?limit=1").text_at("next")}")

  (from, to) = ("12-02 {hour}:00", "12-02 {hour}:10")
  programs: [Str] = [name, "{name}-3"]
  _ = log(operator, :weather, from, to)
  _ = log(operator, :fault, from, to)
  id = log(operator, :calibration, from, to, programs)
  for body in [
    report(:weather, from, to),
    report(:fault, from, to),
    report(:interruption, from, to, [name]),
    report(:calibration, from, to, programs, note: "Flats"),
  ] {
    expect operator.put("/log/{id}", body).status() == 204
  }
}

// Each of these comes after the last, and before 2026B. The second has no gaps.
fn close_old_semesters(year: Int) {
  for (id, date) in [("{year}A", "{year}-01-01"), ("{year}B", "{year}-07-01")] {
    expect add_semester(id, date, date).status() == 201
  }

  expect close("{year}A").status() == 204
  (dusk, dawn) = ("{year}-07-01 20:00", "{year}-07-01 23:00")
  expect supply([night("{year}-07-01", dusk, dawn)], "{year}B").status() == 204
  expect director().post("/log", without_programs(:weather, dusk, dawn)).status() == 201
  expect close("{year}B", "\{}").status() == 204
  expect reopen("{year}B").status() == 204 and close("{year}B").status() == 204
  _ = director().get(
    "/semesters/{year}B/closings?after={director().get("/semesters/{year}B/closings?limit=1").text_at("next")}"
  )
}

// Each astronomer has several programs, with several charges on the first.
fn set_up_astronomer(name: Str) -> Customer {
  (astronomer, operator) = (add_person(name, :astronomer), add_person("operator", :operator).client)
  for id in [name, "{name}-2"] {
    new = grant(halves, [astronomer.id], title: "The survey of {name}").put("id", id).finish()
    expect director().post("/semesters/2026B/programs", new).status() == 201
  }

  hour = 20 + (access_test.names.find(name) else panic("that's one of the names"))
  _ = log(operator, :setup, "12-01 {hour}:00", "12-01 {hour}:10", [name])
  _ = log(operator, :observation, "12-01 {hour}:10", "12-01 {hour}:50", [name])
  send_rarer_bodies(operator, name, astronomer.id, hour)
  for path in ["/programs", "/programs/{name}/charges"] {
    _ = astronomer.client.get(
      "{path}?after={astronomer.client.get("{path}?limit=1").text_at("next")}"
    )
  }

  _ = astronomer.client.get("/programs?semester=2026B")
  _ = operator.get("/log?from={utc("12-01 20:00")}&to={utc("12-02 06:00")}")
  close_old_semesters(2000 + hour)

  Customer {
    people: [astronomer.client],
    staff: [director(), operator],
    staff_only: [
      "/accounts/*", "POST /*", "PUT /*", "DELETE /*", "/log/*",
      "/semesters/:id/standings", "/semesters/:id/gaps", "/semesters/:id/closings",
    ],
    refused: [
      (astronomer.client, "POST PUT DELETE /*"),
      (operator, "POST PUT DELETE /* except /log/*"),
      (operator, "GET /semesters/:id/standings"),
      (operator, "GET /semesters/:id/closings"),
      (operator, "GET /accounts"),
    ],
  }
}

// This finds each route by itself, and fails if one astronomer can reach another's program.
test "each route keeps astronomers apart, and keeps to its roles" {
  set_time_limit(5m)
  access_test.run(with_observatory, set_up_astronomer, [
    :shared("GET /partners"),
    :shared("GET /semesters"),
    :shared("GET /semesters/:id"),
    :shared("GET /semesters/:semester/almanac"),
    // Its totals count everyone's minutes. The scenes in two worlds, below, check its charges.
    :shared_reply("GET /nights/:date"),
  ])
}

// The access test notes that it didn't send this form, even if its set-up does.
test "only the director supplies a night with two spans of moonlight" {
  with_server(() => {
    olga = set_up_observatory()
    moons = [("12-01 13:00", "12-01 21:00"), ("12-02 05:00", "12-02 09:00")]
    body = almanac_of([night("2026-12-01", moonlight: moons)])
    expect anonymous().post("/semesters/2026B/almanac", body).status() == 401
    for other in [olga, add_person("ann", :astronomer).client] {
      expect other.post("/semesters/2026B/almanac", body).status() == 403
    }

    expect olga.get("/nights/2026-12-01").json_at("totals.5.weighted") == "780.00"
    expect director().post("/semesters/2026B/almanac", body).status() == 204
    expect olga.get("/nights/2026-12-01").json_at("totals.5.weighted") == "840.00"
  })
}

// ## Any request at all

// The search sends its requests as `people`, and only staff can write.
fn set_up_staff(name: Str) -> Customer {
  customer = set_up_astronomer(name)
  expect add_semester(name, "2027-02-01", "2027-07-31").status() == 201
  expect director().delete("/semesters/{name}").status() == 204
  expect add_program("{name}-4", halves).status() == 201
  expect director().put("/programs/{name}-4", grant(all_north, []).finish()).status() == 204
  expect director().delete("/programs/{name}-4").status() == 204
  Customer { people: customer.staff + customer.people }
}

// As a parameter, the seed would take all of its 128 values in the gate, at several seconds each.
test "no request breaks one of the database's rules, or gets a 500" {
  set_time_limit(5m)
  request_search.run(with_observatory, each(0, 1, 2, 3), set_up_staff, requests: 300)
}

// ## What an astronomer can infer
// These play a scene in two worlds, and fail if Ann is sent anything different in them.

data Rivals { ann: Person, bo: Person, olga: TestClient }

// Ann has "stars", which has observed all of the first night.
fn set_up_rivals() -> Rivals {
  (ann, bo) = (add_person("ann", :astronomer), add_person("bo", :astronomer))
  olga = set_up_observatory([ann.id])
  _ = log(olga, :observation, "12-01 20:00", "12-02 06:00", ["stars"])
  Rivals { ann, bo, olga }
}

test "an astronomer can't tell that another's program exists, or has observed" {
  set_time_limit(5m)
  two_worlds.run(with_server, worlds => {
    Rivals { ann, bo, olga } = set_up_rivals()
    _ = worlds.secretly(owner: bo.client, outsiders: [ann.client, anonymous()], () => {
      added = add_program("rival", halves, [bo.id])
      _ = log(olga, :observation, "12-02 20:00", "12-03 06:00", ["rival"])
      added
    })

    worlds.also_get([
      "/programs?limit=1", "/programs?semester=2026B", "/programs/stars/charges?limit=1",
      "/nights/2026-12-01", "/nights/2026-12-02",
    ])
  })
}

test "an astronomer can't tell which program interrupted theirs" {
  set_time_limit(5m)
  two_worlds.run(with_server, worlds => {
    Rivals { ann, bo, olga } = set_up_rivals()
    expect add_program("rival", halves, [bo.id]).status() == 201
    _ = worlds.secretly_either(
      owner: bo.client,
      outsiders: [ann.client],
      () => olga.post("/log", report(:interruption, "12-01 21:00", "12-01 22:00", ["rival"])),
      () => olga.post("/log", report(:interruption, "12-01 21:00", "12-01 22:00", ["burst"])),
    )

    worlds.also_get(["/nights/2026-12-01"])
  })
}

fn calibration_with(other: Str) -> Text {
  report(:calibration, "12-02 20:00", "12-02 20:10", ["stars", other], note: "Flats for {other}")
}

test "an astronomer can't tell who shared their calibration, or what the operator noted" {
  set_time_limit(5m)
  two_worlds.run(with_server, worlds => {
    Rivals { ann, bo, olga } = set_up_rivals()
    expect add_program("rival", halves, [bo.id]).status() == 201
    _ = worlds.secretly_either(
      owner: bo.client,
      outsiders: [ann.client],
      () => olga.post("/log", calibration_with("rival")),
      () => olga.post("/log", calibration_with("burst")),
    )

    worlds.also_get(["/nights/2026-12-02"])
  })
}
