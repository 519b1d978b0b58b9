// Tries every route as every role (rule 7 in NOTES.md), and searches for a request that gets a 500.
import server/access_test { Customer }
import server/request_search
import server/scenarios { TestClient, anonymous }
import /src/main { with_server }
import ./helpers/sending {
  add_person, add_program, add_semester, all_north, almanac_of, close, director, grant, halves, log,
  night, reopen, report, supply, utc, without_programs,
}
import ./helpers/set_ups { first_night, second_night, set_up_observatory }

with main

// ## Who may reach what

fn with_observatory(scene: fn()) {
  with_server(() => {
    _ = set_up_observatory()
    scene()
  })
}

// The forms of staff's bodies that the access test can't make up by itself.
fn send_rarer_bodies(operator: TestClient, name: Str, astronomer: Int, hour: Int) {
  both = grant(halves, [astronomer, 1]).put("id", "{name}-3").finish()
  expect director().post("/semesters/2026B/programs", both).status() == 201
  expect supply([first_night(), second_night()]).status() == 204
  _ = director().get("/accounts?after={director().get("/accounts?limit=1").text_at("next")}")

  (from, to) = ("12-02 {hour}:00", "12-02 {hour}:10")
  programs: [Str] = [name, "{name}-3"]
  _ = log(operator, :weather, from, to)
  _ = log(operator, :fault, from, to)
  id = log(operator, :calibration, from, to, programs)
  for body in [
    report(:weather, from, to),
    report(:fault, from, to),
    report(:interruption, from, to, [name]),
    report(:calibration, from, to, programs, note: "Flats"),
  ] {
    expect operator.put("/log/{id}", body).status() == 204
  }
}

// Each of these comes after the last, and before 2026B. The second has no gaps.
fn close_old_semesters(year: Int) {
  for (id, date) in [("{year}A", "{year}-01-01"), ("{year}B", "{year}-07-01")] {
    expect add_semester(id, date, date).status() == 201
  }

  expect close("{year}A").status() == 204
  (dusk, dawn) = ("{year}-07-01 20:00", "{year}-07-01 23:00")
  expect supply([night("{year}-07-01", dusk, dawn)], "{year}B").status() == 204
  expect director().post("/log", without_programs(:weather, dusk, dawn)).status() == 201
  expect close("{year}B", "\{}").status() == 204
  expect reopen("{year}B").status() == 204 and close("{year}B").status() == 204
  _ = director().get(
    "/semesters/{year}B/closings?after={director().get("/semesters/{year}B/closings?limit=1").text_at("next")}"
  )
}

// Each astronomer has several programs, with several charges on the first.
fn set_up_astronomer(name: Str) -> Customer {
  (astronomer, operator) = (add_person(name, :astronomer), add_person("operator", :operator).client)
  for id in [name, "{name}-2"] {
    new = grant(halves, [astronomer.id], title: "The survey of {name}").put("id", id).finish()
    expect director().post("/semesters/2026B/programs", new).status() == 201
  }

  hour = 20 + (access_test.names.find(name) else panic("that's one of the names"))
  _ = log(operator, :setup, "12-01 {hour}:00", "12-01 {hour}:10", [name])
  _ = log(operator, :observation, "12-01 {hour}:10", "12-01 {hour}:50", [name])
  send_rarer_bodies(operator, name, astronomer.id, hour)
  for path in ["/programs", "/programs/{name}/charges"] {
    _ = astronomer.client.get(
      "{path}?after={astronomer.client.get("{path}?limit=1").text_at("next")}"
    )
  }

  _ = astronomer.client.get("/programs?semester=2026B")
  _ = operator.get("/log?from={utc("12-01 20:00")}&to={utc("12-02 06:00")}")
  close_old_semesters(2000 + hour)

  Customer {
    people: [astronomer.client],
    staff: [director(), operator],
    staff_only: [
      "/accounts/*", "POST /*", "PUT /*", "DELETE /*", "/log/*",
      "/semesters/:id/standings", "/semesters/:id/gaps", "/semesters/:id/closings",
    ],
    refused: [
      (astronomer.client, "POST PUT DELETE /*"),
      (operator, "POST PUT DELETE /* except /log/*"),
      (operator, "GET /semesters/:id/standings"),
      (operator, "GET /semesters/:id/closings"),
      (operator, "GET /accounts"),
    ],
  }
}

// This finds each route by itself, and fails if one astronomer can reach another's program.
test "each route keeps astronomers apart, and keeps to its roles" {
  set_time_limit(5m)
  access_test.run(with_observatory, set_up_astronomer, [
    :shared("GET /partners"),
    :shared("GET /semesters"),
    :shared("GET /semesters/:id"),
    :shared("GET /semesters/:semester/almanac"),
    // Its totals count everyone's minutes. The scenes in two worlds, below, check its charges.
    :shared_reply("GET /nights/:date"),
  ])
}

// The access test notes that it didn't send this form, even if its set-up does.
test "only the director supplies a night with two spans of moonlight" {
  with_server(() => {
    olga = set_up_observatory()
    moons = [("12-01 13:00", "12-01 21:00"), ("12-02 05:00", "12-02 09:00")]
    body = almanac_of([night("2026-12-01", moonlight: moons)])
    expect anonymous().post("/semesters/2026B/almanac", body).status() == 401
    for other in [olga, add_person("ann", :astronomer).client] {
      expect other.post("/semesters/2026B/almanac", body).status() == 403
    }

    expect olga.get("/nights/2026-12-01").json_at("totals.5.weighted") == "780.00"
    expect director().post("/semesters/2026B/almanac", body).status() == 204
    expect olga.get("/nights/2026-12-01").json_at("totals.5.weighted") == "840.00"
  })
}

test "the health check needs no token" {
  with_server(() => {
    reply = anonymous().get("/healthz")
    expect reply.status() == 200 and reply.body == "ok"
  })
}

// ## Any request at all

// The search sends its requests as `people`, and only staff can write.
fn set_up_staff(name: Str) -> Customer {
  customer = set_up_astronomer(name)
  expect add_semester(name, "2027-02-01", "2027-07-31").status() == 201
  expect director().delete("/semesters/{name}").status() == 204
  expect add_program("{name}-4", halves).status() == 201
  expect director().put("/programs/{name}-4", grant(all_north, []).finish()).status() == 204
  expect director().delete("/programs/{name}-4").status() == 204
  Customer { people: customer.staff + customer.people }
}

// As a parameter, the seed would take all of its 128 values in the gate, at several seconds each.
test "no request breaks one of the database's rules, or gets a 500" {
  set_time_limit(5m)
  request_search.run(with_observatory, each(0, 1, 2, 3), set_up_staff, requests: 300)
}
