// What an astronomer sees, and what's kept from them (rules 7, 16 and 17 in NOTES.md).
import server/scenarios { TestClient, anonymous, wait }
import server/two_worlds
import /src/main { with_server }
import ./helpers/sending {
  Person, add_person, add_program, all_south, close, director, grant, halves, log, report,
}
import ./helpers/reading { books_of, is_hidden_from }
import ./helpers/set_ups {
  Visitors, log_busy_night, set_up_observatory, set_up_semester, set_up_visitors,
}
import ./helpers/racing { race }

with main

// ## Their programs

test "an astronomer sees a program only while they're on its team" {
  with_server(() => {
    set_up_semester()
    (ann, bo) = (add_person("ann", :astronomer), add_person("bo", :astronomer))
    expect add_program("stars", halves, [ann.id, ann.id]).status() == 201
    expect ann.client.get("/programs/stars").json_at("shares") == halves
    expect ann.client.get("/programs/stars").json_at("astronomers") == "[{ann.id}]"
    expect ann.client.get("/programs?semester=2026B").int_at("items.size") == 1
    expect ann.client.get("/programs?semester=2027A").int_at("items.size") == 0
    expect bo.client.get("/programs/stars").status() == 404
    expect bo.client.get("/programs").int_at("items.size") == 0
    expect add_person("olga", :operator).client.get("/programs/stars").status() == 200

    handed_over = grant(all_south, [bo.id], allocation: 90).finish()
    expect ann.client.put("/programs/stars", handed_over).status() == 403
    expect director().put("/programs/stars", handed_over).status() == 204
    expect ann.client.get("/programs/stars").status() == 404
    expect bo.client.get("/programs/stars").json_at("allocation") == "90.00"
    expect bo.client.get("/programs/stars").json_at("shares") == all_south
  })
}

test "an astronomer sees what they have left, and what they were charged for" {
  with_server(() => {
    ann = add_person("ann", :astronomer)
    olga = set_up_observatory([ann.id])
    expect ann.client.get("/programs/stars").json_at("remaining") == "600.00"

    log_busy_night(olga)
    expect ann.client.get("/programs/stars").json_at("charged") == "293.33"
    expect ann.client.get("/programs").json_at("items.0.remaining") == "306.67"
    charges = ann.client.get("/programs/stars/charges")
    expect charges.int_at("items.size") == 3 and charges.json_at("items.0.amount") == "3.33"
    expect charges.text_at("items.2.kind") == "observation"
    expect charges.int_at("items.2.minutes") == 240
      and charges.json_at("items.2.amount") == "270.00"
    expect ann.client.get("/programs/burst/charges").status() == 404

    next = ann.client.get("/programs/stars/charges?limit=2").text_at("next")
    expect ann.client.get("/programs/stars/charges?after={next}").json_at("items")
      == "[{charges.json_at("items.2")}]"

    // The log records what happened, so an overrun isn't refused.
    _ = log(olga, :observation, "12-02 20:00", "12-03 00:00", ["stars"])
    expect ann.client.get("/programs/stars").json_at("remaining") == "-53.33"
  })
}

// ## Their nights

// Expects the reader to get just what the director does.
fn whole_books_of(date: Str, reader: Person) -> Text {
  reply = reader.client.get("/nights/{date}")
  expect reply.status() == 200 and reply.body == director().get("/nights/{date}").body
  books_of(date, reader.client, weighted: true)
}

test "an astronomer opens the nights that their programs are logged in, and no others" {
  with_server(() => {
    Visitors { ann, bob, olga } = set_up_visitors()
    _ = log(olga, :calibration, "12-01 20:00", "12-01 20:30", ["stars", "disks"])
    _ = log(olga, :observation, "12-01 20:30", "12-02 06:00", ["stars"])
    _ = log(olga, :fault, "12-02 01:00", "12-02 01:20")
    _ = log(olga, :weather, "12-02 04:00", "12-02 09:00")
    first = whole_books_of("2026-12-01", ann)
    expect first
      == "observation 430 / 540.00, calibration 30 / 30.00, weather 120 / 180.00, "
        + "fault 20 / 30.00, disks 15.00, stars 555.00"

    // Weather takes all of this night, and of the next, which has no program.
    run = log(olga, :observation, "12-03 20:00", "12-04 06:00", ["stars"])
    _ = log(olga, :weather, "12-03 20:00", "12-05 06:00")
    clouded_out = "weather 600 / 900.00, stars 0.00"
    expect whole_books_of("2026-12-03", ann) == clouded_out
    expect is_hidden_from(ann, "2026-12-04") and olga.get("/nights/2026-12-04").status() == 200
    for path in ["/log", "/semesters/2026B/gaps"] { expect ann.client.get(path).status() == 403 }
    expect anonymous().get("/nights/2026-12-01").status() == 401

    // One minute of a night is enough, and a correction takes effect at once.
    both_nights = report(:observation, "12-04 05:00", "12-04 20:01", ["stars"])
    expect olga.put("/log/{run}", both_nights).status() == 204
    for date in ["2026-12-03", "2026-12-04"] { expect whole_books_of(date, ann) == clouded_out }
    until_dusk = report(:observation, "12-04 05:00", "12-04 20:00", ["stars"])
    expect olga.put("/log/{run}", until_dusk).status() == 204
    expect is_hidden_from(ann, "2026-12-04") and whole_books_of("2026-12-03", ann) == clouded_out
    expect olga.delete("/log/{run}").status() == 204
    expect is_hidden_from(ann, "2026-12-03")

    // So does a change of team.
    _ = log(olga, :setup, "12-02 20:00", "12-02 22:00", ["dust"])
    second = "setup 120 / 180.00, idle 480 / 720.00, dust 180.00"
    expect whole_books_of("2026-12-02", bob) == second and is_hidden_from(ann, "2026-12-02")
    expect director().put("/programs/dust", grant(halves, [ann.id]).finish()).status() == 204
    expect whole_books_of("2026-12-02", ann) == second and is_hidden_from(bob, "2026-12-02")

    expect close("2026B").status() == 204
    expect whole_books_of("2026-12-01", ann) == first
  })
}

test "in a shared night, an astronomer gets all of the totals and only their own charges" {
  with_server(() => {
    Visitors { ann, bob, olga } = set_up_visitors()
    _ = log(olga, :calibration, "12-02 20:00", "12-02 20:30", ["stars", "dust", "disks"])
    _ = log(olga, :observation, "12-02 20:30", "12-03 06:00", ["stars"])
    _ = log(olga, :interruption, "12-02 23:00", "12-03 00:00", ["dust"])

    totals = "observation 510, interruption 60, calibration 30"
    expect books_of("2026-12-02", olga) == "{totals}, disks 15.00, dust 105.00, stars 780.00"
    expect books_of("2026-12-02", ann.client) == "{totals}, disks 15.00, stars 780.00"
    expect books_of("2026-12-02", bob.client) == "{totals}, dust 105.00"
  })
}

test "a night that's read as it stops being an astronomer's own is whole, or else not found" {
  set_time_limit(5m)
  is_handover = each(true, false)
  with_server(() => {
    Visitors { ann, bob, olga } = set_up_visitors()
    run = log(olga, :observation, "12-02 20:00", "12-02 22:00", ["stars"])
    before = olga.get("/nights/2026-12-02").body
    (changed, shown) = race(
      () => if is_handover {
        director().put("/programs/stars", grant(halves, [bob.id]).finish())
      } else {
        olga.put("/log/{run}", report(:observation, "12-02 20:00", "12-02 23:00", ["dust"]))
      },
      () => {
        wait(each(0ms, 150ms))
        ann.client.get("/nights/2026-12-02")
      },
    )

    expect changed.status() == 204 and is_hidden_from(ann, "2026-12-02")
    expect shown.body == before or shown.status() == 404
  })
}

// ## What they can infer
// These play a scene in two worlds, and fail if Ann is sent anything different in them.

data Rivals { ann: Person, bo: Person, olga: TestClient }

// Ann has "stars", which has observed all of the first night.
fn set_up_rivals() -> Rivals {
  (ann, bo) = (add_person("ann", :astronomer), add_person("bo", :astronomer))
  olga = set_up_observatory([ann.id])
  _ = log(olga, :observation, "12-01 20:00", "12-02 06:00", ["stars"])
  Rivals { ann, bo, olga }
}

test "an astronomer can't tell that another's program exists, or has observed" {
  set_time_limit(5m)
  two_worlds.run(with_server, worlds => {
    Rivals { ann, bo, olga } = set_up_rivals()
    _ = worlds.secretly(owner: bo.client, outsiders: [ann.client, anonymous()], () => {
      added = add_program("rival", halves, [bo.id])
      _ = log(olga, :observation, "12-02 20:00", "12-03 06:00", ["rival"])
      added
    })

    worlds.also_get([
      "/programs?limit=1", "/programs?semester=2026B", "/programs/stars/charges?limit=1",
      "/nights/2026-12-01", "/nights/2026-12-02",
    ])
  })
}

test "an astronomer can't tell which program interrupted theirs" {
  set_time_limit(5m)
  two_worlds.run(with_server, worlds => {
    Rivals { ann, bo, olga } = set_up_rivals()
    expect add_program("rival", halves, [bo.id]).status() == 201
    _ = worlds.secretly_either(
      owner: bo.client,
      outsiders: [ann.client],
      () => olga.post("/log", report(:interruption, "12-01 21:00", "12-01 22:00", ["rival"])),
      () => olga.post("/log", report(:interruption, "12-01 21:00", "12-01 22:00", ["burst"])),
    )

    worlds.also_get(["/nights/2026-12-01"])
  })
}

fn calibration_with(other: Str) -> Text {
  report(:calibration, "12-02 20:00", "12-02 20:10", ["stars", other], note: "Flats for {other}")
}

test "an astronomer can't tell who shared their calibration, or what the operator noted" {
  set_time_limit(5m)
  two_worlds.run(with_server, worlds => {
    Rivals { ann, bo, olga } = set_up_rivals()
    expect add_program("rival", halves, [bo.id]).status() == 201
    _ = worlds.secretly_either(
      owner: bo.client,
      outsiders: [ann.client],
      () => olga.post("/log", calibration_with("rival")),
      () => olga.post("/log", calibration_with("burst")),
    )

    worlds.also_get(["/nights/2026-12-02"])
  })
}
