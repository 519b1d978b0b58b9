// The limits that test/largest.py doesn't reach, and the first value past each.
import json
import server/scenarios { set_peer }
import /src/main { with_server }
import ./helpers/sending {
  add_program, add_semester, almanac_of, director, halves, log, night, report, span, supply,
}
import ./helpers/reading { books_of }
import ./helpers/set_ups { set_up_observatory, set_up_semester }

with main

test "a weight, a night and its moonlight are refused just past their limits" {
  with_server(() => {
    set_up_semester()
    expect add_semester("2027A", "2027-02-01", "2027-07-31", weight: "10.01").status() == 400
    expect add_semester("2027A", "2027-02-01", "2027-07-31", weight: "10").status() == 201

    moons = List.filled(11, ("12-01 21:00", "12-01 22:00"))
    expect supply([night("2026-12-01", moonlight: moons)]).status() == 400
    expect supply([night("2026-12-01", dusk: "12-03 00:00", dawn: "12-03 06:00")]).status() == 400
    expect supply([night("2026-12-03", dusk: "12-01 23:59", dawn: "12-02 06:00")]).status() == 400
    expect supply([night("2026-12-01", dusk: "12-02 23:59", dawn: "12-03 06:00")]).status() == 204
  })
}

test "a team, a list of shares and a calibration are refused just past their limits" {
  with_server(() => {
    olga = set_up_observatory()
    expect add_program("crowd", halves, List.filled(201, 1)).status() == 400
    expect add_program("crowd", halves, List.filled(200, 1)).status() == 201

    shares = List.filled_by(101, n => {
      json.object().put("partner", "p{n}").raw("percent", if n < 2 { "0.5" } else { "1" }).finish()
    })

    expect add_program("split", "[{shares.join(",")}]").status() == 400

    users = List.filled_by(101, n => "p{n}")
    flats = span("12-01 20:00", "12-01 20:10").put("kind", "calibration").put("programs", users)
    expect olga.post("/log", flats.finish()).status() == 400
  })
}

test "work and a night may each last a whole day, and its last minute counts" {
  with_server(() => {
    olga = set_up_observatory()
    expect supply([night("2026-12-05", dusk: "12-05 12:00", dawn: "12-06 12:00")]).status() == 204
    _ = log(olga, :observation, "12-05 12:00", "12-06 12:00", ["stars"])
    _ = log(olga, :fault, "12-06 11:59", "12-06 13:00")
    expect books_of("2026-12-05") == "observation 1439, fault 1, stars 2158.50"
  })
}

type SettlingChange = add_entry | correct_entry | delete_entry | supply_almanac

// Settling a busy year takes about a minute, as in slow/busy_year.py. A slow database stands in for
// that here.
test "any change to the log or the almanac is given over a minute to settle its nights" {
  with_server(() => {
    olga = set_up_observatory().with_timeout(5m)
    almanac = List.filled_by(28, n => {
      day = (n + 1).zero_pad(2)
      night("2026-12-{day}", dusk: "12-{day} 01:00", dawn: "12-{day} 11:00")
    })

    expect supply(almanac).status() == 204
    fault = log(olga, :fault, "12-01 00:00", "12-29 00:00")
    cloud = report(:weather, "12-01 00:00", "12-29 00:00")

    set_peer("sql", :slow(500ms))
    began = Clock.now()
    change = each(SettlingChange.all)
    reply = match change {
      :add_entry => olga.post("/log", cloud)
      :correct_entry => olga.put("/log/{fault}", cloud)
      :delete_entry => olga.delete("/log/{fault}")
      :supply_almanac =>
        director().with_timeout(5m).post("/semesters/2026B/almanac", almanac_of(almanac))
    }

    expect reply.status() == if change is :add_entry { 201 } else { 204 }
    expect Clock.now() - began > 1m
  })
}
