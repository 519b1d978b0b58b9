// Where a night's minutes go, and who pays for them, through corrections and retries (rules 1 to 4
// and 6 in NOTES.md).
import json
import server/scenarios { becomes_true }
import /src/main { with_server }
import ./helpers/sending { director, log, night, report, supply }
import ./helpers/reading { books_of, charged }
import ./helpers/set_ups { log_busy_night, set_up_dark_june, set_up_observatory }

with main

test "a busy night's minutes each land in one category" {
  with_server(() => {
    olga = set_up_observatory()
    expect books_of("2026-12-01") == "idle 600"
    log_busy_night(olga)
    expect books_of("2026-12-01")
      == "observation 390, interruption 50, setup 20, calibration 10, overhead 20, idle 10, "
        + "weather 60, fault 40, burst 63.34, joint 228.33, stars 293.33"
    expect olga.get("/nights/2026-12-03").status() == 404
  })
}

test "moonlight that overlaps counts once, and an entry's times may have any offsets" {
  with_server(() => {
    set_up_dark_june()
    moons = [("06-01 21:00", "06-01 23:00"), ("06-01 20:00", "06-01 22:00")]
    moonlit = night("2026-06-01", moonlight: moons)
    expect supply([moonlit], "A").status() == 204
    expect director().get("/semesters/A/almanac").json_at("nights.0") == moonlit

    run = json.object()
      .put("kind", "observation")
      .put("starts_at", "2026-06-01T10:00:00-10:00")
      .put("ends_at", "2026-06-02T05:45:00+05:45")
      .put("programs", ["stars"])
    expect director().post("/log", run.finish()).status() == 201
    shown = director().get("/log")
    expect shown.text_at("items.0.starts_at") == "2026-06-01T20:00:00Z"
    expect shown.text_at("items.0.ends_at") == "2026-06-02T00:00:00Z"

    // It has 180 moonlit minutes, and 60 moonless ones.
    expect charged("stars") == "270.00"
  })
}

test "the books follow each correction to the log or the almanac" {
  with_server(() => {
    olga = set_up_observatory()
    run = log(olga, :observation, "12-01 20:00", "12-01 22:00", ["stars"])
    fault = log(olga, :fault, "12-01 21:00", "12-03 21:00")
    expect books_of("2026-12-01") == "observation 60, fault 540, stars 60.00"
    expect books_of("2026-12-02") == "fault 600"

    expect supply([night("2026-12-01", dusk: "12-01 20:30"), night("2026-12-03")]).status() == 204
    expect books_of("2026-12-01") == "observation 30, fault 540, stars 45.00"
    expect books_of("2026-12-03") == "idle 540, fault 60"

    expect olga.delete("/log/{fault}").status() == 204
    expect books_of("2026-12-01") == "observation 90, idle 480, stars 135.00"
    expect books_of("2026-12-03") == "idle 600"

    expect olga.put("/log/{run}", report(:observation, "12-02 20:00", "12-02 22:00", ["joint"]))
        .status()
      == 204
    expect books_of("2026-12-01") == "idle 570"
    expect books_of("2026-12-02") == "observation 120, idle 480, joint 180.00"
  })
}

// ## Crashes and lost replies

test "an entry that's sent again is charged once, whatever went wrong the first time" {
  set_time_limit(5m)
  with_server(() => {
    olga = set_up_observatory().with_header("idempotency-key", "k")
    run = report(:observation, "12-01 20:00", "12-01 21:00", ["stars"])
    _ = simulate(() => olga.post("/log", run))
    expect becomes_true(5m, () => olga.post("/log", run).end is :status(201))
    expect books_of("2026-12-01") == "observation 60, idle 540, stars 60.00"
  })
}

test "a correction that's cut short changes both of its nights, or neither" {
  set_time_limit(5m)
  with_server(() => {
    olga = set_up_observatory()
    run = log(olga, :observation, "12-01 20:00", "12-01 21:00", ["stars"])
    moved = report(:observation, "12-02 20:00", "12-02 21:00", ["joint"])
    reply = simulate(() => olga.put("/log/{run}", moved))
    expect becomes_true(5m, () => olga.get("/log").end is :status(200))

    shown = director().get("/programs")
    (joint, stars) = (shown.json_at("items.1.charged"), shown.json_at("items.2.charged"))
    expect (joint, stars) == ("90.00", "0.00")
      or ((joint, stars) == ("0.00", "60.00") and reply.end is not :status(204))
  })
}
