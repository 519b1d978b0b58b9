// A semester's gaps, when it may be closed or reopened, and the records of that (rules 14 and 15 in
// NOTES.md).
import json
import sql
import time
import server/scenarios { becomes_true, wait }
import /src/main { with_server, with_server_after }
import ./helpers/sending {
  add_partners, add_person, add_semester, close, director, night, north_and_west, reopen, report,
  supply, time_at,
}
import ./helpers/reading { closings_of, figures, is_closed, is_refused, north_has, standings_for }
import ./helpers/set_ups { Summer, july_figures, night_under_way, set_up_summer }
import ./helpers/racing { race }

with main

// ## Gaps

const no_gaps: Str = `{"missing":[],"unlogged":[]}`

test "operators see the dates that have no night, and the nights that nobody logged" {
  with_server(() => {
    olga = set_up_summer().olga
    expect olga.get("/semesters/2026A/gaps").body
      == `{"missing":["2026-07-29"],"unlogged":["2026-07-30"]}`
    expect olga.get("/semesters/2026B/gaps").body == no_gaps
    expect olga.get("/semesters/2030A/gaps").status() == 404
    expect add_person("ann", :astronomer).client.get("/semesters/2026A/gaps").status() == 403

    expect supply([night("2026-07-29")], "2026A").status() == 204
    expect director().get("/semesters/2026A/gaps").body
      == `{"missing":[],"unlogged":["2026-07-29","2026-07-30"]}`

    // This starts at one night's dawn, and has the first minute of the next.
    expect olga.post("/log", report(:setup, "07-30 06:00", "07-30 20:01")).status() == 201
    expect olga.get("/semesters/2026A/gaps").json_at("unlogged") == `["2026-07-29"]`
  })
}

test "a night isn't unlogged until its dawn, but a date that's still to come can be missing" {
  with_server(() => {
    add_partners()
    expect add_semester("2027A", "2027-02-27", "2027-03-02").status() == 201
    expect supply([night_under_way()], "2027A").status() == 204
    expect director().get("/semesters/2027A/gaps").body
      == `{"missing":["2027-02-27","2027-03-01","2027-03-02"],"unlogged":[]}`
    wait(3h)
    expect director().get("/semesters/2027A/gaps").json_at("unlogged") == `["2027-02-28"]`
  })
}

// ## Closing

test "the director closes semesters in order, and has to accept any gaps" {
  with_server(() => {
    olga = set_up_summer().olga
    expect is_refused(close("2026B", "\{}"), "earlier_open")
    expect is_refused(close("2026A", each("\{}", `{"accept_gaps":false}`)), "gaps_remain")
    expect olga.post("/semesters/2026A/close", "\{}").status() == 403
    expect olga.get("/semesters/2026A/closings").status() == 403
    expect close("2030A").status() == 404 and closings_of("2030A").status() == 404
    expect closings_of("2026A").json_at("items") == "[]"

    expect close("2026A").status() == 204
    expect is_refused(close("2026A"), "semester_closed")
    expect is_refused(close("2026A", "\{}"), "semester_closed")
    expect figures("2026A") == july_figures
    for at, (id, closed) in [("2026A", "true"), ("2026B", "false")] {
      expect olga.get("/semesters").json_at("items.{at}.closed") == closed
      expect olga.get("/semesters/{id}").json_at("closed") == closed
      expect standings_for(id).json_at("closed") == closed
    }

    expect close("2026B", "\{}").status() == 204
  })
}

test "either kind of gap stops a close" {
  with_server(() => {
    olga = set_up_summer().olga
    if each(true, false) {
      expect supply([night("2026-07-29")], "2026A").status() == 204
    } else {
      expect olga.post("/log", report(:weather, "07-30 20:00", "07-30 21:00")).status() == 201
    }

    expect is_refused(close("2026A", "\{}"), "gaps_remain")
  })
}

test "a semester isn't over until its last date and all of its dawns have passed" {
  with_server(() => {
    add_partners()
    expect add_semester("dawn", "2027-02-28", "2027-02-28").status() == 201
    expect add_semester("today", "2027-03-01", "2027-03-01").status() == 201
    expect supply([night_under_way()], "dawn").status() == 204
    expect is_refused(close("today", "\{}"), "not_over")

    wait(time_at("2027-03-01 11:59") - Clock.now())
    expect is_refused(close("dawn"), "not_over")
    wait(1m)
    expect close("dawn").status() == 204

    wait(time_at("2027-03-01 23:59") - Clock.now())
    expect is_refused(close("today"), "not_over")
    wait(1m)
    expect close("today").status() == 204
  })
}

test "a close records who did it, and the balance of each partner that has had a share" {
  with_server(() => {
    _ = set_up_summer()
    expect director().put("/partners/Zenith", `{"name":"An institute"}`).status() == 204
    expect add_semester("2025", "2025-01-01", "2025-12-31", `[{"partner":"Zenith","percent":100}]`)
        .status()
      == 201
    expect add_semester("2027A", "2027-02-01", "2027-07-31", north_and_west).status() == 201
    expect close("2025").status() == 204 and close("2026A").status() == 204

    (dan, began) = (add_person("dan", :director), Clock.now())
    expect dan.client.post("/semesters/2026B/close", "\{}").status() == 204
    shown = closings_of("2026B")
    at = shown.text_at("items.0.at")
    expect time.parse(at) is some(moment) and began - 1ms <= moment <= Clock.now()

    // Zenith has left, and west has yet to join.
    balances = `[{"partner":"Zenith","balance":0.00},` + north_has(216)[1..]
    record = json.object().put("action", "close").put("by", dan.id).put("at", at)
    expect shown.json_at("items") == "[{record.raw("balances", balances).finish()}]"
  })
}

test "no semester is set up before a closed one, and a closed one isn't deleted" {
  with_server(() => {
    add_partners()
    expect add_semester("2024", "2024-01-01", "2024-12-31").status() == 201
    expect add_semester("2026", "2026-01-01", "2026-12-31").status() == 201
    expect close("2024").status() == 204 and close("2026").status() == 204
    expect is_refused(add_semester("2023", "2023-01-01", "2023-12-31"), "semester_closed")
    expect is_refused(add_semester("2025", "2025-01-01", "2025-12-31"), "semester_closed")
    expect is_refused(director().delete("/semesters/2026"), "in_use")

    expect add_semester("2027", "2027-01-01", "2027-12-31", north_and_west).status() == 201
    expect standings_for("2026").text_at("priority_for") == "2027"
    expect director().delete("/semesters/2027").status() == 204
    expect director().get("/semesters").int_at("items.size") == 2
  })
}

test "a semester that an earlier version stored is open" {
  stored: Sql = """
    with p as (insert into partner values ('north', 'North')),
      s as (insert into semester values ('2025', '2025-01-01', '2025-12-31', 2))
    insert into semester_share values ('2025', 'north', 100)
    """
  with_server_after(:before_closing, stored, () => {
    expect director().get("/semesters/2025").json_at("closed") == "false"
    expect close("2025").status() == 204
  })
}

// ## Reopening

test "semesters are reopened latest first, and only with a reason" {
  with_server(() => {
    olga = set_up_summer().olga
    expect close("2026A").status() == 204 and close("2026B").status() == 204
    expect is_refused(reopen("2026A"), "later_closed")
    expect olga.post("/semesters/2026B/reopen", `{"reason":"Mine"}`).status() == 403
    expect reopen("2030A").status() == 404
    expect director().post("/semesters/2026B/reopen", "\{}").status() == 400
    for bad in ["", "é".repeat(2001), "a\u{0}b"] { expect reopen("2026B", bad).status() == 400 }

    expect reopen("2026B", each("?", "é".repeat(2000))).status() == 204
    expect is_refused(reopen("2026B"), "not_closed")
    expect standings_for("2026B").json_at("closed") == "false"
    expect closings_of("2026B").int_at("items.size") == 2
  })
}

test "a semester is reopened, corrected and closed again, and the record has each step" {
  with_server(() => {
    Summer { olga, run, .. } = set_up_summer()
    expect close("2026A").status() == 204 and reopen("2026A").status() == 204
    shorter = report(:observation, "07-31 20:00", "08-01 00:00", ["stars"])
    expect olga.put(run, shorter).status() == 204
    expect close("2026A").status() == 204
    expect figures("2026A")[1] == "2 north 972.00 / 360.00 / 756.00 / 144.00"

    shown = closings_of("2026A")
    expect shown.int_at("items.size") == 3
    for at, (action, field, value) in [
      ("close", "balances", north_has(216)),
      ("reopen", "reason", json.quote("Wrong end time")),
      ("close", "balances", north_has(144)),
    ] {
      record =
        json.object().put("action", action).put("by", 1).put("at", shown.text_at("items.{at}.at"))
      expect shown.json_at("items.{at}") == record.raw(field, value).finish()
    }

    next = director().get("/semesters/2026A/closings?limit=2").text_at("next")
    expect director().get("/semesters/2026A/closings?after={next}").json_at("items")
      == "[{shown.json_at("items.2")}]"
    expect closings_of("2026B").json_at("items") == "[]"
  })
}

test "a semester that has ever been closed can't be deleted" {
  with_server(() => {
    add_partners()
    expect add_semester("2025", "2025-01-01", "2025-12-31").status() == 201
    expect add_semester("2099", "2099-01-01", "2099-12-31").status() == 201
    expect is_refused(close("2099"), "not_over")
    expect close("2025").status() == 204
    expect director().delete("/semesters/2099").status() == 204
    expect reopen("2025").status() == 204
    expect is_refused(director().delete("/semesters/2025"), "in_use")
    expect add_semester("2024", "2024-01-01", "2024-12-31").status() == 201
  })
}

test "a reopening that's sent again is recorded once, whatever went wrong the first time" {
  set_time_limit(5m)
  with_server(() => {
    add_partners()
    expect add_semester("2025", "2025-01-01", "2025-12-31").status() == 201
    expect close("2025").status() == 204
    sender = director().with_header("idempotency-key", "k")
    (path, body) = ("/semesters/2025/reopen", `{"reason":"Wrong end time"}`)
    _ = simulate(() => sender.post(path, body))
    expect becomes_true(5m, () => sender.post(path, body).end is :status(204))
    expect closings_of("2025").int_at("items.size") == 2
    expect standings_for("2025").json_at("closed") == "false"
  })
}

// ## Races

test "a close that's sent with a reopening, or an earlier semester, leaves them in order" {
  set_time_limit(5m)
  is_reopening = each(true, false)
  with_server(() => {
    add_partners()
    expect add_semester("2024", "2024-01-01", "2024-12-31").status() == 201
    expect add_semester("2026", "2026-01-01", "2026-12-31").status() == 201
    expect close("2024").status() == 204
    (closed, other) = race(
      () => close("2026"),
      () => {
        wait(each(0ms, 100ms))
        if is_reopening { reopen("2024") } else { add_semester("2025", "2025-01-01", "2025-12-31") }
      },
    )

    if closed.status() == 204 {
      expect is_refused(other, if is_reopening { "later_closed" } else { "semester_closed" })
    } else {
      expect is_refused(closed, "earlier_open")
      expect other.status() == if is_reopening { 204 } else { 201 }
    }
  })
}

test "of a close and another close or a deletion that are sent at once, just one is done" {
  set_time_limit(5m)
  is_deletion = each(true, false)
  with_server(() => {
    add_partners()
    expect add_semester("2025", "2025-01-01", "2025-12-31").status() == 201
    (closed, other) = race(
      () => close("2025"),
      () => {
        if is_deletion { director().delete("/semesters/2025") } else { close("2025") }
      },
    )

    if is_deletion and other.status() == 204 {
      expect closed.status() == 404
    } else if is_deletion {
      expect closed.status() == 204 and is_refused(other, "in_use")
    } else {
      expect (closed.status() == 204 and is_closed(other))
        or (is_closed(closed) and other.status() == 204)
      expect closings_of("2025").int_at("items.size") == 1
    }
  })
}
