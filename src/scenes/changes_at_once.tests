// Changes to the log and the almanac that are sent together (rules 6 and 19 in NOTES.md).
import json
import random
import tasks
import server/scenarios { Reply, TestClient, set_peer, wait }
import /src/entries { Kind }
import /src/main { with_server }
import ./helpers/sending { add_person, close, director, log, night, report, supply }
import ./helpers/reading { books_of }
import ./helpers/set_ups { set_up_observatory }
import ./helpers/racing { race }

with main

// A time on that day of December.
fn on(day: Int, time_of_day: Str) -> Text { "12-{day.zero_pad(2)} {time_of_day}" }

// Supplies a night for each of those days of December, with the same times of day.
fn supply_days(days: [Int], dusk: Str, dawn: Str) -> Reply {
  supply(days.map(day => night("2026-12-{day.zero_pad(2)}", on(day, dusk), on(day + 1, dawn))))
}

// ## Changes to the same nights

test "when two operators log work for the same time at once, only one is charged" {
  with_server(() => {
    operators = [set_up_observatory(), add_person("omar", :operator).client]
    statuses = tasks.map_index(2, at => {
      operators[at].post("/log", report(:observation, "12-01 20:00", "12-01 21:00", ["stars"]))
        .status()
    })

    expect statuses.sorted() == [201, 409]
    expect books_of("2026-12-01") == "observation 60, idle 540, stars 60.00"
  })
}

test "work, weather and a new night that are sent at once all reach the books" {
  with_server(() => {
    olga = set_up_observatory()
    statuses = tasks.map_index(4, at => match at {
      0 => olga.post("/log", report(:observation, "12-02 20:00", "12-03 00:00", ["stars"])).status()
      1 => olga.post("/log", report(:interruption, "12-02 21:00", "12-02 22:00", ["burst"]))
        .status()
      2 => olga.post("/log", report(:weather, "12-02 23:00", "12-03 22:00")).status()
      else => supply([night("2026-12-03")]).status()
    })

    expect statuses == [201, 201, 201, 204]
    expect books_of("2026-12-02")
      == "observation 120, interruption 60, weather 420, burst 90.00, stars 180.00"
    expect books_of("2026-12-03") == "idle 480, weather 120"
  })
}

test "corrections that are sent at once all reach the books" {
  with_server(() => {
    olga = set_up_observatory()
    run = log(olga, :observation, "12-01 20:00", "12-01 22:00", ["stars"])
    cloud = log(olga, :weather, "12-02 20:00", "12-02 21:00")
    statuses = simulate(only: [], () => tasks.map_index(4, at => match at {
      0 => olga.put("/log/{run}", report(:observation, "12-02 20:00", "12-02 22:00", ["joint"]))
        .status()
      1 => olga.delete("/log/{cloud}").status()
      2 => olga.post("/log", report(:fault, "12-01 21:00", "12-02 20:30")).status()
      else => supply([
        night("2026-12-02", dusk: "12-02 20:10", moonlight: [("12-02 21:00", "12-03 09:00")]),
      ]).status()
    }))

    expect statuses == [204, 204, 201, 204]
    expect books_of("2026-12-01") == "idle 60, fault 540"
    expect books_of("2026-12-02") == "observation 90, idle 480, fault 20, joint 105.00"
  })
}

test "when a night is added or lengthened as weather is logged there, it has the weather" {
  set_time_limit(5m)
  is_new = each(true, false)
  with_server(() => {
    olga = set_up_observatory()
    if not is_new {
      expect supply([night("2026-12-03", dusk: "12-03 22:00")]).status() == 204
    }

    (logged, supplied) = race(
      () => olga.post("/log", report(:weather, "12-03 05:00", "12-03 21:00")),
      () => supply([night("2026-12-03")]),
    )

    expect logged.status() == 201 and supplied.status() == 204
    expect books_of("2026-12-03") == "idle 540, weather 60"
  })
}

type WaitingChange = add_entry | supply_almanac | close

test "a change gets its turn at a night that others never stop logging" {
  set_time_limit(5m)
  change = each(WaitingChange.all)
  with_server(() => {
    olga = set_up_observatory()
    set_peer("sql", :slow(10ms))
    until = Clock.now() + 6s
    _ = tasks.map_index(7, at => {
      if at > 0 {
        while Clock.now() < until {
          _ = olga.post("/log", report(:weather, "12-02 21:00", "12-02 22:00"))
        }

        return
      }

      wait(1s)
      reply = match change {
        :add_entry => olga.post("/log", report(:fault, "12-01 20:00", "12-03 06:00"))
        :supply_almanac => supply([
          night("2026-12-01", dusk: "12-01 19:00"),
          night("2026-12-02", dusk: "12-02 19:00"),
          night("2026-12-03"),
        ])
        :close => close("2026B")
      }

      expect reply.status() == (if change is :add_entry { 201 } else { 204 })
        and Clock.now() < until
    })
  })
}

const times_of_day: List<Text> = ["04:00", "07:00", "10:00", "18:00", "22:00"]

// Sends any change to the log or the almanac for the first four nights.
fn change_at_random(olga: TestClient, entries: [Int], edit rng: random.Rng) -> Reply {
  (day, kind) = (1 + rng.below(4), Kind.all[rng.below(Kind.all.size)])
  from = on(day, times_of_day[2 + rng.below(3)])
  to = on(day + 1, times_of_day[rng.below(if kind.is_loss() { 5 } else { 3 })])
  entry = report(kind, from, to, if kind.is_loss() { [] } else { ["stars"] })
  path = "/log/{rng.choice(entries) else 0}"
  match rng.below(6) {
    0 | 1 => olga.post("/log", entry)
    2 => olga.put(path, entry)
    3 => olga.delete(path)
    else => supply([day, 1 + day % 4].map(date => {
      dusk = on(date, ["17:00", "20:00", "23:00"][rng.below(3)])
      dawn = on(date + 1, ["03:00", "11:00"][rng.below(2)])
      night("2026-12-0{date}", dusk, dawn)
    }))
  }
}

test "whatever is changed at the same time, the books are what the log and the almanac give" {
  set_time_limit(5m)
  seed = each(0..12)
  with_server(() => {
    olga = set_up_observatory()
    set_peer("sql", :slow(10ms))
    for round in 0..8 {
      listed = json.parse(olga.get("/log").body)
      entries = listed.at("items").items().map(item => item.at("id").int())
      _ = tasks.map_index(2 + round % 4, caller => {
        var rng = random.new(1000 * seed + 10 * round + caller)
        wait(1ms * rng.below(60))
        expect change_at_random(olga, entries, edit rng).status() is 201 | 204 | 404 | 409
      })

      // Supplying the almanac as it stands works every night out again.
      shown = List.filled_by(4, n => olga.get("/nights/2026-12-0{n + 1}").body)
      almanac = "/semesters/2026B/almanac"
      expect director().post(almanac, olga.get(almanac).body).status() == 204
      expect List.filled_by(4, n => olga.get("/nights/2026-12-0{n + 1}").body) == shown
    }
  })
}

// ## Changes to different nights

fn promptly(call: fn() -> Reply) -> Reply {
  began = Clock.now()
  reply = call()
  expect Clock.now() - began < 1s
  reply
}

// Keeps adding, correcting and deleting an entry that has one night, and twilight on both sides.
fn keep_logging(operator: TestClient, day: Int, until: Moment) {
  (from, to) = (on(day, "19:00"), on(day + 1, "07:00"))
  entry = report(:observation, from, to, ["stars"])
  correction = report(:setup, from, to, ["stars"])
  while Clock.now() < until {
    path = "/log/{promptly(() => operator.post("/log", entry)).int_at("id")}"
    expect promptly(() => operator.put(path, correction)).status() == 204
    expect promptly(() => operator.delete(path)).status() == 204
  }
}

type LongChange =
  | add_entry
  | change_kind
  | shorten_entry
  | delete_entry
  | shorten_nights
  | lengthen_nights
  | add_nights

// The nights of the 1st and the 26th are being logged. Each change comes as near to those as it
// can.
test "no change to the log or the almanac fails for another night's entries, or holds them up" {
  set_time_limit(5m)
  change = each(LongChange.all)
  with_server(() => {
    (olga, omar) = (set_up_observatory().with_timeout(5m), add_person("omar", :operator).client)
    between = List.filled_by(24, n => n + 2)
    expect supply([night("2026-12-26")]).status() == 204
    if change is not :add_nights {
      expect supply_days(between, "20:00", "06:00").status() == 204
    }

    _ = log(olga, :observation, "12-02 22:00", "12-02 23:00", ["stars"])
    fault = "/log/{log(olga, :fault, "12-02 06:00", "12-26 20:00")}"
    (cloud, days) = (report(:weather, "12-02 06:00", "12-26 20:00"), between + [27, 28])

    set_peer("sql", :slow(20ms))
    until = Clock.now() + 8s
    _ = tasks.all(
      () => keep_logging(olga, 1, until),
      () => keep_logging(omar, 26, until),
      () => {
        began = Clock.now()
        reply = match change {
          :add_entry => olga.post("/log", cloud)
          :change_kind => olga.put(fault, cloud)
          :shorten_entry => olga.put(fault, report(:fault, "12-02 06:00", "12-02 21:00"))
          :delete_entry => olga.delete(fault)
          :shorten_nights => supply_days(days, "21:00", "05:00")
          :lengthen_nights | :add_nights => supply_days(days, "07:00", "07:00")
        }

        expect reply.status() == if change is :add_entry { 201 } else { 204 }
        expect began + 2s < Clock.now() < until
      },
    )
  })
}
