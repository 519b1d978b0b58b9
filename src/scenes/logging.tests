// What the log accepts, and who keeps it (rules 8 and 21 in NOTES.md).
import /src/entries { Kind }
import /src/main { with_server }
import ./helpers/sending {
  add_person, add_program, add_semester, all_north, close, director, log, night, report, span,
  supply, utc, without_programs,
}
import ./helpers/reading { books_of, charged, is_bad_field, is_refused }
import ./helpers/set_ups { set_up_dark_june, set_up_moonlit_june, set_up_observatory }

with main

test "operators keep the log, and astronomers can't reach it" {
  with_server(() => {
    olga = set_up_observatory()
    flats = log(olga, :calibration, "12-01 20:00", "12-01 20:30", ["stars"])
    cloud = log(olga, :weather, "12-02 22:00", "12-02 23:00")
    corrected = report(:calibration, "12-01 20:00", "12-01 20:20", ["stars", "joint"])
    expect olga.put("/log/{flats}", corrected).status() == 204
    expect olga.get("/log").json_at("items.0.programs") == `["joint","stars"]`
    expect olga.get("/log?from={utc("12-01 20:20")}").int_at("items.0.id") == cloud
    expect olga.get("/log?to={utc("12-02 22:00")}").int_at("items.size") == 1
    expect is_refused(director().delete("/programs/joint"), "in_use")

    ann = add_person("ann", :astronomer).client
    expect ann.get("/log").status() == 403 and ann.delete("/log/{flats}").status() == 403
    expect olga.delete("/log/{flats}").status() == 204
    expect olga.delete("/log/{flats}").status() == 404
    expect olga.put("/log/{flats}", corrected).status() == 404
  })
}

test "the telescope does one piece of work at a time" {
  with_server(() => {
    olga = set_up_observatory()
    _ = log(olga, :observation, "12-01 21:00", "12-01 22:00", ["stars"])
    _ = log(olga, :setup, "12-01 22:00", "12-01 22:10", ["joint"])
    _ = log(olga, :interruption, "12-01 21:30", "12-01 21:40", ["burst"])
    for clash in [
      report(:observation, "12-01 20:00", "12-01 21:01", ["joint"]),
      report(:calibration, "12-01 22:09", "12-01 23:00", ["joint"]),
      report(:interruption, "12-01 21:30", "12-01 21:50", ["joint"]),
    ] {
      expect is_refused(olga.post("/log", clash), "overlap")
    }
  })
}

test "an entry that makes no sense is refused" {
  with_server(() => {
    olga = set_up_observatory()
    for bad in [
      report(:weather, "12-01 21:00", "12-01 22:00", ["stars"]),
      report(:fault, "12-01 21:00", "12-01 22:00", ["stars"]),
      report(:interruption, "12-01 21:00", "12-01 22:00"),
      report(:observation, "12-01 21:00", "12-01 22:00", ["stars", "joint"]),
      report(:calibration, "12-01 21:00", "12-01 22:00", ["stars", "stars"]),
      report(:setup, "12-01 21:00", "12-01 21:00"),
      report(:observation, "12-01 21:00", "12-02 21:01", ["stars"]),
      `{"kind":"fault","starts_at":"2026-12-01T21:00:00Z","ends_at":"2027-12-02T21:01:00Z"}`,
      `{"kind":"fault","starts_at":"2026-12-01T21:00:30Z","ends_at":"2026-12-01T22:00:00Z"}`,
      `{"kind":"fault","starts_at":"2027-03-01T21:00:00Z","ends_at":"2027-03-01T22:00:00Z"}`,
    ] {
      expect olga.post("/log", bad).status() == 400
    }

    unknown = report(:observation, "12-01 21:00", "12-01 22:00", ["comets"])
    expect is_refused(olga.post("/log", unknown), "unknown_program")
    expect olga.get("/log").int_at("items.size") == 0
  })
}

test "an entry with several bad fields is refused for the first" {
  with_server(() => {
    body = span("06-01 20:00", "06-01 21:00").put("kind", "nap").put("programs", 7).finish()
    expect is_bad_field(director().post("/log", body), "kind")
    expect is_bad_field(director().put("/log/1", body), "kind")
  })
}

test "an entry needs a night in its programs' semester" {
  with_server(() => {
    olga = set_up_observatory()
    expect is_refused(
      olga.post("/log", report(:weather, "12-02 06:00", "12-02 20:00")),
      "outside_nights",
    )

    expect add_semester("2027A", "2027-02-01", "2027-07-31").status() == 201
    expect add_program("later", all_north, semester: "2027A").status() == 201
    early = report(:calibration, "12-01 20:00", "12-01 21:00", ["stars", "later"])
    expect is_refused(olga.post("/log", early), "wrong_semester")
    expect olga.get("/log").int_at("items.size") == 0
  })
}

// ## Corrections

test "any operator corrects an entry, which then shows who wrote it last" {
  with_server(() => {
    (olga, omar) = (set_up_observatory(), add_person("omar", :operator))
    cloud = log(olga, :weather, "12-01 21:00", "12-01 22:00")
    expect olga.get("/log").int_at("items.0.logged_by") != omar.id

    corrected =
      span("12-01 21:00", "12-01 21:30").put("kind", "fault").put("note", "The dome stuck")
    expect omar.client.put("/log/{cloud}", corrected.finish()).status() == 204
    expect olga.get("/log").int_at("items.0.logged_by") == omar.id
    expect olga.get("/log").text_at("items.0.note") == "The dome stuck"
  })
}

test "a correction can't move an entry out of its night and into twilight" {
  with_server(() => {
    olga = set_up_observatory()
    cloud = log(olga, :weather, "12-01 21:00", "12-01 22:00")
    for (from, to) in [("12-01 19:00", "12-01 20:00"), ("12-02 06:00", "12-02 07:00")] {
      expect is_refused(olga.put("/log/{cloud}", report(:weather, from, to)), "outside_nights")
    }
  })
}

fn with_null_programs(kind: Kind, from: Str, to: Str) -> Text {
  span(from, to).put("kind", kind).raw("programs", "null").finish()
}

test "a correction to setup has to say who pays" {
  with_server(() => {
    set_up_moonlit_june()
    expect add_program("dust", all_north).status() == 201
    expect supply([night("2026-06-02")]).status() == 204
    olga = add_person("olga", :operator).client
    added = olga.post("/log", report(:setup, "06-02 20:00", "06-02 21:00", ["dust"], "Focus"))
    (path, before) = ("/log/{added.int_at("id")}", olga.get("/log").body)

    (from, to) = ("06-02 20:00", "06-02 20:40")
    for silent in [without_programs(:setup, from, to), with_null_programs(:setup, from, to)] {
      reply = olga.put(path, silent)
      expect is_bad_field(reply, "programs")
      expect reply.text_at("error").contains("[] for overhead")
      expect charged("dust") == "90.00" and olga.get("/log").body == before
    }

    expect olga.put(path, report(:setup, from, to, ["dust"], note: "")).status() == 204
    expect charged("dust") == "60.00"
    expect olga.put(path, report(:setup, from, to, programs: [])).status() == 204
    expect charged("dust") == "0.00" and books_of("2026-06-02") == "overhead 40, idle 560"

    // A new entry or another kind may leave its programs out, though they can't be null.
    expect olga.post("/log", without_programs(:setup, "06-02 21:00", "06-02 21:10")).status() == 201
    expect books_of("2026-06-02") == "overhead 50, idle 550"
    null_cloud = with_null_programs(:weather, from, to)
    for reply in [olga.post("/log", null_cloud), olga.put(path, null_cloud)] {
      expect reply.status() == 400 and reply.text_at("error") == "programs: is null"
    }

    expect olga.put(path, without_programs(:weather, from, to)).status() == 204
  })
}

test "a correction that doesn't say who pays is refused before its entry is looked for" {
  with_server(() => {
    set_up_dark_june()
    expect close("A").status() == 204
    (from, to) = ("06-01 20:00", "06-01 21:00")
    expect is_bad_field(director().put("/log/999", without_programs(:setup, from, to)), "programs")
    expect director().put("/log/999", report(:setup, from, to, programs: [])).status() == 404
  })
}

test "a note has up to 2,000 characters, and a correction that leaves it out erases it" {
  with_server(() => {
    set_up_dark_june()
    olga = add_person("olga", :operator).client
    (from, to, longest) = ("06-01 20:00", "06-01 21:00", "é".repeat(2000))
    too_long = report(:observation, from, to, ["stars"], note: "é".repeat(2001))
    expect is_bad_field(olga.post("/log", too_long), "note")
    added = olga.post("/log", report(:observation, from, to, ["stars"], note: longest))
    expect added.status() == 201 and charged("stars") == "90.00"

    path = "/log/{added.int_at("id")}"
    expect is_bad_field(olga.put(path, too_long), "note")
    null_note =
      span(from, to).put("kind", "observation").put("programs", ["stars"]).raw("note", "null")
    refused = olga.put(path, null_note.finish())
    expect refused.status() == 400 and refused.text_at("error") == "note: is null"
    expect olga.get("/log").text_at("items.0.note") == longest

    expect olga.put(path, report(:observation, from, to, ["stars"])).status() == 204
    expect olga.get("/log").text_at("items.0.note") == "" and charged("stars") == "90.00"
  })
}
