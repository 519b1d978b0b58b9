// The scenes' callers, and the requests that they send.
import json
import time
import server/scenarios { Reply, TestClient, as_user }
import /src/access { Role }
import /src/entries { Kind }
import /src/main { admin_token }
import /src/weights { WeightedMinutes }

// ## Callers

pub fn with_token(name: Str, token: Str) -> TestClient {
  as_user(name).with_header("authorization", "Bearer {token}")
}

pub fn director() -> TestClient { with_token("director", admin_token) }

pub data Person { id: Int, client: TestClient }

pub fn add_person(name: Str, role: Role) -> Person {
  body = json.object().put("name", name).put("role", role).finish()
  id = director().post("/accounts", body).int_at("id")
  token = director().post("/accounts/{id}/token", "").text_at("token")
  Person { id, client: with_token(name, token) }
}

// ## Times

// Scenes write a time in UTC as "2027-02-01 20:00", or as "12-01 20:00" if it's in 2026.
pub fn utc(written: Str) -> Text {
  year = if written.count("-") == 1 { "2026-" } else { "" }
  "{year}{written.words().list().join("T")}:00Z"
}

pub fn time_at(written: Str) -> Moment { time.parse(utc(written)) else panic("that's a time") }

pub fn span(from: Str, to: Str) -> json.Writer {
  json.object().put("starts_at", utc(from)).put("ends_at", utc(to))
}

// ## Partners, semesters and programs

pub const sixty_forty: Str =
  `[{"partner":"north","percent":60.00},{"partner":"south","percent":40.00}]`

pub const halves: Str = `[{"partner":"north","percent":50.00},{"partner":"south","percent":50.00}]`
pub const all_north: Str = `[{"partner":"north","percent":100.00}]`
pub const all_south: Str = `[{"partner":"south","percent":100.00}]`
pub const north_and_west: Str = `[{"partner":"north","percent":70},{"partner":"west","percent":30}]`

pub fn add_partners() {
  for id in ["north", "south", "west"] {
    expect director().put("/partners/{id}", `{"name":"An institute"}`).status() == 204
  }
}

// The shares and the weight are JSON.
pub fn add_semester(
  id: Str,
  first: Str,
  last: Str,
  shares: Str = sixty_forty,
  weight: Str = "1.5",
) -> Reply {
  body = json.object()
    .put("id", id)
    .put("first_night", first)
    .put("last_night", last)
    .raw("moonless_weight", weight)
    .raw("shares", shares)
  director().post("/semesters", body.finish())
}

pub fn close(semester: Str, body: Str = `{"accept_gaps":true}`) -> Reply {
  director().post("/semesters/{semester}/close", body)
}

pub fn reopen(semester: Str, reason: Str = "Wrong end time") -> Reply {
  director().post("/semesters/{semester}/reopen", json.object().put("reason", reason).finish())
}

pub fn grant(
  shares: Str,
  astronomers: [Int],
  allocation: WeightedMinutes = 600,
  title: Str = "A survey",
) -> json.Writer {
  json.object()
    .put("title", title)
    .put("allocation", allocation)
    .put("astronomers", astronomers)
    .raw("shares", shares)
}

pub fn add_program(
  id: Str,
  shares: Str,
  astronomers: [Int] = [],
  semester: Str = "2026B",
) -> Reply {
  director()
    .post("/semesters/{semester}/programs", grant(shares, astronomers).put("id", id).finish())
}

pub fn regrant(id: Str, shares: Str, allocation: WeightedMinutes) -> Reply {
  director().put("/programs/{id}", grant(shares, [], allocation).finish())
}

// ## The almanac

// A row of the almanac. By default it runs from 20:00 to 06:00 the next day, with no moonlight.
pub fn night(
  date: Str,
  dusk: Str? = none,
  dawn: Str? = none,
  moonlight: [(Str, Str)] = [],
) -> Text {
  next_day = time.date(time_at("{date} 00:00") + 24h)
  json.object()
    .put("date", date)
    .put("dusk", utc(dusk else "{date} 20:00"))
    .put("dawn", utc(dawn else "{next_day} 06:00"))
    .raw_list("moonlight", moonlight.map(((rise, set)) => span(rise, set).finish()))
    .finish()
}

pub fn almanac_of(nights: [Text]) -> Text { json.object().raw_list("nights", nights).finish() }

pub fn supply(nights: [Text], semester: Str = "2026B") -> Reply {
  director().post("/semesters/{semester}/almanac", almanac_of(nights))
}

// ## The log

// The body of a new log entry, or of a correction. For one with other fields, start from `span`.
pub fn report(kind: Kind, from: Str, to: Str, programs: [Str] = [], note: Str? = none) -> Text {
  body = span(from, to).put("kind", kind).put("programs", programs)
  if note is some(text) { body.put("note", text).finish() } else { body.finish() }
}

pub fn without_programs(kind: Kind, from: Str, to: Str) -> Text {
  span(from, to).put("kind", kind).finish()
}

// Returns the new entry's id.
pub fn log(operator: TestClient, kind: Kind, from: Str, to: Str, programs: [Str] = []) -> Int {
  operator.post("/log", report(kind, from, to, programs)).int_at("id")
}
