// Reads what the server shows, in forms that are short enough for a scene to compare.
import json
import server/scenarios { Reply, TestClient }
import ./sending { Person, director }

pub fn is_bad_field(reply: Reply, field: Str) -> Bool {
  reply.status() == 400 and reply.text_at("field") == field
}

pub fn is_refused(reply: Reply, code: Str) -> Bool {
  reply.status() == 409 and reply.text_at("code") == code
}

pub fn is_closed(reply: Reply) -> Bool { is_refused(reply, "semester_closed") }

// ## Nights and programs

// Lists the totals that aren't zero, and then the programs' charges, as in "setup 120, idle 480,
// dust 180.00". With `weighted`, each total also has its weighted minutes, as in "setup 120 /
// 180.00".
pub fn books_of(date: Str, reader: TestClient? = none, weighted: Bool = false) -> Text {
  shown = json.parse((reader else director()).get("/nights/{date}").body)
  var parts = List<Text>()
  for total in shown.at("totals").items() {
    (minutes, amount) = (total.at("minutes").int(), "{total.at("weighted").json()}")
    if minutes == 0 and amount == "0.00" { continue }
    part = "{total.at("category").text()} {minutes}"
    parts.push(if weighted { "{part} / {amount}" } else { part })
  }

  for charge in shown.at("charges").items() {
    parts.push("{charge.at("program").text()} {charge.at("amount").json()}")
  }

  parts.join(", ")
}

// Whether they get the same 404 as for a date that isn't in the almanac.
pub fn is_hidden_from(reader: Person, date: Str) -> Bool {
  (reply, missing) = (reader.client.get("/nights/{date}"), reader.client.get("/nights/2026-12-05"))
  reply.status() == 404 and missing.status() == 404 and reply.body == missing.body
}

pub fn charged(program: Str) -> Text { director().get("/programs/{program}").json_at("charged") }

// ## Standings and closings

pub fn standings_for(semester: Str) -> Reply { director().get("/semesters/{semester}/standings") }

// A partner's priority and id, as in "1 south", or "- south" if it has no priority.
fn place_of(standing: json.Node) -> Text {
  priority = standing.at("priority").opt_int().map(n => "{n}") else "-"
  "{priority} {standing.at("partner").text()}"
}

// Lists the partners with their running balances, as in "1 south -5.00, 2 north 5.00".
pub fn priorities(semester: Str) -> Text {
  shown = json.parse(standings_for(semester).body)
  var parts = List<Text>()
  for standing in shown.at("partners").items() {
    parts.push("{place_of(standing)} {standing.at("running").at("balance").json()}")
  }

  parts.join(", ")
}

// Has a line for each partner, as in "1 south 240.00 / 183.75 / 0.00 / -56.25". Those are its
// priority, and what it was entitled to, what it used, its unassigned time and its balance.
pub fn figures(semester: Str, period: Str = "running") -> List<Text> {
  shown = json.parse(standings_for(semester).body)
  var lines = List<Text>()
  for standing in shown.at("partners").items() {
    amounts = ["entitled", "used", "unassigned", "balance"].map(
      name => "{standing.at(period).at(name).json()}"
    )
    lines.push("{place_of(standing)} {amounts.join(" / ")}")
  }

  lines
}

pub fn closings_of(semester: Str) -> Reply { director().get("/semesters/{semester}/closings") }

// The balances in the record of a close, when south has the opposite of north's.
pub fn north_has(balance: Int) -> Text {
  `[{"partner":"north","balance":`
    + "{balance}.00"
    + `},{"partner":"south","balance":`
    + "{-balance}.00"
    + "}]"
}
