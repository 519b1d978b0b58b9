// The starting points that several files of scenes share.
import server/scenarios { TestClient }
import ./sending {
  Person, add_partners, add_person, add_program, add_semester, all_north, all_south, director,
  grant, halves, log, night, report, supply,
}
import ./reading { standings_for }

// ## December: one semester, 2026B

pub fn set_up_semester() {
  add_partners()
  expect add_semester("2026B", "2026-08-01", "2027-01-31").status() == 201
}

// Ten hours, of which the first four are moonlit. That's 240 + 360 × 1.5 = 780 weighted minutes.
pub fn first_night() -> Text {
  night("2026-12-01", moonlight: [("12-01 13:00", "12-02 00:00")])
}

// Ten moonless hours, or 900 weighted minutes.
pub fn second_night() -> Text { night("2026-12-02") }

// North has the program "stars", south has "burst", and they share "joint". Returns an operator.
pub fn set_up_observatory(astronomers_of_stars: [Int] = []) -> TestClient {
  set_up_semester()
  expect add_program("stars", all_north, astronomers_of_stars).status() == 201
  expect add_program("burst", all_south).status() == 201
  expect add_program("joint", halves).status() == 201
  expect supply([first_night(), second_night()]).status() == 204
  add_person("olga", :operator).client
}

// Gives the first night some minutes of every category.
pub fn log_busy_night(olga: TestClient) {
  _ = log(olga, :calibration, "12-01 19:30", "12-01 20:10", ["stars", "joint", "burst"])
  _ = log(olga, :setup, "12-01 20:10", "12-01 20:30", ["stars"])
  _ = log(olga, :interruption, "12-01 23:30", "12-02 00:30", ["burst"])
  _ = log(olga, :observation, "12-01 20:30", "12-02 02:00", ["stars"])
  _ = log(olga, :fault, "12-02 00:20", "12-02 01:00")
  _ = log(olga, :setup, "12-02 02:00", "12-02 02:20")
  _ = log(olga, :observation, "12-02 02:30", "12-02 06:30", ["joint"])
  _ = log(olga, :weather, "12-02 05:00", "12-02 07:00")
}

pub data Visitors { ann: Person, bob: Person, olga: TestClient }

// The almanac has the first four of five nights. Ann has "stars" and "disks", and Bob has "dust".
pub fn set_up_visitors() -> Visitors {
  add_partners()
  expect add_semester("2026B", "2026-12-01", "2026-12-05").status() == 201
  expect supply([first_night(), second_night(), night("2026-12-03"), night("2026-12-04")]).status()
    == 204

  (ann, bob) = (add_person("ann", :astronomer), add_person("bob", :astronomer))
  for (id, astronomer) in [("stars", ann.id), ("disks", ann.id), ("dust", bob.id)] {
    expect add_program(id, halves, [astronomer]).status() == 201
  }

  Visitors { ann, bob, olga: add_person("olga", :operator).client }
}

// ## Summer: two short semesters that are ready to close

// `run` and `fault` are the paths of the two entries.
pub data Summer { olga: TestClient, run: Text, fault: Text }

// 2026A has an observation on its last night, and then a fault that runs to the end of 2026B.
pub fn set_up_summer() -> Summer {
  add_partners()
  expect add_semester("2026A", "2026-07-29", "2026-07-31").status() == 201
  expect add_semester("2026B", "2026-08-01", "2026-08-02").status() == 201
  july = [night("2026-07-30"), night("2026-07-31")]
  august = [night("2026-08-01"), night("2026-08-02")]
  expect supply(july, "2026A").status() == 204 and supply(august, "2026B").status() == 204
  stars = grant(all_north, [], allocation: 900).put("id", "stars").finish()
  expect director().post("/semesters/2026A/programs", stars).status() == 201

  olga = add_person("olga", :operator).client
  run = olga.post("/log", report(:observation, "07-31 20:00", "08-01 02:00", ["stars"]))
  fault = olga.post("/log", report(:fault, "08-01 04:00", "08-03 06:00"))
  Summer { olga, run: "/log/{run.int_at("id")}", fault: "/log/{fault.int_at("id")}" }
}

// The standings of its 2026A.
pub const july_figures: List<Text> = [
  "1 south 648.00 / 0.00 / 432.00 / -216.00",
  "2 north 972.00 / 540.00 / 648.00 / 216.00",
]

// All that the server shows of 2026A's figures.
pub fn july_books() -> List<Text> {
  stars = director().get("/programs/stars")
  paths = ["/nights/2026-07-30", "/nights/2026-07-31", "/programs/stars/charges"]
  paths.map(path => director().get(path).body)
    + [stars.json_at("remaining"), stars.json_at("shares"), standings_for("2026A").body]
}

// ## June: one semester, with the program "stars"

pub fn june_first(moonrise: Str = "06-01 18:00", moonset: Str = "06-02 07:00") -> Text {
  night("2026-06-01", moonlight: [(moonrise, moonset)])
}

// "stars" observes all of a moonlit night.
pub fn set_up_moonlit_june() {
  add_partners()
  expect add_semester("2026B", "2026-06-01", "2026-06-30").status() == 201
  expect add_program("stars", all_north).status() == 201
  expect supply([june_first()]).status() == 204
  run = report(:observation, "06-01 20:00", "06-02 06:00", ["stars"])
  expect director().post("/log", run).status() == 201
}

// Semester A has the nights of 06-01 and 06-02, with no moonlight and nothing logged.
pub fn set_up_dark_june() {
  add_partners()
  expect add_semester("A", "2026-06-01", "2026-06-02").status() == 201
  expect add_program("stars", all_north, semester: "A").status() == 201
  expect supply([night("2026-06-01"), night("2026-06-02")], "A").status() == 204
}

// ## Tonight

// The clock starts on 2027-03-01, just after 09:00.
pub fn night_under_way() -> Text {
  night("2027-02-28", dusk: "2027-03-01 08:00", dawn: "2027-03-01 12:00")
}
