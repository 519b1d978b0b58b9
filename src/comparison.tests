// Sends the same actions to a running server and to the model, and compares every figure that the
// server shows after each. There are three nights of about ten minutes, so entries often overlap.
// The clock moves through them, so a night may be over, under way or still to come.
import json
import random
import time
import server/scenarios { Reply, TestClient, move_clock, wait }
import ./model { Activity, Cell, Charge, Grant, Line, Model, Sky, Stake, Tally, Term }
import ./scenes/helpers/sending { Person }

// ## What's generated

type Tick = Int where 0 <= it <= 38
type Ticks = Int where 1 <= it <= 16
type Part = Int where 0 <= it <= 4
type Weight = Int where 101 <= it <= 1000
type Jitter = Int where -2 <= it <= 2
type Moonlight = List<(Tick, Ticks)> where it.size <= 3

// Partners' shares are in proportion to these parts, and one with 0 has none.
type Split = [Part; 3]

// Whether each of the two astronomers is on a program's team.
type Team = [Bool; 2]

pub data SkyDraft { dusk: Jitter, dawn: Jitter, moonlight: Moonlight }

// One more span of moonlight, which ends within minutes of the limit on one side of its night.
pub data FarMoon { is_before: Bool, past_limit: Jitter, length: Ticks, position: Part }

// A night, and the terms of the semester that it begins, unless it's in the last night's.
pub data NightPlan {
  is_in_last_semester: Bool,
  weight: Weight,
  shares: Split,
  programs: [Split; 3],
  sky: SkyDraft,
}

pub data Season { nights: [NightPlan; 3], now: Tick }

pub type Payers = first | second | other | of_another_semester
pub data Draft { activity: Activity, from: Tick, length: Ticks, payers: Payers }

// Two semesters after the season's, which have no nights or programs.
pub table Later | night: Str {
  soon          | "2027-03-03"
  distant       | "2028-01-01"
}

pub type Action =
  | add(Draft)
  | correct(u8, Draft)
  | delete(u8)
  | supply([SkyDraft?; 3])
  | supply_far_moon(u8, SkyDraft, FarMoon)
  | regrant(u8, Split)
  | change_team(u8, Team)
  | add_or_delete(Later, Split)
  | wait(Ticks)
  | wait_a_day
  | move_end(u8, Ticks)
  | correct_without_programs(u8, Activity)
  | close(u8, Bool)
  | reopen(u8)

fn random_split(edit rng: random.Rng) -> Split { [rng.below(5), rng.below(5), rng.below(5)] }

fn random_sky(edit rng: random.Rng) -> SkyDraft {
  moonlight = List.filled_by(rng.below(4), _ => (Tick(rng.below(39)), Ticks(1 + rng.below(16))))
  SkyDraft { dusk: rng.below(5) - 2, dawn: rng.below(5) - 2, moonlight }
}

fn random_plan(edit rng: random.Rng, is_in_last_semester: Bool) -> NightPlan {
  NightPlan {
    is_in_last_semester,
    weight: 101 + rng.below(900),
    shares: random_split(edit rng),
    programs: [random_split(edit rng), random_split(edit rng), random_split(edit rng)],
    sky: random_sky(edit rng),
  }
}

// The seeds from 0 to 3 give each way of dividing the nights into semesters.
pub fn random_season(seed: Int) -> Season {
  var rng = random.new(seed)
  nights = [
    random_plan(edit rng, false),
    random_plan(edit rng, seed % 2 == 1),
    random_plan(edit rng, seed % 4 >= 2),
  ]

  Season { nights, now: 8 }
}

fn maybe_sky(edit rng: random.Rng) -> SkyDraft? {
  if rng.below(2) == 0 { random_sky(edit rng) } else { none }
}

pub fn random_action(edit rng: random.Rng) -> Action {
  draft = Draft {
    activity: Activity.all[rng.below(Activity.all.size)],
    from: rng.below(39),
    length: 1 + rng.below(8),
    payers: if rng.below(12) == 0 { :of_another_semester } else { Payers.all[rng.below(3)] },
  }

  pick = u8(rng.below(256))
  match rng.below(16) {
    0..=5 => :add(draft)
    6 | 7 => :correct(pick, draft)
    8..=10 => :delete(pick)
    11 | 12 => :supply([maybe_sky(edit rng), maybe_sky(edit rng), maybe_sky(edit rng)])
    13 => :regrant(pick, random_split(edit rng))
    14 => :add_or_delete(Later.all[rng.below(2)], random_split(edit rng))
    else => :wait(1 + rng.below(5))
  }
}

// About half of these are the ones above.
pub fn random_action_or_closing(edit rng: random.Rng) -> Action {
  pick = u8(rng.below(256))
  match rng.below(12) {
    0..=2 => :close(pick, rng.below(2) == 0)
    3 => :reopen(pick)
    4 | 5 => :move_end(pick, 1 + rng.below(16))
    else => random_action(edit rng)
  }
}

pub fn random_change_of_team(edit rng: random.Rng) -> Action {
  :change_team(u8(rng.below(256)), [rng.below(2) == 0, rng.below(2) == 0])
}

pub fn random_far_moon(edit rng: random.Rng) -> Action {
  moon = FarMoon {
    is_before: rng.below(2) == 0,
    past_limit: rng.below(5) - 2,
    length: 1 + rng.below(16),
    position: rng.below(5),
  }

  :supply_far_moon(u8(rng.below(256)), random_sky(edit rng), moon)
}

pub fn random_correction_without_programs(edit rng: random.Rng) -> Action {
  :correct_without_programs(u8(rng.below(256)), Activity.all[rng.below(Activity.all.size)])
}

// ## From drafts to the model's values

// These are out of alphabetical order, so the server has to do any sorting.
const partners: List<Text> = ["south", "west", "north"]
const term_ids: List<Text> = ["winter", "autumn", "spring"]
const program_names: List<Text> = ["stars", "joint", "burst"]
const first_teams: List<Team> = [[true, false], [true, true], [false, false]]

// Each is within a day of the dusks, which are all on the second.
const dates: List<Text> = ["2027-02-28", "2027-03-01", "2027-03-02"]

fn stakes_of(split: Split, among: [Text]) -> List<Stake> {
  whole = split[..among.size].sum()
  if whole == 0 { return [Stake { partner: among[0], percent: 100_00 }] }

  var stakes = List<Stake>()
  for at, partner in among {
    if split[at] > 0 {
      stakes.push(Stake { partner, percent: 100_00 * split[at] / whole })
    }
  }

  stakes[0].percent += 100_00 - stakes.sum(stake => stake.percent)
  stakes
}

fn Term.stakes_for(self, split: Split) -> List<Stake> {
  stakes_of(split, @stakes.map(stake => stake.partner))
}

// With their jitter, two nights may be apart, touch or overlap.
fn SkyDraft.sky(self, night: Int, term: Str) -> Sky {
  Sky {
    date: dates[night],
    term,
    dusk: 12 * night + 3 + @dusk,
    dawn: 12 * night + 13 + @dawn,
    moonlight: @moonlight.map(((rise, length)) => (Int(rise), rise + length)),
  }
}

fn Sky.add_moon(edit self, moon: FarMoon) {
  reach = 24 * 60 + moon.past_limit
  rise = if moon.is_before { @dusk - reach } else { @dawn + reach - moon.length }
  @moonlight.insert(min(moon.position, @moonlight.size), (rise, rise + moon.length))
}

// ## Requests

type Amount = Decimal(2)

fn amount(hundredths: Int) -> Amount { Amount.units(hundredths) }

// A scene begins just after 09:00.
fn moment_of(tick: Int) -> Moment {
  (time.parse("2027-03-01T10:00:00Z") else panic("that's a time")) + 1m * tick
}

fn time_of(tick: Int) -> Text { time.Timestamp.of(moment_of(tick)).format_fixed(0) }

fn span(from: Int, to: Int) -> json.Writer {
  json.object().put("starts_at", time_of(from)).put("ends_at", time_of(to))
}

fn listed(items: [Text]) -> Text { "[{items.join(",")}]" }

fn array(items: [Text]) -> json.Tree {
  json.parse(listed(items)).root().tree() catch e { panic("the test wrote bad JSON: {e}") }
}

fn shares(stakes: [Stake]) -> json.Tree {
  array(
    stakes.map(
      stake => json.object()
        .put("partner", stake.partner)
        .put("percent", amount(stake.percent))
        .finish()
    )
  )
}

fn Grant.body(self) -> json.Writer {
  json.object()
    .put("title", "A survey")
    .put("allocation", amount(@allocation))
    .put("astronomers", @team)
    .put("shares", shares(@stakes))
}

fn Line.body(self) -> Text {
  span(@from, @to).put("kind", @activity.name).put("programs", @programs).finish()
}

fn Sky.body(self) -> Text {
  json.object()
    .put("date", @date)
    .put("dusk", time_of(@dusk))
    .put("dawn", time_of(@dawn))
    .put("moonlight", array(@moonlight.map(((rise, set)) => span(rise, set).finish())))
    .finish()
}

// `term_of_night` has the position of each night's semester among the model's terms. `records` has
// each semester's closings, without their times, and `sealed` its figures when it was last closed.
data Run {
  director: TestClient,
  operator: TestClient,
  astronomers: [Person; 2],
  model: Model,
  term_of_night: List<Int>,
  records: Map<Text, List<Text>> = Map(),
  sealed: Map<Text, List<Text>> = Map(),
}

fn Run.set_up(edit self, season: Season) {
  @wait_until(season.now)
  for night, plan in season.nights {
    if night == 0 or not plan.is_in_last_semester {
      later = season.nights[night + 1..]
      more_nights = later.find_where(next => not next.is_in_last_semester) else later.size
      @add_semester(plan, dates[night..night + more_nights + 1])
    }

    @term_of_night.push(@model.terms.size - 1)

    // One that overlaps the last is refused, so a later action may be the first to supply it.
    var drafts: [SkyDraft?; 3] = [none, none, none]
    drafts[night] = plan.sky
    @supply(drafts)
  }
}

fn Run.wait_until(edit self, tick: Int) {
  wait(moment_of(tick) - Clock.now())
  @model.now = tick
}

fn Run.post_semester(self, term: Term) {
  body = json.object()
    .put("id", term.id)
    .put("first_night", term.dates[0])
    .put("last_night", term.dates[term.dates.size - 1])
    .put("moonless_weight", amount(term.weight))
    .put("shares", shares(term.stakes))
  expect @director.post("/semesters", body.finish()).status() == 201
}

fn Run.accounts_on(self, team: Team) -> List<Int> {
  [0, 1].filter(at => team[at]).map(at => @astronomers[at].id)
}

fn Run.add_semester(edit self, plan: NightPlan, its_dates: [Text]) {
  id = term_ids[@model.terms.size]
  term = Term {
    id,
    dates: its_dates,
    weight: plan.weight,
    stakes: stakes_of(plan.shares, partners),
  }

  @post_semester(term)

  for at, name in program_names {
    grant = Grant {
      id: "{id}-{name}",
      term: id,
      allocation: 10_00,
      stakes: term.stakes_for(plan.programs[at]),
      team: @accounts_on(first_teams[at]),
    }

    expect @director.post("/semesters/{id}/programs", grant.body().put("id", grant.id).finish())
        .status()
      == 201
    @model.grants.push(grant)
  }

  @model.terms.push(term)
}

// The season's own semesters come first among the model's terms.
fn Run.season_size(self) -> Int { @term_of_night[2] + 1 }

fn Run.add_or_delete(edit self, later: Later, split: Split) {
  if @model.terms.find_where(term => term.id == later.name) is some(at) {
    refusal: Text? = if @records.has(later.name) { "in_use" } else { none }
    if is_done(@director.delete("/semesters/{later.name}"), refusal) { _ = @model.terms.remove(at) }
    return
  }

  term = Term {
    id: later.name,
    dates: [later.night],
    weight: 200,
    stakes: stakes_of(split, partners),
  }

  @post_semester(term)
  at = if later is :soon { @season_size() } else { @model.terms.size }
  @model.terms.insert(at, term)
}

// Expects that refusal, or 204 if there's none.
fn is_done(reply: Reply, refusal: Text?) -> Bool {
  if refusal is some(code) {
    expect reply.status() == 409 and reply.text_at("code") == code
  } else {
    expect reply.status() == 204
  }

  refusal is none
}

fn Run.close(edit self, at: Int, accepts_gaps: Bool) {
  id = @model.terms[at].id
  body = json.object().put("accept_gaps", accepts_gaps).finish()
  refusal = @model.refusal_to_close(at, "{time.date(moment_of(@model.now))}", accepts_gaps)
  if not is_done(@director.post("/semesters/{id}/close", body), refusal) { return }

  balances = @model.tallies(@model.terms[..at + 1])
    .sorted_by(tally => tally.partner[..])
    .map(
      tally => json.object()
        .put("partner", tally.partner)
        .put("balance", amount(tally.balance()))
        .finish()
    )
  @model.closed.push(id)
  @records.get_or_insert(id, []).push("close {listed(balances)}")
  @sealed[id] = @figures_shown(id)
}

fn Run.reopen(edit self, at: Int) {
  id = @model.terms[at].id
  reply = @director.post("/semesters/{id}/reopen", `{"reason":"A mistake"}`)
  if not is_done(reply, @model.refusal_to_reopen(at)) { return }

  @model.closed.retain(other => other != id)
  @records.get_or_insert(id, []).push("reopen A mistake")
}

// Moves the model on to `changed` if that's allowed, and expects the server to have done the same.
fn Run.follow(edit self, changed: Model, reply: Reply, success: Int, is_locked: Bool) {
  status = if changed.is_ahead_of_time() or changed.nights.any(sky => sky.has_stray_moonlight()) {
    400
  } else if changed.is_allowed() and not is_locked {
    success
  } else {
    409
  }

  expect reply.status() == status
  if status == 409 and changed.is_allowed() { expect reply.text_at("code") == "semester_closed" }
  if status == success { @model = changed }
}

fn Run.supply(edit self, drafts: [SkyDraft?; 3]) {
  for at, term in copy @model.terms {
    var nights = List<Sky>()
    for night, of_term in @term_of_night {
      if of_term == at and drafts[night] is some(draft) { nights.push(draft.sky(night, term.id)) }
    }

    if not nights.is_empty() { @post_almanac(term.id, nights) }
  }
}

fn Run.post_almanac(edit self, term: Str, nights: List<Sky>) {
  body = json.object().put("nights", array(nights.map(sky => sky.body()))).finish()
  kept = @model.nights.filter(sky => nights.all(new => new.date != sky.date))
  changed = Model { ..@model, nights: (kept + nights).sorted_by(sky => sky.date[..]) }
  @follow(changed, @director.post("/semesters/{term}/almanac", body), 204, @model.closed.has(term))
}

fn Run.line(self, draft: Draft, id: Int) -> Line {
  names: List<Text> = match (draft.activity, draft.payers) {
    (:weather | :fault, _) | (:setup, :other) => []
    (:calibration, :other) => program_names
    (:calibration, :second) => ["joint", "burst"]
    (_, :first | :of_another_semester) => ["stars"]
    (_, :second) => ["joint"]
    (_, :other) => ["burst"]
  }

  // It may start in the next minute, which is too soon, and no later.
  from = draft.from % (@model.now + 2)
  own = @term_of_night[min(from / 13, 2)]
  term = if draft.payers is :of_another_semester { (own + 1) % @season_size() } else { own }
  programs = names.map(name => "{term_ids[term]}-{name}")
  Line { id, activity: draft.activity, from, to: from + draft.length, programs }
}

fn Run.correct(edit self, at: Int, line: Line, body: Text? = none) {
  var changed = copy @model
  changed.lines[at] = line
  is_locked = not @model.may_correct(@model.lines[at], line)
  @follow(changed, @operator.put("/log/{line.id}", body else line.body()), 204, is_locked)
}

fn Run.correct_without_programs(edit self, at: Int, activity: Activity) {
  line = Line { ..@model.lines[at], activity, programs: [] }
  body = span(line.from, line.to).put("kind", activity.name).finish()
  if activity.may_be_corrected_without_programs() { return @correct(at, line, body) }
  expect @operator.put("/log/{line.id}", body).status() == 400
}

fn Run.act(edit self, action: Action) {
  var changed = copy @model
  match action {
    :add(draft) => {
      reply = @operator.post("/log", @line(draft, 0).body())
      changed.lines.push(@line(draft, if reply.status() == 201 { reply.int_at("id") } else { 0 }))
      @follow(changed, reply, 201, @model.is_locked(@line(draft, 0)))
    }
    :correct(pick, draft) => if not changed.lines.is_empty() {
      at = Int(pick) % changed.lines.size
      @correct(at, @line(draft, changed.lines[at].id))
    }
    :move_end(pick, length) => if not changed.lines.is_empty() {
      at = Int(pick) % changed.lines.size
      @correct(at, Line { ..changed.lines[at], to: changed.lines[at].from + length })
    }
    :correct_without_programs(pick, activity) => if not changed.lines.is_empty() {
      @correct_without_programs(Int(pick) % changed.lines.size, activity)
    }
    :delete(pick) => if not changed.lines.is_empty() {
      line = changed.lines.remove(Int(pick) % changed.lines.size)
      @follow(changed, @operator.delete("/log/{line.id}"), 204, @model.is_locked(line))
    }
    :supply(drafts) => @supply(drafts)
    :supply_far_moon(pick, draft, moon) => {
      night = Int(pick) % 3
      var sky = draft.sky(night, term_ids[@term_of_night[night]])
      sky.add_moon(moon)
      @post_almanac(sky.term, [sky])
    }
    :add_or_delete(later, split) => @add_or_delete(later, split)
    :wait(ticks) => @wait_until(@model.now + ticks)
    :wait_a_day => @wait_until(@model.now + 24 * 60)
    :close(pick, accepts_gaps) => @close(Int(pick) % changed.terms.size, accepts_gaps)
    :reopen(pick) => @reopen(Int(pick) % changed.terms.size)
    :regrant(pick, split) => {
      at = Int(pick) % changed.grants.size
      term = changed.terms[at / program_names.size]
      grant = Grant {
        ..changed.grants[at],
        allocation: 7 * Int(pick),
        stakes: term.stakes_for(split),
      }

      is_locked = @model.closed.has(term.id) and grant != changed.grants[at]
      changed.grants[at] = grant
      @follow(changed, @director.put("/programs/{grant.id}", grant.body().finish()), 204, is_locked)
    }
    :change_team(pick, team) => {
      at = Int(pick) % changed.grants.size
      grant = Grant { ..changed.grants[at], team: @accounts_on(team) }
      changed.grants[at] = grant
      @follow(changed, @director.put("/programs/{grant.id}", grant.body().finish()), 204, false)
    }
  }
}

// ## What the server has to show

fn totals(cells: [Cell]) -> Text {
  if cells.is_empty() { return "[]" }
  listed(model.categories.map(category => {
    its = cells.filter(cell => cell.category == category)
    json.object()
      .put("category", category)
      .put("minutes", its.size)
      .put("weighted", amount(its.sum(cell => cell.cost)))
      .finish()
  }))
}

fn by_program(charges: [Charge]) -> Text {
  var charged = Map<Text, Int>()
  for charge in charges { charged.get_or_insert(charge.program, 0) += charge.amount }
  listed(charged.keys().sorted().map(program => {
    json.object()
      .put("program", program)
      .put("amount", amount(charged.get(program) else 0))
      .finish()
  }))
}

fn Run.check_night(self, sky: Sky) {
  (shown, charges) = (@operator.get("/nights/{sky.date}"), @model.charges([sky]))
  expect shown.json_at("totals") == totals(@model.cells([sky]))
  expect shown.json_at("charges") == by_program(charges)

  for astronomer in @astronomers {
    reply = astronomer.client.get("/nights/{sky.date}")
    if @model.is_own_night(astronomer.id, sky) {
      own = charges.filter(charge => @model.is_on_team(astronomer.id, charge.program))
      expect reply.body == shown.body.replace(by_program(charges), by_program(own))
    } else {
      expect reply.status() == 404
    }
  }
}

fn Charge.shown(self) -> Text {
  json.object()
    .put("night", @sky.date)
    .put("entry", @line.id)
    .put("kind", @line.activity.name)
    .put("starts_at", time_of(@line.from))
    .put("ends_at", time_of(@line.to))
    .put("minutes", @minutes)
    .put("amount", amount(@amount))
    .finish()
}

fn Run.check_programs(self) {
  all_charges = @model.charges(@model.nights)
    .sorted_by(charge => (charge.sky.date[..], charge.line.from, charge.line.id))
  summaries = @operator.get("/programs")
  expect summaries.int_at("items.size") == @model.grants.size
  for at, grant in @model.grants.sorted_by(grant => grant.id[..]) {
    charges = all_charges.filter(charge => charge.program == grant.id)
    charged = charges.sum(charge => charge.amount)
    expect summaries.json_at("items.{at}.charged") == amount(charged).text()
    expect summaries.json_at("items.{at}.remaining") == amount(grant.allocation - charged).text()
    expect @operator.get("/programs/{grant.id}/charges").json_at("items")
      == listed(charges.map(charge => charge.shown()))
  }
}

fn Tally.shown(self) -> json.Writer {
  json.object()
    .put("entitled", amount(@entitled))
    .put("used", amount(@used))
    .put("unassigned", amount(@unassigned))
    .put("balance", amount(@balance()))
}

fn Run.check_standings(self, through: Int) {
  term = @model.terms[through]
  shown = @director.get("/semesters/{term.id}/standings")
  expect shown.json_at("totals") == totals(@model.cells(@model.counted_nights(term)))

  expect shown.json_at("closed") == "{@model.closed.has(term.id)}"
  expect json.parse(shown.body).at("priority_for").opt_text()
    == @model.terms.get(through + 1).map(next => next.id)

  (places, latest) = (@model.places(through), @model.tallies([term]))
  var standings = List<Text>()
  for place in places {
    tally = place.tally
    var standing = json.object()
    if place.priority is some(priority) { standing = standing.put("priority", priority) }
    standing = standing.put("partner", tally.partner).object("running", tally.shown())
    if latest.first_where(each => each.partner == tally.partner) is some(own) {
      standing = standing.object("this_semester", own.shown())
    }

    standings.push(standing.finish())
  }

  expect shown.json_at("partners") == listed(standings)

  // The server has just shown these. What one partner is owed, others have had.
  expect places.sum(place => place.tally.balance()) == 0
    and latest.sum(tally => tally.balance()) == 0
}

// What the server shows of a semester's totals, its programs' time and its partners' figures.
fn Run.figures_shown(self, id: Str) -> List<Text> {
  shown = json.parse(@director.get("/semesters/{id}/standings").body)
  var figures: List<Text> = [@operator.get("/programs?semester={id}").body]
  figures.push("{shown.at("totals").json()}")
  for standing in shown.at("partners").items() {
    // One that's yet to join is listed or not as later semesters come and go.
    partner = standing.at("partner").text()
    through = @model.terms.find_where(term => term.id == id) else panic("it's one of the terms")
    if @model.terms[..through + 1].any(term => term.stakes.any(stake => stake.partner == partner)) {
      figures.push("{partner} {standing.at("running").json()}")
    }
  }

  figures.sorted()
}

fn Run.check_closing(self, term: Term) {
  expect @operator.get("/semesters/{term.id}/gaps").body
    == json.object()
      .put("missing", @model.missing(term))
      .put("unlogged", @model.unlogged(term))
      .finish()

  records = @records.get(term.id) else return
  shown = json.parse(@director.get("/semesters/{term.id}/closings").body)
  var closings = List<Text>()
  for closing in shown.at("items").items() {
    details = closing.at("reason").opt_text() else "{closing.at("balances").json()}"
    closings.push("{closing.at("action").text()} {details}")
  }

  expect closings == records

  // This doesn't go by the model's rules, so it would notice a change that they wrongly allow.
  if @model.closed.has(term.id) { expect @sealed.get(term.id) == @figures_shown(term.id) }
}

// The server has to have the partners already, and no semester.
pub fn run(
  director: TestClient,
  operator: TestClient,
  astronomers: [Person; 2],
  season: Season,
  actions: [Action],
) {
  var both = Run { director, operator, astronomers, model: Model { now: 0 }, term_of_night: [] }
  both.set_up(season)
  for action in actions {
    both.act(action)
    for sky in both.model.nights { both.check_night(sky) }
    both.check_programs()
    for through in 0..both.model.terms.size { both.check_standings(through) }
    for term in both.model.terms { both.check_closing(term) }
    expect Clock.now() < moment_of(both.model.now + 1)   // The requests haven't used up the minute.
    move_clock(moment_of(both.model.now) - Clock.now())  // Nor will those of many actions together.
  }
}
