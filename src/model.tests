// A plain version of the rules, which comparison.tests holds the server to. It paints the log onto
// the minutes one layer at a time, and calls none of the server's code. Amounts and percents are in
// hundredths.

pub type Activity = observation | setup | calibration | interruption | fault | weather

pub data Stake { partner: Text, percent: Int }
pub data Term { id: Text, dates: List<Text>, weight: Int, stakes: List<Stake> }
pub data Grant { id: Text, term: Text, allocation: Int, stakes: List<Stake>, team: List<Int> }
pub data Sky { date: Text, term: Text, dusk: Int, dawn: Int, moonlight: List<(Int, Int)> }
pub data Line { id: Int, activity: Activity, from: Int, to: Int, programs: List<Text> }

// The terms are in order of time, and `now` is the minute that's under way.
pub data Model {
  now: Int,
  terms: List<Term> = [],
  grants: List<Grant> = [],
  nights: List<Sky> = [],
  lines: List<Line> = [],
  closed: List<Text> = [],
}

// ## What's allowed

fn Line.is_plain_work(self) -> Bool { @activity is :observation | :setup | :calibration }

fn Line.reaches(self, sky: Sky) -> Bool { sky.dusk < @to and @from < sky.dawn }

fn Line.clashes_with(self, other: Line) -> Bool {
  if @is_plain_work() and other.is_plain_work() { return @from < other.to and other.from < @to }
  @activity is :interruption and other.activity is :interruption and @from == other.from
}

fn Model.may_be_charged(self, program: Str, sky: Sky) -> Bool {
  @grants.any(grant => grant.id == program and grant.term == sky.term)
}

pub fn Model.is_ahead_of_time(self) -> Bool { @lines.any(line => line.from > @now) }

pub fn Sky.has_stray_moonlight(self) -> Bool {
  @moonlight.any(((rise, set)) => rise < @dusk - 24 * 60 or set > @dawn + 24 * 60)
}

// If anyone could pay for it, a correction has to say who does.
pub fn Activity.may_be_corrected_without_programs(self) -> Bool { self is :weather | :fault }

// Apart from those, the server has to accept just the changes that leave this true.
pub fn Model.is_allowed(self) -> Bool {
  for a in @nights {
    if @nights.any(b => a.date != b.date and a.dusk < b.dawn and b.dusk < a.dawn) { return false }
  }

  @lines.all(line => {
    reached = @nights.filter(sky => line.reaches(sky))
    not reached.is_empty()
      and reached.all(sky => line.programs.all(program => @may_be_charged(program, sky)))
      and not @lines.any(other => other.id != line.id and line.clashes_with(other))
  })
}

// ## Closing

pub fn Model.missing(self, term: Term) -> List<Text> {
  term.dates.filter(date => not @nights.any(sky => sky.date == date))
}

pub fn Model.unlogged(self, term: Term) -> List<Text> {
  @counted_nights(term)
    .filter(sky => not @lines.any(line => line.reaches(sky)))
    .map(sky => sky.date)
}

pub fn Model.refusal_to_close(self, at: Int, today: Str, accepts_gaps: Bool) -> Text? {
  term = @terms[at]
  if @closed.has(term.id) { return "semester_closed" }
  if term.dates.any(date => date >= today)
      or @nights.any(sky => sky.term == term.id and sky.dawn > @now) {
    return "not_over"
  }

  if @terms[..at].any(earlier => not @closed.has(earlier.id)) { return "earlier_open" }
  if not accepts_gaps and not (@missing(term) + @unlogged(term)).is_empty() { return "gaps_remain" }
  none
}

pub fn Model.refusal_to_reopen(self, at: Int) -> Text? {
  if not @closed.has(@terms[at].id) { return "not_closed" }
  if @terms[at + 1..].any(later => @closed.has(later.id)) { return "later_closed" }
  none
}

fn Model.closed_minutes(self, line: Line) -> List<Int> {
  var minutes = List<Int>()
  for sky in @nights.filter(sky => @closed.has(sky.term)) {
    for minute in sky.dusk..sky.dawn {
      if line.from <= minute < line.to { minutes.push(minute) }
    }
  }

  minutes
}

pub fn Model.is_locked(self, line: Line) -> Bool { not @closed_minutes(line).is_empty() }

pub fn Model.may_correct(self, before: Line, after: Line) -> Bool {
  if not @is_locked(before) and not @is_locked(after) { return true }
  before.activity is :weather | :fault
    and after.activity == before.activity
    and @closed_minutes(before) == @closed_minutes(after)
}

// ## One night

pub const categories: List<Text> = [
  "observation", "interruption", "setup", "calibration", "overhead", "idle", "weather", "fault",
]

// One minute of a night. `line` is the id of the line that's on top there.
pub data Cell { category: Text, cost: Int, line: Int? }

pub data Charge { sky: Sky, line: Line, program: Text, minutes: Int, amount: Int }

fn Model.cells_of(self, sky: Sky) -> List<Cell> {
  term = @terms.first_where(term => term.id == sky.term) else panic("a night has a term")
  layers = @lines.filter(line => line.is_plain_work())
    + @lines.filter(line => line.activity is :interruption).sorted_by(line => line.from)
    + @lines.filter(line => line.activity is :fault)
    + @lines.filter(line => line.activity is :weather)

  var cells = List<Cell>()
  for minute in sky.dusk..sky.dawn {
    is_moonlit = sky.moonlight.any(((rise, set)) => rise <= minute < set)
    var cell = Cell {
      category: "idle",
      cost: if is_moonlit { 100 } else { term.weight },
      line: none,
    }

    for line in layers.filter(line => line.from <= minute < line.to) {
      is_overhead = line.activity is :setup and line.programs.is_empty()
      cell.category = if is_overhead { "overhead" } else { line.activity.name }
      cell.line = line.id
    }

    cells.push(cell)
  }

  cells
}

pub fn Model.cells(self, nights: [Sky]) -> List<Cell> { nights.flat_map(sky => @cells_of(sky)) }

// Each line's cost is dealt out to its programs a hundredth at a time.
pub fn Model.charges(self, nights: [Sky]) -> List<Charge> {
  var charges = List<Charge>()
  for sky in nights {
    cells = @cells_of(sky)
    for line in @lines.filter(line => line.reaches(sky) and not line.programs.is_empty()) {
      held = cells.filter(cell => cell.line == line.id)
      var dealt = line.programs.sorted()
        .map(program => Charge { sky, line, program, minutes: held.size, amount: 0 })
      for turn in 0..held.sum(cell => cell.cost) { dealt[turn % line.programs.size].amount += 1 }
      charges.append(dealt)
    }
  }

  charges
}

// ## Astronomers

pub fn Model.is_on_team(self, account: Int, program: Str) -> Bool {
  @grants.any(grant => grant.id == program and grant.team.has(account))
}

pub fn Model.is_own_night(self, account: Int, sky: Sky) -> Bool {
  @lines.any(line => {
    line.reaches(sky) and line.programs.any(program => @is_on_team(account, program))
  })
}

// ## Partners

// Each gets its percent, rounded down. What's left goes a hundredth at a time to whoever is
// furthest short, and then to the first by id.
fn deal(amount: Int, stakes: [Stake]) -> Map<Text, Int> {
  var got = Map.of(stakes, stake => (stake.partner, amount * stake.percent / 100_00))
  while got.values().sum() < amount {
    by_need = stakes.sorted_by(
      stake => (
        (got.get(stake.partner) else 0) * 100_00 - amount * stake.percent,
        stake.partner[..],
      )
    )
    got.increment(by_need[0].partner)
  }

  got
}

pub fn Model.counted_nights(self, term: Term) -> List<Sky> {
  @nights.filter(sky => sky.term == term.id and sky.dawn <= @now)
}

pub data Tally { partner: Text, entitled: Int = 0, used: Int = 0, unassigned: Int = 0 }

pub fn Tally.balance(self) -> Int { @used + @unassigned - @entitled }

// Returns a tally for each partner that has a stake in one of the terms.
pub fn Model.tallies(self, terms: [Term]) -> List<Tally> {
  var tallies = Map<Text, Tally>()
  for term in terms {
    nights = @counted_nights(term)
    usable = @cells(nights).filter(cell => cell.category != "weather" and cell.category != "fault")
    for partner, part in deal(usable.sum(cell => cell.cost), term.stakes) {
      tallies.get_or_insert(partner, Tally { partner }).entitled += part
    }

    unassigned = usable.filter(cell => cell.category == "idle" or cell.category == "overhead")
    for partner, part in deal(unassigned.sum(cell => cell.cost), term.stakes) {
      tallies.get_or_insert(partner, Tally { partner }).unassigned += part
    }

    charges = @charges(nights)
    for grant in @grants.filter(grant => grant.term == term.id) {
      charged = charges.filter(charge => charge.program == grant.id).sum(charge => charge.amount)
      for partner, part in deal(charged, grant.stakes) {
        tallies.get_or_insert(partner, Tally { partner }).used += part
      }
    }
  }

  tallies.values()
}

pub data Place { priority: Int?, tally: Tally }

fn lowest_first(tallies: [Tally]) -> List<Tally> {
  tallies.sorted_by(tally => (tally.balance(), tally.partner[..]))
}

// The running tallies through the term at that position, in the order of the standings.
pub fn Model.places(self, through: Int) -> List<Place> {
  so_far = @tallies(@terms[..through + 1])
  stakes = (@terms.get(through + 1) else @terms[through]).stakes
  ranked = stakes.map(stake => {
    so_far.first_where(tally => tally.partner == stake.partner)
      else Tally { partner: stake.partner }
  })

  var places = List<Place>()
  for tally in lowest_first(ranked) { places.push(Place { priority: places.size + 1, tally }) }
  for tally in lowest_first(so_far) {
    if not ranked.has(tally) { places.push(Place { priority: none, tally }) }
  }

  places
}
