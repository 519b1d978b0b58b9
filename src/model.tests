// A plain version of the rules, which main.tests compares the server with. It paints the log onto
// the minutes one layer at a time, and calls none of the server's code. Amounts are in hundredths.

pub type Activity = observation | setup | calibration | interruption | fault | weather

pub data Line { id: Int, activity: Activity, from: Int, to: Int, programs: List<Text> }
pub data Sky { dusk: Int, dawn: Int, moonset: Int }
pub data Model { nights: List<Sky>, lines: List<Line> = [] }

fn Line.is_plain_work(self) -> Bool { @activity is :observation | :setup | :calibration }

pub fn Model.accepts(self, new: Line) -> Bool {
  clashes = @lines.any(
    line => line.id != new.id
      and ((line.is_plain_work()
          and new.is_plain_work()
          and line.from < new.to
          and new.from < line.to)
        or (line.activity is :interruption
          and new.activity is :interruption
          and line.from == new.from))
  )
  not clashes and new.is_in(@nights)
}

fn Line.is_in(self, nights: [Sky]) -> Bool {
  nights.any(sky => sky.dusk < @to and @from < sky.dawn)
}

pub fn Model.accepts_sky(self, nights: [Sky]) -> Bool { @lines.all(line => line.is_in(nights)) }

pub data Outcome {
  minutes: Map<Text, Int> = Map(),  // by category
  charged: Map<Text, Int> = Map(),  // by program
  usable: Int = 0,
}

pub fn Model.outcome(self) -> Outcome {
  layers = @lines.filter(line => line.is_plain_work())
    + @lines.filter(line => line.activity is :interruption).sorted_by(line => line.from)
    + @lines.filter(line => line.activity is :fault)
    + @lines.filter(line => line.activity is :weather)
  var top = Map<Int, Line>()
  for line in layers {
    for minute in line.from..line.to { top[minute] = line }
  }

  var outcome = Outcome {}
  for sky in @nights {
    var costs = Map<Int, Int>()  // by line
    for minute in sky.dusk..sky.dawn {
      cost = if minute < sky.moonset { 100 } else { 150 }
      var category = "idle"
      if top.get(minute) is some(line) {
        category = if line.activity is :setup and line.programs.is_empty() {
          "overhead"
        } else {
          line.activity.name
        }

        costs.get_or_insert(line.id, 0) += cost
      }

      outcome.minutes.increment(category)
      if category != "weather" and category != "fault" { outcome.usable += cost }
    }

    // Each line's cost is dealt out a hundredth at a time.
    for line in @lines.filter(line => not line.programs.is_empty()) {
      payers = line.programs.sorted()
      for turn in 0..(costs.get(line.id) else 0) {
        outcome.charged.increment(payers[turn % payers.size])
      }
    }
  }

  outcome
}

// North has 60% of the telescope, "stars" and half of "joint". South has the rest, and "burst".
pub fn Outcome.priorities(self) -> List<(Text, Int)> {
  (stars, burst, joint) =
    (@charged.get("stars") else 0, @charged.get("burst") else 0, @charged.get("joint") else 0)
  north_share = (@usable * 60 + 50) / 100
  north = stars + (joint + 1) / 2 - north_share
  south = burst + joint / 2 - (@usable - north_share)
  if north <= south {
    [("north", north), ("south", south)]
  } else {
    [("south", south), ("north", north)]
  }
}
