import ./shares { Percent }

fn pool(amount: WeightedMinutes, shares: [(Code, Percent)]) -> Pool {
  Pool { amount, shares: shares.map(((partner, percent)) => Share { partner, percent }) }
}

test "a joint program is divided by its own shares, to the last hundredth" {
  tallies = tallies_of(Pools {
    usable: [pool(1000, [("a", 70), ("b", 20), ("c", 10)])],
    charged: [pool(100.01, [("a", 50), ("b", 50)]), pool(300, [("b", 100)])],
    unassigned: [],
  })

  expect tallies.map(tally => (tally.partner, tally.entitled, tally.used))
    == [("a", 700, 50.01), ("b", 200, 350), ("c", 100, 0)]
}

test "each semester's unassigned time is divided by that semester's shares" {
  semesters = [pool(0.01, [("a", 50), ("b", 50)]), pool(100.01, [("a", 50), ("c", 50)])]
  tallies = tallies_of(Pools { usable: semesters, charged: [], unassigned: semesters })
  expect tallies.map(tally => (tally.partner, tally.unassigned, tally.balance()))
    == [("a", 50.02, 0), ("b", 0, 0), ("c", 50, 0)]
}

test "priority goes by the amount owed, and then by id" {
  tallies = [
    Tally { partner: "ahead", entitled: 10, used: 11, unassigned: 0 },
    Tally { partner: "small", entitled: 100, used: 80, unassigned: 0 },
    Tally { partner: "large", entitled: 1000, used: 950, unassigned: 0 },
    Tally { partner: "idle", entitled: 1000, used: 0, unassigned: 1000 },
    Tally { partner: "also", entitled: 20, used: 0, unassigned: 0 },
  ]
  everyone = Set.of(tallies.map(tally => tally.partner))
  expect by_priority(tallies, everyone).map(tally => tally.partner)
    == ["large", "also", "small", "idle", "ahead"]

  // The others come last, however much they're owed.
  expect by_priority(tallies, Set.of<Code>(["ahead", "small"])).map(tally => tally.partner)
    == ["small", "ahead", "large", "also", "idle"]
}
