import ./shares { Percent }

fn pool(amount: WeightedMinutes, shares: [(Code, Percent)]) -> Pool {
  Pool { amount, shares: shares.map(((partner, percent)) => Share { partner, percent }) }
}

test "a joint program is divided by its own shares, to the last hundredth" {
  accounts = accounts_of(
    [pool(1000, [("a", 70), ("b", 20), ("c", 10)])],
    [pool(100.01, [("a", 50), ("b", 50)]), pool(300, [("b", 100)])],
  )
  expect accounts.map(account => (account.partner, account.entitled, account.used))
    == [("a", 700, 50.01), ("b", 200, 350), ("c", 100, 0)]
}

test "priority goes by the amount owed, and then by id" {
  accounts = [
    Account { partner: "ahead", entitled: 10, used: 11 },
    Account { partner: "small", entitled: 100, used: 80 },
    Account { partner: "large", entitled: 1000, used: 950 },
    Account { partner: "also", entitled: 20, used: 0 },
  ]
  expect by_priority(accounts).map(account => account.partner)
    == ["large", "also", "small", "ahead"]
}
