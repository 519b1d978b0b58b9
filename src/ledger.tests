import time { Date }
import ./entries { Kind }
import ./minutes { Span }
import ./names { Code }

fn span(from: Int, to: Int) -> Span { Span { starts_at: Minute(from), ends_at: Minute(to) } }

fn entry(kind: Kind, from: Int, to: Int, take programs: List<Code> = []) -> Entry {
  Entry { kind, span: span(from, to), programs }
}

// A night of 100 minutes. The moon sets after 40 of them, and then each costs 1.5.
fn ledger_of(entries: [Entry]) -> Ledger {
  date = Date { year: 1970, month: 1, day: 1 }
  account_for(Night { date, dusk: 0, dawn: 100, moonlight: [span(-300, 40)] }, 1.5, entries)
}

fn Ledger.used_categories(self) -> List<(Category, Int, WeightedMinutes)> {
  @totals
    .filter(total => total.minutes > 0)
    .map(total => (total.category, total.minutes, total.weighted))
}

expect ledger_of([]).used_categories() == [(:idle, 100, 130)]

test "moonless time costs more, and twilight nothing" {
  ledger = ledger_of([entry(:observation, -20, 50, ["a"]), entry(:setup, 90, 130, ["b"])])
  expect ledger.bills == [Bill { minutes: 50, amounts: [55] }, Bill { minutes: 10, amounts: [15] }]
}

test "an observation doesn't pay for weather, a fault or an interruption" {
  ledger = ledger_of([
    entry(:observation, 0, 40, ["a"]),
    entry(:interruption, 10, 30, ["b"]),
    entry(:weather, 5, 15),
    entry(:fault, 12, 18),
    entry(:setup, 40, 44),
  ])
  expect ledger.bills.map(bill => bill.amounts) == [[15], [12], [], [], []]
  expect ledger.used_categories() == [
    (:observation, 15, 15),
    (:interruption, 12, 12),
    (:overhead, 4, 6),
    (:idle, 56, 84),
    (:weather, 10, 10),
    (:fault, 3, 3),
  ]
}

test "a calibration is shared to the last hundredth" {
  expect ledger_of([entry(:calibration, 0, 10, ["a", "b", "c"])]).bills[0].amounts
    == [3.34, 3.33, 3.33]
}
