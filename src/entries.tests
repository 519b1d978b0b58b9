fn entry(kind: Kind, from: Int, to: Int) -> Entry {
  Entry {
    kind,
    span: Span { starts_at: Minute(from), ends_at: Minute(to) },
    programs: if kind.is_loss() { [] } else { ["stars"] },
  }
}

test "an entry has its first minute, and not the one that it ends at" {
  entries = [entry(:observation, 10, 20), entry(:setup, 20, 21)]
  expect holder_of(entries, 9) is none and holder_of(entries, 21) is none
  expect holder_of(entries, each(10, 19)) == 0 and holder_of(entries, 20) == 1
}

test "weather beats a fault, which beats an interruption, which beats other work" {
  entries = [
    entry(:interruption, 0, 3),
    entry(:weather, 0, 1),
    entry(each(Kind.observation, :setup, :calibration), 1, 4),
    entry(:fault, 0, 2),
  ]
  expect List.filled_by(4, at => holder_of(entries, Minute(at))) == [1, 3, 0, 2]
}

test "an interruption can itself be interrupted, and then goes on" {
  entries = [entry(:interruption, 1, 2), entry(:interruption, 0, 3)]
  expect List.filled_by(3, at => holder_of(entries, Minute(at))) == [1, 0, 1]
}
