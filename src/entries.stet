// What operators log, and which entry gets a minute that several of them cover.
import json { Json }
import sql { Row }
import ./minutes { Minute, Span }
import ./names { Code }

// Where entries overlap, the highest rank gets the minute. Weather is above a fault, since a closed
// dome loses the time whether or not the telescope works.
pub table Kind | rank: Int | least_programs: Int | most_programs: Int {
  observation  | 0         | 1                   | 1
  setup        | 0         | 0                   | 1
  calibration  | 0         | 1                   | 100
  interruption | 1         | 1                   | 1
  fault        | 2         | 0                   | 0
  weather      | 3         | 0                   | 0
}

pub Kind is Json
pub Kind is Row

pub fn Kind.is_loss(self) -> Bool { self is :weather | :fault }

// Its programs are those that pay for it.
pub data Entry { kind: Kind, span: Span, programs: List<Code> }
  where kind.least_programs <= programs.size <= kind.most_programs

pub Entry is Row

// Of two interruptions, the later has interrupted the earlier.
fn Entry.outranks(self, other: Entry) -> Bool {
  if @kind.rank != other.kind.rank { return @kind.rank > other.kind.rank }
  @span.starts_at > other.span.starts_at
}

pub spec fn is_lost(entries: [Entry], minute: Minute) -> Bool {
  any entry in entries {
    entry.kind is :weather | :fault and entry.span.covers(minute)
  }
}

pub spec fn is_logged(entries: [Entry], kind: Kind, minute: Minute) -> Bool {
  any entry in entries { entry.kind == kind and entry.span.covers(minute) }
}

spec fn is_plain_work(entry: Entry) -> Bool { entry.kind is :observation | :setup | :calibration }

// Whether the log says who had the telescope: no two pieces of plain work overlap, and no two
// interruptions start together. The database's work_apart and interruptions_in_order keep it so.
pub spec fn is_unambiguous(entries: [Entry]) -> Bool {
  every at, entry in entries {
    every other_at, other in entries { at == other_at or not clashes(entry, other) }
  }
}

spec fn clashes(a: Entry, b: Entry) -> Bool {
  if a.kind is :interruption and b.kind is :interruption {
    return a.span.starts_at == b.span.starts_at
  }

  is_plain_work(a)
    and is_plain_work(b)
    and a.span.starts_at < b.span.ends_at
    and b.span.starts_at < a.span.ends_at
}

// Whether an interruption has taken the minute from this entry.
pub spec fn is_interrupted(entries: [Entry], entry: Entry, minute: Minute) -> Bool {
  any urgent in entries {
    urgent.kind is :interruption
      and urgent.span.covers(minute)
      and (entry.kind is not :interruption or urgent.span.starts_at > entry.span.starts_at)
  }
}

// Returns the position of the entry that gets the minute, or none if no entry covers it.
pub fn holder_of(entries: [Entry], minute: Minute) -> Size? {
  claim (result is none) == every entry in entries { not entry.span.covers(minute) }
  claim if result is some(at) { at < entries.size and entries[at].span.covers(minute) }

  // A lost minute goes to weather or a fault, and no program pays for those.
  claim if result is some(at) and is_lost(entries, minute) {
    entries[at].kind is :weather | :fault and entries[at].programs.is_empty()
  }

  claim if result is some(at) and is_logged(entries, :weather, minute) {
    entries[at].kind is :weather
  }

  // Any other goes to the latest interruption, if there is one.
  claim if result is some(at) and not is_lost(entries, minute) {
    not is_interrupted(entries, entries[at], minute)
  }

  var holder: Size? = none
  for at, entry in entries {
    if not entry.span.covers(minute) { continue }
    if holder is some(best) and not entry.outranks(entries[best]) { continue }
    holder = at
  }

  holder
}
