// Which changes to the log a closed night allows.
import sql { Row }
import ./entries { Kind }
import ./minutes { Minute, Span }

// What an entry says happened, and when.
pub data Event { kind: Kind, span: Span }
pub Event is Row

spec fn has_minute(event: Event?, minute: Minute) -> Bool {
  event is some(logged) and logged.span.starts_at <= minute < logged.span.ends_at
}

spec fn is_same_loss(before: Event?, after: Event?) -> Bool {
  before is some(was)
    and after is some(now)
    and was.kind is :weather | :fault
    and now.kind == was.kind
}

// An entry that's added has no `before`, and one that's deleted has no `after`. A long fault can
// run on past a closed night, so a loss may be corrected if the night can't tell the difference.
pub fn allows(night: Span, before: Event?, after: Event?) -> Bool {
  claim result == every minute: Minute {
    if night.starts_at <= minute < night.ends_at {
      if is_same_loss(before, after) {
        has_minute(before, minute) == has_minute(after, minute)
      } else {
        not has_minute(before, minute) and not has_minute(after, minute)
      }
    }
  }

  match (part_in(night, before), part_in(night, after)) {
    (none, none) => true
    (some(had), some(has)) => had == has and had.kind.is_loss()
    else => false
  }
}

fn part_in(night: Span, event: Event?) -> Event? {
  Event { kind, span } = try event
  (starts_at, ends_at) = (max(span.starts_at, night.starts_at), min(span.ends_at, night.ends_at))
  if starts_at < ends_at { Event { kind, span: Span { starts_at, ends_at } } } else { none }
}
