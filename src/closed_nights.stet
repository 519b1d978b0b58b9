// Which changes to the log a closed night allows.
import sql { Row }
import ./entries { Kind }
import ./minutes { Span }

// What an entry says happened, and when.
pub data Event { kind: Kind, span: Span }
pub Event is Row

// An entry that's added has no `before`, and one that's deleted has no `after`. A long fault can
// run on past a closed night, so a loss may be corrected if the night can't tell the difference.
pub fn allows(night: Span, before: Event?, after: Event?) -> Bool {
  match (part_in(night, before), part_in(night, after)) {
    (none, none) => true
    (some(had), some(has)) => had == has and had.kind.is_loss()
    else => false
  }
}

fn part_in(night: Span, event: Event?) -> Event? {
  Event { kind, span } = try event
  (starts_at, ends_at) = (max(span.starts_at, night.starts_at), min(span.ends_at, night.ends_at))
  if starts_at < ends_at { Event { kind, span: Span { starts_at, ends_at } } } else { none }
}
