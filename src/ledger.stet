// Accounts for one night: which category each minute lands in, and what each log entry costs.
import json { Json }
import sql { Row }
import ./closed_nights { Event }
import ./entries { Entry, holder_of, is_interrupted, is_logged, is_lost, is_unambiguous }
import ./minutes { Minute, Span }
import ./sky { Night }
import ./weights { Weight, WeightedMinutes }

// Overhead is setup for no program, and a minute is idle if nothing was logged for it.
pub table Category | is_charged: Bool | is_usable: Bool {
  observation      | true             | true
  interruption     | true             | true
  setup            | true             | true
  calibration      | true             | true
  overhead         | false            | true
  idle             | false            | true
  weather          | false            | false
  fault            | false            | false
}

pub Category is Json
pub Category is Row

fn category_of(entry: Entry) -> Category {
  match entry.kind {
    :observation => :observation
    :interruption => :interruption
    :setup => if entry.programs.is_empty() { :overhead } else { :setup }
    :calibration => :calibration
    :weather => :weather
    :fault => :fault
  }
}

// Where README.md says that a minute lands. It's written without the ranks or `category_of`.
spec fn due_category(entries: [Entry], minute: Minute) -> Category {
  if is_logged(entries, :weather, minute) { return :weather }
  if is_logged(entries, :fault, minute) { return :fault }
  if is_logged(entries, :interruption, minute) { return :interruption }
  if is_logged(entries, :observation, minute) { return :observation }
  if is_logged(entries, :calibration, minute) { return :calibration }
  if not is_logged(entries, :setup, minute) { return :idle }

  is_for_a_program = any entry in entries {
    entry.kind is :setup and entry.span.covers(minute) and not entry.programs.is_empty()
  }

  if is_for_a_program { :setup } else { :overhead }
}

// One minute of the night. Its holder is the position of the entry that got it.
data Slot { minute: Minute, cost: WeightedMinutes, holder: Size?, category: Category }

fn slot_at(night: Night, weight: Weight, entries: [Entry], minute: Minute) -> Slot {
  claim if is_unambiguous(entries) { result.category == due_category(entries, minute) }

  holder = holder_of(entries, minute)
  category: Category = if holder is some(at) { category_of(entries[at]) } else { :idle }
  Slot { minute, cost: night.cost_of(minute, weight), holder, category }
}

fn slots_of(night: Night, weight: Weight, entries: [Entry]) -> List<Slot> {
  claim result.size == Int(night.dawn) - Int(night.dusk)
  claim every at, slot in result { Int(slot.minute) == Int(night.dusk) + at }
  claim every slot in result {
    slot.cost == night.cost_of(slot.minute, weight)
      and slot.cost >= 1
      and slot.holder == holder_of(entries, slot.minute)
  }

  claim every slot in result {
    if slot.holder is some(at) {
      at < entries.size and slot.category.is_charged == not entries[at].programs.is_empty()
    } else {
      slot.category is :idle
    }
  }

  claim every slot in result { slot.category.is_usable == not is_lost(entries, slot.minute) }
  claim if is_unambiguous(entries) {
    every slot in result { slot.category == due_category(entries, slot.minute) }
  }

  List.filled_by(
    night.length(),
    at => slot_at(night, weight, entries, Minute(Int(night.dusk) + at)),
  )
}

// ## Totals

pub data Total { category: Category, minutes: Int, weighted: WeightedMinutes }
pub Total is Json
pub Total is Row

spec fn adds_up(total: Total, slots: [Slot]) -> Bool {
  total.minutes == slots.count(slot => slot.category == total.category)
    and total.weighted
      == slots.sum(slot => if slot.category == total.category { slot.cost } else { 0 })
}

// Whether the total has just the minutes that belong in its category, at what they cost.
spec fn is_due(total: Total, slots: [Slot], entries: [Entry]) -> Bool {
  total.minutes == slots.count(slot => due_category(entries, slot.minute) == total.category)
    and total.weighted
      == slots.sum(slot => if due_category(entries, slot.minute) == total.category {
        slot.cost
      } else {
        0
      })
}

fn total_of(slots: [Slot], category: Category) -> Total {
  Total {
    category,
    minutes: slots.count(slot => slot.category == category),
    weighted: slots.sum(slot => if slot.category == category { slot.cost } else { 0 }),
  }
}

fn totals_of(slots: [Slot]) -> List<Total> {
  claim result.map(total => total.category) == Category.all
  claim every total in result { adds_up(total, slots) }
  claim result.sum(total => total.minutes) == slots.size
  claim result.sum(total => if total.category.is_charged { total.weighted } else { 0 })
    == slots.sum(slot => if slot.category.is_charged { slot.cost } else { 0 })
  claim result.sum(total => if total.category.is_usable { total.weighted } else { 0 })
    == slots.sum(slot => if slot.category.is_usable { slot.cost } else { 0 })

  var totals = List<Total>()
  for at, category in Category.all {
    invariant totals.size == at and every i in 0..at { totals[i].category == Category.all[i] }
    invariant every total in totals { adds_up(total, slots) }
    invariant totals.sum(total => total.minutes) == slots.count(slot => Int(slot.category) < at)
    invariant totals.sum(total => if total.category.is_charged { total.weighted } else { 0 })
      == slots.sum(slot => if Int(slot.category) < at and slot.category.is_charged {
        slot.cost
      } else {
        0
      })

    invariant totals.sum(total => if total.category.is_usable { total.weighted } else { 0 })
      == slots.sum(slot => if Int(slot.category) < at and slot.category.is_usable {
        slot.cost
      } else {
        0
      })

    totals.push(total_of(slots, category))
  }

  totals
}

// ## Bills

// The minutes that an entry got, and what each of its programs pays, in the entry's order.
pub data Bill { minutes: Int, amounts: List<WeightedMinutes> }

// Each of the entry's programs pays less than a hundredth from an equal part.
spec fn is_shared_equally(bill: Bill, entry: Entry) -> Bool {
  payers = entry.programs.size
  bill.amounts.size == payers and every amount in bill.amounts {
    -payers < amount.units * payers - bill.amounts.sum(each => each.units) < payers
  }
}

fn bill_of(slots: [Slot], entries: [Entry], at: Size) -> Bill {
  require at < entries.size
  claim result.minutes == slots.count(slot => slot.holder == at)
  claim is_shared_equally(result, entries[at])
  claim result.amounts.sum()
    == if entries[at].programs.is_empty() {
      0
    } else {
      slots.sum(slot => if slot.holder == at { slot.cost } else { 0 })
    }

  minutes = slots.count(slot => slot.holder == at)
  payers = entries[at].programs.size
  if payers == 0 { return Bill { minutes, amounts: [] } }

  cost = slots.sum(slot => if slot.holder == at { slot.cost } else { 0 })
  Bill { minutes, amounts: weights.divide(cost, List.filled(payers, 1)) }
}

// ## The whole night

// There's a total for each category, and a bill for each entry.
pub data Ledger { totals: List<Total>, bills: List<Bill> }

// Whether the entry really had the telescope in that minute.
spec fn may_pay_for(entries: [Entry], entry: Entry, minute: Minute) -> Bool {
  entry.span.covers(minute)
    and not is_lost(entries, minute)
    and not is_interrupted(entries, entry, minute)
}

// Whether the entry at `at` had the telescope, and has interrupted any other that covers the
// minute.
spec fn must_pay_for(entries: [Entry], at: Int, minute: Minute) -> Bool {
  entry = entries.get(at) else return false
  entry.span.covers(minute)
    and not entry.programs.is_empty()
    and not is_lost(entries, minute)
    and every other_at, other in entries {
      if other_at != at and other.span.covers(minute) {
        entry.kind is :interruption
          and (other.kind is not :interruption or other.span.starts_at < entry.span.starts_at)
      }
    }
}

// Whether the bill is for just the minutes in which its entry had the telescope, at what they cost.
spec fn is_exact(bill: Bill, entry: Entry, slots: [Slot], entries: [Entry]) -> Bool {
  bill.minutes == slots.count(slot => may_pay_for(entries, entry, slot.minute))
    and bill.amounts.sum()
      == slots.sum(slot => if may_pay_for(entries, entry, slot.minute) { slot.cost } else { 0 })
}

pub fn account_for(night: Night, weight: Weight, entries: [Entry]) -> Ledger {
  // Every minute lands in exactly one category.
  claim result.totals.map(total => total.category) == Category.all
  claim result.totals.sum(total => total.minutes) == Int(night.dawn) - Int(night.dusk)

  // It's the right category.
  claim if is_unambiguous(entries) {
    every total in result.totals { is_due(total, slots_of(night, weight, entries), entries) }
  }

  // Usable time is all that wasn't lost.
  claim result.totals.sum(total => if total.category.is_usable { total.weighted } else { 0 })
    == slots_of(night, weight, entries)
      .sum(slot => if is_lost(entries, slot.minute) { 0 } else { slot.cost })

  // The bills are shared equally, and add up to the time in the categories that are charged.
  claim result.bills.size == entries.size
  claim every at, entry in entries { is_shared_equally(result.bills[at], entry) }
  claim result.bills.sum(bill => bill.amounts.sum())
    == result.totals.sum(total => if total.category.is_charged { total.weighted } else { 0 })

  // Nobody pays for weather, a fault or another's interruption.
  claim every at, entry in entries {
    result.bills[at].amounts.sum()
      <= slots_of(night, weight, entries)
        .sum(slot => if may_pay_for(entries, entry, slot.minute) { slot.cost } else { 0 })
  }

  // An interruption pays for all that it took, and other work for all that it had to itself.
  claim every at in 0..entries.size {
    result.bills[at].amounts.sum()
      >= slots_of(night, weight, entries)
        .sum(slot => if must_pay_for(entries, at, slot.minute) { slot.cost } else { 0 })
  }

  // So a program's bill has exactly the minutes that its entry had, and their cost.
  claim every at, entry in entries {
    if is_unambiguous(entries) and not entry.programs.is_empty() {
      is_exact(result.bills[at], entry, slots_of(night, weight, entries), entries)
    }
  }

  slots = slots_of(night, weight, entries)
  var bills = List<Bill>()
  for at in 0..entries.size {
    invariant bills.size == at
    invariant every done in 0..at { is_shared_equally(bills[done], entries[done]) }
    invariant bills.sum(bill => bill.amounts.sum())
      == slots.sum(slot => if slot.holder is some(held) and held < at and slot.category.is_charged {
        slot.cost
      } else {
        0
      })

    invariant every done in 0..at {
      bills[done].amounts.sum()
        <= slots.sum(slot => if may_pay_for(entries, entries[done], slot.minute) {
          slot.cost
        } else {
          0
        })
    }

    invariant every done in 0..at {
      bills[done].amounts.sum()
        >= slots.sum(slot => if must_pay_for(entries, done, slot.minute) { slot.cost } else { 0 })
    }

    invariant every done in 0..at {
      if is_unambiguous(entries) and not entries[done].programs.is_empty() {
        is_exact(bills[done], entries[done], slots, entries)
      }
    }

    prove if is_unambiguous(entries) and not entries[at].programs.is_empty() {
      every slot in slots {
        (slot.holder == at) == may_pay_for(entries, entries[at], slot.minute)
      }
    }

    bills.push(bill_of(slots, entries, at))
  }

  Ledger { totals: totals_of(slots), bills }
}

// A closed night isn't settled again, so its books stay right only because of this. A correction
// that it allows moves none of its minutes to another category, or to or from any entry's bill.
pub proof fn closed_night_stays_right(
  night: Span,
  log: [Entry],
  corrected: [Entry],
  at: Size,
  minute: Minute,
) {
  require at < log.size and corrected.size == log.size and night.covers(minute)
  require every other in 0..log.size { other == at or corrected[other] == log[other] }
  require closed_nights.allows(
    night,
    Event { kind: log[at].kind, span: log[at].span },
    Event { kind: corrected[at].kind, span: corrected[at].span },
  )

  claim due_category(corrected, minute) == due_category(log, minute)
  claim every each in 0..log.size {
    may_pay_for(corrected, corrected[each], minute) == may_pay_for(log, log[each], minute)
  }
}
