// Divides pools of time among the partners, for each one's surplus or deficit, and sorts by those.
import ./names { Code }
import ./shares { Share }
import ./time_pools { Pool, Pools }
import ./weights { WeightedMinutes }

// How far `got` is from the partner's exact percent of the pools, in millionths of a minute.
spec fn rounding_error(got: WeightedMinutes, partner: Str, pools: [Pool]) -> Int {
  got.units * 100_00 - pools.sum(pool => exact_part(pool.amount, partner, pool.shares))
}

spec fn exact_part(amount: WeightedMinutes, partner: Str, shares: [Share]) -> Int {
  shares.sum(share => if share.partner == partner { amount.units * share.percent.units } else { 0 })
}

spec fn shares_held(partner: Str, pools: [Pool]) -> Int {
  pools.sum(pool => pool.shares.count(share => share.partner == partner))
}

spec fn has_share(partner: Str, pools: [Pool]) -> Bool {
  any pool in pools { pool.shares.any(share => share.partner == partner) }
}

// Whether `got` is the partner's percent of the pools, to within a hundredth for each of its
// shares.
pub spec fn is_its_part(got: WeightedMinutes, partner: Str, pools: [Pool]) -> Bool {
  rounding_error(got, partner, pools).abs() <= 100_00 * shares_held(partner, pools)
}

// Returns how much of all the pools falls to each partner.
fn divide_all(pools: [Pool]) -> Map<Code, WeightedMinutes> {
  claim result.values().sum() == pools.sum(pool => pool.amount)
  claim every pool in pools { pool.shares.all(share => result.has(share.partner)) }
  claim every partner, _ in result { has_share(partner, pools) }

  claim every partner: Code { is_its_part(result.get(partner) else 0, partner, pools) }

  var totals = Map<Code, WeightedMinutes>()
  for done, pool in pools {
    // The proof needs a long search without this and the next.
    invariant totals.values().sum() == pools[..done].sum(each => each.amount)

    // Each partner that has a share of the pools so far is in the map.
    invariant every each in pools[..done] { each.shares.all(share => totals.has(share.partner)) }

    add_parts(edit totals, pool)
  }

  totals
}

fn add_parts(edit totals: Map<Code, WeightedMinutes>, pool: Pool) {
  claim totals.values().sum() == (old totals).values().sum() + pool.amount
  claim every partner: Code {
    totals.has(partner)
      == ((old totals).has(partner) or pool.shares.any(share => share.partner == partner))
  }

  claim every partner: Code {
    added = (totals.get(partner) else 0).units - ((old totals).get(partner) else 0).units
    (added * 100_00 - exact_part(pool.amount, partner, pool.shares)).abs()
      <= 100_00 * pool.shares.count(share => share.partner == partner)
  }

  parts = weights.divide(pool.amount, pool.shares.map(share => share.percent.units))
  for at, share in pool.shares {
    invariant totals.values().sum() == (old totals).values().sum() + parts[..at].sum()
    invariant every partner: Code {
      totals.has(partner)
        == ((old totals).has(partner) or pool.shares[..at].any(each => each.partner == partner))
    }

    invariant every partner: Code {
      added = (totals.get(partner) else 0).units - ((old totals).get(partner) else 0).units
      (added * 100_00 - exact_part(pool.amount, partner, pool.shares[..at])).abs()
        <= 100_00 * pool.shares[..at].count(each => each.partner == partner)
    }

    totals.get_or_insert(share.partner, 0) += parts[at]
  }
}

// A partner's figures. It's entitled to its share of the usable time. `unassigned` is its share of
// the idle time and overhead, which are usable but are charged to no program.
pub data Tally {
  partner: Code,
  entitled: WeightedMinutes,
  used: WeightedMinutes,
  unassigned: WeightedMinutes,
}

// This is positive for a surplus, and negative if the partner is owed time.
pub fn Tally.balance(self) -> WeightedMinutes { @used + @unassigned - @entitled }

spec fn owed(tally: Tally) -> Int {
  tally.entitled.units - tally.used.units - tally.unassigned.units
}

pub spec fn takes_part(partner: Str, pools: Pools) -> Bool {
  has_share(partner, pools.usable)
    or has_share(partner, pools.charged)
    or has_share(partner, pools.unassigned)
}

pub spec fn lists_each_once(tallies: [Tally]) -> Bool {
  every later in 0..tallies.size {
    every earlier in 0..later { tallies[earlier].partner != tallies[later].partner }
  }
}

// The partner's part of the pools, with its odd hundredths.
pub spec fn part_of(partner: Code, pools: [Pool]) -> WeightedMinutes {
  divide_all(pools).get(partner) else 0
}

// Each of `also` gets a tally too, which is empty if it has no share of the pools.
pub fn tallies_of(pools: Pools, also: Set<Code> = Set()) -> List<Tally> {
  claim every tally in result {
    tally.entitled == part_of(tally.partner, pools.usable)
      and tally.used == part_of(tally.partner, pools.charged)
      and tally.unassigned == part_of(tally.partner, pools.unassigned)
  }

  // Nobody who has a share is left out.
  claim every partner: Code {
    if takes_part(partner, pools) or also.has(partner) {
      result.any(tally => tally.partner == partner)
    }
  }

  // Nobody else is listed, and nobody twice.
  claim every tally in result { takes_part(tally.partner, pools) or also.has(tally.partner) }

  claim lists_each_once(result)

  // The tallies have all of the time, and each has its own part.
  claim result.sum(tally => tally.entitled) == pools.usable.sum(pool => pool.amount)
  claim result.sum(tally => tally.used) == pools.charged.sum(pool => pool.amount)
  claim result.sum(tally => tally.unassigned) == pools.unassigned.sum(pool => pool.amount)
  claim every tally in result {
    is_its_part(tally.entitled, tally.partner, pools.usable)
      and is_its_part(tally.used, tally.partner, pools.charged)
      and is_its_part(tally.unassigned, tally.partner, pools.unassigned)
  }

  entitled = divide_all(pools.usable)
  used = divide_all(pools.charged)
  unassigned = divide_all(pools.unassigned)
  partners = Set.of(entitled.keys() + used.keys() + unassigned.keys() + also.keys()).keys()

  // Without these steps, the proof of the totals takes a minute.
  proof sum_of_all(partners, entitled)
  proof sum_of_all(partners, used)
  proof sum_of_all(partners, unassigned)
  prove every partner: Code {
    partners.has(partner) == (takes_part(partner, pools) or also.has(partner))
  }

  partners.map(partner => Tally {
    partner,
    entitled: entitled.get(partner) else 0,
    used: used.get(partner) else 0,
    unassigned: unassigned.get(partner) else 0,
  })
}

// The contenders are the partners that the order is for. They come before all the others.
pub fn by_priority(tallies: [Tally], contenders: Set<Code>) -> List<Tally> {
  claim is_permutation(result, tallies)
  claim every later in 0..result.size {
    every earlier in 0..later {
      if contenders.has(result[later].partner) { contenders.has(result[earlier].partner) }
    }
  }

  // Within each group, whoever is owed more goes first, and then the first by id.
  claim every later in 0..result.size {
    every earlier in 0..later {
      (a, b) = (result[earlier], result[later])
      if contenders.has(a.partner) == contenders.has(b.partner) {
        owed(a) > owed(b) or (owed(a) == owed(b) and a.partner <= b.partner)
      }
    }
  }

  claim if lists_each_once(tallies) { lists_each_once(result) }

  tallies.sorted_by(
    tally => (not contenders.has(tally.partner), tally.balance(), tally.partner[..])
  )
}

// ## Lemmas

spec fn are_distinct(partners: [Code]) -> Bool {
  every later in 0..partners.size {
    every earlier in 0..later { partners[earlier] != partners[later] }
  }
}

proof fn sum_of_all(partners: [Code], totals: Map<Code, WeightedMinutes>) {
  require are_distinct(partners), every partner, _ in totals { partners.has(partner) }
  claim partners.sum(partner => totals.get(partner) else 0) == totals.values().sum()

  sum_of_listed(partners, totals)
}

// Looking up some partners, once each, gives all that the map has for them.
proof fn sum_of_listed(partners: [Code], totals: Map<Code, WeightedMinutes>) {
  require are_distinct(partners)
  claim partners.sum(partner => totals.get(partner) else 0)
    == totals.entry_list().sum(entry => if partners.has(entry.key) { entry.value } else { 0 })

  last = partners.last() else return
  rest = partners[..partners.size - 1]
  sum_of_listed(rest, totals)

  prove every entry in totals.entry_list() {
    partners.has(entry.key) == (rest.has(entry.key) or entry.key == last)
  }
}

// The partner's balance in hundredths, or 0 if it has no tally.
pub spec fn balance_in(tallies: [Tally], partner: Str) -> Int {
  if tallies.first_where(each => each.partner == partner) is some(tally) { -owed(tally) } else { 0 }
}

// Looking up every partner in a shorter list finds each of its balances once.
pub proof fn sum_of_found(all: [Tally], part: [Tally]) {
  require lists_each_once(all), lists_each_once(part)
  require every tally in part { all.any(each => each.partner == tally.partner) }
  claim all.sum(each => balance_in(part, each.partner)) == part.sum(tally => -owed(tally))

  last = part.last() else return
  rest = part[..part.size - 1]
  sum_of_found(all, rest)
  sum_of_one(all, last)
  prove every each in all {
    balance_in(part, each.partner)
      == balance_in(rest, each.partner) + if each.partner == last.partner { -owed(last) } else { 0 }
  }
}

proof fn sum_of_one(all: [Tally], one: Tally) {
  require lists_each_once(all)
  claim all.sum(each => if each.partner == one.partner { -owed(one) } else { 0 })
    == if all.any(each => each.partner == one.partner) { -owed(one) } else { 0 }

  if not all.is_empty() { sum_of_one(all[..all.size - 1], one) }
}
