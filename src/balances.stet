// Each partner's surplus or deficit, and the order of priority that follows from those.
import ./names { Code }
import ./shares { Share, Shares }
import ./weights { WeightedMinutes }

// An amount of time, and the partners that it's divided among.
pub data Pool { amount: WeightedMinutes, shares: Shares }

// How far `got` is from the partner's exact percent of the pools, in millionths of a minute.
spec fn rounding_error(got: WeightedMinutes, partner: Str, pools: [Pool]) -> Int {
  got.units * 100_00 - pools.sum(pool => exact_part(pool.amount, partner, pool.shares))
}

spec fn exact_part(amount: WeightedMinutes, partner: Str, shares: [Share]) -> Int {
  shares.sum(share => if share.partner == partner { amount.units * share.percent.units } else { 0 })
}

spec fn shares_held(partner: Str, pools: [Pool]) -> Int {
  pools.sum(pool => pool.shares.count(share => share.partner == partner))
}

// Returns how much of all the pools falls to each partner.
fn divide_all(pools: [Pool]) -> Map<Code, WeightedMinutes> {
  claim result.values().sum() == pools.sum(pool => pool.amount)
  claim every pool in pools { pool.shares.all(share => result.has(share.partner)) }

  // A partner gets its exact percent, to within a hundredth for each share that it holds.
  claim every partner: Code {
    rounding_error(result.get(partner) else 0, partner, pools).abs()
      <= 100_00 * shares_held(partner, pools)
  }

  var totals = Map<Code, WeightedMinutes>()
  for done, pool in pools {
    // The proof needs a long search without these first two.
    invariant totals.values().sum() == pools[..done].sum(each => each.amount)
    invariant every each in pools[..done] { each.shares.all(share => totals.has(share.partner)) }
    invariant every partner: Code {
      rounding_error(totals.get(partner) else 0, partner, pools[..done]).abs()
        <= 100_00 * shares_held(partner, pools[..done])
    }

    add_parts(edit totals, pool)
  }

  totals
}

fn add_parts(edit totals: Map<Code, WeightedMinutes>, pool: Pool) {
  claim totals.values().sum() == (old totals).values().sum() + pool.amount
  claim every partner: Code {
    totals.has(partner)
      == ((old totals).has(partner) or pool.shares.any(share => share.partner == partner))
  }

  claim every partner: Code {
    added = (totals.get(partner) else 0).units - ((old totals).get(partner) else 0).units
    (added * 100_00 - exact_part(pool.amount, partner, pool.shares)).abs()
      <= 100_00 * pool.shares.count(share => share.partner == partner)
  }

  parts = weights.divide(pool.amount, pool.shares.map(share => share.percent.units))
  for at, share in pool.shares {
    invariant totals.values().sum() == (old totals).values().sum() + parts[..at].sum()
    invariant every partner: Code {
      totals.has(partner)
        == ((old totals).has(partner) or pool.shares[..at].any(each => each.partner == partner))
    }

    invariant every partner: Code {
      added = (totals.get(partner) else 0).units - ((old totals).get(partner) else 0).units
      (added * 100_00 - exact_part(pool.amount, partner, pool.shares[..at])).abs()
        <= 100_00 * pool.shares[..at].count(each => each.partner == partner)
    }

    totals.get_or_insert(share.partner, 0) += parts[at]
  }
}

// What a partner was entitled to, which is its share of the usable time, and what it used.
pub data Account { partner: Code, entitled: WeightedMinutes, used: WeightedMinutes }

// This is positive for a surplus, and negative if the partner is owed time.
pub fn Account.balance(self) -> WeightedMinutes { @used - @entitled }

// Each of `usable` is a semester's usable time, and each of `charged` is a program's charges.
pub fn accounts_of(usable: [Pool], charged: [Pool]) -> List<Account> {
  claim every account in result {
    account.entitled == (divide_all(usable).get(account.partner) else 0)
      and account.used == (divide_all(charged).get(account.partner) else 0)
  }

  // Nobody who has a share is left out.
  claim every partner, _ in divide_all(usable) { result.any(account => account.partner == partner) }

  (entitled, used) = (divide_all(usable), divide_all(charged))
  Set.of(entitled.keys() + used.keys()).keys().map(partner => Account {
    partner,
    entitled: entitled.get(partner) else 0,
    used: used.get(partner) else 0,
  })
}

// Partners that are owed the same go in order of their ids.
pub fn by_priority(accounts: [Account]) -> List<Account> {
  claim is_permutation(result, accounts)
  claim every later in 0..result.size {
    every earlier in 0..later {
      result[earlier].entitled - result[earlier].used >= result[later].entitled - result[later].used
    }
  }

  accounts.sorted_by(account => (account.balance(), account.partner[..]))
}
