// Works out each partner's figures and place in the standings, and the balances that a close
// records.
import json { Json }
import ./balances { Tally, is_its_part, part_of, takes_part }
import ./names { Code }
import ./time_pools { PoolRows, Pools }
import ./weights { WeightedMinutes }

// ## The standings

pub data Figures {
  entitled: WeightedMinutes,
  used: WeightedMinutes,
  unassigned: WeightedMinutes,
  balance: WeightedMinutes,
}

fn Figures.of(tally: Tally) -> Figures {
  Tally { entitled, used, unassigned, .. } = tally
  Figures { entitled, used, unassigned, balance: tally.balance() }
}

// `running` adds up this semester and all earlier ones. A partner that has no share of this
// semester has only that. Just the partners that the order is for have a `priority`.
pub data Standing { priority: Int?, partner: Code, running: Figures, this_semester: Figures? }
pub Standing is Json

// Whether the figures are the partner's part of each kind of time.
spec fn are_right(figures: Figures, partner: Str, pools: Pools) -> Bool {
  is_its_part(figures.entitled, partner, pools.usable)
    and is_its_part(figures.used, partner, pools.charged)
    and is_its_part(figures.unassigned, partner, pools.unassigned)
    and figures.balance == figures.used + figures.unassigned - figures.entitled
}

// Whether the figures are just what dividing the pools gives, so that nothing else can move them.
spec fn come_from(figures: Figures, partner: Code, pools: Pools) -> Bool {
  figures.entitled == part_of(partner, pools.usable)
    and figures.used == part_of(partner, pools.charged)
    and figures.unassigned == part_of(partner, pools.unassigned)
}

spec fn adds_up(pools: Pools) -> Bool {
  pools.usable.sum(pool => pool.amount)
    == pools.charged.sum(pool => pool.amount) + pools.unassigned.sum(pool => pool.amount)
}

spec fn balance_this_semester(standing: Standing) -> Int {
  if standing.this_semester is some(figures) { figures.balance.units } else { 0 }
}

spec fn goes_before(a: Standing, b: Standing) -> Bool {
  a.running.balance < b.running.balance
    or (a.running.balance == b.running.balance and a.partner < b.partner)
}

// The rows are for `semester` and all earlier ones, and the order is for the contenders.
pub fn standings_of(rows: PoolRows, semester: Str, contenders: Set<Code>) -> List<Standing> {
  // It lists just the contenders and the partners that have had a share, and each of them once.
  claim every partner: Code {
    result.any(standing => standing.partner == partner)
      == (takes_part(partner, rows.pools()) or contenders.has(partner))
  }

  claim every later in 0..result.size {
    every earlier in 0..later { result[earlier].partner != result[later].partner }
  }

  // Just the contenders have a priority. They come first, so theirs run from 1 with no gap.
  claim every at, standing in result {
    if contenders.has(standing.partner) {
      standing.priority == at + 1
    } else {
      standing.priority is none
    }
  }

  // Among them, and then among the others, the one that's owed more goes first, with ties by id.
  claim every later in 0..result.size {
    every earlier in 0..later {
      (a, b) = (result[earlier], result[later])
      if contenders.has(a.partner) == contenders.has(b.partner) {
        goes_before(a, b)
      } else {
        contenders.has(a.partner)
      }
    }
  }

  claim every standing in result { are_right(standing.running, standing.partner, rows.pools()) }
  claim every standing in result {
    its_pools = rows.pools(only: semester)
    if standing.this_semester is some(figures) {
      takes_part(standing.partner, its_pools) and are_right(figures, standing.partner, its_pools)
    } else {
      not takes_part(standing.partner, its_pools)
    }
  }

  claim every standing in result { come_from(standing.running, standing.partner, rows.pools()) }
  claim every standing in result {
    if standing.this_semester is some(figures) {
      come_from(figures, standing.partner, rows.pools(only: semester))
    }
  }

  // No time is lost or made up.
  claim result.sum(standing => standing.running.entitled) == rows.usable.sum(row => row.amount)
  claim result.sum(standing => standing.running.used) == rows.charged.sum(row => row.amount)
  claim result.sum(standing => standing.running.unassigned)
    == rows.unassigned.sum(row => row.amount)

  // If all usable time is charged or unassigned, then what one partner is owed, others have had.
  claim if adds_up(rows.pools()) { result.sum(standing => standing.running.balance) == 0 }
  claim if adds_up(rows.pools(only: semester)) {
    result.sum(standing => balance_this_semester(standing)) == 0
  }

  // Nobody who gets a priority is owed more than the first.
  claim every standing in result {
    if contenders.has(standing.partner) {
      result[0].priority == 1 and result[0].running.balance <= standing.running.balance
    }
  }

  running = balances.tallies_of(rows.pools(), also: contenders)
  latest = balances.tallies_of(rows.pools(only: semester))
  ranked = balances.by_priority(running, contenders)
  prove every tally in latest { ranked.any(each => each.partner == tally.partner) }
  proof balances.sum_of_found(ranked, latest)

  prove every partner: Code {
    ranked.any(each => each.partner == partner)
      == (takes_part(partner, rows.pools()) or contenders.has(partner))
  }

  standings = list_standings(ranked, latest, contenders)
  prove every partner: Code {
    standings.any(each => each.partner == partner) == ranked.any(each => each.partner == partner)
  }

  prove standings.sum(each => each.running.balance)
    == standings.sum(each => each.running.used)
      + standings.sum(each => each.running.unassigned)
      - standings.sum(each => each.running.entitled)
  standings
}

// A later semester only decides who the contenders are, and that changes nobody's figures.
pub proof fn figures_ignore_contenders(
  rows: PoolRows,
  semester: Str,
  these: Set<Code>,
  those: Set<Code>,
) {
  claim every a in standings_of(rows, semester, these) {
    every b in standings_of(rows, semester, those) {
      if a.partner == b.partner {
        a.running == b.running and a.this_semester == b.this_semester
      }
    }
  }
}

spec fn shows(figures: Figures, tally: Tally) -> Bool {
  figures.entitled == tally.entitled
    and figures.used == tally.used
    and figures.unassigned == tally.unassigned
    and figures.balance == tally.used + tally.unassigned - tally.entitled
}

fn list_standings(ranked: [Tally], latest: [Tally], contenders: Set<Code>) -> List<Standing> {
  claim result.size == ranked.size
  claim every at in 0..ranked.size { result[at].partner == ranked[at].partner }
  claim every at in 0..ranked.size { shows(result[at].running, ranked[at]) }
  claim every at in 0..ranked.size {
    if contenders.has(ranked[at].partner) {
      result[at].priority == at + 1
    } else {
      result[at].priority is none
    }
  }

  claim every standing in result {
    if standing.this_semester is some(figures) {
      any tally in latest { tally.partner == standing.partner and shows(figures, tally) }
    } else {
      every tally in latest { tally.partner != standing.partner }
    }
  }

  claim result.sum(each => each.running.entitled) == ranked.sum(each => each.entitled)
  claim result.sum(each => each.running.used) == ranked.sum(each => each.used)
  claim result.sum(each => each.running.unassigned) == ranked.sum(each => each.unassigned)
  claim result.sum(each => balance_this_semester(each))
    == ranked.sum(each => balances.balance_in(latest, each.partner))

  var partners = List<Standing>()
  for at, tally in ranked {
    invariant partners.sum(each => each.running.entitled) == ranked[..at].sum(each => each.entitled)
    invariant partners.sum(each => each.running.used) == ranked[..at].sum(each => each.used)
    invariant partners.sum(each => each.running.unassigned)
      == ranked[..at].sum(each => each.unassigned)
    invariant partners.sum(each => balance_this_semester(each))
      == ranked[..at].sum(each => balances.balance_in(latest, each.partner))

    in_latest = latest.first_where(each => each.partner == tally.partner)
    partners.push(Standing {
      priority: if contenders.has(tally.partner) { at + 1 } else { none },
      partner: tally.partner,
      running: Figures.of(tally),
      this_semester: in_latest.map(each => Figures.of(each)),
    })
  }

  partners
}

// ## The record of a close

pub data Balance { partner: Code, balance: WeightedMinutes }
pub Balance is Json

pub fn balances_of(rows: PoolRows) -> List<Balance> {
  claim every partner: Code {
    result.any(each => each.partner == partner) == takes_part(partner, rows.pools())
  }

  claim every later in 0..result.size {
    every earlier in 0..later { result[earlier].partner < result[later].partner }
  }

  claim every each in result {
    each.balance
      == part_of(each.partner, rows.pools().charged)
        + part_of(each.partner, rows.pools().unassigned)
        - part_of(each.partner, rows.pools().usable)
  }

  balances.tallies_of(rows.pools())
    .map(tally => Balance { partner: tally.partner, balance: tally.balance() })
    .sorted_by(each => each.partner[..])
}

// A close records the running balances that the standings show, whoever the order is for.
pub proof fn record_agrees_with_standings(rows: PoolRows, semester: Str, contenders: Set<Code>) {
  claim every recorded in balances_of(rows) {
    any shown in standings_of(rows, semester, contenders) {
      shown.partner == recorded.partner and shown.running.balance == recorded.balance
    }
  }
}
