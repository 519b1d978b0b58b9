// The director's view of a semester: where its time went, and who has priority in the next one.
import error
import json { Json }
import sql { Row }
import server/db { Tx }
import server/http
import server/verbs { Verbs }
import ./access { Bearer, Director }
import ./balances { Tally, Pool, Pools, is_its_part, part_of, takes_part }
import ./ledger { Category, Total }
import ./names { Code }
import ./semesters { Semester }
import ./shares { Shares }
import ./weights { WeightedMinutes }

// For each route that divides all programs' charges among their partners. With 9,000 programs
// of 100 partners each, that takes most of the usual 250 ms.
pub const cpu_to_divide = 3s

pub fn add_routes(edit router: http.Router<Bearer>) {
  router.with(http.Options { cpu: cpu_to_divide }, group => {
    group.query("GET /semesters/:id/standings", show_standings)
  })
}

data Figures is Json {
  entitled: WeightedMinutes,
  used: WeightedMinutes,
  unassigned: WeightedMinutes,
  balance: WeightedMinutes,
}

fn Figures.of(tally: Tally) -> Figures {
  Tally { entitled, used, unassigned, .. } = tally
  Figures { entitled, used, unassigned, balance: tally.balance() }
}

// `running` adds up this semester and all earlier ones. A partner that has no share of this
// semester has only that. Just the partners that the order is for have a `priority`.
data Standing is Json { priority: Int?, partner: Code, running: Figures, this_semester: Figures? }

// The order is for the partners of `priority_for`, or for this semester's if none comes after it.
data Standings is Json {
  semester: Code,
  closed: Bool,
  priority_for: Code?,
  totals: List<Total>,
  partners: List<Standing>,
}

fn show_standings(director: Director, edit tx: Tx, id: Code) -> Standings {
  semester = error.found(semesters.find(director.user, edit tx, id))
  nights = counted_nights(director, semester, Clock.now())
  rows = pool_rows(director, edit tx, semester, nights)
  next = semesters.next_after(director.user, edit tx, semester)
  shares = semesters.shares_of(director.user, edit tx, next else id)
  Standings {
    semester: id,
    closed: semester.closed,
    priority_for: next,
    totals: totals_of(director, edit tx, id, nights),
    partners: standings_of(rows, id, Set.of(shares.map(share => share.partner))),
  }
}

pub data Balance { partner: Code, balance: WeightedMinutes }
pub Balance is Json

// The running balance of each partner that has had a share, in order of id, once the semester is
// over.
pub fn final_balances(director: Director, edit tx: Tx, semester: Semester) -> List<Balance> {
  balances_of(pool_rows(director, edit tx, semester, nights_through(director, semester)))
}

fn balances_of(rows: PoolRows) -> List<Balance> {
  claim every partner: Code {
    result.any(each => each.partner == partner) == takes_part(partner, rows.pools())
  }

  claim every later in 0..result.size {
    every earlier in 0..later { result[earlier].partner < result[later].partner }
  }

  claim every each in result {
    each.balance
      == part_of(each.partner, rows.pools().charged)
        + part_of(each.partner, rows.pools().unassigned)
        - part_of(each.partner, rows.pools().usable)
  }

  balances.tallies_of(rows.pools())
    .map(tally => Balance { partner: tally.partner, balance: tally.balance() })
    .sorted_by(each => each.partner[..])
}

// Whether the figures are the partner's part of each kind of time.
spec fn are_right(figures: Figures, partner: Str, pools: Pools) -> Bool {
  is_its_part(figures.entitled, partner, pools.usable)
    and is_its_part(figures.used, partner, pools.charged)
    and is_its_part(figures.unassigned, partner, pools.unassigned)
    and figures.balance == figures.used + figures.unassigned - figures.entitled
}

// Whether the figures are just what dividing the pools gives, so that nothing else can move them.
spec fn come_from(figures: Figures, partner: Code, pools: Pools) -> Bool {
  figures.entitled == part_of(partner, pools.usable)
    and figures.used == part_of(partner, pools.charged)
    and figures.unassigned == part_of(partner, pools.unassigned)
}

spec fn adds_up(pools: Pools) -> Bool {
  pools.usable.sum(pool => pool.amount)
    == pools.charged.sum(pool => pool.amount) + pools.unassigned.sum(pool => pool.amount)
}

spec fn balance_this_semester(standing: Standing) -> Int {
  if standing.this_semester is some(figures) { figures.balance.units } else { 0 }
}

spec fn goes_before(a: Standing, b: Standing) -> Bool {
  a.running.balance < b.running.balance
    or (a.running.balance == b.running.balance and a.partner < b.partner)
}

// The rows are for `semester` and all earlier ones, and the order is for the contenders.
fn standings_of(rows: PoolRows, semester: Str, contenders: Set<Code>) -> List<Standing> {
  // It lists just the contenders and the partners that have had a share, and each of them once.
  claim every partner: Code {
    result.any(standing => standing.partner == partner)
      == (takes_part(partner, rows.pools()) or contenders.has(partner))
  }

  claim every later in 0..result.size {
    every earlier in 0..later { result[earlier].partner != result[later].partner }
  }

  // Just the contenders have a priority. They come first, so theirs run from 1 with no gap.
  claim every at, standing in result {
    if contenders.has(standing.partner) {
      standing.priority == at + 1
    } else {
      standing.priority is none
    }
  }

  // Among them, and then among the others, the one that's owed more goes first, with ties by id.
  claim every later in 0..result.size {
    every earlier in 0..later {
      (a, b) = (result[earlier], result[later])
      if contenders.has(a.partner) == contenders.has(b.partner) {
        goes_before(a, b)
      } else {
        contenders.has(a.partner)
      }
    }
  }

  claim every standing in result { are_right(standing.running, standing.partner, rows.pools()) }
  claim every standing in result {
    its_pools = rows.pools(only: semester)
    if standing.this_semester is some(figures) {
      takes_part(standing.partner, its_pools) and are_right(figures, standing.partner, its_pools)
    } else {
      not takes_part(standing.partner, its_pools)
    }
  }

  claim every standing in result { come_from(standing.running, standing.partner, rows.pools()) }
  claim every standing in result {
    if standing.this_semester is some(figures) {
      come_from(figures, standing.partner, rows.pools(only: semester))
    }
  }

  // No time is lost or made up.
  claim result.sum(standing => standing.running.entitled) == rows.usable.sum(row => row.amount)
  claim result.sum(standing => standing.running.used) == rows.charged.sum(row => row.amount)
  claim result.sum(standing => standing.running.unassigned)
    == rows.unassigned.sum(row => row.amount)

  // If all usable time is charged or unassigned, then what one partner is owed, others have had.
  claim if adds_up(rows.pools()) { result.sum(standing => standing.running.balance) == 0 }
  claim if adds_up(rows.pools(only: semester)) {
    result.sum(standing => balance_this_semester(standing)) == 0
  }

  // Nobody who gets a priority is owed more than the first.
  claim every standing in result {
    if contenders.has(standing.partner) {
      result[0].priority == 1 and result[0].running.balance <= standing.running.balance
    }
  }

  running = balances.tallies_of(rows.pools(), also: contenders)
  latest = balances.tallies_of(rows.pools(only: semester))
  ranked = balances.by_priority(running, contenders)
  prove every tally in latest { ranked.any(each => each.partner == tally.partner) }
  proof balances.sum_of_found(ranked, latest)

  prove every partner: Code {
    ranked.any(each => each.partner == partner)
      == (takes_part(partner, rows.pools()) or contenders.has(partner))
  }

  standings = list_standings(ranked, latest, contenders)
  prove every partner: Code {
    standings.any(each => each.partner == partner) == ranked.any(each => each.partner == partner)
  }

  prove standings.sum(each => each.running.balance)
    == standings.sum(each => each.running.used)
      + standings.sum(each => each.running.unassigned)
      - standings.sum(each => each.running.entitled)
  standings
}

// A later semester only decides who the contenders are, and that changes nobody's figures.
pub proof fn figures_ignore_contenders(
  rows: PoolRows,
  semester: Str,
  these: Set<Code>,
  those: Set<Code>,
) {
  claim every a in standings_of(rows, semester, these) {
    every b in standings_of(rows, semester, those) {
      if a.partner == b.partner {
        a.running == b.running and a.this_semester == b.this_semester
      }
    }
  }
}

// A close records the running balances that the standings show, whoever the order is for.
pub proof fn record_agrees_with_standings(rows: PoolRows, semester: Str, contenders: Set<Code>) {
  claim every recorded in balances_of(rows) {
    any shown in standings_of(rows, semester, contenders) {
      shown.partner == recorded.partner and shown.running.balance == recorded.balance
    }
  }
}

spec fn shows(figures: Figures, tally: Tally) -> Bool {
  figures.entitled == tally.entitled
    and figures.used == tally.used
    and figures.unassigned == tally.unassigned
    and figures.balance == tally.used + tally.unassigned - tally.entitled
}

fn list_standings(ranked: [Tally], latest: [Tally], contenders: Set<Code>) -> List<Standing> {
  claim result.size == ranked.size
  claim every at in 0..ranked.size { result[at].partner == ranked[at].partner }
  claim every at in 0..ranked.size { shows(result[at].running, ranked[at]) }
  claim every at in 0..ranked.size {
    if contenders.has(ranked[at].partner) {
      result[at].priority == at + 1
    } else {
      result[at].priority is none
    }
  }

  claim every standing in result {
    if standing.this_semester is some(figures) {
      any tally in latest { tally.partner == standing.partner and shows(figures, tally) }
    } else {
      every tally in latest { tally.partner != standing.partner }
    }
  }

  claim result.sum(each => each.running.entitled) == ranked.sum(each => each.entitled)
  claim result.sum(each => each.running.used) == ranked.sum(each => each.used)
  claim result.sum(each => each.running.unassigned) == ranked.sum(each => each.unassigned)
  claim result.sum(each => balance_this_semester(each))
    == ranked.sum(each => balances.balance_in(latest, each.partner))

  var partners = List<Standing>()
  for at, tally in ranked {
    invariant partners.sum(each => each.running.entitled) == ranked[..at].sum(each => each.entitled)
    invariant partners.sum(each => each.running.used) == ranked[..at].sum(each => each.used)
    invariant partners.sum(each => each.running.unassigned)
      == ranked[..at].sum(each => each.unassigned)
    invariant partners.sum(each => balance_this_semester(each))
      == ranked[..at].sum(each => balances.balance_in(latest, each.partner))

    in_latest = latest.first_where(each => each.partner == tally.partner)
    partners.push(Standing {
      priority: if contenders.has(tally.partner) { at + 1 } else { none },
      partner: tally.partner,
      running: Figures.of(tally),
      this_semester: in_latest.map(each => Figures.of(each)),
    })
  }

  partners
}

type CountedNights = sql.Rows<access.Nights>

fn nights_through(director: Director, semester: Semester) -> CountedNights {
  access.nights(director.user).where("date <= {semester.last_night()}")
}

// Only nights that have ended count, or the rest of the almanac would look like idle time. A closed
// semester's all have, even if this copy's clock is behind the one that closed it.
fn counted_nights(director: Director, through: Semester, now: Moment) -> CountedNights {
  nights = nights_through(director, through)
  if through.closed { nights } else { nights.where("dawn <= {now}") }
}

data PoolRow is Row { semester: Code, amount: WeightedMinutes, shares: json.AsText<Shares> }
data PoolRows { usable: List<PoolRow>, charged: List<PoolRow>, unassigned: List<PoolRow> }

fn PoolRows.pools(self, only: Str? = none) -> Pools {
  claim result.usable == pools_of(@usable, only)
  claim result.charged == pools_of(@charged, only)
  claim result.unassigned == pools_of(@unassigned, only)

  Pools {
    usable: pools_of(@usable, only),
    charged: pools_of(@charged, only),
    unassigned: pools_of(@unassigned, only),
  }
}

fn pools_of(rows: [PoolRow], only: Str?) -> List<Pool> {
  claim result
    == rows
      .filter(row => if only is some(semester) { row.semester == semester } else { true })
      .map(row => Pool { amount: row.amount, shares: row.shares.value })

  rows
    .filter(row => only is none or only == row.semester[..])
    .map(row => Pool { amount: row.amount, shares: row.shares.value })
}

// All usable time is either charged or unassigned, which is why the balances add up to zero.
const usable_categories = Category.all.filter(category => category.is_usable)
const unassigned_categories = usable_categories.filter(category => not category.is_charged)

expect unassigned_categories == [:overhead, :idle]

data SemesterTime is Row {
  semester: Code,
  usable: WeightedMinutes,
  unassigned: WeightedMinutes,
  shares: json.AsText<Shares>,
}

fn SemesterTime.row_for(self, amount: WeightedMinutes) -> PoolRow {
  PoolRow { semester: @semester, amount, shares: @shares }
}

fn pool_rows(
  director: Director,
  edit tx: Tx,
  through: Semester,
  nights: CountedNights,
) -> PoolRows {
  times = semester_times(director, edit tx, through, nights)
  PoolRows {
    usable: times.map(time => time.row_for(time.usable)),
    charged: charged_time(director, edit tx, nights),
    unassigned: times.map(time => time.row_for(time.unassigned)),
  }
}

// Shares are in order of their partners, which decides who gets the odd hundredths.
fn semester_times(
  director: Director,
  edit tx: Tx,
  through: Semester,
  nights: CountedNights,
) -> List<SemesterTime> {
  tx.all<SemesterTime>("""
    select id as semester, sums.usable, sums.unassigned,
      to_json(array(select json_build_object('partner', partner, 'percent', percent)
        from {access.semester_shares(director.user)} where semester_share.semester = semester.id
        order by partner)) as shares
    from {access.semesters(director.user)}, lateral (
      select coalesce(sum(weighted), 0) as usable,
        coalesce(sum(weighted) filter (where category = any({unassigned_categories})), 0)
          as unassigned
      from {nights} join {access.night_totals(director.staff())} on night_total.night = night.date
      where night.semester = semester.id and category = any({usable_categories})) sums
    where first_night <= {through.first_night()}
    """)
}

// A row for each program. Its total is divided, and not each charge, so rounding doesn't build up.
// A charge's program has another collation, in which the shares' index can't be searched.
fn charged_time(director: Director, edit tx: Tx, nights: CountedNights) -> List<PoolRow> {
  tx.all<PoolRow>("""
    select charge.semester, sum(amount) as amount,
      to_json(array(select json_build_object('partner', partner, 'percent', percent)
        from {access.visible_program_shares(director.user)}
        where program_share.program = charge.program collate "default"
        order by partner)) as shares
    from {nights} join {access.visible_charges(director.user)} on charge.night = night.date
    group by charge.semester, charge.program
    """)
}

fn totals_of(director: Director, edit tx: Tx, semester: Str, nights: CountedNights) -> List<Total> {
  totals = tx.all<Total>("""
    select category, sum(minutes) as minutes, sum(weighted) as weighted
    from {nights} join {access.night_totals(director.staff())} on night_total.night = night.date
    where night.semester = {semester} group by category
    """)
  totals.sorted_by(total => Int(total.category))
}
