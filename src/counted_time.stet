// Adds up the stored totals and charges that count toward the standings.
import json
import sql { Row }
import server/db { Tx }
import ./access { Director }
import ./ledger { Category, Total }
import ./names { Code }
import ./semesters { Semester }
import ./shares { Shares }
import ./time_pools { PoolRow, PoolRows }
import ./weights { WeightedMinutes }

pub type CountedNights = sql.Rows<access.Nights>

pub fn nights_through(director: Director, semester: Semester) -> CountedNights {
  access.nights(director.user).where("date <= {semester.last_night()}")
}

// Only nights that have ended count, or the rest of the almanac would look like idle time. A closed
// semester's all have, even if this copy's clock is behind the one that closed it.
pub fn counted_nights(director: Director, through: Semester, now: Moment) -> CountedNights {
  nights = nights_through(director, through)
  if through.closed { nights } else { nights.where("dawn <= {now}") }
}

// All usable time is either charged or unassigned, which is why the balances add up to zero.
const usable_categories = Category.all.filter(category => category.is_usable)
const unassigned_categories = usable_categories.filter(category => not category.is_charged)

expect unassigned_categories == [:overhead, :idle]

data SemesterTime is Row {
  semester: Code,
  usable: WeightedMinutes,
  unassigned: WeightedMinutes,
  shares: json.AsText<Shares>,
}

fn SemesterTime.row_for(self, amount: WeightedMinutes) -> PoolRow {
  PoolRow { semester: @semester, amount, shares: @shares }
}

pub fn pool_rows(
  director: Director,
  edit tx: Tx,
  through: Semester,
  nights: CountedNights,
) -> PoolRows {
  times = semester_times(director, edit tx, through, nights)
  PoolRows {
    usable: times.map(time => time.row_for(time.usable)),
    charged: charged_time(director, edit tx, nights),
    unassigned: times.map(time => time.row_for(time.unassigned)),
  }
}

// Shares are in order of their partners, which decides who gets the odd hundredths.
fn semester_times(
  director: Director,
  edit tx: Tx,
  through: Semester,
  nights: CountedNights,
) -> List<SemesterTime> {
  tx.all<SemesterTime>("""
    select id as semester, sums.usable, sums.unassigned,
      to_json(array(select json_build_object('partner', partner, 'percent', percent)
        from {access.semester_shares(director.user)} where semester_share.semester = semester.id
        order by partner)) as shares
    from {access.semesters(director.user)}, lateral (
      select coalesce(sum(weighted), 0) as usable,
        coalesce(sum(weighted) filter (where category = any({unassigned_categories})), 0)
          as unassigned
      from {nights} join {access.night_totals(director.staff())} on night_total.night = night.date
      where night.semester = semester.id and category = any({usable_categories})) sums
    where first_night <= {through.first_night()}
    """)
}

// A row for each program. Its total is divided, and not each charge, so rounding doesn't build up.
// A charge's program has another collation, in which the shares' index can't be searched.
fn charged_time(director: Director, edit tx: Tx, nights: CountedNights) -> List<PoolRow> {
  tx.all<PoolRow>("""
    select charge.semester, sum(amount) as amount,
      to_json(array(select json_build_object('partner', partner, 'percent', percent)
        from {access.visible_program_shares(director.user)}
        where program_share.program = charge.program collate "default"
        order by partner)) as shares
    from {nights} join {access.visible_charges(director.user)} on charge.night = night.date
    group by charge.semester, charge.program
    """)
}

pub fn totals_of(
  director: Director,
  edit tx: Tx,
  semester: Str,
  nights: CountedNights,
) -> List<Total> {
  totals = tx.all<Total>("""
    select category, sum(minutes) as minutes, sum(weighted) as weighted
    from {nights} join {access.night_totals(director.staff())} on night_total.night = night.date
    where night.semester = {semester} group by category
    """)
  totals.sorted_by(total => Int(total.category))
}
