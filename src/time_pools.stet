// The time that's to be divided among the partners. The proofs about the standings start from this.
import json
import sql { Row }
import ./names { Code }
import ./shares { Shares }
import ./weights { WeightedMinutes }

// An amount of time, and the partners that it's divided among.
pub data Pool { amount: WeightedMinutes, shares: Shares }

// `charged` has a pool for each program, and the others have one for each semester.
pub data Pools { usable: List<Pool>, charged: List<Pool>, unassigned: List<Pool> }

// The same as they're read from the database, where each says which semester it's from.
pub data PoolRow { semester: Code, amount: WeightedMinutes, shares: json.AsText<Shares> }
pub PoolRow is Row

pub data PoolRows { usable: List<PoolRow>, charged: List<PoolRow>, unassigned: List<PoolRow> }

// Returns every semester's pools, or only one's.
pub fn PoolRows.pools(self, only: Str? = none) -> Pools {
  claim result.usable == pools_of(@usable, only)
  claim result.charged == pools_of(@charged, only)
  claim result.unassigned == pools_of(@unassigned, only)

  Pools {
    usable: pools_of(@usable, only),
    charged: pools_of(@charged, only),
    unassigned: pools_of(@unassigned, only),
  }
}

fn pools_of(rows: [PoolRow], only: Str?) -> List<Pool> {
  claim result
    == rows
      .filter(row => if only is some(semester) { row.semester == semester } else { true })
      .map(row => Pool { amount: row.amount, shares: row.shares.value })

  rows
    .filter(row => only is none or only == row.semester[..])
    .map(row => Pool { amount: row.amount, shares: row.shares.value })
}
