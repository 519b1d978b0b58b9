// Partners' shares of a semester or of a joint program.
import json { Json }
import sql { Row }
import ./names { Code }

pub type Percent = Decimal(2) where 0 < it <= 100

pub data Share { partner: Code, percent: Percent }
pub Share is Json
pub Share is Row

const max_partners = 100

pub type Shares = List<Share>
  where is_whole(it), "must name up to 100 partners, once each, whose percents add up to 100"

fn is_whole(shares: [Share]) -> Bool {
  shares.size <= max_partners
    and Set.of(shares.map(share => share.partner)).size == shares.size
    and shares.sum(share => share.percent.units) == 100_00
}
