// Each institute's fair share of the talks, and what it costs to go beyond it.
import ./season { Positive, Season }

pub type Talks = Decimal(2)

pub data Share { membership: Int, fair: Talks }

// Divides some talks among the season's institutes, in proportion to their membership.
pub fn divide(season: Season, talk_count: Int) -> List<Share> {
  claim result.size == season.institutes.size

  memberships = season.institutes.map(institute => {
    if institute.membership is some(count) { Int(count) } else { season.listed_members(institute) }
  })

  total = memberships.sum()
  memberships.map(membership => Share {
    membership,
    fair: fair_share(talk_count, membership, total),
  })
}

fn fair_share(talk_count: Int, membership: Int, total: Int) -> Talks {
  if total == 0 { return 0 }
  Talks.units(talk_count * 100).mul_div(membership, total, :half_even)
    else panic("a share is no more than the whole")
}

// The cost of an institute's `nth` talk, counting from 1. It's a step for each talk by which that
// takes it over its share, and a credit while it's under. So a first talk costs at most one step,
// and even the smallest institute isn't priced out.
pub fn Share.cost(self, nth: Int, step: Positive) -> Int {
  claim if @fair >= 0 and nth == 1 { result <= step }

  step * nth - step * @fair.units / 100
}

pub proof fn each_further_talk_costs_more(share: Share, earlier: Int, later: Int, step: Positive) {
  require earlier < later

  claim share.cost(earlier, step) < share.cost(later, step)
}
