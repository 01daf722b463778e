// Each institute's fair share of the talks, and what it costs to go beyond it.
import ./season { Institute, Positive, Season }

pub type Talks = Decimal(2)

pub data Share { membership: Int, fair: Talks }

pub spec fn membership_of(season: Season, institute: Institute) -> Int {
  if institute.membership is some(count) { return count }
  season.members.count(member => member.institute == institute.name)
}

// Each institute has its part of the talks, by membership, to the nearest hundredth of a talk.
pub spec fn are_fair(season: Season, talk_count: Int, shares: [Share]) -> Bool {
  everyone = season.institutes.sum(institute => membership_of(season, institute))
  shares.size == season.institutes.size and every index, share in shares {
    share.membership == membership_of(season, season.institutes[index])
      and is_nearest(share.fair.units, 100 * talk_count * share.membership, everyone)
  }
}

spec fn is_nearest(rounded: Int, numerator: Int, denominator: Int) -> Bool {
  if denominator == 0 { return rounded == 0 }
  -denominator <= 2 * (rounded * denominator - numerator) <= denominator
}

// The shares all go by head counts, or all by listed members.
pub spec fn are_measured_alike(season: Season, shares: [Share]) -> Bool {
  if shares.size != season.institutes.size { return false }
  by_head_count = every index, institute in season.institutes {
    institute.membership is some(count) and shares[index].membership == count
  }

  by_listed_members = every index, institute in season.institutes {
    institute.membership is none and shares[index].membership == season.listed_members(institute)
  }

  by_head_count or by_listed_members
}

// Divides some talks among the season's institutes, in proportion to their membership.
pub fn divide(season: Season, talk_count: Int) -> List<Share> {
  claim result.size == season.institutes.size
  claim are_fair(season, talk_count, result)

  memberships = season.institutes.map(institute => {
    if institute.membership is some(count) { Int(count) } else { season.listed_members(institute) }
  })

  total = memberships.sum()
  memberships.map(membership => Share {
    membership,
    fair: fair_share(talk_count, membership, total),
  })
}

fn fair_share(talk_count: Int, membership: Int, total: Int) -> Talks {
  claim if total >= 0 {
    is_nearest(result.units, 100 * talk_count * membership, total)
  }

  if total == 0 { return 0 }
  Talks.units(talk_count * 100).mul_div(membership, total, :half_even)
    else panic("a share is no more than the whole")
}

// The cost of an institute's `nth` talk, counting from 1. It's a step for each talk by which that
// takes it over its share, and a credit while it's under. So a first talk costs at most one step,
// and even the smallest institute isn't priced out.
pub fn Share.cost(self, nth: Int, step: Positive) -> Int {
  claim result == @exact_cost(nth, step)
  claim if @fair >= 0 and nth == 1 { result <= step }

  step * nth - step * @fair.units / 100
}

// The cost as README.md describes it. The claims about a plan's total are stated in this.
pub spec fn Share.exact_cost(self, nth: Int, step: Int) -> Int {
  nth * step - @fair.units * step / 100
}

pub proof fn each_further_talk_costs_more(share: Share, earlier: Int, later: Int, step: Positive) {
  require earlier < later

  claim share.exact_cost(earlier, step) < share.exact_cost(later, step)
}
