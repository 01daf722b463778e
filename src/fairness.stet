// A plan's total, and the check that no plan which fills and keeps as many has a higher one.
//
// The evidence is a price for each talk and member (see pricing.stet), and for each institute. No
// pairing may score more than its three prices.
import ./eligibility { Eligibility, is_eligible }
import ./guarantees { filled_count, is_allowed }
import ./invitations { is_kept, keeps_the_most, kept_count }
import ./pricing { Prices, price_at, prices_fit }
import ./scoring
import ./season { Season }
import ./shares { Share }

part proofs/fairness

// The speakers' scores, less what each institute's talks cost.
pub spec fn total(season: Season, shares: [Share], speakers: [Size?]) -> Int {
  all_points(season, speakers) - all_costs(season, shares, speakers)
}

spec fn all_points(season: Season, speakers: [Size?]) -> Int {
  range_list(0, speakers.size).sum(talk => points_of(season, speakers[talk], talk))
}

spec fn all_costs(season: Season, shares: [Share], speakers: [Size?]) -> Int {
  range_list(0, shares.size).sum(institute => {
    cost_of(season, shares[institute], season.talks_held(speakers, institute))
  })
}

// An empty talk has no points.
pub spec fn points_of(season: Season, speaker: Size?, talk: Int) -> Int {
  member = speaker else return 0
  if not (member < season.members.size and 0 <= talk < season.talks.size) { return 0 }
  scoring.points(season.members[member], season.talks[talk], season.policy, season.as_of)
}

// What an institute's first `count` talks cost together.
pub spec fn cost_of(season: Season, share: Share, count: Int) -> Int {
  if count <= 0 { return 0 }
  cost_of(season, share, count - 1) + share.exact_cost(count, season.policy.institute_step)
}

// No plan that fills as many talks and keeps as many invitations has a higher total.
pub spec fn is_best(season: Season, shares: [Share], speakers: [Size?]) -> Bool {
  every other: List<Size?> {
    if is_allowed(season, other)
        and filled_count(other) == filled_count(speakers)
        and kept_count(season, other) == kept_count(season, speakers) {
      total(season, shares, other) <= total(season, shares, speakers)
    }
  }
}

pub data TotalPrices {
  base: Prices,
  institutes: List<Int>,
  invitation: Int = 0,  // What a pairing scores on top of its points for keeping one.
}

// Whether the prices show that these speakers have the best total.
pub fn confirms_best_total(
  season: Season,
  shares: [Share],
  speakers: [Size?],
  prices: TotalPrices,
) -> Bool {
  claim if result and season.has_distinct_institutes() and is_allowed(season, speakers) {
    is_best(season, shares, speakers)
  }

  if prices.base.talks.size != season.talks.size
      or prices.base.members.size != season.members.size
      or prices.institutes.size != season.institutes.size
      or shares.size != season.institutes.size {
    return false
  }

  homes = season.institute_of_each_member()
  passes = prices.base.fit(speakers)
    and check_institutes(season, shares, speakers, prices)
    and check_pairings(season, homes, speakers, prices)

  prove if passes and season.has_distinct_institutes() and is_allowed(season, speakers) {
    is_best(season, shares, speakers)
  } by {
    prices_limit_all(season, shares, homes, speakers, prices)
  }

  passes
}

// An institute's price is between the costs of its last talk and its next.
fn check_institutes(
  season: Season,
  shares: [Share],
  speakers: [Size?],
  prices: TotalPrices,
) -> Bool {
  claim if result and season.has_distinct_institutes() {
    institutes_are_priced(season, shares, speakers, prices)
  }

  step = season.policy.institute_step
  for institute, held in season.talks_of_each_institute(speakers) {
    price = prices.institutes[institute]
    if price > shares[institute].cost(held + 1, step) { return false }
    if held > 0 and price < shares[institute].cost(held, step) { return false }
  }

  true
}

// No pairing scores more than its prices, and each one that's chosen scores just that.
fn check_pairings(season: Season, homes: [Size], speakers: [Size?], prices: TotalPrices) -> Bool {
  claim if result {
    pairings_are_priced(season, homes, speakers, prices, season.talks.size)
  }

  rule = Eligibility(season)
  for talk_index, talk in season.talks {
    for member_index, member in season.members {
      if not rule.is_eligible(season, member_index, talk_index) { continue }
      points = scoring.score(member, talk, season.policy, season.as_of).total()
        + if talk.invites(member) { prices.invitation } else { 0 }
      price = prices.base.talks[talk_index]
        + prices.base.members[member_index]
        + prices.institutes[homes[member_index]]
      if points > price or (speakers[talk_index] == member_index and points < price) {
        return false
      }
    }
  }

  true
}

// What a member adds to the total by filling an empty talk: their score, less the cost of a further
// talk for their institute.
pub proof fn a_further_talk_is_charged(
  season: Season,
  shares: [Share],
  homes: [Size],
  speakers: [Size?],
  talk: Size,
  member: Size,
) {
  require season.are_homes(homes), shares.size == season.institutes.size
  require talk < speakers.size, speakers[talk] is none, member < season.members.size

  spec home = homes[member]
  spec filled = speakers.with_item_at(talk, member)

  claim total(season, shares, filled) - total(season, shares, speakers)
    == points_of(season, member, talk)
      - shares[home].exact_cost(season.talks_held(speakers, home) + 1, season.policy.institute_step)

  sum_differs_at(
    range_list(0, speakers.size),
    talk,
    at => points_of(season, filled[at], at),
    at => points_of(season, speakers[at], at),
  )
  prove every institute in 0..shares.size {
    season.talks_held(filled, institute)
      == season.talks_held(speakers, institute) + Int(institute == home)
  }

  sum_differs_at(
    range_list(0, shares.size),
    home,
    at => cost_of(season, shares[at], season.talks_held(filled, at)),
    at => cost_of(season, shares[at], season.talks_held(speakers, at)),
  )
}

// I never go without a talk that I'm eligible for, while a colleague with a lower score gives it,
// unless they were invited to it.
pub proof fn a_stronger_colleague_is_not_passed_over(
  season: Season,
  shares: [Share],
  speakers: List<Size?>,
  talk: Size,
  me: Size,
) {
  require is_allowed(season, speakers), is_best(season, shares, speakers)
  require is_eligible(season, me, talk), not speakers.has(me)
  require season.is_from(speakers[talk], season.members[me].institute)
  require keeps_the_most(season, speakers), not is_kept(season, speakers[talk], talk)

  claim points_of(season, speakers[talk], talk) >= points_of(season, me, talk)

  swapped = speakers.with_item_at(talk, me)
  prove every institute in 0..shares.size {
    season.talks_held(swapped, institute) == season.talks_held(speakers, institute)
  }

  invitations.replacement_is_counted(season, speakers, talk, me)
  prove all_costs(season, shares, swapped) == all_costs(season, shares, speakers)
  sum_differs_at(
    range_list(0, speakers.size),
    talk,
    at => points_of(season, swapped[at], at),
    at => points_of(season, speakers[at], at),
  )
}
