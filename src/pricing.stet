// Prices for talks and members, which are the evidence that a plan can't be bettered. The checks on
// invitations and on the total both build on them.
//
// If prices fit a plan, no plan that fills as many talks has prices that add up to more. So if no
// pairing is worth more than its price, and each of the plan's is worth just that, it's the best.
import ./guarantees { filled_count, is_allowed }
import ./season { Season }

pub data Prices {
  talks: List<Int>,
  members: List<Int>,
  empty_talk: Int,  // The price of each empty talk.
}

// No talk is cheaper than an empty one, and only a member who has a talk has a price.
pub spec fn prices_fit(prices: Prices, speakers: [Size?]) -> Bool {
  talks_are_priced(speakers, prices) and members_are_priced(speakers, prices)
}

spec fn talks_are_priced(speakers: [Size?], prices: Prices) -> Bool {
  prices.talks.size == speakers.size and every talk, price in prices.talks {
    price >= prices.empty_talk and if speakers[talk] is none { price == prices.empty_talk }
  }
}

spec fn members_are_priced(speakers: [Size?], prices: Prices) -> Bool {
  every member, price in prices.members {
    price >= 0 and if price > 0 { speakers.has(member) }
  }
}

pub fn Prices.fit(self, speakers: [Size?]) -> Bool {
  claim result == prices_fit(self, speakers)

  @talks.size == speakers.size
    and (every talk, price in @talks {
      if speakers[talk] is none { price == @empty_talk } else { price >= @empty_talk }
    })
    and every member, price in @members { price == 0 or (price > 0 and speakers.has(member)) }
}

// The price of a talk with this speaker, or with none.
pub spec fn price_of(prices: Prices, speaker: Size?, talk: Int) -> Int {
  price_at(prices.talks, talk)
    + price_at(prices.members, position(speaker))
    - if speaker is none { prices.empty_talk } else { 0 }
}

pub spec fn price_at(prices: [Int], at: Int) -> Int {
  if 0 <= at < prices.size { prices[at] } else { 0 }
}

spec fn position(speaker: Size?) -> Int {
  if speaker is some(member) { member } else { -1 }
}

pub spec fn all_prices(prices: Prices, plan: [Size?]) -> Int {
  range_list(0, plan.size).sum(talk => price_of(prices, plan[talk], talk))
}

pub proof fn no_plan_is_dearer(season: Season, speakers: [Size?], prices: Prices, other: [Size?]) {
  require is_allowed(season, speakers), is_allowed(season, other)
  require filled_count(other) == filled_count(speakers), prices_fit(prices, speakers)

  claim all_prices(prices, other) <= all_prices(prices, speakers)

  add_up_prices(prices, speakers)
  add_up_prices(prices, other)
  members_are_limited(season, speakers, prices, other)
}

// A plan's prices can be added up talk by talk, or by whose prices they are.
proof fn add_up_prices(prices: Prices, plan: [Size?]) {
  claim all_prices(prices, plan)
    == range_list(0, plan.size).sum(talk => price_at(prices.talks, talk))
      + member_prices(prices, plan)
      - (plan.size - filled_count(plan)) * prices.empty_talk

  split_prices(prices, plan)
  sum_by_key(plan, speaker => position(speaker), prices.members)
}

proof fn split_prices(prices: Prices, plan: [Size?]) {
  claim all_prices(prices, plan)
    == range_list(0, plan.size).sum(talk => price_at(prices.talks, talk))
      + plan.sum(speaker => price_at(prices.members, position(speaker)))
      - (plan.size - filled_count(plan)) * prices.empty_talk

  if plan.size > 0 { split_prices(prices, plan[..plan.size - 1]) }
}

pub proof fn sum_by_key(plan: [Size?], key: fn(Size?) -> Int, prices: [Int]) {
  claim plan.sum(speaker => price_at(prices, key(speaker)))
    == range_list(0, prices.size).sum(at => plan.count(speaker => key(speaker) == at) * prices[at])

  last = plan.last() else return
  rest = plan[..plan.size - 1]
  sum_by_key(rest, key, prices)
  if 0 <= key(last) < prices.size {
    sum_differs_at(
      range_list(0, prices.size),
      key(last),
      at => plan.count(speaker => key(speaker) == at) * prices[at],
      at => rest.count(speaker => key(speaker) == at) * prices[at],
    )
  }
}

spec fn member_prices(prices: Prices, plan: [Size?]) -> Int {
  range_list(0, prices.members.size).sum(member => {
    plan.count(speaker => position(speaker) == member) * prices.members[member]
  })
}

// The speakers include everyone who has a price, and no plan can use a member twice.
proof fn members_are_limited(season: Season, speakers: [Size?], prices: Prices, other: [Size?]) {
  require is_allowed(season, other), members_are_priced(speakers, prices)

  claim member_prices(prices, other) <= member_prices(prices, speakers)

  // `other` counts each member at most once, and `speakers` counts each one who has a price.
  prove every member, price in prices.members {
    other.count(speaker => position(speaker) == member) * price
      <= speakers.count(speaker => position(speaker) == member) * price
  }
}
