// Why prices that pass the check show that a plan is the best. This is the weak duality of linear
// programming.
part of fairness

spec fn talks_are_priced(speakers: [Size?], prices: Prices) -> Bool {
  prices.talks.size == speakers.size and every talk, price in prices.talks {
    price >= prices.empty_talk and if speakers[talk] is none { price == prices.empty_talk }
  }
}

spec fn members_are_priced(speakers: [Size?], prices: Prices) -> Bool {
  every member, price in prices.members {
    price >= 0 and if price > 0 { speakers.has(member) }
  }
}

spec fn institutes_are_priced(
  season: Season,
  shares: [Share],
  speakers: [Size?],
  prices: Prices,
) -> Bool {
  every institute in 0..season.institutes.size {
    institute_is_priced(season, shares, speakers, prices, institute)
  }
}

spec fn institute_is_priced(
  season: Season,
  shares: [Share],
  speakers: [Size?],
  prices: Prices,
  institute: Int,
) -> Bool {
  0 <= institute < min(shares.size, prices.institutes.size)
    and is_marginal(
      season,
      shares[institute],
      season.talks_held(speakers, institute),
      prices.institutes[institute],
    )
}

spec fn is_marginal(season: Season, share: Share, held: Int, price: Int) -> Bool {
  step = season.policy.institute_step
  price <= share.exact_cost(held + 1, step) and (held == 0 or share.exact_cost(held, step) <= price)
}

spec fn pairings_are_priced(
  season: Season,
  homes: [Size],
  speakers: [Size?],
  prices: Prices,
  talk_count: Int,
) -> Bool {
  every talk in 0..talk_count {
    every member in 0..season.members.size {
      pairing_is_priced(season, homes, speakers, prices, member, talk)
    }
  }
}

spec fn pairing_is_priced(
  season: Season,
  homes: [Size],
  speakers: [Size?],
  prices: Prices,
  member: Size,
  talk: Int,
) -> Bool {
  if is_eligible(season, member, talk) {
    worth_of(season, prices, member, talk) <= price_of(homes, prices, member, talk)
      and if 0 <= talk < speakers.size and speakers[talk] == member {
        worth_of(season, prices, member, talk) == price_of(homes, prices, member, talk)
      }
  }
}

// Plans that keep as many invitations gain the same from them, whatever their price.
spec fn worth_of(season: Season, prices: Prices, speaker: Size?, talk: Int) -> Int {
  points_of(season, speaker, talk)
    + if is_kept(season, speaker, talk) { prices.invitation } else { 0 }
}

spec fn all_worth(season: Season, prices: Prices, plan: [Size?]) -> Int {
  range_list(0, plan.size).sum(talk => worth_of(season, prices, plan[talk], talk))
}

proof fn split_worth(season: Season, prices: Prices, plan: [Size?]) {
  claim all_worth(season, prices, plan)
    == all_points(season, plan) + kept_count(season, plan) * prices.invitation

  if plan.size > 0 { split_worth(season, prices, plan[..plan.size - 1]) }
}

// The most that a talk can score with this speaker, or with none.
spec fn price_of(homes: [Size], prices: Prices, speaker: Size?, talk: Int) -> Int {
  price_at(prices.talks, talk)
    + price_at(prices.members, position(speaker))
    + price_at(prices.institutes, home_of(homes, speaker))
    - if speaker is none { prices.empty_talk } else { 0 }
}

spec fn price_at(prices: [Int], at: Int) -> Int {
  if 0 <= at < prices.size { prices[at] } else { 0 }
}

spec fn position(speaker: Size?) -> Int {
  if speaker is some(member) { member } else { -1 }
}

spec fn home_of(homes: [Size], speaker: Size?) -> Int {
  if speaker is some(member) and member < homes.size { homes[member] } else { -1 }
}

spec fn are_evidence(
  season: Season,
  shares: [Share],
  homes: [Size],
  speakers: [Size?],
  prices: Prices,
) -> Bool {
  season.are_homes(homes)
    and prices.members.size == season.members.size
    and prices.institutes.size == season.institutes.size
    and shares.size == season.institutes.size
    and talks_are_priced(speakers, prices)
    and members_are_priced(speakers, prices)
    and institutes_are_priced(season, shares, speakers, prices)
    and pairings_are_priced(season, homes, speakers, prices, season.talks.size)
}

proof fn prices_limit_all(
  season: Season,
  shares: [Share],
  homes: [Size],
  speakers: [Size?],
  prices: Prices,
) {
  require is_allowed(season, speakers), are_evidence(season, shares, homes, speakers, prices)

  claim is_best(season, shares, speakers)

  prove every other: List<Size?> {
    if is_allowed(season, other)
        and filled_count(other) == filled_count(speakers)
        and kept_count(season, other) == kept_count(season, speakers) {
      total(season, shares, other) <= total(season, shares, speakers)
    }
  } by {
    points_are_limited(season, homes, speakers, prices, other)
    split_worth(season, prices, speakers)
    split_worth(season, prices, other)
    add_up_prices(season, homes, prices, speakers)
    add_up_prices(season, homes, prices, other)
    members_are_limited(season, speakers, prices, other)
    institutes_are_limited(season, shares, speakers, prices, other)
  }
}

spec fn all_prices(homes: [Size], prices: Prices, plan: [Size?]) -> Int {
  range_list(0, plan.size).sum(talk => price_of(homes, prices, plan[talk], talk))
}

spec fn member_prices(prices: Prices, plan: [Size?]) -> Int {
  range_list(0, prices.members.size).sum(member => {
    plan.count(speaker => position(speaker) == member) * prices.members[member]
  })
}

spec fn institute_prices(season: Season, prices: Prices, plan: [Size?]) -> Int {
  range_list(0, prices.institutes.size).sum(institute => {
    season.talks_held(plan, institute) * prices.institutes[institute]
  })
}

proof fn points_are_limited(
  season: Season,
  homes: [Size],
  speakers: [Size?],
  prices: Prices,
  other: [Size?],
) {
  require is_allowed(season, speakers), is_allowed(season, other)
  require talks_are_priced(speakers, prices)
  require pairings_are_priced(season, homes, speakers, prices, season.talks.size)

  claim all_worth(season, prices, speakers) == all_prices(homes, prices, speakers)
  claim all_worth(season, prices, other) <= all_prices(homes, prices, other)

  prove every talk in 0..speakers.size {
    worth_of(season, prices, speakers[talk], talk) == price_of(homes, prices, speakers[talk], talk)
  }
}

// A plan's prices can be added up talk by talk, or by whose prices they are.
proof fn add_up_prices(season: Season, homes: [Size], prices: Prices, plan: [Size?]) {
  require season.are_homes(homes), prices.institutes.size == season.institutes.size

  claim all_prices(homes, prices, plan)
    == range_list(0, plan.size).sum(talk => price_at(prices.talks, talk))
      + member_prices(prices, plan)
      + institute_prices(season, prices, plan)
      - (plan.size - filled_count(plan)) * prices.empty_talk

  split_prices(homes, prices, plan)
  sum_by_key(plan, speaker => position(speaker), prices.members)
  sum_by_key(plan, speaker => home_of(homes, speaker), prices.institutes)
  prove every institute in 0..season.institutes.size {
    season.talks_held(plan, institute)
      == plan.count(speaker => home_of(homes, speaker) == institute)
  } by {
    count_same(
      plan,
      speaker => season.is_from(speaker, season.institutes[institute].name),
      speaker => home_of(homes, speaker) == institute,
    )
  }
}

proof fn split_prices(homes: [Size], prices: Prices, plan: [Size?]) {
  claim all_prices(homes, prices, plan)
    == range_list(0, plan.size).sum(talk => price_at(prices.talks, talk))
      + plan.sum(speaker => price_at(prices.members, position(speaker)))
      + plan.sum(speaker => price_at(prices.institutes, home_of(homes, speaker)))
      - (plan.size - filled_count(plan)) * prices.empty_talk

  if plan.size > 0 { split_prices(homes, prices, plan[..plan.size - 1]) }
}

proof fn sum_by_key(plan: [Size?], key: fn(Size?) -> Int, prices: [Int]) {
  claim plan.sum(speaker => price_at(prices, key(speaker)))
    == range_list(0, prices.size).sum(at => plan.count(speaker => key(speaker) == at) * prices[at])

  last = plan.last() else return
  rest = plan[..plan.size - 1]
  sum_by_key(rest, key, prices)
  if 0 <= key(last) < prices.size {
    sum_differs_at(
      range_list(0, prices.size),
      key(last),
      at => plan.count(speaker => key(speaker) == at) * prices[at],
      at => rest.count(speaker => key(speaker) == at) * prices[at],
    )
  }
}

// The speakers include everyone who has a price, and no plan can use a member twice.
proof fn members_are_limited(season: Season, speakers: [Size?], prices: Prices, other: [Size?]) {
  require is_allowed(season, other), members_are_priced(speakers, prices)

  claim member_prices(prices, other) <= member_prices(prices, speakers)

  // `other` counts each member at most once, and `speakers` counts each one who has a price.
  prove every member, price in prices.members {
    other.count(speaker => position(speaker) == member) * price
      <= speakers.count(speaker => position(speaker) == member) * price
  }
}

proof fn institutes_are_limited(
  season: Season,
  shares: [Share],
  speakers: [Size?],
  prices: Prices,
  other: [Size?],
) {
  require shares.size == season.institutes.size, prices.institutes.size == shares.size
  require institutes_are_priced(season, shares, speakers, prices)

  claim institute_prices(season, prices, other) - all_costs(season, shares, other)
    <= institute_prices(season, prices, speakers) - all_costs(season, shares, speakers)

  prove every institute, share in shares {
    season.talks_held(other, institute) * prices.institutes[institute]
        - cost_of(season, share, season.talks_held(other, institute))
      <= season.talks_held(speakers, institute) * prices.institutes[institute]
        - cost_of(season, share, season.talks_held(speakers, institute))
  } by {
    no_other_count_gains(
      season,
      share,
      season.talks_held(speakers, institute),
      prices.institutes[institute],
      season.talks_held(other, institute),
    )
  }
}

// Since costs rise, an institute that's paid its price for each talk wants just those that it has.
proof fn no_other_count_gains(season: Season, share: Share, held: Int, price: Int, count: Int) {
  require held >= 0, count >= 0, is_marginal(season, share, held, price)
  decreases (count - held).abs()

  claim count * price - cost_of(season, share, count) <= held * price - cost_of(season, share, held)

  if count > held { no_other_count_gains(season, share, held, price, count - 1) }
  if count < held { no_other_count_gains(season, share, held, price, count + 1) }
}

// The same argument for invitations, in which institutes play no part.
spec fn invitations_are_priced(
  season: Season,
  speakers: [Size?],
  prices: Prices,
  talk_count: Int,
) -> Bool {
  every talk in 0..talk_count {
    every member in 0..season.members.size {
      invitation_is_priced(season, speakers, prices, member, talk)
    }
  }
}

spec fn invitation_is_priced(
  season: Season,
  speakers: [Size?],
  prices: Prices,
  member: Size,
  talk: Int,
) -> Bool {
  if is_eligible(season, member, talk) {
    Int(is_kept(season, member, talk)) <= price_of([], prices, member, talk)
      and if 0 <= talk < speakers.size and speakers[talk] == member {
        Int(is_kept(season, member, talk)) == price_of([], prices, member, talk)
      }
  }
}

proof fn prices_limit_kept(season: Season, speakers: [Size?], prices: Prices, other: [Size?]) {
  require is_allowed(season, speakers), is_allowed(season, other)
  require filled_count(other) == filled_count(speakers)
  require talks_are_priced(speakers, prices), members_are_priced(speakers, prices)
  require invitations_are_priced(season, speakers, prices, season.talks.size)

  claim kept_count(season, other) <= kept_count(season, speakers)

  prove every talk in 0..speakers.size {
    Int(is_kept(season, speakers[talk], talk)) == price_of([], prices, speakers[talk], talk)
  }

  prove kept_count(season, speakers) == all_prices([], prices, speakers)
  prove every talk in 0..other.size {
    Int(is_kept(season, other[talk], talk)) <= price_of([], prices, other[talk], talk)
  }

  add_up_prices_without_institutes(prices, speakers)
  add_up_prices_without_institutes(prices, other)
  members_are_limited(season, speakers, prices, other)
}

proof fn add_up_prices_without_institutes(prices: Prices, plan: [Size?]) {
  claim all_prices([], prices, plan)
    == range_list(0, plan.size).sum(talk => price_at(prices.talks, talk))
      + member_prices(prices, plan)
      - (plan.size - filled_count(plan)) * prices.empty_talk

  split_prices([], prices, plan)
  sum_by_key(plan, speaker => position(speaker), prices.members)
  prove plan.sum(speaker => price_at(prices.institutes, home_of([], speaker))) == 0
}
