// Why prices that pass the check show that a plan is the best. This is the weak duality of linear
// programming.
part of fairness

spec fn institutes_are_priced(
  season: Season,
  shares: [Share],
  speakers: [Size?],
  prices: TotalPrices,
) -> Bool {
  every institute in 0..season.institutes.size {
    institute_is_priced(season, shares, speakers, prices, institute)
  }
}

spec fn institute_is_priced(
  season: Season,
  shares: [Share],
  speakers: [Size?],
  prices: TotalPrices,
  institute: Int,
) -> Bool {
  0 <= institute < min(shares.size, prices.institutes.size)
    and is_marginal(
      season,
      shares[institute],
      season.talks_held(speakers, institute),
      prices.institutes[institute],
    )
}

spec fn is_marginal(season: Season, share: Share, held: Int, price: Int) -> Bool {
  step = season.policy.institute_step
  price <= share.exact_cost(held + 1, step) and (held == 0 or share.exact_cost(held, step) <= price)
}

spec fn pairings_are_priced(
  season: Season,
  homes: [Size],
  speakers: [Size?],
  prices: TotalPrices,
  talk_count: Int,
) -> Bool {
  every talk in 0..talk_count {
    every member in 0..season.members.size {
      pairing_is_priced(season, homes, speakers, prices, member, talk)
    }
  }
}

spec fn pairing_is_priced(
  season: Season,
  homes: [Size],
  speakers: [Size?],
  prices: TotalPrices,
  member: Size,
  talk: Int,
) -> Bool {
  if is_eligible(season, member, talk) {
    worth_of(season, prices, member, talk) <= price_of(homes, prices, member, talk)
      and if 0 <= talk < speakers.size and speakers[talk] == member {
        worth_of(season, prices, member, talk) == price_of(homes, prices, member, talk)
      }
  }
}

// Plans that keep as many invitations gain the same from them, whatever their price.
spec fn worth_of(season: Season, prices: TotalPrices, speaker: Size?, talk: Int) -> Int {
  points_of(season, speaker, talk)
    + if is_kept(season, speaker, talk) { prices.invitation } else { 0 }
}

spec fn all_worth(season: Season, prices: TotalPrices, plan: [Size?]) -> Int {
  range_list(0, plan.size).sum(talk => worth_of(season, prices, plan[talk], talk))
}

proof fn split_worth(season: Season, prices: TotalPrices, plan: [Size?]) {
  claim all_worth(season, prices, plan)
    == all_points(season, plan) + kept_count(season, plan) * prices.invitation

  if plan.size > 0 { split_worth(season, prices, plan[..plan.size - 1]) }
}

// The most that a talk can score with this speaker, or with none.
spec fn price_of(homes: [Size], prices: TotalPrices, speaker: Size?, talk: Int) -> Int {
  pricing.price_of(prices.base, speaker, talk)
    + price_at(prices.institutes, home_of(homes, speaker))
}

spec fn home_of(homes: [Size], speaker: Size?) -> Int {
  if speaker is some(member) and member < homes.size { homes[member] } else { -1 }
}

spec fn are_evidence(
  season: Season,
  shares: [Share],
  homes: [Size],
  speakers: [Size?],
  prices: TotalPrices,
) -> Bool {
  season.are_homes(homes)
    and prices.base.members.size == season.members.size
    and prices.institutes.size == season.institutes.size
    and shares.size == season.institutes.size
    and prices_fit(prices.base, speakers)
    and institutes_are_priced(season, shares, speakers, prices)
    and pairings_are_priced(season, homes, speakers, prices, season.talks.size)
}

proof fn prices_limit_all(
  season: Season,
  shares: [Share],
  homes: [Size],
  speakers: [Size?],
  prices: TotalPrices,
) {
  require is_allowed(season, speakers), are_evidence(season, shares, homes, speakers, prices)

  claim is_best(season, shares, speakers)

  prove every other: List<Size?> {
    if is_allowed(season, other)
        and filled_count(other) == filled_count(speakers)
        and kept_count(season, other) == kept_count(season, speakers) {
      total(season, shares, other) <= total(season, shares, speakers)
    }
  } by {
    points_are_limited(season, homes, speakers, prices, other)
    split_worth(season, prices, speakers)
    split_worth(season, prices, other)
    add_up_prices(season, homes, prices, speakers)
    add_up_prices(season, homes, prices, other)
    pricing.no_plan_is_dearer(season, speakers, prices.base, other)
    institutes_are_limited(season, shares, speakers, prices, other)
  }
}

spec fn all_prices(homes: [Size], prices: TotalPrices, plan: [Size?]) -> Int {
  range_list(0, plan.size).sum(talk => price_of(homes, prices, plan[talk], talk))
}

spec fn institute_prices(season: Season, prices: TotalPrices, plan: [Size?]) -> Int {
  range_list(0, prices.institutes.size).sum(institute => {
    season.talks_held(plan, institute) * prices.institutes[institute]
  })
}

proof fn points_are_limited(
  season: Season,
  homes: [Size],
  speakers: [Size?],
  prices: TotalPrices,
  other: [Size?],
) {
  require is_allowed(season, speakers), is_allowed(season, other)
  require prices_fit(prices.base, speakers)
  require pairings_are_priced(season, homes, speakers, prices, season.talks.size)

  claim all_worth(season, prices, speakers) == all_prices(homes, prices, speakers)
  claim all_worth(season, prices, other) <= all_prices(homes, prices, other)

  prove every talk in 0..speakers.size {
    worth_of(season, prices, speakers[talk], talk) == price_of(homes, prices, speakers[talk], talk)
  }
}

proof fn add_up_prices(season: Season, homes: [Size], prices: TotalPrices, plan: [Size?]) {
  require season.are_homes(homes), prices.institutes.size == season.institutes.size

  claim all_prices(homes, prices, plan)
    == pricing.all_prices(prices.base, plan) + institute_prices(season, prices, plan)

  split_prices(homes, prices, plan)
  pricing.sum_by_key(plan, speaker => home_of(homes, speaker), prices.institutes)
  prove every institute in 0..season.institutes.size {
    season.talks_held(plan, institute)
      == plan.count(speaker => home_of(homes, speaker) == institute)
  } by {
    count_same(
      plan,
      speaker => season.is_from(speaker, season.institutes[institute].name),
      speaker => home_of(homes, speaker) == institute,
    )
  }
}

proof fn split_prices(homes: [Size], prices: TotalPrices, plan: [Size?]) {
  claim all_prices(homes, prices, plan)
    == pricing.all_prices(prices.base, plan)
      + plan.sum(speaker => price_at(prices.institutes, home_of(homes, speaker)))

  if plan.size > 0 { split_prices(homes, prices, plan[..plan.size - 1]) }
}

proof fn institutes_are_limited(
  season: Season,
  shares: [Share],
  speakers: [Size?],
  prices: TotalPrices,
  other: [Size?],
) {
  require shares.size == season.institutes.size, prices.institutes.size == shares.size
  require institutes_are_priced(season, shares, speakers, prices)

  claim institute_prices(season, prices, other) - all_costs(season, shares, other)
    <= institute_prices(season, prices, speakers) - all_costs(season, shares, speakers)

  prove every institute, share in shares {
    season.talks_held(other, institute) * prices.institutes[institute]
        - cost_of(season, share, season.talks_held(other, institute))
      <= season.talks_held(speakers, institute) * prices.institutes[institute]
        - cost_of(season, share, season.talks_held(speakers, institute))
  } by {
    no_other_count_gains(
      season,
      share,
      season.talks_held(speakers, institute),
      prices.institutes[institute],
      season.talks_held(other, institute),
    )
  }
}

// Since costs rise, an institute that's paid its price for each talk wants just those that it has.
proof fn no_other_count_gains(season: Season, share: Share, held: Int, price: Int, count: Int) {
  require held >= 0, count >= 0, is_marginal(season, share, held, price)
  decreases (count - held).abs()

  claim count * price - cost_of(season, share, count) <= held * price - cost_of(season, share, held)

  if count > held { no_other_count_gains(season, share, held, price, count - 1) }
  if count < held { no_other_count_gains(season, share, held, price, count + 1) }
}
