// What it means to keep an invitation, the check that a plan keeps the most, and why nobody whose
// invitation stands is left out.
import ./eligibility { Eligibility, is_eligible }
import ./guarantees { filled_count, is_allowed }
import ./pricing { Prices, all_prices, price_of, prices_fit }
import ./season { Season, can_give }
import ./validation

// The speaker is the member who was invited to the talk.
pub spec fn is_kept(season: Season, speaker: Size?, talk: Int) -> Bool {
  speaker is some(member)
    and member < season.members.size
    and 0 <= talk < season.talks.size
    and season.talks[talk].invited == season.members[member].name
}

pub spec fn kept_count(season: Season, speakers: [Size?]) -> Int {
  range_list(0, speakers.size).sum(talk => Int(is_kept(season, speakers[talk], talk)))
}

// No plan that fills as many talks keeps more invitations.
pub spec fn keeps_the_most(season: Season, speakers: [Size?]) -> Bool {
  every other: List<Size?> {
    if is_allowed(season, other) and filled_count(other) == filled_count(speakers) {
      kept_count(season, other) <= kept_count(season, speakers)
    }
  }
}

// Whether the prices show that these speakers keep the most invitations. A season with no
// invitations needs none.
pub fn confirms_most_kept(season: Season, speakers: [Size?], evidence: Prices?) -> Bool {
  claim if result and is_allowed(season, speakers) { keeps_the_most(season, speakers) }

  prices = evidence else return not season.has_invitations()
  passes = prices.members.size == season.members.size
    and prices.fit(speakers)
    and check_pairings(season, speakers, prices)

  prove every other: List<Size?> {
    if passes
        and is_allowed(season, speakers)
        and is_allowed(season, other)
        and filled_count(other) == filled_count(speakers) {
      kept_count(season, other) <= kept_count(season, speakers)
    }
  } by {
    prices_limit_kept(season, speakers, prices, other)
  }

  passes
}

// A pairing counts 1 if it keeps an invitation. None counts more than the prices of its talk and
// member, and each one that's chosen counts just that.
fn check_pairings(season: Season, speakers: [Size?], prices: Prices) -> Bool {
  claim if result { pairings_are_priced(season, speakers, prices) }

  rule = Eligibility(season)
  for talk_index, talk in season.talks {
    for member_index, member in season.members {
      if not rule.is_eligible(season, member_index, talk_index) { continue }
      kept = Int(talk.invites(member))
      price = prices.talks[talk_index] + prices.members[member_index]
      if kept > price or (speakers[talk_index] == member_index and kept < price) { return false }
    }
  }

  true
}

spec fn pairings_are_priced(season: Season, speakers: [Size?], prices: Prices) -> Bool {
  every talk in 0..season.talks.size {
    every member in 0..season.members.size {
      pairing_is_priced(season, speakers, prices, member, talk)
    }
  }
}

spec fn pairing_is_priced(
  season: Season,
  speakers: [Size?],
  prices: Prices,
  member: Size,
  talk: Int,
) -> Bool {
  if is_eligible(season, member, talk) {
    Int(is_kept(season, member, talk)) <= price_of(prices, member, talk)
      and if 0 <= talk < speakers.size and speakers[talk] == member {
        Int(is_kept(season, member, talk)) == price_of(prices, member, talk)
      }
  }
}

proof fn prices_limit_kept(season: Season, speakers: [Size?], prices: Prices, other: [Size?]) {
  require is_allowed(season, speakers), is_allowed(season, other)
  require filled_count(other) == filled_count(speakers)
  require prices_fit(prices, speakers), pairings_are_priced(season, speakers, prices)

  claim kept_count(season, other) <= kept_count(season, speakers)

  prove kept_count(season, speakers) == all_prices(prices, speakers)
  prove every talk in 0..other.size {
    Int(is_kept(season, other[talk], talk)) <= price_of(prices, other[talk], talk)
  }

  pricing.no_plan_is_dearer(season, speakers, prices, other)
}

pub proof fn replacement_is_counted(season: Season, speakers: [Size?], talk: Size, member: Size) {
  require talk < speakers.size

  spec replaced = speakers.with_item_at(talk, member)

  claim kept_count(season, replaced) - kept_count(season, speakers)
    == Int(is_kept(season, member, talk)) - Int(is_kept(season, speakers[talk], talk))

  sum_differs_at(
    range_list(0, speakers.size),
    talk,
    at => Int(is_kept(season, replaced[at], at)),
    at => Int(is_kept(season, speakers[at], at)),
  )
}

// If I had no talk, giving me mine would fill one more, or else keep one more invitation.
pub proof fn the_invited_member_speaks(
  season: Season,
  speakers: List<Size?>,
  talk: Size,
  me: Size,
) {
  require validation.is_valid(season), is_allowed(season, speakers)
  require every other: List<Size?> {
    if is_allowed(season, other) { filled_count(other) <= filled_count(speakers) }
  }

  require keeps_the_most(season, speakers)
  require is_kept(season, me, talk), can_give(season.members[me], season.talks[talk])

  claim speakers.has(me)

  validation.names_differ(season)
  replacement_is_counted(season, speakers, talk, me)
}
