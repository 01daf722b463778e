// Chooses all the speakers together, as a minimum-cost flow. A pairing costs less the better the
// member scores, and each further seat for an institute is dearer. The flow is as large as it can
// be, whatever that costs.
//
// Invitations outrank any number of points, which one flow with costs of 32 bits can't express. So
// a first flow keeps as many as it can, and its prices limit the second to the plans that do as
// well.
import ./eligibility { Eligibility }
import ./fairness { TotalPrices }
import ./flows { Limits, Network, Nodes, Pairing, Seat }
import ./lottery { Draw }
import ./pricing { Prices }
import ./replacements { Tally }
import ./scoring
import ./season { Season }
import ./shares { Share }

pub data Solution {
  speakers: List<Size?>,
  contested: List<Bool>,  // The evidence that no more can be filled, for `guarantees` to check.
  kept_prices: Prices?,   // The evidence that no more can be kept, for `invitations` to check.
  prices: TotalPrices,    // The evidence that the total is the best, for `fairness` to check.
}

// The season has to be valid.
pub fn solve(season: Season) -> Solution {
  // Of equally good flows, the order of the nodes and edges decides which is found.
  talks = lottery.draw(season.talks.map(talk => talk.name), season.as_of)
  members = lottery.draw(season.members.map(member => member.name), season.as_of)
  institutes = lottery.draw(season.institutes.map(institute => institute.name), season.as_of)
  drawn = solve_in_order(Season {
    ..season,
    talks: talks.items.map(item => season.talks[item]),
    members: members.items.map(item => season.members[item]),
    institutes: institutes.items.map(item => season.institutes[item]),
  })

  Solution {
    speakers: talks.places.map(place => drawn.speakers[place].map(member => members.items[member])),
    contested: talks.places.map(place => drawn.contested[place]),
    kept_prices: drawn.kept_prices.map(prices => undrawn(prices, talks, members)),
    prices: TotalPrices {
      base: undrawn(drawn.prices.base, talks, members),
      institutes: institutes.places.map(place => drawn.prices.institutes[place]),
      invitation: drawn.prices.invitation,
    },
  }
}

// Puts prices back in the season's order.
fn undrawn(prices: Prices, talks: Draw, members: Draw) -> Prices {
  Prices {
    ..prices,
    talks: talks.places.map(place => prices.talks[place]),
    members: members.places.map(place => prices.members[place]),
  }
}

fn solve_in_order(season: Season) -> Solution {
  pairings = eligible_pairings(season)
  var network = Network(season, pairings)

  // A talk that can't be filled is nobody's share, so the others have to be counted first.
  (filled, contested) = network.most_filled()
  divided = shares.divide(season, filled)

  if not season.has_invitations() {
    speakers = best_total(season, network, divided)
    prices = find_prices(season, pairings, divided, speakers, invitation: 0)
    return Solution { speakers, contested, kept_prices: none, prices }
  }

  keeping = network.cheapest(pairing => -Int(pairing.is_invited), _ => 0)
  kept_prices = find_kept_prices(season, pairings, keeping)
  network = Network.within(season, pairings, limits_of(kept_prices, pairings, filled))

  var speakers = best_total(season, network, divided)
  settle_ties(season, pairings, divided, edit speakers)
  prices = find_prices(season, pairings, divided, speakers, widest_gap(season, pairings))
  Solution { speakers, contested, kept_prices, prices }
}

// Returns the speakers of the network's fullest plan that has the highest total.
fn best_total(season: Season, network: Network, divided: [Share]) -> List<Size?> {
  step = season.policy.institute_step
  network.cheapest(pairing => -pairing.points, seat => divided[seat.institute].cost(seat.nth, step))
}

// Backups who tie are listed by lot, but the flow may take any of them. So that a declined talk
// goes to its first backup, a new speaker gives way to a free member who ties and drew an earlier
// place. The season is in the order that was drawn.
fn settle_ties(season: Season, pairings: [Pairing], divided: [Share], edit speakers: [Size?]) {
  var tally = Tally(season, speakers)
  var speaking = Set.of(speakers.filter_map(speaker => speaker))
  for rival in pairings {
    speaker = speakers[rival.talk] else continue
    talk = season.talks[rival.talk]
    if talk.invites(season.members[speaker]) { continue }
    if rival.member > speaker or speaking.has(rival.member) { continue }

    points = scoring.score(season.members[speaker], talk, season.policy, season.as_of).total()
    lost = tally.worth(season, divided, speakers, rival.talk, speaker, points)
    gained = tally.worth(season, divided, speakers, rival.talk, rival.member, rival.points)
    if gained != lost { continue }

    speakers[rival.talk] = rival.member
    tally.hand_over(speaker, rival.member)
    _ = speaking.swap_remove(speaker)
    speaking.add(rival.member)
  }
}

// A plan keeps the most invitations exactly if it reaches the ceiling that these prices set: each
// of its pairings is worth its price, and it leaves out no talk or member that has a price to lose.
fn limits_of(kept: Prices, pairings: [Pairing], filled: Int) -> Limits {
  Limits {
    filled,
    pairings: pairings.map(pairing => {
      Int(pairing.is_invited) == kept.talks[pairing.talk] + kept.members[pairing.member]
    }),
    talks: kept.talks.map(price => price > kept.empty_talk),
    members: kept.members.map(price => price > 0),
  }
}

// Here a kept invitation is worth 1, and nothing else counts.
fn find_kept_prices(season: Season, pairings: [Pairing], speakers: [Size?]) -> Prices {
  read_prices(season, pairings, speakers, 1, _ => 0, _ => 0).base
}

// `invitation` is what a kept one is worth. It has to outweigh any gain in points.
fn find_prices(
  season: Season,
  pairings: [Pairing],
  divided: [Share],
  speakers: [Size?],
  invitation: Int,
) -> TotalPrices {
  step = season.policy.institute_step
  read_prices(
    season,
    pairings,
    speakers,
    invitation,
    pairing => pairing.points,
    seat => divided[seat.institute].cost(seat.nth, step),
  )
}

// The most by which the totals of two plans that fill as many talks could differ. Neither a seat's
// number nor a fair share is more than the number of talks.
fn widest_gap(season: Season, pairings: [Pairing]) -> Int {
  lowest = pairings.min_by(pairing => pairing.points) else return 0
  highest = pairings.max_by(pairing => pairing.points) else return 0
  seat_gap = 2 * season.talks.size * season.policy.institute_step
  season.talks.size * (highest.points - lowest.points + seat_gap)
}

// The flow library doesn't return prices, so they're read from each node's distance in the network
// of steps by which the plan could be altered. If it isn't the best, no prices pass the check.
fn read_prices(
  season: Season,
  pairings: [Pairing],
  speakers: [Size?],
  invitation: Int,
  points: fn(Pairing) -> Int,
  seat_cost: fn(Seat) -> Int,
) -> TotalPrices {
  homes = season.institute_of_each_member()
  nodes = Nodes(season)
  (source, sink) = (nodes.source, nodes.sink)

  var edges = List<Edge>(), is_speaking = List.filled(season.members.size, false)
  for talk, speaker in speakers {
    edges.push(if speaker is none { (source, talk, 0) } else { (talk, source, 0) })
  }

  for pairing in pairings {
    node = nodes.member(pairing.member)
    worth = points(pairing) + if pairing.is_invited { invitation } else { 0 }
    edges.push((pairing.talk, node, -worth))
    if speakers[pairing.talk] == pairing.member {
      edges.push((node, pairing.talk, worth))
      is_speaking[pairing.member] = true
    }
  }

  for member, home in homes {
    node = nodes.member(member)
    institute = nodes.institute(home)
    edges.push(if is_speaking[member] { (institute, node, 0) } else { (node, institute, 0) })
  }

  for institute, held in season.talks_of_each_institute(speakers) {
    node = nodes.institute(institute)
    edges.push((node, sink, seat_cost(Seat { institute, nth: held + 1 })))
    if held > 0 {
      edges.push((sink, node, -seat_cost(Seat { institute, nth: held })))
    }
  }

  distances = lowest_distances(nodes.count(), edges)
  base = Prices {
    talks: distances[..season.talks.size].map(
      distance => max(distance, distances[source]) - distances[sink]
    ),
    members: List.filled_by(homes.size, member => {
      max(distances[nodes.institute(homes[member])] - distances[nodes.member(member)], 0)
    }),
    empty_talk: distances[source] - distances[sink],
  }

  TotalPrices {
    base,
    institutes: List.filled_by(season.institutes.size, institute => {
      distances[sink] - distances[nodes.institute(institute)]
    }),
    invitation,
  }
}

// The node that it leaves, the one that it enters, and its cost.
type Edge = (Int, Int, Int)

// Bellman-Ford, from all nodes at once. The graph library's version only takes costs of 32 bits.
fn lowest_distances(node_count: Size, edges: [Edge]) -> List<Int> {
  var distances = List.filled(node_count, 0)
  for _ in 0..node_count {
    var is_settled = true
    for (from, to, cost) in edges {
      if distances[from] + cost < distances[to] {
        distances[to] = distances[from] + cost
        is_settled = false
      }
    }

    if is_settled { break }
  }

  distances
}

fn eligible_pairings(season: Season) -> List<Pairing> {
  var pairings = List<Pairing>()
  rule = Eligibility(season)
  for talk_index, talk in season.talks {
    for member_index, member in season.members {
      if not rule.is_eligible(season, member_index, talk_index) { continue }
      points = scoring.score(member, talk, season.policy, season.as_of).total()
      is_invited = talk.invites(member)
      pairings.push(Pairing { talk: talk_index, member: member_index, points, is_invited })
    }
  }

  pairings
}
