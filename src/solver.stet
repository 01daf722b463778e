// Chooses all the speakers together, as a minimum-cost flow. A pairing costs less the better the
// member scores, and each further seat for an institute is dearer. The flow is as large as it can
// be, whatever that costs.
import ./fairness { Prices }
import ./flows { Network, Pairing }
import ./lottery
import ./scoring
import ./season { Season }
import ./shares { Share }

pub data Solution {
  speakers: List<Size?>,
  contested: List<Bool>,  // The evidence that no more can be filled, for `guarantees` to check.
  prices: Prices,         // The evidence that the total is the best, for `fairness` to check.
}

// The season has to be valid.
pub fn solve(season: Season) -> Solution {
  // Of equally good flows, the order of the nodes and edges decides which is found.
  talks = lottery.draw(season.talks.map(talk => talk.name), season.as_of)
  members = lottery.draw(season.members.map(member => member.name), season.as_of)
  institutes = lottery.draw(season.institutes.map(institute => institute.name), season.as_of)
  drawn = solve_in_order(Season {
    ..season,
    talks: talks.items.map(item => season.talks[item]),
    members: members.items.map(item => season.members[item]),
    institutes: institutes.items.map(item => season.institutes[item]),
  })

  Solution {
    speakers: talks.places.map(place => drawn.speakers[place].map(member => members.items[member])),
    contested: talks.places.map(place => drawn.contested[place]),
    prices: Prices {
      talks: talks.places.map(place => drawn.prices.talks[place]),
      members: members.places.map(place => drawn.prices.members[place]),
      institutes: institutes.places.map(place => drawn.prices.institutes[place]),
      empty_talk: drawn.prices.empty_talk,
    },
  }
}

fn solve_in_order(season: Season) -> Solution {
  pairings = eligible_pairings(season)
  network = Network(season, pairings)

  // A talk that can't be filled is nobody's share, so the others have to be counted first.
  (filled, contested) = network.most_filled()
  divided = shares.divide(season, filled)

  step = season.policy.institute_step
  speakers = network.cheapest(
    pairing => -pairing.points,
    seat => divided[seat.institute].cost(seat.nth, step),
  )

  Solution { speakers, contested, prices: find_prices(season, pairings, divided, speakers) }
}

// The flow library doesn't return prices, so they're read from each node's distance in the network
// of changes that could be made to the plan. If the plan isn't the best, no prices pass the check.
fn find_prices(season: Season, pairings: [Pairing], divided: [Share], speakers: [Size?]) -> Prices {
  homes = season.institute_of_each_member()
  first_member = season.talks.size
  first_institute = first_member + season.members.size
  source = first_institute + season.institutes.size
  sink = source + 1

  var changes = List<Change>(), is_speaking = List.filled(season.members.size, false)
  for talk, speaker in speakers {
    changes.push(if speaker is none { (source, talk, 0) } else { (talk, source, 0) })
  }

  for pairing in pairings {
    node = first_member + pairing.member
    changes.push((pairing.talk, node, -pairing.points))
    if speakers[pairing.talk] == pairing.member {
      changes.push((node, pairing.talk, pairing.points))
      is_speaking[pairing.member] = true
    }
  }

  for member, home in homes {
    node = first_member + member
    institute = first_institute + home
    changes.push(if is_speaking[member] { (institute, node, 0) } else { (node, institute, 0) })
  }

  step = season.policy.institute_step
  for institute, held in season.talks_of_each_institute(speakers) {
    node = first_institute + institute
    changes.push((node, sink, divided[institute].cost(held + 1, step)))
    if held > 0 {
      changes.push((sink, node, -divided[institute].cost(held, step)))
    }
  }

  distances = lowest_distances(sink + 1, changes)
  Prices {
    talks: distances[..first_member].map(
      distance => max(distance, distances[source]) - distances[sink]
    ),
    members: List.filled_by(homes.size, member => {
      max(distances[first_institute + homes[member]] - distances[first_member + member], 0)
    }),
    institutes: distances[first_institute..source].map(distance => distances[sink] - distance),
    empty_talk: distances[source] - distances[sink],
  }
}

// An edge from one node to another, and its cost.
type Change = (Int, Int, Int)

// Bellman-Ford, from all nodes at once. The graph library's version only takes costs of 32 bits.
fn lowest_distances(node_count: Size, changes: [Change]) -> List<Int> {
  var distances = List.filled(node_count, 0)
  for _ in 0..node_count {
    var is_settled = true
    for (from, to, cost) in changes {
      if distances[from] + cost < distances[to] {
        distances[to] = distances[from] + cost
        is_settled = false
      }
    }

    if is_settled { break }
  }

  distances
}

fn eligible_pairings(season: Season) -> List<Pairing> {
  var pairings = List<Pairing>()
  for talk_index, talk in season.talks {
    for member_index, member in season.members {
      if not member.can_give(talk) { continue }
      points = scoring.score(member, talk, season.policy, season.as_of).total()
      pairings.push(Pairing { talk: talk_index, member: member_index, points })
    }
  }

  pairings
}
