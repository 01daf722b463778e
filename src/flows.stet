// The network in which speakers are chosen. A filled talk is one unit of flow:
//
//     source -> talk -> member -> institute -> sink
//
// Every edge carries at most one unit. A talk has an edge to each member eligible for it. An
// institute has an edge to the sink for its first talk, another for its second, and so on.
import graph
import ./season { Season }

// The flow library counts costs in 32 bits, and has room for 2^30 edges.
pub data TooLarge {}

pub TooLarge is Shown {
  fn text(self) -> LogLine { "the season is too large, or its scores are too far apart" }
}

pub data Pairing { talk: Size, member: Size, points: Int, is_invited: Bool }

// One of the talks that an institute could get. `nth` counts from 1.
pub data Seat { institute: Size, nth: Int }

// Narrows the choice of plans, of which at least one has to be left.
pub data Limits {
  filled: Int,           // The most talks that can be filled.
  pairings: List<Bool>,  // Whether each may be used.
  talks: List<Bool>,     // Whether each has to be filled.
  members: List<Bool>,   // Whether each has to speak.
}

// The talks are the first nodes, and the pairings and then the seats are the first edges.
pub type Network {
  talk_count: Size,
  pairings: [Pairing],
  seats: List<Seat>,
  edges: graph.Network,
  capacities: List<u32>,
  source: Size,
  sink: Size,
}

// The season has to be valid.
pub fn Network.new(season: Season, pairings: [Pairing], limits: Limits? = none) -> Network {
  from pairings

  homes = season.institute_of_each_member()
  seats = possible_seats(season)

  first_member = season.talks.size
  first_institute = first_member + season.members.size
  var source = first_institute + season.institutes.size, sink = source + 1

  var edges = List<(Int, Int)>()
  for pairing in pairings { edges.push((pairing.talk, first_member + pairing.member)) }
  for seat in seats { edges.push((first_institute + seat.institute, sink)) }
  first_talk_edge = edges.size
  for talk in 0..season.talks.size { edges.push((source, talk)) }
  first_member_edge = edges.size
  for member, home in homes { edges.push((first_member + member, first_institute + home)) }
  var capacities = List.filled(edges.size, u32(1))

  // The flow library can't require an edge to be used. So the required talks and members are joined
  // straight to a new source and sink, and the old ones get only the rest of the flow.
  if limits is some(only) {
    new_source = sink + 1
    new_sink = sink + 2
    for edge, is_usable in only.pairings { capacities[edge] = u32(is_usable) }
    for talk, is_required in only.talks {
      if is_required { edges[first_talk_edge + talk] = (new_source, talk) }
    }

    var taken = List.filled(season.institutes.size, 0)
    for member, is_required in only.members {
      if not is_required { continue }
      edges[first_member_edge + member] = (first_member + member, new_sink)
      taken[homes[member]] += 1
    }

    // Those members bypass their institutes, but still take the first seats.
    for at, seat in seats {
      capacities[pairings.size + at] = u32(seat.nth > taken[seat.institute])
    }

    edges.push((new_source, source))
    capacities.push(u32(only.filled - only.talks.count(is_required => is_required)))
    edges.push((sink, new_sink))
    capacities.push(u32(only.filled - taken.sum()))
    source = new_source
    sink = new_sink
  }

  Network {
    talk_count: season.talks.size,
    pairings,
    seats,
    edges: graph.Network.from_edges(sink + 1, edges) else fail TooLarge {},
    capacities,
    source,
    sink,
  }
}

// Returns how many talks can be filled, and for each talk, whether it's part of the bottleneck.
pub fn Network.most_filled(self) -> (Int, List<Bool>) {
  flow = @edges.max_flow(@source, @sink, @capacities)
  (flow.total, copy flow.is_source_side[..@talk_count])
}

// Returns the speakers of the cheapest flow that's as large as any.
pub fn Network.cheapest(
  self,
  pairing_cost: fn(Pairing) -> Int,
  seat_cost: fn(Seat) -> Int,
) -> List<Size?> {
  var costs = from_zero(@pairings.map(pairing => pairing_cost(pairing)))
  costs.append(from_zero(@seats.map(seat => seat_cost(seat))))
  costs.grow_to(@capacities.size, 0)
  flow = @edges.min_cost_flow(@source, @sink, @capacities, costs, Int.max_value())

  var speakers = List<Size?>.filled(@talk_count, none)
  for edge, pairing in @pairings {
    if flow.edge_flows[edge] > 0 { speakers[pairing.talk] = pairing.member }
  }

  speakers
}

// An institute has a seat for each of its members, so its share never keeps a talk empty.
fn possible_seats(season: Season) -> List<Seat> {
  var seats = List<Seat>()
  for index, institute in season.institutes {
    for nth in 1..=season.listed_members(institute) { seats.push(Seat { institute: index, nth }) }
  }

  seats
}

// The flow library takes no negative costs. All the largest flows use as many pairings and as many
// seats, so shifting all the costs of either kind doesn't change which of them is cheapest.
fn from_zero(costs: [Int]) -> List<u32> {
  lowest = costs.min() else return []
  costs.map(cost => u32.of(cost - lowest) else fail TooLarge {})
}
