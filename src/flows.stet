// The network in which speakers are chosen. A filled talk is one unit of flow:
//
//     source -> talk -> member -> institute -> sink
//
// Every edge carries at most one unit. A talk has an edge to each member eligible for it. An
// institute has an edge to the sink for its first talk, another for its second, and so on.
import graph
import ./season { Season }

// The flow library counts costs in 32 bits, and has room for 2^30 edges.
pub data TooLarge {}

pub TooLarge is Shown {
  fn text(self) -> LogLine { "the season is too large, or its scores are too far apart" }
}

pub data Pairing { talk: Size, member: Size, points: Int, is_invited: Bool }

// One of the talks that an institute could get. `nth` counts from 1.
pub data Seat { institute: Size, nth: Int }

// Narrows the choice of plans, of which at least one has to be left.
pub data Limits {
  filled: Int,           // The most talks that can be filled.
  pairings: List<Bool>,  // Whether each may be used.
  talks: List<Bool>,     // Whether each has to be filled.
  members: List<Bool>,   // Whether each has to speak.
}

// Numbers the nodes. The talks come first, so a talk's node is its position in the season.
pub type Nodes {
  first_member: Size,
  first_institute: Size,
  pub readonly source: Size,
  pub readonly sink: Size,
}

pub fn Nodes.new(season: Season) -> Nodes {
  first_member = season.talks.size
  first_institute = first_member + season.members.size
  source = first_institute + season.institutes.size
  Nodes { first_member, first_institute, source, sink: source + 1 }
}

pub fn Nodes.member(self, position: Size) -> Int { @first_member + position }

pub fn Nodes.institute(self, position: Size) -> Int { @first_institute + position }

pub fn Nodes.count(self) -> Int { @sink + 1 }

// The pairings and then the seats are the first edges.
pub type Network {
  talk_count: Size,
  pairings: [Pairing],
  seats: List<Seat>,
  edges: graph.Network,
  capacities: List<u32>,
  source: Size,
  sink: Size,
}

// The season has to be valid.
pub fn Network.new(season: Season, pairings: [Pairing]) -> Network {
  from pairings

  nodes = Nodes(season)
  seats = possible_seats(season)

  var edges = Edges {}
  for pairing in pairings { edges.add(pairing.talk, nodes.member(pairing.member)) }
  for seat in seats { edges.add(nodes.institute(seat.institute), nodes.sink) }
  for talk in 0..season.talks.size { edges.add(nodes.source, talk) }
  for member, home in season.institute_of_each_member() {
    edges.add(nodes.member(member), nodes.institute(home))
  }

  edges.into_network(season, pairings, seats, nodes.source, nodes.sink)
}

// The network of just the plans within the limits. The flow library can't require an edge to be
// used. So the required talks and members are joined straight to an outer source and sink, and the
// usual ones get only the rest of the flow.
pub fn Network.within(season: Season, pairings: [Pairing], limits: Limits) -> Network {
  from pairings

  nodes = Nodes(season)
  outer_source = nodes.count()
  outer_sink = outer_source + 1
  seats = possible_seats(season)
  homes = season.institute_of_each_member()

  // The required members bypass their institutes, but still take the first seats.
  var taken = List.filled(season.institutes.size, 0)
  for member, is_required in limits.members {
    if is_required { taken[homes[member]] += 1 }
  }

  var edges = Edges {}
  for at, pairing in pairings {
    edges.add(pairing.talk, nodes.member(pairing.member), u32(limits.pairings[at]))
  }

  for seat in seats {
    edges.add(nodes.institute(seat.institute), nodes.sink, u32(seat.nth > taken[seat.institute]))
  }

  for talk, is_required in limits.talks {
    edges.add(if is_required { outer_source } else { nodes.source }, talk)
  }

  for member, is_required in limits.members {
    next = if is_required { outer_sink } else { nodes.institute(homes[member]) }
    edges.add(nodes.member(member), next)
  }

  required_talks = limits.talks.count(is_required => is_required)
  edges.add(outer_source, nodes.source, u32(limits.filled - required_talks))
  edges.add(nodes.sink, outer_sink, u32(limits.filled - taken.sum()))
  edges.into_network(season, pairings, seats, outer_source, outer_sink)
}

// Their order decides which of two equally cheap flows is found, so changing it changes plans.
type Edges { ends: List<(Int, Int)> = [], capacities: List<u32> = [] }

fn Edges.add(edit self, from: Int, to: Int, capacity: u32 = 1) {
  @ends.push((from, to))
  @capacities.push(capacity)
}

// The sink has to be the last node.
fn Edges.into_network(
  take self,
  season: Season,
  pairings: [Pairing],
  take seats: List<Seat>,
  source: Size,
  sink: Size,
) -> Network {
  from pairings

  Network {
    talk_count: season.talks.size,
    pairings,
    seats,
    edges: graph.Network.from_edges(sink + 1, @ends) else fail TooLarge {},
    capacities: @capacities,
    source,
    sink,
  }
}

// Returns how many talks can be filled, and for each talk, whether it's part of the bottleneck.
pub fn Network.most_filled(self) -> (Int, List<Bool>) {
  flow = @edges.max_flow(@source, @sink, @capacities)
  (flow.total, copy flow.is_source_side[..@talk_count])
}

// Returns the speakers of the cheapest flow that's as large as any.
pub fn Network.cheapest(
  self,
  pairing_cost: fn(Pairing) -> Int,
  seat_cost: fn(Seat) -> Int,
) -> List<Size?> {
  var costs = from_zero(@pairings.map(pairing => pairing_cost(pairing)))
  costs.append(from_zero(@seats.map(seat => seat_cost(seat))))
  costs.grow_to(@capacities.size, 0)
  flow = @edges.min_cost_flow(@source, @sink, @capacities, costs, Int.max_value())

  var speakers = List<Size?>.filled(@talk_count, none)
  for edge, pairing in @pairings {
    if flow.edge_flows[edge] > 0 { speakers[pairing.talk] = pairing.member }
  }

  speakers
}

// An institute has a seat for each of its members, so its share never keeps a talk empty.
fn possible_seats(season: Season) -> List<Seat> {
  var seats = List<Seat>()
  for index, institute in season.institutes {
    for nth in 1..=season.listed_members(institute) { seats.push(Seat { institute: index, nth }) }
  }

  seats
}

// The flow library takes no negative costs. All the largest flows use as many pairings and as many
// seats, so shifting all the costs of either kind doesn't change which of them is cheapest.
fn from_zero(costs: [Int]) -> List<u32> {
  lowest = costs.min() else return []
  costs.map(cost => u32.of(cost - lowest) else fail TooLarge {})
}
