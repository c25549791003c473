// Shares out the remaining wins as a flow problem:
//
//   source --games--> each series --games--> its two teams --room--> sink
//
// A team's room is how many more wins the target lets it have. If every game gets through, the flow
// is a scenario. If not, the teams on the source's side of the minimum cut have more games to share
// than room for them.
import graph
import ./league { League, max_games }
import ./rivals { Group, is_out_of_reach }
import ./scenario { Scenario, Score, Target }

pub type Attempt = reached(Scenario) | blocked(Group)

// The flow only proposes an answer, and each kind of answer is checked before it's returned.
pub fn attempt(league: League, target: Target) -> Attempt {
  require target.club < league.teams.size, target.wins <= league.games_left(target.club)
  claim match result {
    :reached(scenario) => scenario.meets(league, target)
    :blocked(group) => group.rules_out(league, target) and is_out_of_reach(league, target)
  }

  proposal = propose(league, target)
  is_right = match proposal {
    :reached(scenario) => scenario.meets(league, target)
    :blocked(group) => group.rules_out(league, target)
  }

  if not is_right { panic("the flow's answer failed its check") }
  proposal
}

fn propose(league: League, target: Target) -> Attempt {
  var rooms = league.teams.map(team => target.rival_limit(league) - team.wins)
  rooms[target.club] = target.wins
  if rooms.find_min_by(room => room) is some(leader) and rooms[leader] < 0 {
    return :blocked(Group.of(league, [leader]))
  }

  flow = max_flow(league, rooms)
  if flow.total < league.schedule.sum(series => Int(series.games)) {
    var is_member = copy flow.is_source_side[..league.teams.size]
    is_member[target.club] = false
    return :blocked(Group { is_member })
  }

  scores = List.filled_by(league.schedule.size, i => Score {
    home_wins: flow.edge_flows[3 * i + 1],
    away_wins: flow.edge_flows[3 * i + 2],
  })

  // A flow needn't fill the club's room.
  var scenario = Scenario { scores }
  club_wins = flow.edge_flows[3 * league.schedule.size + target.club]
  _ = scenario.give_wins(league, target.club, target.wins - club_wins, against: _ => true)
  :reached(scenario)
}

// The nodes are the teams, then the series, the source and the sink. The edges are three for each
// series (from the source, to the home team, to the away team), and then one for each team.
fn max_flow(league: League, rooms: [Int]) -> graph.Flow {
  source = league.teams.size + league.schedule.size
  sink = source + 1
  var edges = List<(Int, Int)>(), capacities = List<u32>()
  for i, series in league.schedule {
    node = league.teams.size + i
    edges.extend([(source, node), (node, series.home), (node, series.away)])
    capacities.grow_by(3, series.games)
  }

  for team, room in rooms {
    edges.push((team, sink))
    capacities.push(u32(min(room, max_games)))  // No league has the games to fill more room.
  }

  network = graph.Network.from_edges(sink + 1, edges) else panic("the network has over 2^30 edges")
  network.max_flow(source, sink, capacities)
}
