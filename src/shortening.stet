// Searches for a shorter group of rivals that still rules the club out. The search isn't proved, so
// what it finds is checked.
import ./league { League, TeamId }
import ./rivals { Group }
import ./scenario { Target }

// Keeps only the members that it takes to rule out a club that wins all its games.
// A minimum cut also takes in rivals that add nothing to the argument.
pub fn shortened(group: Group, league: League, win_all: Target) -> Group {
  require win_all.club < league.teams.size
  claim result.rules_out(league, win_all)

  limit = win_all.rival_limit(league)
  shorter = without_spare_members(fewest_leaders(group, league, limit), league, limit)
  if not shorter.rules_out(league, win_all) { panic("the shortened group failed its check") }
  shorter
}

// Takes members from the top of the standings until they must average more than `limit`.
fn fewest_leaders(group: Group, league: League, limit: Int) -> Group {
  leaders = group.members().sorted_by(team => -Int(league.teams[team].wins))
  var ranks = Map<TeamId, Size>()
  for rank, team in leaders { ranks[team] = rank }

  // How far each member takes the group over its limit. A series counts once both its teams are in.
  var excesses = leaders.map(team => league.teams[team].wins - limit)
  for series in league.schedule {
    if ranks.get(series.home) is some(home) and ranks.get(series.away) is some(away) {
      excesses[max(home, away)] += series.games
    }
  }

  var kept = 0, excess = 0
  while excess <= 0 and kept < leaders.size {
    excess += excesses[kept]
    kept += 1
  }

  Group.of(league, leaders[..kept])
}

// Drops the member that adds the least, for as long as the rest must average more than `limit`.
fn without_spare_members(group: Group, league: League, limit: Int) -> Group {
  var excess = group.least_total(league) - group.members().size * limit

  // A member's share is how much the excess would fall without it.
  var shares = league.teams.map(team => team.wins - limit)
  var opponents = List.filled(league.teams.size, List<(TeamId, Int)>())
  for series in league.schedule {
    if group.games_among_in_series(series) == 0 { continue }
    for (team, opponent) in [(series.home, series.away), (series.away, series.home)] {
      shares[team] += series.games
      opponents[team].push((opponent, series.games))
    }
  }

  // Shares only fall, so a member's latest entry leaves the queue before its older ones.
  var queue = Heap.of(group.members().map(team => (shares[team], team)), (a, b) => a < b)
  var is_member = group.is_member
  while queue.pop((a, b) => a < b) is some((share, team)) and share < excess {
    if not is_member[team] { continue }
    is_member[team] = false
    excess -= share
    for (opponent, games) in opponents[team] {
      shares[opponent] -= games
      queue.push((shares[opponent], opponent), (a, b) => a < b)
    }
  }

  Group { is_member }
}
