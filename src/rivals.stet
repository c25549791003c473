// The arithmetic that rules a club out. Someone in a group of rivals has to win each game inside
// the group, so its total has a floor, and at least one of its members reaches the average.
import ./average { Average }
import ./league { Goal, League, Series, TeamId }
import ./scenario { Scenario, Target, wins_fit_in_games, wins_in_first }

// It has a flag for each team in the league.
pub data Group { is_member: List<Bool> }

pub fn Group.of(league: League, members: [TeamId]) -> Group {
  var is_member = List.filled(league.teams.size, false)
  for team in members { is_member[team] = true }
  Group { is_member }
}

pub fn Group.has(self, team: Int) -> Bool {
  claim result == (0 <= team < @is_member.size and @is_member[team])

  @is_member.get(team) == true
}

pub fn Group.members(self) -> List<TeamId> {
  claim result == @members_below(@is_member.size)

  var members = List<TeamId>()
  for team, is_member in @is_member {
    if is_member { members.push(team) }
  }

  members
}

pub spec fn Group.members_below(self, end: Int) -> List<Int> {
  decreases end
  claim every team in result { 0 <= team < end and @has(team) }

  if end <= 0 { return [] }
  if @has(end - 1) { @members_below(end - 1) + [end - 1] } else { @members_below(end - 1) }
}

pub fn Group.games_inside(self, series: Series) -> Int {
  if @has(series.home) and @has(series.away) { series.games } else { 0 }
}

fn Group.games_against(self, club: TeamId, series: Series) -> Int {
  if @has(series.home) or @has(series.away) { series.games_of(club) } else { 0 }
}

// The wins that the members have already.
pub fn Group.wins(self, league: League) -> Int {
  claim result == @members_below(@is_member.size).sum(team => league.wins_of(team))

  @members().sum(team => Int(league.teams[team].wins))
}

// The remaining games that have a member on both sides.
pub fn Group.shared_games(self, league: League) -> Int {
  claim result == @games_among(league)

  league.schedule.sum(series => @games_inside(series))
}

// The claims' own count of those games.
pub spec fn Group.games_among(self, league: League) -> Int {
  league.schedule.sum(series => if @has(series.home) and @has(series.away) {
    series.games
  } else {
    0
  })
}

// What the members are sure to have between them at the end of the season.
pub fn Group.least_total(self, league: League) -> Int { @wins(league) + @shared_games(league) }

pub fn Group.least_average(self, league: League) -> Average {
  spec members = @members_below(@is_member.size)
  spec total = members.sum(team => league.wins_of(team)) + @games_among(league)
  claim result.count == members.size, result.whole * result.count + result.remainder == total

  Average.of(@least_total(league), @members().size)
}

// Whether the members are sure to average more wins than the target allows a rival. They also get
// their games against the club, apart from as many as the target lets it win.
pub fn Group.rules_out(self, league: League, target: Target) -> Bool {
  require target.club < league.teams.size
  claim if result { is_out_of_reach(league, target) }
  claim if target.wins == league.games_to_play(target.club) {
    result == @outpaces(league, target.club, target.goal)
  }

  if @is_member.size != league.teams.size or @has(target.club) { return false }
  against_club = league.schedule.sum(series => @games_against(target.club, series))

  // So a club that wins all of its games leaves none of these to the group.
  prove against_club <= league.games_to_play(target.club)

  total = @least_total(league) + max(against_club - target.wins, 0)
  is_too_many = total > @members().size * target.rival_limit(league)
  prove every scenario: Scenario {
    if is_too_many { not scenario.reaches_within(league, target) }
  } by {
    if scenario.reaches_within(league, target) {
      total_is_capped(self, league, scenario, target)
      new_wins_have_a_floor(self, league, scenario, target.club, league.schedule.size)
    }
  }

  is_too_many
}

// Keeps only the members that it takes to rule out a club that wins all its games.
// A minimum cut also takes in rivals that add nothing to the argument.
pub fn Group.shortened(self, league: League, win_all: Target) -> Group {
  require win_all.club < league.teams.size
  claim result.rules_out(league, win_all)

  limit = win_all.rival_limit(league)
  shorter = @fewest_leaders(league, limit).without_spare_members(league, limit)
  if not shorter.rules_out(league, win_all) { panic("the shortened group failed its check") }
  shorter
}

// Takes members from the top of the standings until they must average more than `limit`.
fn Group.fewest_leaders(self, league: League, limit: Int) -> Group {
  leaders = @members().sorted_by(team => -Int(league.teams[team].wins))
  var ranks = Map<TeamId, Size>()
  for rank, team in leaders { ranks[team] = rank }

  // How far each member takes the group over its limit. A series counts once both its teams are in.
  var excesses = leaders.map(team => league.teams[team].wins - limit)
  for series in league.schedule {
    if ranks.get(series.home) is some(home) and ranks.get(series.away) is some(away) {
      excesses[max(home, away)] += series.games
    }
  }

  var kept = 0, excess = 0
  while excess <= 0 and kept < leaders.size {
    excess += excesses[kept]
    kept += 1
  }

  Group.of(league, leaders[..kept])
}

// Drops the member that adds the least, for as long as the rest must average more than `limit`.
fn Group.without_spare_members(self, league: League, limit: Int) -> Group {
  var excess = @least_total(league) - @members().size * limit

  // A member's share is how much the excess would fall without it.
  var shares = league.teams.map(team => team.wins - limit)
  var opponents = List.filled(league.teams.size, List<(TeamId, Int)>())
  for series in league.schedule {
    if @games_inside(series) == 0 { continue }
    for (team, opponent) in [(series.home, series.away), (series.away, series.home)] {
      shares[team] += series.games
      opponents[team].push((opponent, series.games))
    }
  }

  // Shares only fall, so a member's latest entry leaves the queue before its older ones.
  var queue = Heap.of(@members().map(team => (shares[team], team)), (a, b) => a < b)
  var is_member = @is_member
  while queue.pop((a, b) => a < b) is some((share, team)) and share < excess {
    if not is_member[team] { continue }
    is_member[team] = false
    excess -= share
    for (opponent, games) in opponents[team] {
      shares[opponent] -= games
      queue.push((shares[opponent], opponent), (a, b) => a < b)
    }
  }

  Group { is_member }
}

// The proof that the fans are shown: the members' average is above the club's best total, or for
// finishing alone, above one less than that. Both sides are multiplied by the group's size.
pub spec fn Group.outpaces(self, league: League, club: TeamId, goal: Goal) -> Bool {
  members = @members_below(league.teams.size)
  total = members.sum(team => league.wins_of(team)) + @games_among(league)
  best = league.wins_of(club) + league.games_to_play(club)
  @is_member.size == league.teams.size and members.size > 0 and not @has(club) and match goal {
    :at_least_level => total > members.size * best
    :alone => total > members.size * (best - 1)
  }
}

// That arithmetic is a proof by itself, however the group was found.
pub proof fn outpacing_is_enough(group: Group, league: League, club: TeamId, goal: Goal) {
  require club < league.teams.size
  claim every scenario: Scenario {
    if group.outpaces(league, club, goal) and scenario.settles(league) {
      not scenario.reaches(league, club, goal)
    }
  } by {
    if scenario.reaches(league, club, goal) {
      wins_fit_in_games(league, scenario, club, league.schedule.size)
      total_is_capped(group, league, scenario, Target {
        club,
        goal,
        wins: league.games_to_play(club),
      })

      new_wins_have_a_floor(group, league, scenario, club, league.schedule.size)
    }
  }
}

// No set of results reaches the goal with the target's wins, or with fewer.
pub spec fn is_out_of_reach(league: League, target: Target) -> Bool {
  every scenario: Scenario { not scenario.reaches_within(league, target) }
}

// The members' wins in the first `count` series.
spec fn Group.new_wins(self, league: League, scenario: Scenario, count: Int) -> Int {
  @members_below(league.teams.size)
    .sum(team => wins_in_first(league.schedule, scenario.scores, count, team))
}

// If no rival passes the limit, then the group's total is at most that many for each member.
proof fn total_is_capped(group: Group, league: League, scenario: Scenario, target: Target) {
  require target.club < league.teams.size, not group.has(target.club)
  require scenario.reaches_within(league, target)

  spec members = group.members_below(league.teams.size)
  claim members.sum(team => league.wins_of(team))
      + group.new_wins(league, scenario, league.schedule.size)
    <= members.size * target.rival_limit(league)
}

// A series adds to the group just what its members won in it.
proof fn one_more_series(group: Group, league: League, scenario: Scenario, at: Int, end: Int) {
  require 0 <= at < league.schedule.size, at < scenario.scores.size

  spec series = league.schedule[at]
  spec score = scenario.scores[at]
  spec members = group.members_below(end)
  claim members.sum(team => wins_in_first(league.schedule, scenario.scores, at + 1, team))
    == members.sum(team => wins_in_first(league.schedule, scenario.scores, at, team))
      + (if series.home < end and group.has(series.home) { Int(score.home_wins) } else { 0 })
      + (if series.away < end and group.has(series.away) { Int(score.away_wins) } else { 0 })

  decreases end

  if end > 0 { one_more_series(group, league, scenario, at, end - 1) }
}

// The group wins every game inside it, and every game against the club that the club doesn't.
proof fn new_wins_have_a_floor(
  group: Group,
  league: League,
  scenario: Scenario,
  club: TeamId,
  count: Int,
) {
  require scenario.settles(league), not group.has(club), 0 <= count <= league.schedule.size

  spec inside = league.schedule[..count].sum(series => group.games_inside(series))
  spec against_club = league.schedule[..count].sum(series => group.games_against(club, series))
  spec club_wins = wins_in_first(league.schedule, scenario.scores, count, club)
  claim group.new_wins(league, scenario, count) >= inside + max(against_club - club_wins, 0)

  decreases count

  if count > 0 {
    new_wins_have_a_floor(group, league, scenario, club, count - 1)
    one_more_series(group, league, scenario, count - 1, league.teams.size)
  }
}
